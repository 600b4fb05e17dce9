// A line that suggests what to try next.
import ../rules/pancakes { Topping }
import ../rules/ratios
import ../state/band
import ../state/forks
import ../state/plates
import ../state/practice

live idle_letter: Text? =
  plates.batch.first_where(it => not forks.is_down(it.topping))?.topping.letter

pub view Coach() {
  <p class="coach" id="coach" role="status">
    <span class="for-keys">{hint(true)}</span>
    <span class="for-touch">{hint(false)}</span>
  </p>
}

fn hint(has_keys: Bool) -> Text {
  if band.zone == :still { return "The spindle is at rest. Wind the crank to start it." }
  if practice.left_to_right is [only] { return one_part_hint(only.topping, has_keys) }
  if practice.left_to_right is [left, right] {
    return two_part_hint(left.topping, right.topping, has_keys)
  }

  // On a touch screen the sound can't start until a finger has lifted, so a pin comes first.
  if @idle_letter is some(letter) and band.held.size == 0 {
    if not has_keys {
      return "Sound on! Pin a fork down, and it clicks at every cut."
    }

    return "Sound on! Hold the {letter} key to press its fork down. It clicks at every cut."
  }

  if @idle_letter is some(letter) and band.held.size == 1 {
    return "Hold {if has_keys { letter } else { "another pancake" }} as well. They all meet on the syrup line."
  }

  speed_hint()
}

fn one_part_hint(mine: Topping, has_keys: Bool) -> Text {
  if not practice.can_tap(mine) {
    return "That’s too fast to tap. Ease to a beat, or hand the part back."
  }

  target = if has_keys { mine.letter } else { "your plate" }
  "Tap {target} as each cut meets the fork. Pin it to hear the part as a guide."
}

fn two_part_hint(left: Topping, right: Topping, has_keys: Bool) -> Text {
  match [left, right].filter(it => not practice.can_tap(it)) {
    [] if has_keys => "Tap {left.letter} and {right.letter} as their cuts meet the forks. Pin a part to hear it as a guide."
    [] => "Tap both plates, {left.label} and {right.label}, as their cuts meet the forks."
    [one] => "{one.label} is too fast to tap. Ease to a beat, or hand that part back."
    else => "Both parts are too fast to tap. Ease to a beat, or hand them back."
  }
}

fn speed_hint() -> Str {
  if band.zone == :beat {
    return "Now crank it faster, and listen for the rhythm to melt."
  }

  if band.zone == :purr { return "Too fast to count, too slow to sing. Keep cranking!" }
  if ratios.distinct(band.chord_counts.map(count => Int(count))) == [4, 5, 6] {
    return "Four, five and six clicks a turn: that’s all that a major chord is."
  }

  "The same clicks, fused into pitch. Try Major from the menu, or cut a chord of your own."
}
