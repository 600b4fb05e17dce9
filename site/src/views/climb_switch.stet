// The switch for Climb, and its count of clean turns.
import ../rules/climb
import ../state/climbing
import ./dish

fn switch_climb(is_on: Bool) {
  climbing.switch(is_on)
  if is_on { dish.focus_newest_part() }
}

pub view ClimbSwitch() {
  <div class="climb">
    <label data-tip="Go up {climb.step_bpm} bpm after {climb.turns_needed} clean turns">
      <input
        type="checkbox"
        role="switch"
        checked={climbing.is_on}
        on.change={switch_climb(checked)}
      />
      "Climb"
    </label>
    if climbing.is_on {
      <p id="clean-turns">"Clean turns: {climbing.clean_turns} of {climb.turns_needed}."</p>
    }
  </div>
}
