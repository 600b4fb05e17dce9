// The fork above a plate, which flicks each time that a cut passes under it.
import ../rules/cuts
import ../rules/pancakes { Pancake }
import ../state/motion
import ../state/practice

const flick_seconds = 0.09

// This is 1 as a cut passes, and fades toward 0. Beyond a beat it holds steady, so as not to
// strobe.
fn flick(slices: cuts.Slices) -> F64 {
  if motion.speed == 0.0 { return 0.0 }
  if not motion.is_beat(slices) { return 0.7 }
  turns_since_cut = cuts.to_turns(motion.shaft.position.floor_mod(cuts.slice_width(slices)))
  (-turns_since_cut / motion.speed / flick_seconds).exp()
}

pub view Fork(cake: Pancake, is_down: Bool) {
  live is_jabbing = practice.is_jabbing(cake.topping)
  live strength = if @is_jabbing { 0.8 } else if is_down { flick(cake.slices) } else { 0.0 }

  <line class="starting-line" y1="-112" y2="-84"/>
  <path
    class="spark"
    opacity={@strength.to_fixed(2)}
    transform="translate(0 -66) scale({(1.5 - 0.5 * @strength).to_fixed(2)})"
    d="M -19 -6 l -10 -5 M -19 4 l -11 3 M -12 13 l -7 9 M 19 -6 l 10 -5 M 19 4 l 11 3 M 12 13 l 7 9"
  />
  <g class="fork" class.down={is_down or @is_jabbing}>
    <g transform="rotate({(6.0 * @strength).to_fixed(1)} 0 -158)">
      <g class="shadow"><Silhouette/></g>
      <g class="steel"><Silhouette/></g>
      <path class="shine" d="M -1.5 -140 V -116 Q -2 -108 -8 -100"/>
    </g>
  </g>
  <g class="keycap" class.down={is_down or @is_jabbing}>
    <rect class="side" x="-18" y="-172" width="36" height="35" rx="8"/>
    <g class="top">
      <rect x="-18" y="-176" width="36" height="34" rx="8"/>
      <text y="-152">{cake.topping.letter}</text>
    </g>
  </g>
}

view Silhouette() {
  live tines = "l 1.9 4 l 1.9 -4 v -22 q 1.8 -3 3.6 0 v 22 ".repeat(3) + "l 1.9 4 l 1.9 -4"

  <path d="M -6 -158 L -3.5 -118 C -4 -108 -13 -108 -13 -94 V -66 {@tines} V -94 C 13 -108 4 -108 3.5 -118 L 6 -158 Z"/>
}
