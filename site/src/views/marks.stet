// The player's taps, drawn on the rim of a plate. Each turn has a ring, and the latest is
// outermost.
import math { tau }
import ../rules/cuts
import ../rules/pancakes { Pancake }
import ../rules/score { Verdict }
import ../state/practice

const outer_ring = 105.0

fn point(position: Int, radius: F64) -> Text {
  angle = tau * cuts.to_turns(position.floor_mod(cuts.ticks_per_turn))
  "{(radius * angle.sin()).to_fixed(1)} {(-radius * angle.cos()).to_fixed(1)}"
}

// `spacing` is the distance between two rings.
pub view Marks(cake: Pancake, spacing: F64) {
  live marks = practice.marks(cake.topping)

  for age in 0..score.turns_shown {
    <circle class="guide" r={outer_ring - spacing * F64(age)}/>
  }
  for cut in 0..cake.slices {
    <path class="target" d="M 0 0 L {point(cuts.position_of(cut, cake.slices), 112.0)}"/>
  }
  for i, mark in @marks key i {
    radius = outer_ring - spacing * F64(mark.age)
    target = cuts.position_of(mark.cut, cake.slices)
    clockwise = if mark.position > target { 1 } else { 0 }
    spot = point(mark.position, radius)
    <g class="mark {mark.verdict.name}" opacity={1.0 - 0.17 * F64(mark.age)}>
      if mark.is_credited() {
        <path
          class="drip"
          d="M {point(target, radius)} A {radius} {radius} 0 0 {clockwise} {spot}"
        />
      }
      <g class="spot" transform="translate({spot})"><Symbol verdict={mark.verdict}/></g>
    </g>
  }
}

// The shapes differ as well as the colors.
pub view Symbol(verdict: Verdict) {
  <g class="symbol {verdict.name}">
    match verdict {
      :on_time | :missed => <circle r="4.2"/>
      :early => <path d="M 0 -4.5 L 4.5 3.5 H -4.5 Z"/>
      :late => <path d="M -3.6 -3.6 H 3.6 V 3.6 H -3.6 Z"/>
      :extra => <path d="M -4 -4 L 4 4 M -4 4 L 4 -4"/>
    }
  </g>
}
