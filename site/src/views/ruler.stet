// Tempo and pitch on one scale. The pancakes' flags stand still while the scale slides past them,
// from beats a minute to the keys of a piano, which shows that speed never changes an interval.
import ../rules/harmony { key_number }
import ../rules/pancakes { Pancake }
import ../state/forks
import ../state/motion
import ../state/plates

const lowest_key = 21
const highest_key = 108

// These are in semitones above the note that one slice would make.
live lowest = semitones(plates.counts.min() else 1)
live highest = semitones(plates.counts.max() else 1)
live width = max(40.0, @highest - @lowest + 12.0)

// A spindle at rest would be infinitely far to the left.
live spindle_key = key_number(max(motion.speed, 0.001))
live left_key = @spindle_key + (@lowest + @highest - @width) / 2.0

fn semitones(slices: Int) -> F64 { 12.0 * F64(slices).log2() }

fn length(keys: F64) -> Text { "{(100.0 * keys / @width).to_fixed(2)}%" }

fn x_of(key: F64) -> Text { length(key - @left_key) }

pub view Ruler() {
  <svg class="ruler" role="img" aria-label="The pancakes on a scale from tempo to pitch">
    <rect class="tape" y="48" width="100%" height="52"/>
    <svg class="scale" x={x_of(0.0)}>
      <Tempos/>
      <Keyboard/>
    </svg>
    for i, cake in plates.batch.sorted_by(it => it.slices) {
      <Flag cake={cake} y={if i % 2 == 0 { 31 } else { 11 }}/>
    }
  </svg>
}

view Tempos() {
  for bpm in [1, 2, 4, 8, 15, 30, 60, 90, 120, 180, 240, 480, 960] {
    x = length(key_number(F64(bpm) / 60.0))
    <line class="tick" x1={x} x2={x} y1="48" y2="66"/>
    <text class="tempo" x={x} y="81">"{bpm}"</text>
    <text x={x} y="93">"bpm"</text>
  }
}

view Keyboard() {
  <rect
    class="ivory"
    x={length(F64(lowest_key) - 0.5)}
    y="48"
    width={length(F64(highest_key - lowest_key + 1))}
    height="52"
  />
  for key in lowest_key..=highest_key {
    is_black = key % 12 is 1 | 3 | 6 | 8 | 10
    seam = length(if is_black { F64(key) } else { F64(key) - 0.5 })
    if is_black or key % 12 is 0 | 5 {
      <line class="tick" x1={seam} x2={seam} y1="48" y2="100"/>
    }
    if is_black {
      <rect class="ebony" x={length(F64(key) - 0.5)} y="48" width={length(1.0)} height="31"/>
    }
    if key % 12 == 0 {
      <text x={length(F64(key) + 0.25)} y="94">"C{key / 12 - 1}"</text>
    }
  }
}

view Flag(cake: Pancake, y: Int) {
  live x = x_of(@spindle_key + semitones(cake.slices))

  <g class="flag" class.down={forks.is_down(cake.topping)} style.color={cake.topping.color}>
    <line x1={@x} x2={@x} y1={y} y2="60"/>
    <circle cx={@x} cy="60" r="3.5"/>
    <circle cx={@x} cy={y} r="10"/>
    <text x={@x} y={y + 4}>"{cake.slices}"</text>
  </g>
}
