// One turn of the spindle, unrolled into a line for each pancake.
import math { tau }
import ../rules/pancakes { Pancake }
import ../rules/rhythm
import ../state/forks
import ../state/motion
import ../state/plates
import ../rules/tempo

// More steps than this are too many to count aloud, or to draw.
const countable_steps = 24
const lanes_height = 110.0

live steps = rhythm.steps(plates.counts)
live is_countable = @steps <= countable_steps
live clicks = rhythm.clicks(plates.counts)
live chant = rhythm.chant(plates.counts)
live is_followable = motion.blur == 0.0

fn percent(part: Int, whole: Int) -> Text { "{(100.0 * F64(part) / F64(whole)).to_fixed(1)}%" }

pub view Timeline() {
  <section class="panel" id="rhythm" aria-label="As a rhythm">
    <hgroup>
      <h2>{plates.counts.map(count => "{count}").join(" against ")}</h2>
      <p>"One turn, unrolled. {advice()}"</p>
    </hgroup>
    <svg role="img" aria-label="Where each pancake clicks in a turn">
      if @is_countable { <Counting/> }
      <line class="start" y1="18" y2={22.0 + lanes_height}/>
      for i, cake in plates.batch {
        <Lane cake={cake} y={20.0 + lanes_height * (F64(i) + 0.5) / F64(plates.batch.size)}/>
      }
      <Chant/>
      if @is_followable { <Playhead/> }
    </svg>
  </section>
}

fn advice() -> Text {
  if @is_countable { return "Count it in {@steps}." }
  "Its {@steps.with_commas()} steps are too many to count."
}

view Counting() {
  for step in 0..@steps {
    x = percent(step, @steps)
    <line class="step" x1={x} x2={x} y1="18" y2={22.0 + lanes_height}/>
    <text class="count" class.clicks={@clicks.has(step)} x={x} y="11">"{step + 1}"</text>
  }
}

view Lane(cake: Pancake, y: F64) {
  live is_down = forks.is_down(cake.topping)
  live last_cut = (motion.phase * F64(cake.slices)).floor().to_int_clamped()
  live wave = wave_path(cake.slices)
  live swell = if @is_down { tempo.fusion(motion.rate(cake.slices)) } else { 0.0 }

  <g
    class="lane"
    class.down={@is_down}
    id="lane-{cake.topping.name}"
    style.color={cake.topping.color}
    transform="translate(0 {y})"
  >
    <svg class="string" viewBox="0 -1 1000 2" preserveAspectRatio="none" y="-1" height="2">
      <path d={@wave} transform="scale(1 {max(6.0 * @swell, 0.01).to_fixed(2)})"/>
    </svg>
    for cut in 0..cake.slices {
      <circle
        class.struck={@is_down and @is_followable and cut == @last_cut}
        cx={percent(cut, cake.slices)}
        r="6.5"
      />
    }
  </g>
}

// As a pancake's clicks fuse, its line swells into a wave that has a crest at each cut.
fn wave_path(slices: Int) -> Text {
  points = List.filled_by(251, i => {
    depth = 1.0 - (tau * F64(slices * i) / 250.0).cos()
    "{4 * i} {depth.to_fixed(2)}"
  })

  "M {points.join(" L ")}"
}

view Chant() {
  live spoken = @clicks.find_last_where(step => F64(step) <= motion.phase * F64(@steps))

  // A phrase that repeats many times wouldn't fit.
  if @chant.size > 8 { return }
  for i, syllable in @chant key i {
    <text
      class="syllable"
      class.spoken={@is_followable and @spoken == i}
      x={percent(@clicks[i], @steps)}
      y={42.0 + lanes_height}
    >
      {syllable}
    </text>
  }
}

view Playhead() {
  live x = "{(100.0 * motion.phase).to_fixed(2)}%"

  <line class="playhead" x1={@x} x2={@x} y1="18" y2={22.0 + lanes_height}/>
}
