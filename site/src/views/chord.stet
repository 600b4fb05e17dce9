// The same pancakes as a chord: its name, and the interval between each pair.
import ../rules/harmony
import ../rules/pancakes { Pancake }
import ../rules/ratios { Ratio }
import ../state/band
import ../state/forks
import ../state/plates
import ./ruler { Ruler }

live held = plates.batch.filter(it => forks.is_down(it.topping))

// One fork makes no interval, so until two are down this describes all the pancakes.
live named = (if @held.size >= 2 { @held } else { plates.batch }).sorted_by(it => it.slices)

pub view Chord() {
  live counts = @named.map(it => it.slices)
  live whose = if @held.size >= 2 { "The forks that are down" } else { "All the pancakes" }

  <section class="panel" id="chord" aria-label="As a chord">
    <hgroup>
      <h2>{harmony.title(@counts)}</h2>
      <p>"{@whose}: {ratios.lowest_terms(@counts).map(term => "{term}").join(":")}"</p>
    </hgroup>
    <Ruler/>
    <ul class="intervals">
      for i, low in @named {
        for high in @named[i + 1..] { <Interval low={low} high={high}/> }
      }
    </ul>
    if @named.size == 1 {
      <p class="aside">"Add a pancake to make an interval."</p>
    } else if band.zone != :pitch {
      <p class="aside">"That’s the harmony hiding in this rhythm. Crank it up to hear it."</p>
    }
  </section>
}

view Interval(low: Pancake, high: Pancake) {
  live ratio = Ratio(low.slices, high.slices)

  <li>
    <b style.color={low.topping.color}>"{low.slices}"</b>":"
    <b style.color={high.topping.color}>"{high.slices}"</b>
    if @ratio.low != low.slices { " = {@ratio.low}:{@ratio.high}" }
    " {harmony.interval_name(@ratio)}"
  </li>
}
