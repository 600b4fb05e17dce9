// The same pancakes as a chord: its name, and the interval between each pair.
import ../rules/harmony
import ../rules/pancakes { Pancake }
import ../rules/ratios { Ratio }
import ../state/band
import ./ruler { Ruler }

pub view Chord() {
  live whose = if band.held.size >= 2 { "The forks that are down" } else { "All the pancakes" }

  <section class="panel" id="chord" aria-label="As a chord">
    <hgroup>
      <h2>{harmony.title(band.chord_counts)}</h2>
      <p>"{@whose}: {ratios.lowest_terms(band.chord_counts).map(term => "{term}").join(":")}"</p>
    </hgroup>
    <Ruler/>
    <ul class="intervals">
      for i, low in band.chord {
        for high in band.chord[i + 1..] { <Interval low={low} high={high}/> }
      }
    </ul>
    if band.chord.size == 1 {
      <p class="aside">"Add a pancake to make an interval."</p>
    } else if band.zone != :pitch {
      <p class="aside">"That’s the harmony hiding in this rhythm. Crank it up to hear it."</p>
    }
  </section>
}

view Interval(low: Pancake, high: Pancake) {
  live ratio = Ratio(low.slices, high.slices)

  <li>
    <b style.color={low.topping.color}>"{low.slices}"</b>":"
    <b style.color={high.topping.color}>"{high.slices}"</b>
    if @ratio.low != low.slices { " = {@ratio.low}:{@ratio.high}" }
    " {harmony.interval_name(@ratio)}"
  </li>
}
