// One pancake on the spindle, with its controls.
import icons { Icon }
import ../rules/cuts
import ../rules/pancakes { Pancake }
import ../state/motion
import ../state/plates
import ./pancake { Batter, Plate, Slicing }

// The plates turn anticlockwise, so their cuts reach the fork in the order of a clock's hours.
live rotation = -360.0 * cuts.to_turns(motion.shaft.position.floor_mod(cuts.ticks_per_turn))

pub view Station(cake: Pancake) {
  <li class="station" id="station-{cake.topping.name}" style.--topping={cake.topping.color}>
    <div class="dish">
      <svg viewBox="-125 -185 250 312" aria-hidden="true">
        <Plate/>
        <g class="turning" transform="rotate({@rotation.to_fixed(1)})">
          <Batter topping={cake.topping}/>
          <Slicing pancake={cake}/>
        </g>
      </svg>
    </div>
    <Knife cake={cake}/>
    if plates.batch.size > 1 {
      <button
        class="eat"
        aria-label="Remove {cake.topping.label}"
        on.click={plates.remove(cake.topping)}
      >
        <Icon name={icons.x}/>
      </button>
    }
  </li>
}

view Knife(cake: Pancake) {
  <div class="knife">
    <button
      aria-label="Fewer {cake.topping.label} slices"
      disabled={cake.slices == 1}
      on.click={plates.recut(cake.topping, -1)}
    >
      <Icon name={icons.minus}/>
    </button>
    <output>
      <b>"{cake.slices}"</b> if cake.slices == 1 { " slice" } else { " slices" }
    </output>
    <button
      aria-label="More {cake.topping.label} slices"
      disabled={cake.slices == cuts.most_slices}
      on.click={plates.recut(cake.topping, 1)}
    >
      <Icon name={icons.plus}/>
    </button>
  </div>
}
