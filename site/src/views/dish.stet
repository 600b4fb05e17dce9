// A plate with its pancake and its fork. The whole picture is a button that holds the fork down.
import ../rules/cuts
import ../rules/pancakes { Pancake }
import ../state/forks
import ../state/keys
import ../state/motion
import ./fork { Fork }
import ./pancake { Batter, Plate, Slicing }

// The plates turn anticlockwise, so their cuts reach the fork in the order of a clock's hours.
live rotation = -360.0 * cuts.to_turns(motion.shaft.position.floor_mod(cuts.ticks_per_turn))

pub view Dish(cake: Pancake) {
  live is_down = forks.is_down(cake.topping)

  // The empty on.pointermove captures the pointer, so letting go is heard wherever it happens.
  <button
    class="dish plain"
    aria-label="{cake.topping.label} fork"
    aria-keyshortcuts={cake.topping.letter}
    aria-pressed={@is_down}
    on.pointerdown={if event.button == 0 { forks.press(:pointer(event.id), cake.topping) }}
    on.pointermove={}
    on.pointerup={forks.release(:pointer(event.id))}
    on.pointercancel={forks.release(:pointer(event.id))}
    on.contextmenu.prevent={}
    on.keydown.space={keys.hold(event, cake.topping)}
    on.keydown.enter={keys.hold(event, cake.topping)}
  >
    <svg viewBox="-125 -185 250 312" aria-hidden="true">
      <Plate/>
      <g class="turning" transform="rotate({@rotation.to_fixed(1)})">
        <Batter topping={cake.topping}/>
        <Slicing pancake={cake}/>
      </g>
      <Fork cake={cake} is_down={@is_down}/>
    </svg>
  </button>
}
