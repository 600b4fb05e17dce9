// One pancake on the spindle, with its controls.
import icons { Icon }
import ../rules/cuts
import ../rules/pancakes { Pancake }
import ../state/band
import ../state/forks
import ../state/plates
import ../state/practice
import ./dish { Dish }
import ./tempo_field { Tempo }

pub view Station(cake: Pancake) {
  <li class="station" id="station-{cake.topping.name}" style.--topping={cake.topping.color}>
    <Dish cake={cake}/>
    <Knife cake={cake}/>
    <Tempo cake={cake}/>
    <Switches cake={cake}/>
    if plates.batch.size > 1 {
      <button
        class="eat"
        aria-label="Remove {cake.topping.label}"
        on.click={plates.remove(cake.topping)}
      >
        <Icon name={icons.x}/>
      </button>
    }
  </li>
}

view Knife(cake: Pancake) {
  <div class="knife">
    <button
      aria-label="Fewer {cake.topping.label} slices"
      disabled={cake.slices == 1}
      on.click={plates.recut(cake.topping, -1)}
    >
      <Icon name={icons.minus}/>
    </button>
    <output>
      <b>"{cake.slices}"</b> if cake.slices == 1 { " slice" } else { " slices" }
    </output>
    <button
      aria-label="More {cake.topping.label} slices"
      disabled={cake.slices == cuts.most_slices}
      on.click={plates.recut(cake.topping, 1)}
    >
      <Icon name={icons.plus}/>
    </button>
  </div>
}

// The still plate takes the focus, which on a small screen scrolls away what she has to follow.
// If it doesn't all fit, the plate that she has just taken comes first.
fn take_over(cake: Pancake) {
  band.take_over(cake)
  Window.scroll_into_view("coach")
  for session in practice.sessions { Window.scroll_into_view(dish.id_of(session.topping)) }
}

view Switches(cake: Pancake) {
  live is_mine = practice.is_mine(cake.topping)

  <div class="switches">
    <button
      aria-label="Pin {cake.topping.label}"
      aria-pressed={forks.is_pinned(cake.topping)}
      data-tip="Keep this fork down"
      data-tip-keys="Shift+{cake.topping.letter}"
      on.click={forks.toggle_pin(cake.topping)}
    >
      <Icon name={icons.pin}/>"Pin"
    </button>
    <button
      aria-label="Tap {cake.topping.label}"
      aria-pressed={@is_mine}
      data-tip="Play this part yourself"
      on.click={if @is_mine { band.hand_back(cake.topping) } else { take_over(cake) }}
    >
      <Icon name={icons.pointer}/>"Tap"
    </button>
  </div>
}
