// A plate with its pancake and its fork. The whole picture is a button that holds the fork down.
import math { tau }
import ../rules/pancakes { Pancake, Topping }
import ../state/band
import ../state/forks
import ../state/keys
import ../state/motion
import ../state/practice
import ./fork { Fork }
import ./marks { Marks }
import ./pancake { Batter, Blurred, Plate, Slicing }

// The plates turn anticlockwise, so their cuts reach the fork in the order of a clock's hours.
live rotation = -360.0 * motion.phase

pub fn id_of(topping: Topping) -> HtmlName { "dish-{topping.name}" }

// After she has used a control, the next Space should tap her part and not work that control.
pub fn focus_newest_part(otherwise: Topping? = none) {
  if (practice.sessions.last()?.topping else otherwise) is some(topping) {
    Window.focus(id_of(topping))
  }
}

pub view Dish(cake: Pancake) {
  live is_down = forks.is_down(cake.topping)
  live wave_outline = wave(cake.slices)

  // The empty on.pointermove captures the pointer, so letting go is heard wherever it happens.
  <button
    class="dish plain"
    id={id_of(cake.topping)}
    aria-label="{cake.topping.label} fork"
    aria-keyshortcuts={cake.topping.letter}
    aria-pressed={@is_down}
    on.pointerdown={
      if event.button == 0 {
        band.tap_or_hold(:pointer(event.id), cake.topping, event.time_stamp)
      }
    }
    on.pointermove={}
    on.pointerup={forks.release(:pointer(event.id))}
    on.pointercancel={forks.release(:pointer(event.id))}
    on.contextmenu.prevent={}
    on.keydown.space={keys.hold(event, cake.topping)}
    on.keydown.enter={keys.hold(event, cake.topping)}
  >
    <svg viewBox="-125 -185 250 312" aria-hidden="true">
      <Plate/>
      if motion.blur < 1.0 {
        <g class="turning" transform="rotate({@rotation.to_fixed(1)})">
          if practice.is_mine(cake.topping) { <Marks cake={cake} spacing={5.5}/> }
          <Batter topping={cake.topping}/>
          <Slicing pancake={cake}/>
        </g>
      }
      if motion.blur > 0.0 {
        <g opacity={motion.blur}>
          <Blurred/>
          if @is_down { <path class="wave" d={@wave_outline}/> }
        </g>
      }
      <Fork cake={cake} is_down={@is_down}/>
      if practice.can_tap(cake.topping) { <TapHere/> }
    </svg>
  </button>
}

view TapHere() {
  <g class="tap-here">
    <circle r="36"/>
    <text>
      <tspan x="3" y="-3">"Tap "</tspan>
      <tspan x="0" y="20">"here"</tspan>
    </text>
  </g>
}

// A singing pancake is ringed by one turn of its note, which has a crest for each cut.
fn wave(slices: Int) -> Text {
  points = List.filled_by(240, i => {
    angle = tau * F64(i) / 240.0
    reach = 98.0 + 8.0 * (angle * F64(slices)).cos()
    "{(reach * angle.sin()).to_fixed(1)} {(-reach * angle.cos()).to_fixed(1)}"
  })

  "M {points.join(" L ")} Z"
}
