// The crank at the end of the spindle. The throttle does the same job for a keyboard.
import math { tau }
import ../state/motion

// Clockwise from the top, in turns.
fn angle_of(event: PointerEvent) -> F64 {
  ((event.x - event.width / 2.0).atan2(event.height / 2.0 - event.y) / tau).floor_mod(1.0)
}

pub view Crank() {
  live degrees = 360.0 * motion.shaft.crank_angle

  <div class="dish">
    <div
      class="crank"
      role="img"
      aria-label="The crank"
      on.pointerdown={if event.button == 0 { motion.grab_crank(event.id, angle_of(event)) }}
      on.pointermove={motion.move_crank(event.id, angle_of(event))}
      on.pointerup={motion.release_crank(event.id)}
      on.pointercancel={motion.release_crank(event.id)}
    >
      <svg viewBox="-100 -100 200 200" aria-hidden="true">
        <path class="arrow" d="M -54 -94 A 108 108 0 0 1 54 -94 m -13 1 l 13 -1 l -6 -12"/>
        <circle class="shadow" cx="3" cy="7" r="92"/>
        <g transform="rotate({@degrees.to_fixed(1)})"><Wheel/></g>
      </svg>
    </div>
  </div>
  <p class="speed">
    <b>
      {motion.speed.to_fixed(if motion.speed < 10.0 { 2 } else { 1 })}
    </b>
    " turns a second"
  </p>
  <p class="how">"Wind it, then let it coast."</p>
}

view Wheel() {
  <circle class="teeth" r="87" pathLength="72"/>
  <circle class="well" r="80"/>
  for spoke in 0..5 {
    <path class="spoke" transform="rotate({spoke * 72})" d="M 0 0 C -24 -26 18 -46 0 -72"/>
  }
  <circle class="rim" r="76"/>
  <circle class="groove" r="76"/>
  <circle class="hub" r="17"/>
  <path class="arm" d="M 0 0 V -66"/>
  <circle class="bolt" r="5"/>
  <circle class="knob" cy="-66" r="21"/>
  <ellipse class="gleam" cx="-6" cy="-73" rx="8" ry="6"/>
}
