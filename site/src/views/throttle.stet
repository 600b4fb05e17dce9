// Ways to set the spindle's speed without cranking, and the settings for her parts.
import icons { Icon }
import ../rules/spindle
import ../state/band
import ../state/motion
import ../state/practice
import ./climb_switch { ClimbSwitch }
import ./delay_field { HeadphoneDelay }

pub view Throttle() {
  <div class="throttle">
    <button on.click={motion.set_pace(0.0)}><Icon name={icons.square}/>"Stop"</button>
    <button on.click={band.sweep_to_beat()}><Icon name={icons.drum}/>"Ease to a beat"</button>
    if not practice.sessions.is_empty() { <ClimbSwitch/> }
    <Slider/>
    <button class="spin-up" on.click={band.sweep_to_chord()}>
      <Icon name={icons.music}/>"Spin up to a chord"
    </button>
    if not practice.sessions.is_empty() { <HeadphoneDelay/> }
  </div>
}

// The browser moves the thumb to a finger as it lands, before it knows whether that's a scroll. So
// that first move waits for the finger to slide along or lift.
type Finger = absent | landing | waiting(pace: F64)

view Slider() {
  var finger = Finger.absent
  live pace = if @finger is :waiting(wanted) { wanted } else { motion.shaft.pace.round_to(2) }

  fn set(wanted: F64) {
    @finger = :absent
    motion.set_pace(wanted)
  }

  <input
    type="range"
    aria-label="Speed"
    aria-valuetext="{motion.speed.to_fixed(2)} turns a second"
    min="0"
    max={spindle.top_pace}
    step="0.01"
    value={@pace}
    on.pointerdown={if event.touch or event.pen { @finger = :landing }}
    on.input={if @finger == :landing { @finger = :waiting(value) } else { set(value) }}
    on.pointerup={if @finger is :waiting(wanted) { set(wanted) } else { @finger = :absent }}
    on.pointercancel={@finger = :absent}
  />
}
