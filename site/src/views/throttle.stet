// Ways to set the spindle's speed without cranking, and the settings for her parts.
import icons { Icon }
import ../rules/climb
import ../rules/spindle
import ../state/band
import ../state/climbing
import ../state/motion
import ../state/practice
import ./delay_field { HeadphoneDelay }
import ./dish

pub view Throttle() {
  <div class="throttle">
    <button on.click={motion.set_pace(0.0)}><Icon name={icons.square}/>"Stop"</button>
    <button on.click={band.sweep_to_beat()}><Icon name={icons.drum}/>"Ease to a beat"</button>
    if not practice.sessions.is_empty() { <Climb/> }
    <Slider/>
    <button class="spin-up" on.click={band.sweep_to_chord()}>
      <Icon name={icons.music}/>"Spin up to a chord"
    </button>
    if not practice.sessions.is_empty() { <HeadphoneDelay/> }
  </div>
}

// The browser moves the thumb to a finger as it lands, before it knows whether that's a scroll. So
// that first move waits for the finger to slide along or lift.
type Finger = absent | landing | waiting(pace: F64)

view Slider() {
  var finger = Finger.absent
  live pace = if @finger is :waiting(wanted) { wanted } else { motion.shaft.pace.round_to(2) }

  fn set(wanted: F64) {
    @finger = :absent
    motion.set_pace(wanted)
  }

  <input
    type="range"
    aria-label="Speed"
    aria-valuetext="{motion.speed.to_fixed(2)} turns a second"
    min="0"
    max={spindle.top_pace}
    step="0.01"
    value={@pace}
    on.pointerdown={if event.touch or event.pen { @finger = :landing }}
    on.input={if @finger == :landing { @finger = :waiting(value) } else { set(value) }}
    on.pointerup={if @finger is :waiting(wanted) { set(wanted) } else { @finger = :absent }}
    on.pointercancel={@finger = :absent}
  />
}

// The focus goes to her plate, so that the next Space is a tap and doesn't switch Climb off.
fn switch_climb(is_on: Bool) {
  climbing.switch(is_on)
  if is_on { dish.focus_newest_part() }
}

view Climb() {
  <div class="climb">
    <label data-tip="Go up {climb.step_bpm} bpm after {climb.turns_needed} clean turns">
      <input
        type="checkbox"
        role="switch"
        checked={climbing.is_on}
        on.change={switch_climb(checked)}
      />
      "Climb"
    </label>
    if climbing.is_on {
      <p id="clean-turns">"Clean turns: {climbing.clean_turns} of {climb.turns_needed}."</p>
    }
  </div>
}
