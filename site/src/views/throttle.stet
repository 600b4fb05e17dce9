// Ways to set the spindle's speed without cranking.
import icons { Icon }
import ../rules/spindle
import ../state/band
import ../state/motion

pub view Throttle() {
  live pace = motion.shaft.pace.round_to(2)

  <div class="throttle">
    <button on.click={motion.set_pace(0.0)}><Icon name={icons.square}/>"Stop"</button>
    <button on.click={band.sweep_to_beat()}><Icon name={icons.drum}/>"Ease to a beat"</button>
    <input
      type="range"
      aria-label="Speed"
      aria-valuetext="{motion.speed.to_fixed(2)} turns a second"
      min="0"
      max={spindle.top_pace}
      step="0.01"
      value={@pace}
      on.input={motion.set_pace(value)}
    />
    <button class="spin-up" on.click={band.sweep_to_chord()}>
      <Icon name={icons.music}/>"Spin up to a chord"
    </button>
  </div>
}
