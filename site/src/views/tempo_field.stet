// A pancake's rate, and a field in which to type the tempo that it should have.
import ../rules/pancakes { Pancake }
import ../rules/tempo
import ../state/motion
import ../state/practice

pub view Tempo(cake: Pancake) {
  var typed = ""
  var is_refused = false

  fn submit() {
    bpm = tempo.parse_bpm(@typed) else {
      @is_refused = true
      return
    }

    motion.set_speed(tempo.speed_for(bpm, cake.slices))
    @typed = ""

    // If she has a part, the next Space should tap it and not hold another pancake's fork.
    fork = practice.sessions.last()?.topping else cake.topping
    Window.focus("dish-{fork.name}")
  }

  // The field doesn't ask for a numeric keypad, since an iPhone's has no Enter.
  <form on.submit={submit()}>
    <p class="rate">{tempo.describe(motion.rate(cake.slices))}</p>
    <input
      aria-label="{cake.topping.label} tempo"
      aria-invalid={@is_refused}
      placeholder="Set bpm"
      autocomplete="off"
      enterkeyhint="go"
      value={edit @typed}
      on.input={@is_refused = false}
      on.blur={@is_refused = false}
    />
    if @is_refused {
      <p class="refusal" role="alert">
        "Choose a whole number from {tempo.least_bpm} to {tempo.most_bpm} bpm."
      </p>
    }
  </form>
}
