// The field in which the player says how late her headphones are.
import browser
import ../rules/headphone_delay
import ../state/practice

// What she types then takes its place, wherever in the field she clicked.
fn select_number() {
  if document.get_element_by_id("delay")?.as<HTMLInputElement>() is some(field) { field.select() }
}

pub view HeadphoneDelay() {
  var typed = "{practice.delay}"
  var is_refused = false

  fn show_delay_in_force() {
    @typed = "{practice.delay}"
    @is_refused = false
  }

  fn submit() {
    delay = headphone_delay.parse_delay(@typed) else {
      @is_refused = true
      return
    }

    practice.set_delay(delay)
    show_delay_in_force()
    if practice.sessions.last() is some(newest) { Window.focus("dish-{newest.topping.name}") }
  }

  <form on.submit={submit()}>
    <label for="delay">"Headphone delay"</label>
    <input
      id="delay"
      aria-describedby="delay-unit"
      aria-invalid={@is_refused}
      autocomplete="off"
      enterkeyhint="go"
      value={edit @typed}
      on.focus={select_number()}
      on.input={@is_refused = false}
      on.blur={show_delay_in_force()}
    />
    <span id="delay-unit">"ms"</span>
    if @is_refused {
      <p class="refusal" role="alert">
        "Choose a whole number from 0 to {headphone_delay.most_ms} ms."
      </p>
    }
  </form>
}
