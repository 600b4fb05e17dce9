// The field in which the player says how late her headphones are. It shows the delay in force
// whenever she isn't in it.
import browser
import ../rules/headphone_delay { Delay }
import ../state/practice
import ./dish
import ./number_field { NumberField }

// What she types then takes its place, wherever in the field she clicked.
fn select_number() {
  if document.get_element_by_id("delay")?.as<HTMLInputElement>() is some(field) { field.select() }
}

pub view HeadphoneDelay() {
  var typed = "{practice.delay}"

  fn show_delay_in_force() { @typed = "{practice.delay}" }

  fn set(delay: Delay) {
    practice.set_delay(delay)
    show_delay_in_force()
    dish.focus_newest_part()
  }

  <div class="delay">
    <NumberField
      typed={edit @typed}
      parse={headphone_delay.parse_delay}
      allowed="0 to {headphone_delay.most_ms} ms"
      id="delay"
      aria-describedby="delay-unit"
      on.accept={set(value)}
      on.focus={select_number()}
      on.blur={show_delay_in_force()}
    >
      view before() { <label for="delay">"Headphone delay"</label> }
      view after() { <span id="delay-unit">"ms"</span> }
    </NumberField>
  </div>
}
