// What the keyboard does.
import ../rules/pancakes { Topping }
import ./forks
import ./plates
import ./practice

pub fn key_down(event: KeyEvent) {
  if event.ctrl or event.alt or event.meta { return }
  topping = topping_for(event) else return
  event.prevent_default()
  if not event.shift { hold(event, topping) } else if not event.repeat { forks.toggle_pin(topping) }
}

pub fn hold(event: KeyEvent, topping: Topping) {
  if not event.repeat {
    practice.press(:keyboard(event.code), topping, event.time_stamp)
  }
}

pub fn key_up(event: KeyEvent) {
  // A Mac doesn't report the keys that are let go while Command is down.
  if event.key == "Meta" { forks.release_all() } else { forks.release(:keyboard(event.code)) }
}

// A keyboard that doesn't type Latin letters goes by where its keys are.
fn topping_for(event: KeyEvent) -> Topping? {
  letter = if event.key.size == 1 { event.key.upper_ascii() } else { event.code.replace("Key", "") }
  plates.batch.first_where(it => it.topping.letter == letter)?.topping
}
