// What the keyboard does.
import widgets/shortcuts { Command }
import ../rules/pancakes { Topping }
import ./band
import ./forks
import ./motion
import ./plates
import ./playback

const pace_step = 0.05

pub type Shortcut = faster | slower | chord | beat | stop | unpin | mute | help

pub const commands: List<Command<Shortcut>> = [
  Command { id: :faster, label: "Crank faster", keys: "right" },
  Command { id: :slower, label: "Crank slower", keys: "left" },
  Command { id: :chord, label: "Spin up to a chord", keys: "c" },
  Command { id: :beat, label: "Ease to a beat", keys: "b" },
  Command { id: :stop, label: "Stop the spindle", keys: "x" },
  Command { id: :unpin, label: "Unpin every fork", keys: "escape" },
  Command { id: :mute, label: "Mute or unmute", keys: "m" },
  Command { id: :help, label: "Show this help", keys: "?" },
]

pub var is_help_open = false
var listener = shortcuts.Listener()

pub fn show_help(is_open: Bool) { @is_help_open = is_open }

fn run(shortcut: Shortcut) {
  match shortcut {
    :faster => motion.set_pace(motion.shaft.pace + pace_step)
    :slower => motion.set_pace(motion.shaft.pace - pace_step)
    :chord => band.sweep_to_chord()
    :beat => band.sweep_to_beat()
    :stop => motion.set_pace(0.0)
    :unpin => band.pin_all(false)
    :mute => playback.toggle_mute()
    :help => show_help(true)
  }
}

pub fn key_down(event: KeyEvent) {
  // The listener would still take Escape from a field.
  if event.in_text_field { return }
  shortcut = @listener.press(event, commands) else return work_fork(event)
  if not event.repeat or shortcut is :faster | :slower { run(shortcut) }
}

fn work_fork(event: KeyEvent) {
  if event.ctrl or event.alt or event.meta { return }
  topping = topping_for(event) else return
  if not event.shift { hold(event, topping) }
  if plates.find(topping) is none { return }
  event.prevent_default()
  if event.shift and not event.repeat { forks.toggle_pin(topping) }
}

pub fn hold(event: KeyEvent, topping: Topping) {
  if not event.repeat {
    band.tap_or_hold(:keyboard(event.code), topping, event.time_stamp)
  }
}

pub fn key_up(event: KeyEvent) {
  // A Mac doesn't report the keys that are let go while Command is down.
  if event.key == "Meta" { forks.release_keys() } else { forks.release(:keyboard(event.code)) }
}

// A keyboard that doesn't type Latin letters goes by where its keys are.
fn topping_for(event: KeyEvent) -> Topping? {
  letter = if event.key.size == 1 { event.key.upper_ascii() } else { event.code.replace("Key", "") }
  Topping.all.first_where(it => it.letter == letter)
}
