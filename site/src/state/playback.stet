// Tells the speaker what to play, and keeps the picture in step with what's heard.
import ../rules/pancakes { Topping }
import ../rules/sound_heard { Hearing }
import ../rules/synth { Orders, Part }
import ./forks
import ./motion
import ./plates
import ./practice
import ./speaker { Speaker }

pub var is_muted = false
pub var is_broken = false

live orders = Orders {
  speed: motion.speed,
  parts: Topping.all.map(it => part_for(it)),
  is_muted: @is_muted,
}

fn part_for(topping: Topping) -> Part {
  cake = plates.find(topping) else return Part {}
  Part {
    slices: cake.slices,
    is_held: forks.is_down(topping),
    taps_made: practice.taps_made(topping),
  }
}

pub fn toggle_mute() { @is_muted = not @is_muted }

pub fn hear(time: F64) -> Hearing {
  has_clicks = not @is_muted and @orders.parts.any(it => it.is_held)
  if has_clicks { Speaker.hear(time) } else { :silence }
}

task send_orders {
  restart on @orders, motion.shaft.time

  if Speaker.play(@orders, motion.shaft.position) is some(reading) { motion.align(reading) }
  @is_broken = Speaker.is_broken()
}
