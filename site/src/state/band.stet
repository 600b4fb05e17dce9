// Commands that involve the plates, the forks and the spindle together.
import ../rules/tempo
import ./forks
import ./motion
import ./plates

pub fn sweep_to_beat() { sweep_to(tempo.beat_speed(plates.counts)) }

pub fn sweep_to_chord() { sweep_to(tempo.chord_speed(plates.counts)) }

// With every fork up there would be nothing to hear, so in that case this pins them all.
fn sweep_to(speed: F64) {
  if not plates.batch.any(it => forks.is_down(it.topping)) { pin_all(true) }
  motion.sweep_to(speed)
}

pub fn pin_all(is_on: Bool) {
  for cake in plates.batch { forks.set_pinned(cake.topping, is_on) }
}
