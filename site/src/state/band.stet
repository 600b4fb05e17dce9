// What involves the plates, the forks and the spindle together.
import ../rules/cuts { Slices }
import ../rules/pancakes { Pancake, Topping }
import ../rules/tempo
import ./forks
import ./motion
import ./plates
import ./practice

pub live held = plates.batch.filter(it => forks.is_down(it.topping))

// The pancakes that the page speaks of, lowest first. One fork makes no interval, so until two are
// down it's all of them.
pub live chord = (if @held.size >= 2 { @held } else { plates.batch }).sorted_by(it => it.slices)
pub live chord_counts: List<Slices> = @chord.map(it => it.slices)

// How the slowest of them sounds.
pub live zone = tempo.zone(motion.rate(@chord_counts.min() else 1))

// Pressing the player's own fork is a tap, as long as its part is slow enough to be a beat.
pub fn tap_or_hold(grip: forks.Grip, topping: Topping, time: F64) {
  is_tap = practice.can_tap(topping)
  forks.hold(grip, topping, not is_tap and plates.find(topping) is not none)
  if is_tap {
    practice.tap(topping, time, pointer: if grip is :pointer(id) { id } else { none })
  }
}

// A chord gives way to a chord on the same bottom note, so that the two can be compared.
pub fn serve(counts: [Slices]) {
  speed = if @zone == :pitch { tempo.chord_speed(counts) } else { tempo.beat_speed(counts) }
  plates.replace_batch(counts)
  pin_all(true)
  motion.set_speed(speed)
}

pub fn sweep_to_beat() { sweep_to(tempo.beat_speed(plates.counts)) }

pub fn sweep_to_chord() {
  for cake in plates.batch {
    if practice.is_mine(cake.topping) { hand_back(cake.topping) }
  }

  sweep_to(tempo.chord_speed(plates.counts))
}

// With every fork up there would be nothing to hear, so in that case this pins them all.
fn sweep_to(speed: F64) {
  is_silent = practice.sessions.is_empty() and not plates.batch.any(it => forks.is_down(it.topping))
  if is_silent { pin_all(true) }
  motion.sweep_to(speed)
}

pub fn pin_all(is_on: Bool) {
  for cake in plates.batch { forks.set_pinned(cake.topping, is_on) }
}

// The pancakes that aren't hers play on, at a speed at which each of her parts can be tapped.
pub fn take_over(cake: Pancake) {
  if practice.sessions.size == practice.most_parts { hand_back(practice.sessions[0].topping) }
  for other in plates.batch {
    if not practice.is_mine(other.topping) { forks.set_pinned(other.topping, true) }
  }

  forks.put_away(cake.topping)
  practice.begin(cake)

  // With both pancakes in her hands, she'd have nothing else to play against.
  if plates.batch.size == 2 and practice.sessions.size == 2 { forks.set_pinned(cake.topping, true) }

  // Setting even the same speed ends a sweep.
  is_playable = practice.sessions.all(it => it.is_beat())
  motion.set_speed(if is_playable { motion.speed } else { tempo.beat_speed(plates.counts) })
}

pub fn hand_back(topping: Topping) {
  forks.set_pinned(topping, true)
  practice.end(topping)
}
