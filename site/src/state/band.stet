// What involves the plates, the forks and the spindle together.
import ../rules/cuts { Slices }
import ../rules/pancakes { Pancake }
import ../rules/tempo
import ./forks
import ./motion
import ./plates
import ./practice

pub live held = plates.batch.filter(it => forks.is_down(it.topping))

// The pancakes that the page speaks of, lowest first. One fork makes no interval, so until two are
// down it's all of them.
pub live chord = (if @held.size >= 2 { @held } else { plates.batch }).sorted_by(it => it.slices)
pub live chord_counts: List<Slices> = @chord.map(it => it.slices)

// How the slowest of them sounds.
pub live zone = tempo.zone(motion.rate(@chord_counts.min() else 1))

// A chord gives way to a chord on the same bottom note, so that the two can be compared.
pub fn serve(counts: [Slices]) {
  speed = if @zone == :pitch { tempo.chord_speed(counts) } else { tempo.beat_speed(counts) }
  plates.start_over(counts)
  pin_all(true)
  motion.set_speed(speed)
}

pub fn sweep_to_beat() { sweep_to(tempo.beat_speed(plates.counts)) }

pub fn sweep_to_chord() {
  hand_back()
  sweep_to(tempo.chord_speed(plates.counts))
}

// With every fork up there would be nothing to hear, so in that case this pins them all.
fn sweep_to(speed: F64) {
  is_silent = practice.session is none and not plates.batch.any(it => forks.is_down(it.topping))
  if is_silent { pin_all(true) }
  motion.sweep_to(speed)
}

pub fn pin_all(is_on: Bool) {
  for cake in plates.batch { forks.set_pinned(cake.topping, is_on) }
}

// The other parts play on, at a speed that can be tapped to.
pub fn take_over(cake: Pancake) {
  pin_all(true)
  forks.put_away(cake.topping)
  practice.begin(cake)

  // Setting even the same speed ends a sweep.
  motion.set_speed(
    if practice.zone == :beat { motion.speed } else { tempo.beat_speed(plates.counts) }
  )
}

pub fn hand_back() {
  if practice.session is some(session) { forks.set_pinned(session.topping, true) }
  practice.end()
}
