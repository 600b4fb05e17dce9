// The part that the player has taken over, if any.
import ../rules/pancakes { Pancake, Topping }
import ../rules/score { Mark }
import ../rules/spindle { Spindle }
import ../rules/taps { Attempt }
import ../rules/tempo
import ./forks
import ./motion

// How long the fork is drawn down for after a tap.
const jab_ms = 90.0

pub data Session { topping: Topping, attempt: Attempt, tapped_at: F64? = none }

pub var session: Session? = none

pub live marks: List<Mark> = if @session is some(now) { score.marks(now.attempt) } else { [] }
pub live zone = tempo.zone(motion.rate(@session?.attempt.slices else 1))

pub fn is_mine(topping: Topping) -> Bool { @session?.topping == topping }

pub fn tap_count(topping: Topping) -> Int {
  if @session is some(now) and now.topping == topping { now.attempt.taps.size } else { 0 }
}

pub fn is_jabbing(topping: Topping) -> Bool {
  is_mine(topping) and @session?.tapped_at is some(time) and motion.shaft.time - time < jab_ms
}

pub fn begin(cake: Pancake) {
  @session = Session { topping: cake.topping, attempt: Attempt(cake.slices) }
}

pub fn end() { @session = none }

// Pressing the player's own fork is a tap, as long as its part is slow enough to be a beat.
pub fn press(grip: forks.Grip, topping: Topping, time: F64) {
  if is_mine(topping) and @zone == :beat { tap(time) } else { forks.press(grip, topping) }
}

pub fn tap(time: F64) {
  // A tap is judged by where the spindle was at that very time, and by how fast it was turning.
  claim before Attempt.tap(_, judged_position, judged_speed) {
    last Spindle.position_at(shaft, time) returned judged_position
      and identical(judged_speed, shaft.speed())
  }

  // Every tap is at a speed for which Attempt.tap is proved to give the right error.
  claim before Attempt.tap(_, _, judged_speed) { 0.001 <= judged_speed <= 10.0 }

  claim Attempt.tap.calls.size == if old (@session is not none and @zone == :beat) { 1 } else { 0 }

  if @zone != :beat { return }
  (position, speed) = (motion.shaft.position_at(time), motion.speed)
  if edit @session is some(now) {
    now.attempt.tap(position, speed)
    now.tapped_at = time
  }
}
