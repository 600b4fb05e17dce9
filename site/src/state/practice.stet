// The parts that the player has taken over, if any.
import ../rules/headphones { Delay, Press }
import ../rules/pancakes { Pancake, Topping }
import ../rules/score { Mark }
import ../rules/taps { Attempt }
import ../rules/tempo { Zone }
import ./climbing
import ./forks
import ./motion

// One for each hand.
pub const most_parts = 2

// How long the fork is drawn down for after a tap.
const jab_ms = 90.0

pub data Session { key topping: Topping, attempt: Attempt, tapped_at: F64? = none }

// The part that she's had longest is first.
pub var sessions: List<Session> = []

tested claim @sessions.size <= most_parts

// How late her headphones are. It outlasts her parts.
pub var delay: Delay = 0

tested claim every session in @sessions { session.attempt.delay == @delay }

// Her parts in the order of their pancakes and keys, so that her left hand's is on the left.
pub live left_to_right = Topping.all.filter(it => is_mine(it))

live marks_by_place = @sessions.map(it => score.marks(it.attempt))

pub fn Session.zone(self) -> Zone { tempo.zone(motion.rate(@attempt.slices)) }

pub fn is_mine(topping: Topping) -> Bool { @sessions.any(it => it.topping == topping) }

pub fn can_tap(topping: Topping) -> Bool {
  @sessions.any(it => it.topping == topping and it.zone() == :beat)
}

pub fn place_of(topping: Topping) -> Int? { @sessions.find_where(it => it.topping == topping) }

pub fn marks(topping: Topping) -> List<Mark> {
  if place_of(topping) is some(place) { @marks_by_place[place] } else { [] }
}

pub fn tap_count(topping: Topping) -> Int {
  if place_of(topping) is some(place) { @sessions[place].attempt.taps.size } else { 0 }
}

pub fn is_jabbing(topping: Topping) -> Bool {
  place = place_of(topping) else return false
  @sessions[place].tapped_at is some(time) and motion.shaft.time - time < jab_ms
}

// A part that's hers already gets a clean plate, and keeps its place.
pub fn begin(cake: Pancake) {
  fresh = Session { topping: cake.topping, attempt: Attempt(cake.slices, delay: @delay) }
  if place_of(cake.topping) is some(place) {
    @sessions[place] = fresh
  } else {
    @sessions.push(fresh)
  }

  climbing.start_over()
}

pub fn end(topping: Topping) {
  _ = @sessions.remove(place_of(topping) else return)
  climbing.start_over()
}

pub fn set_delay(new_delay: Delay) {
  // Each part keeps its presses, and so its count of taps, which is what the speaker clicks by.
  claim @delay == new_delay and @sessions.size == old @sessions.size
  claim every i, was in old @sessions {
    now = @sessions[i]
    now.topping == was.topping
      and now.attempt.slices == was.attempt.slices
      and identical(now.attempt.presses, was.attempt.presses)
      and now.attempt.taps.size == was.attempt.taps.size
      and (now.attempt.delay == new_delay or new_delay == old @delay)
  }

  claim identical(motion.shaft, old motion.shaft)

  if new_delay == @delay { return }
  @delay = new_delay
  for edit session in @sessions { session.attempt.set_delay(new_delay) }

  climbing.start_over()
}

// Pressing the player's own fork is a tap, as long as its part is slow enough to be a beat.
pub fn press(grip: forks.Grip, topping: Topping, time: F64) {
  if can_tap(topping) { tap(topping, time) } else { forks.press(grip, topping) }
}

pub fn tap(topping: Topping, time: F64) {
  // A tap is recorded with that very time, and with how the spindle was turning up to then.
  claim before Attempt.tap(_, pressed) {
    identical(pressed, Press(time, old motion.shaft, old motion.past))
  }

  // Every tap is at a speed for which Attempt.tap is proved to give the right error.
  claim before Attempt.tap(_, pressed) { 0.001 <= pressed.shaft.speed() <= 10.0 }

  spec is_a_beat = any part in old @sessions {
    part.topping == topping and tempo.zone(old motion.speed * F64(part.attempt.slices)) == :beat
  }

  claim Attempt.tap.calls.size == if is_a_beat { 1 } else { 0 }

  // Her other part is left just as it was. Its marks, tally and streak come from nothing else.
  claim @sessions.size == old @sessions.size
  claim every i, was in old @sessions { was.topping == topping or identical(@sessions[i], was) }

  place = @sessions.find_where(it => it.topping == topping and it.zone() == :beat) else return
  edit session = @sessions[place]
  session.attempt.tap(Press(time, motion.shaft, motion.past))
  session.tapped_at = time
}
