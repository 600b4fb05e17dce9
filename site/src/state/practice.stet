// The parts that the player has taken over, if any.
import ../rules/cuts { Slices }
import ../rules/headphone_delay { Delay }
import ../rules/pancakes { Pancake, Topping }
import ../rules/score { Mark }
import ../rules/sound_heard { Hearing }
import ../rules/taps { Attempt }
import ../rules/tempo
import ../rules/timing { Timing }
import ./climbing
import ./motion
import ./playback

// One for each hand.
pub const most_parts = 2

// How long the fork is drawn down for after a tap.
const jab_ms = 90.0

pub data Session {
  key topping: Topping,
  attempt: Attempt,
  // The synth sounds a tap as this rises, so it still counts one that has been taken back.
  taps_made: Int = 0,
  tapped_at: F64? = none,
}

// The part that she's had longest is first.
pub var sessions: List<Session> = []

tested claim @sessions.size <= most_parts

// How late her headphones are. It outlasts her parts.
pub var delay: Delay = 0

tested claim every session in @sessions { session.attempt.delay == @delay }

// Her parts in the order of their pancakes and keys, so that her left hand's is on the left.
pub live left_to_right = @sessions.sorted_by(it => Int(it.topping))

live marks_by_place = @sessions.map(it => score.marks(it.attempt))

pub fn Session.is_beat(self) -> Bool { motion.is_beat(@attempt.slices) }

pub fn is_mine(topping: Topping) -> Bool { @sessions.any(it => it.topping == topping) }

pub fn can_tap(topping: Topping) -> Bool {
  @sessions.any(it => it.topping == topping and it.is_beat())
}

fn place_of(topping: Topping) -> Int? { @sessions.find_where(it => it.topping == topping) }

pub fn marks(topping: Topping) -> List<Mark> {
  if place_of(topping) is some(place) { @marks_by_place[place] } else { [] }
}

pub fn taps_made(topping: Topping) -> Int {
  if place_of(topping) is some(place) { @sessions[place].taps_made } else { 0 }
}

pub fn is_jabbing(topping: Topping) -> Bool {
  place = place_of(topping) else return false
  @sessions[place].tapped_at is some(time) and motion.shaft.time - time < jab_ms
}

// A part that's hers already gets a clean plate, and keeps its place.
pub fn begin(cake: Pancake) {
  fresh = Session { topping: cake.topping, attempt: Attempt(cake.slices, delay: @delay) }
  if place_of(cake.topping) is some(place) {
    @sessions[place] = fresh
  } else {
    @sessions.push(fresh)
  }

  climbing.restart_count()
}

pub fn end(topping: Topping) {
  _ = @sessions.remove(place_of(topping) else return)
  climbing.restart_count()
}

pub fn set_delay(new_delay: Delay) {
  // Each part keeps its taps, and the count that the synth sounds them by.
  claim @delay == new_delay and @sessions.size == old @sessions.size
  claim every i, was in old @sessions {
    now = @sessions[i]
    now.topping == was.topping
      and now.attempt.slices == was.attempt.slices
      and taps.are_same_taps(now.attempt.taps, was.attempt.taps)
      and now.taps_made == was.taps_made
      and (now.attempt.delay == new_delay or new_delay == old @delay)
  }

  claim identical(motion.shaft, old motion.shaft)

  if new_delay == @delay { return }
  @delay = new_delay
  for edit session in @sessions { session.attempt.set_delay(new_delay) }

  climbing.restart_count()
}

pub fn tap(topping: Topping, time: F64, pointer: Int? = none) {
  save_tap_if_beat(topping, time, pointer, playback.hear(time))
}

// This is given what she was hearing, so that its claims can speak of that.
fn save_tap_if_beat(topping: Topping, time: F64, pointer: Int?, hearing: Hearing) {
  // A tap is judged by what she heard. It goes by the picture only in silence, and then with that
  // very time, and with how the spindle was turning up to then.
  claim before Attempt.add(_, saved, _) {
    if saved is some(timed) {
      match hearing {
        :playing(sound) => identical(saved, sound.timing())
        :silence => identical(timed, Timing(:page_clock, time, old motion.shaft, old motion.past))
        :unclear => false
      }
    }
  }

  // Every judged tap is at a speed for which Attempt.add is proved to give the right error.
  claim before Attempt.add(_, saved, _) {
    if saved is some(timed) { 0.001 <= timed.shaft.speed() <= 10.0 }
  }

  spec is_a_beat = any part in old @sessions {
    part.topping == topping and tempo.zone(old motion.speed * F64(part.attempt.slices)) == :beat
  }

  spec is_heard_as_a_beat = hearing is :playing(sound)
    and sound.timing() is some(heard)
    and every part in old @sessions {
      part.topping != topping or tempo.zone(heard.shaft.speed() * F64(part.attempt.slices)) == :beat
    }

  claim Attempt.add.calls.size == if is_a_beat { 1 } else { 0 }
  claim before Attempt.add(_, saved, _) {
    if hearing is :silence or is_heard_as_a_beat { saved is not none }
  }

  // Her other part is left just as it was. Its marks, tally and streak come from nothing else.
  claim @sessions.size == old @sessions.size
  claim every i, was in old @sessions { was.topping == topping or identical(@sessions[i], was) }

  place = @sessions.find_where(it => it.topping == topping and it.is_beat()) else return
  edit session = @sessions[place]
  session.attempt.add(timing_as_heard(hearing, time, session.attempt.slices), pointer: pointer)
  session.taps_made += 1
  session.tapped_at = time
}

// It's none if the tap can't be judged.
fn timing_as_heard(hearing: Hearing, time: F64, slices: Slices) -> Timing? {
  claim if result is some(timed) { 0.001 <= timed.shaft.speed() <= 10.0 }

  timed = match hearing {
    :silence => Timing(:page_clock, time, motion.shaft, motion.past)
    :unclear => return none
    :playing(sound) => try sound.timing()
  }

  // The sound can still be at rest, or a chord, when the picture is already a beat.
  if tempo.is_beat(timed.shaft.speed(), slices) { timed } else { none }
}

// Which part this pointer has tapped and is still down on, and which of its taps that was.
fn find_tap(pointer: Int) -> (Int, Int)? {
  for place, session in @sessions {
    if session.attempt.taps.find_where(it => it.pointer == pointer) is some(index) {
      return (place, index)
    }
  }

  none
}

pub fn lift(pointer: Int) {
  (place, index) = find_tap(pointer) else return
  @sessions[place].attempt.lift(index)
}

// A tap has to sound as the finger lands, and only later does the browser say that it's a scroll.
pub fn take_back(pointer: Int) {
  (place, index) = find_tap(pointer) else return
  @sessions[place].attempt.take_back(index)
}
