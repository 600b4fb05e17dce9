// The parts that the player has taken over, if any.
import ../rules/headphones { Delay, Press }
import ../rules/pancakes { Pancake, Topping }
import ../rules/score { Mark }
import ../rules/taps { Attempt }
import ../rules/tempo { Zone }
import ./climbing
import ./forks
import ./motion

// One for each hand.
pub const most_parts = 2

// How long the fork is drawn down for after a tap.
const jab_ms = 90.0

pub data Session {
  key topping: Topping,
  attempt: Attempt,
  // For each press, the pointer that made it, for as long as that's down and may yet scroll.
  pointers: List<Int?> = [],
  // The speaker clicks as this rises, so it still counts a press that has been taken back.
  clicks: Int = 0,
  tapped_at: F64? = none,
}

// The part that she's had longest is first.
pub var sessions: List<Session> = []

tested claim @sessions.size <= most_parts
tested claim every session in @sessions { session.pointers.size == session.attempt.presses.size }

// How late her headphones are. It outlasts her parts.
pub var delay: Delay = 0

tested claim every session in @sessions { session.attempt.delay == @delay }

// Her parts in the order of their pancakes and keys, so that her left hand's is on the left.
pub live left_to_right = Topping.all.filter(it => is_mine(it))

live marks_by_place = @sessions.map(it => score.marks(it.attempt))

pub fn Session.zone(self) -> Zone { tempo.zone(motion.rate(@attempt.slices)) }

pub fn is_mine(topping: Topping) -> Bool { @sessions.any(it => it.topping == topping) }

pub fn can_tap(topping: Topping) -> Bool {
  @sessions.any(it => it.topping == topping and it.zone() == :beat)
}

pub fn place_of(topping: Topping) -> Int? { @sessions.find_where(it => it.topping == topping) }

pub fn marks(topping: Topping) -> List<Mark> {
  if place_of(topping) is some(place) { @marks_by_place[place] } else { [] }
}

pub fn clicks(topping: Topping) -> Int {
  if place_of(topping) is some(place) { @sessions[place].clicks } else { 0 }
}

pub fn is_jabbing(topping: Topping) -> Bool {
  place = place_of(topping) else return false
  @sessions[place].tapped_at is some(time) and motion.shaft.time - time < jab_ms
}

// A part that's hers already gets a clean plate, and keeps its place.
pub fn begin(cake: Pancake) {
  fresh = Session { topping: cake.topping, attempt: Attempt(cake.slices, delay: @delay) }
  if place_of(cake.topping) is some(place) {
    @sessions[place] = fresh
  } else {
    @sessions.push(fresh)
  }

  climbing.start_over()
}

pub fn end(topping: Topping) {
  _ = @sessions.remove(place_of(topping) else return)
  climbing.start_over()
}

pub fn set_delay(new_delay: Delay) {
  // Each part keeps its presses, and the count that the speaker clicks by.
  claim @delay == new_delay and @sessions.size == old @sessions.size
  claim every i, was in old @sessions {
    now = @sessions[i]
    now.topping == was.topping
      and now.attempt.slices == was.attempt.slices
      and identical(now.attempt.presses, was.attempt.presses)
      and now.attempt.taps.size == was.attempt.taps.size
      and now.clicks == was.clicks
      and (now.attempt.delay == new_delay or new_delay == old @delay)
  }

  claim identical(motion.shaft, old motion.shaft)

  if new_delay == @delay { return }
  @delay = new_delay
  for edit session in @sessions { session.attempt.set_delay(new_delay) }

  climbing.start_over()
}

// Pressing the player's own fork is a tap, as long as its part is slow enough to be a beat.
pub fn press(grip: forks.Grip, topping: Topping, time: F64) {
  if not can_tap(topping) { return forks.press(grip, topping) }
  tap(topping, time, pointer: if grip is :pointer(id) { id } else { none })
}

pub fn tap(topping: Topping, time: F64, pointer: Int? = none) {
  // A tap is recorded with that very time, and with how the spindle was turning up to then.
  claim before Attempt.tap(_, pressed) {
    identical(pressed, Press(time, old motion.shaft, old motion.past))
  }

  // Every tap is at a speed for which Attempt.tap is proved to give the right error.
  claim before Attempt.tap(_, pressed) { 0.001 <= pressed.shaft.speed() <= 10.0 }

  spec is_a_beat = any part in old @sessions {
    part.topping == topping and tempo.zone(old motion.speed * F64(part.attempt.slices)) == :beat
  }

  claim Attempt.tap.calls.size == if is_a_beat { 1 } else { 0 }

  // Her other part is left just as it was. Its marks, tally and streak come from nothing else.
  claim @sessions.size == old @sessions.size
  claim every i, was in old @sessions { was.topping == topping or identical(@sessions[i], was) }

  place = @sessions.find_where(it => it.topping == topping and it.zone() == :beat) else return
  edit session = @sessions[place]
  session.attempt.tap(Press(time, motion.shaft, motion.past))
  session.pointers.push(pointer)
  session.clicks += 1
  session.tapped_at = time
}

// Which part this pointer has tapped and is still down on, and which of its presses that was.
fn find_press(pointer: Int) -> (Int, Int)? {
  for place, session in @sessions {
    if session.pointers.find(pointer) is some(index) { return (place, index) }
  }

  none
}

// Once its pointer has lifted, a tap is there to stay.
pub fn lift(pointer: Int) {
  (place, index) = find_press(pointer) else return
  @sessions[place].pointers[index] = none
}

// A tap has to sound as the finger lands, and only later does the browser say that it's a scroll.
pub fn take_back(pointer: Int) {
  (place, index) = find_press(pointer) else return
  edit session = @sessions[place]
  _ = session.pointers.remove(index)
  session.attempt.take_back(index)
}
