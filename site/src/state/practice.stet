// The parts that the player has taken over, if any.
import ../rules/cuts { Slices }
import ../rules/headphone_delay { Delay }
import ../rules/pancakes { Pancake, Topping }
import ../rules/score { Mark }
import ../rules/sound_heard { Hearing }
import ../rules/taps { Attempt }
import ../rules/tempo { Zone }
import ../rules/timing { Timing }
import ./climbing
import ./forks
import ./motion
import ./playback

// One for each hand.
pub const most_parts = 2

// How long the fork is drawn down for after a tap.
const jab_ms = 90.0

// One of her taps, which is in the attempt if it could be judged. It keeps the pointer that made it
// for as long as that's down and may yet scroll.
pub data Stroke { is_judged: Bool, pointer: Int? }

pub data Session {
  key topping: Topping,
  attempt: Attempt,
  strokes: List<Stroke> = [],
  // The speaker clicks as this rises, so it still counts a press that has been taken back.
  clicks: Int = 0,
  tapped_at: F64? = none,
}

// The part that she's had longest is first.
pub var sessions: List<Session> = []

tested claim @sessions.size <= most_parts

tested claim every session in @sessions {
  session.strokes.count(it => it.is_judged) == session.attempt.presses.size
}

// How late her headphones are. It outlasts her parts.
pub var delay: Delay = 0

tested claim every session in @sessions { session.attempt.delay == @delay }

// Her parts in the order of their pancakes and keys, so that her left hand's is on the left.
pub live left_to_right = Topping.all.filter(it => is_mine(it))

live marks_by_place = @sessions.map(it => it.marks())

fn Session.marks(self) -> List<Mark> {
  var gaps = List<Int>()
  for index, stroke in @strokes {
    if not stroke.is_judged { gaps.push(index - gaps.size) }
  }

  score.excuse(score.marks(@attempt), @attempt, gaps)
}

pub fn Session.is_last_tap_unjudged(self) -> Bool { @strokes.last()?.is_judged == false }

pub fn Session.zone(self) -> Zone { tempo.zone(motion.rate(@attempt.slices)) }

pub fn is_mine(topping: Topping) -> Bool { @sessions.any(it => it.topping == topping) }

pub fn can_tap(topping: Topping) -> Bool {
  @sessions.any(it => it.topping == topping and it.zone() == :beat)
}

pub fn place_of(topping: Topping) -> Int? { @sessions.find_where(it => it.topping == topping) }

pub fn marks(topping: Topping) -> List<Mark> {
  if place_of(topping) is some(place) { @marks_by_place[place] } else { [] }
}

pub fn clicks(topping: Topping) -> Int {
  if place_of(topping) is some(place) { @sessions[place].clicks } else { 0 }
}

pub fn is_jabbing(topping: Topping) -> Bool {
  place = place_of(topping) else return false
  @sessions[place].tapped_at is some(time) and motion.shaft.time - time < jab_ms
}

// A part that's hers already gets a clean plate, and keeps its place.
pub fn begin(cake: Pancake) {
  fresh = Session { topping: cake.topping, attempt: Attempt(cake.slices, delay: @delay) }
  if place_of(cake.topping) is some(place) {
    @sessions[place] = fresh
  } else {
    @sessions.push(fresh)
  }

  climbing.start_over()
}

pub fn end(topping: Topping) {
  _ = @sessions.remove(place_of(topping) else return)
  climbing.start_over()
}

pub fn set_delay(new_delay: Delay) {
  // Each part keeps its presses, and the count that the speaker clicks by.
  claim @delay == new_delay and @sessions.size == old @sessions.size
  claim every i, was in old @sessions {
    now = @sessions[i]
    now.topping == was.topping
      and now.attempt.slices == was.attempt.slices
      and identical(now.attempt.presses, was.attempt.presses)
      and now.attempt.taps.size == was.attempt.taps.size
      and now.clicks == was.clicks
      and (now.attempt.delay == new_delay or new_delay == old @delay)
  }

  claim identical(motion.shaft, old motion.shaft)

  if new_delay == @delay { return }
  @delay = new_delay
  for edit session in @sessions { session.attempt.set_delay(new_delay) }

  climbing.start_over()
}

// Pressing the player's own fork is a tap, as long as its part is slow enough to be a beat.
pub fn press(grip: forks.Grip, topping: Topping, time: F64) {
  if not can_tap(topping) { return forks.press(grip, topping) }
  tap(topping, time, pointer: if grip is :pointer(id) { id } else { none })
}

pub fn tap(topping: Topping, time: F64, pointer: Int? = none) {
  record(topping, time, pointer, playback.hear(time))
}

fn record(topping: Topping, time: F64, pointer: Int?, hearing: Hearing) {
  // A tap is judged by what she heard. It goes by the picture only in silence, and then with that
  // very time, and with how the spindle was turning up to then.
  claim before Attempt.tap(_, pressed) {
    match hearing {
      :playing(sound) => identical(some(pressed), sound.timing())
      :silence => identical(pressed, Timing(:page_clock, time, old motion.shaft, old motion.past))
      :unclear => false
    }
  }

  // Every tap is at a speed for which Attempt.tap is proved to give the right error.
  claim before Attempt.tap(_, pressed) { 0.001 <= pressed.shaft.speed() <= 10.0 }

  spec is_a_beat = any part in old @sessions {
    part.topping == topping and tempo.zone(old motion.speed * F64(part.attempt.slices)) == :beat
  }

  spec is_heard_as_a_beat = hearing is :playing(sound)
    and sound.timing() is some(heard)
    and every part in old @sessions {
      part.topping != topping or tempo.zone(heard.shaft.speed() * F64(part.attempt.slices)) == :beat
    }

  claim Attempt.tap.calls.size <= if is_a_beat { 1 } else { 0 }
  claim if is_a_beat and (hearing is :silence or is_heard_as_a_beat) { Attempt.tap.calls.size == 1 }

  // Her other part is left just as it was. Its marks, tally and streak come from nothing else.
  claim @sessions.size == old @sessions.size
  claim every i, was in old @sessions { was.topping == topping or identical(@sessions[i], was) }

  place = @sessions.find_where(it => it.topping == topping and it.zone() == :beat) else return
  edit session = @sessions[place]
  timed = timing_of(hearing, time, session.attempt.slices)
  if timed is some(pressed) { session.attempt.tap(pressed) }
  session.strokes.push(Stroke { is_judged: timed is not none, pointer })
  session.clicks += 1
  session.tapped_at = time
}

// The sound can still be at rest, or a chord, when the picture is already a beat.
fn timing_of(hearing: Hearing, time: F64, slices: Slices) -> Timing? {
  claim if result is some(pressed) { 0.001 <= pressed.shaft.speed() <= 10.0 }

  pressed = match hearing {
    :silence => Timing(:page_clock, time, motion.shaft, motion.past)
    :unclear => return none
    :playing(sound) => try sound.timing()
  }

  if tempo.zone(pressed.shaft.speed() * F64(slices)) == :beat { pressed } else { none }
}

// Which part this pointer has tapped and is still down on, and which of its strokes that was.
fn find_stroke(pointer: Int) -> (Int, Int)? {
  for place, session in @sessions {
    if session.strokes.find_where(it => it.pointer == pointer) is some(index) {
      return (place, index)
    }
  }

  none
}

// Once its pointer has lifted, a tap is there to stay.
pub fn lift(pointer: Int) {
  (place, index) = find_stroke(pointer) else return
  @sessions[place].strokes[index].pointer = none
}

// A tap has to sound as the finger lands, and only later does the browser say that it's a scroll.
pub fn take_back(pointer: Int) {
  (place, index) = find_stroke(pointer) else return
  edit session = @sessions[place]
  if session.strokes.remove(index).is_judged {
    session.attempt.take_back(session.strokes[..index].count(it => it.is_judged))
  }
}
