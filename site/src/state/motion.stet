// Keeps the spindle turning.
import ../rules/cuts
import ../rules/spindle { Spindle }
import ../rules/trail { Trail }
import ./climbing

pub var shaft = Spindle(0.5)
pub var past = Trail()

// The pointer that has hold of the crank.
var hand: Int? = none

// In turns a second.
pub live speed = @shaft.speed()

pub live current_turn = cuts.turn_at(@shaft.position)

// How far the spindle is into its current turn, from 0 to 1.
pub live phase = cuts.to_turns(@shaft.position.floor_mod(cuts.ticks_per_turn))

// A screen can't follow a fast spindle, and would only flicker. So as this goes from 0 to 1, the
// moving parts fade into a steady blur.
pub live blur = ((@speed - 1.5) / 3.0).clamp(0.0, 1.0)

task turn {
  loop {
    now = await Window.next_frame()
    change((edit it) => it.advance(now))
  }
}

// A change of speed that the player makes, even by a sweep or the crank, ends her run of clean
// turns.
fn change(how: fn(edit Spindle)) {
  before = @shaft
  how(edit @shaft)
  if spindle.is_same_speed(@shaft.speed(), before.speed()) { return }
  @past.add(before, @shaft.time)
  climbing.restart_count()
}

pub fn align(reading: spindle.Reading) { @shaft.align(reading) }

// The turn that was under way this many milliseconds before the last frame.
pub fn turn_before(ms: Int) -> Int {
  time = @shaft.time - F64(ms)
  cuts.turn_at(@past.shaft_at(time, @shaft).position_at(time))
}

// In clicks a second.
pub fn rate(slices: Int) -> F64 { @speed * F64(slices) }

pub fn set_pace(pace: F64) { change((edit it) => it.set_pace(pace)) }

pub fn set_speed(wanted_speed: F64) {
  // The speed in force costs her no clean turns, however it was rounded. Any other tempo does.
  spec gap = (wanted_speed - (old @shaft).speed()).abs()
  claim if wanted_speed >= 0.01 and gap <= 1e-9 { climbing.restart_count never called }
  claim if wanted_speed >= 0.01 and gap >= 2.2e-8 { climbing.restart_count.calls.size == 1 }

  change((edit it) => it.set_speed(wanted_speed))
}

// This is Climb's own change of speed, and not hers.
pub fn climb_to(wanted_speed: F64) {
  @past.add(@shaft, @shaft.time)
  @shaft.set_speed(wanted_speed)
}

pub fn sweep_to(wanted_speed: F64) { @shaft.sweep_to(wanted_speed) }

pub fn grab_crank(pointer: Int, angle: F64) {
  @hand = pointer
  @shaft.grab_crank(angle)
}

pub fn move_crank(pointer: Int, angle: F64) {
  if @hand == pointer { @shaft.move_crank(angle) }
}

pub fn release_crank(pointer: Int) {
  if @hand != pointer { return }
  @hand = none
  change((edit it) => it.release_crank())
}
