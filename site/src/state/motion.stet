// Keeps the spindle turning.
import ../rules/cuts
import ../rules/spindle { Spindle }
import ../rules/tempo
import ../rules/trail { Trail }
import ./climbing

pub var shaft = Spindle(0.5)
pub var past = Trail()

// The pointer that has hold of the crank.
var hand: Int? = none

// In turns a second.
pub live speed = @shaft.speed()

pub live current_turn = cuts.turn_at(@shaft.position)

// How far the spindle is into its current turn, from 0 to 1.
pub live phase = cuts.to_turns(@shaft.position.floor_mod(cuts.ticks_per_turn))

// A screen can't follow a fast spindle, and would only flicker. So as this goes from 0 to 1, the
// moving parts fade into a steady blur.
pub live blur = ((@speed - 1.5) / 3.0).clamp(0.0, 1.0)

task turn {
  loop {
    now = await Window.next_frame()
    change((edit it) => it.advance(now))
  }
}

// Everything that touches the spindle comes through here. The trail keeps each step of Climb's, and
// each change of speed that she makes, even by a sweep or the crank. Only hers end her run of clean
// turns.
fn change(how: fn(edit Spindle), is_step: Bool = false) {
  before = @shaft
  how(edit @shaft)
  is_her_change = not is_step and not spindle.is_same_speed(@shaft.speed(), before.speed())
  if is_step or is_her_change { @past.add(before, @shaft.time) }
  if is_her_change { climbing.restart_count() }
}

pub fn align(reading: spindle.Reading) { change((edit it) => it.align(reading)) }

// The turn that was under way this many milliseconds before the last frame.
pub fn turn_before(ms: Int) -> Int {
  time = @shaft.time - F64(ms)
  cuts.turn_at(@past.shaft_at(time, @shaft).position_at(time))
}

// In clicks a second.
pub fn rate(slices: Int) -> F64 { @speed * F64(slices) }

pub fn is_beat(slices: Int) -> Bool { tempo.is_beat(@speed, slices) }

pub fn set_pace(pace: F64) { change((edit it) => it.set_pace(pace)) }

pub fn set_speed(wanted_speed: F64) {
  // The speed in force costs her no clean turns, however it was rounded. Any other tempo does.
  spec gap = (wanted_speed - (old @shaft).speed()).abs()
  spec is_moving = wanted_speed >= 0.01
  claim if is_moving and gap <= spindle.most_rounding_gap { climbing.restart_count never called }
  claim if is_moving and gap >= spindle.least_tempo_gap { climbing.restart_count.calls.size == 1 }

  change((edit it) => it.set_speed(wanted_speed))
}

pub fn climb_to(wanted_speed: F64) {
  change((edit it) => it.set_speed(wanted_speed), is_step: true)
}

pub fn sweep_to(wanted_speed: F64) { change((edit it) => it.sweep_to(wanted_speed)) }

pub fn grab_crank(pointer: Int, angle: F64) {
  @hand = pointer
  change((edit it) => it.grab_crank(angle))
}

pub fn move_crank(pointer: Int, angle: F64) {
  if @hand == pointer { change((edit it) => it.move_crank(angle)) }
}

pub fn release_crank(pointer: Int) {
  if @hand != pointer { return }
  @hand = none
  change((edit it) => it.release_crank())
}
