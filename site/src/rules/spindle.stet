// The spindle as the page sees it, with the crank and the flywheel that drive it.
//
// A pace is the crank's turns a second, and a speed is the spindle's. Times are in milliseconds.
import ./cuts

pub const top_pace = 2.55

// No hand can crank 65 times a second, so the gears multiply a fast pace far more than a slow one.
const gearing = 2.6

// A sweep is slow enough to hear the clicks fuse. This is its change of pace in a second.
const sweep_rate = 0.3

// How long the hand's pace is averaged for, and how long the flywheel takes to follow it.
const hand_seconds = 0.15
const flywheel_seconds = 0.8

// A flywheel that's let go below this pace comes to rest.
const least_pace = 0.03

// A brake only ever nears zero, so any speed under this one is a standstill. It's the slider's
// first step.
const least_speed = 0.01

const small_gap_seconds = 0.1

pub fn speed_at(pace: F64) -> F64 { (gearing * pace).sinh() / gearing }

pub fn pace_for(speed: F64) -> F64 { (gearing * speed).asinh() / gearing }

// These three gaps between speeds go together, in turns a second. The code uses only the middle
// one. The claims on motion.set_speed use the outer two, which climb.tests checks.

// After any steps of Climb's, a tempo that's typed again is at most this far from the speed.
pub const most_rounding_gap = 1e-9

// A trip through the gears rounds more, by up to about half of this.
const same_speed_gap = 2e-8

// Whole tempos and steps on any pancakes are 1/720,720 of a turn a minute apart, which is 2.3e-8.
// Less their rounding, two that differ are at least this far apart.
pub const least_tempo_gap = 2.2e-8

pub fn is_same_speed(one: F64, other: F64) -> Bool { (one - other).abs() < same_speed_gap }

// `wound` is how far the hand has turned the crank since the last frame.
type Drive = coasting | sweeping(to_pace: F64) | by_hand(wound: F64, hand_pace: F64)

pub type Spindle {
  pub readonly position: Int = 0,
  pub readonly time: F64 = 0.0,
  pub readonly pace: F64,
  // The speed that goes with the pace. It's kept, since a trip through the gears would round it.
  geared: F64,
  // In turns, clockwise from the top.
  pub readonly crank_angle: F64 = 0.125,
  drive: Drive = :coasting,
}

pub fn Spindle.new(speed: F64) -> Spindle { Spindle { pace: pace_for(speed), geared: speed } }

pub fn Spindle.speed(self) -> F64 {
  claim result == 0.0 or result >= 0.01

  if @geared >= least_speed { @geared } else { 0.0 }
}

// A tap comes between two frames, so it can't use the position that was last drawn.
pub fn Spindle.position_at(self, time: F64) -> Int {
  // To within a tick, it has gone on turning at its speed, before or after the last frame.
  claim if 0.0 <= @speed() <= 200.0 and (time - @time).abs() <= 60_000.0 {
    (F64(result - @position) - 720_720.0 * @speed() * (time - @time)).abs() <= 1.0
  }

  @position + cuts.to_ticks(@speed() * (time - @time) / 1000.0)
}

pub fn Spindle.advance(edit self, now: F64) {
  seconds = (now - @time) / 1000.0
  if seconds <= 0.0 { return }
  @position = @position_at(now)
  @time = now
  if @drive is not :by_hand(_, _) {
    @crank_angle = (@crank_angle + @pace * seconds).floor_mod(1.0)
  }

  match @drive {
    :coasting => {}
    :sweeping(to_pace) => {
      @turn_crank_at(to_pace.clamp(@pace - sweep_rate * seconds, @pace + sweep_rate * seconds))
    }
    :by_hand(wound, hand_pace) => {
      smoothed = ease(hand_pace, wound / seconds, seconds / hand_seconds)
      @turn_crank_at(ease(@pace, smoothed, seconds / flywheel_seconds).clamp(0.0, top_pace))
      @drive = :by_hand(0.0, smoothed)
    }
  }
}

fn ease(from: F64, to: F64, time_constants: F64) -> F64 {
  to + (from - to) * (-time_constants).exp()
}

pub fn Spindle.set_pace(edit self, pace: F64) {
  // Steps that should add up to nothing can leave a rounding error, which would never stop.
  @turn_crank_at(pace.round_to(9).clamp(0.0, top_pace))
  @drive = :coasting
}

pub fn Spindle.set_speed(edit self, speed: F64) {
  claim if speed >= 0.01 { @speed() == speed }

  @pace = pace_for(speed)
  @geared = speed
  @drive = :coasting
}

fn Spindle.turn_crank_at(edit self, pace: F64) {
  if pace == @pace { return }
  @pace = pace
  @geared = speed_at(pace)
}

pub fn Spindle.sweep_to(edit self, speed: F64) {
  @drive = :sweeping(pace_for(speed).clamp(0.0, top_pace))
}

pub fn Spindle.grab_crank(edit self, angle: F64) {
  @crank_angle = angle
  @drive = :by_hand(0.0, @pace)
}

// The hand is taken to have gone the short way round. Going backward acts as a brake.
pub fn Spindle.move_crank(edit self, angle: F64) {
  :by_hand(wound, hand_pace) = @drive else return
  @drive = :by_hand(wound + (angle - @crank_angle + 0.5).floor_mod(1.0) - 0.5, hand_pace)
  @crank_angle = angle
}

// The flywheel keeps its speed, which frees both hands for the forks.
pub fn Spindle.release_crank(edit self) {
  if @drive is :by_hand(_, _) {
    @set_pace(if @pace < least_pace { 0.0 } else { @pace })
  }
}

// The position that's heard at this time.
pub data Reading { position: Int, time: F64 }

// A spindle that passes through this reading, at this speed.
pub fn Spindle.passing(reading: Reading, speed: F64) -> Spindle {
  Spindle { ..Spindle(speed), position: reading.position, time: reading.time }
}

// The sound has a clock of its own, which the picture follows. Each reading is a few milliseconds
// out, so a small gap is closed a little at a time.
pub fn Spindle.align(edit self, reading: Reading) {
  gap = reading.position - @position_at(reading.time)
  is_small = cuts.to_turns(gap).abs() < @speed() * small_gap_seconds
  @position += if is_small { gap / 10 } else { gap }
}
