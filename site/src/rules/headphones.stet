// Allows for headphones that bring the sound later than the browser knows.
import ./cuts { Slices }
import ./spindle { Spindle }
import ./tempo
import ./trail { Trail }

pub const most_ms = 500

// In milliseconds.
pub type Delay = Int where 0 <= it <= most_ms

pub fn parse_delay(text: Str) -> Delay? { Delay.of(try text.trim().to_int()) }

// A press of a key or a plate, with all that's needed to time it under any delay.
pub type Press { pub readonly time: F64, pub readonly shaft: Spindle, past: Trail }

pub fn Press.new(time: F64, shaft: Spindle, past: Trail) -> Press {
  claim identical(result.time, time) and identical(result.shaft, shaft)

  // It keeps enough of the trail for any delay, on a page that stays open for three years.
  claim every ms in 0..=500 {
    earlier = time - F64(ms)
    if 0.0 <= time <= 1e11 {
      identical(result.past.shaft_at(earlier, shaft), past.shaft_at(earlier, shaft))
    }
  }

  Press { time, shaft, past: past.since(time - F64(most_ms)) }
}

// The spindle's position and speed, this long before the press.
pub fn Press.before(self, delay: Delay, slices: Slices) -> (Int, F64) {
  // It counts as made that much earlier, even if the speed has changed since.
  spec earlier = @time - F64(delay)
  spec was = @past.shaft_at(earlier, @shaft)
  claim if tempo.zone(was.speed() * F64(slices)) == :beat {
    result.0 == was.position_at(earlier) and identical(result.1, was.speed())
  }

  // No delay takes a tap to a speed at which its error isn't proved to be right.
  claim if 0.001 <= @shaft.speed() <= 10.0 { 0.001 <= result.1 <= 10.0 }

  time = @time - F64(delay)
  then = @past.shaft_at(time, @shaft)

  // At rest or in a chord there's no beat to measure by, so the press's own is carried back.
  shaft = if tempo.zone(then.speed() * F64(slices)) == :beat { then } else { @shaft }
  (shaft.position_at(time), shaft.speed())
}
