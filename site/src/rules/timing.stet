// When a tap was made, and where the spindle was as she heard the click that it answers.
import ./cuts { Slices }
import ./headphone_delay { Delay }
import ./spindle { Spindle }
import ./tempo
import ./trail { Trail }

// A tap is timed on the audio clock while there are clicks to hear, and on the page's in silence.
pub type Timebase = page_clock | audio_clock

// All that's needed to place a tap under any delay. `time` and the times in `shaft` and `past` are
// milliseconds on `timebase`, so they can't be compared with those of another tap.
pub type Timing {
  pub readonly timebase: Timebase,
  time: F64,
  pub readonly shaft: Spindle,
  past: Trail,
}

pub fn Timing.new(timebase: Timebase, time: F64, shaft: Spindle, past: Trail) -> Timing {
  claim result.timebase == timebase
  claim identical(result.time, time) and identical(result.shaft, shaft)

  // It keeps enough of the trail for any delay, on a page that stays open for three years.
  claim every ms in 0..=500 {
    earlier = time - F64(ms)
    if 0.0 <= time <= 1e11 {
      identical(result.past.shaft_at(earlier, shaft), past.shaft_at(earlier, shaft))
    }
  }

  Timing { timebase, time, shaft, past: past.since(time - F64(headphone_delay.most_ms)) }
}

// The spindle's position and speed, this long before the tap.
pub fn Timing.before(self, delay: Delay, slices: Slices) -> (Int, F64) {
  // It counts as made that much earlier, even if the speed has changed since.
  spec earlier = @time - F64(delay)
  spec was = @past.shaft_at(earlier, @shaft)
  claim if tempo.zone(was.speed() * F64(slices)) == :beat {
    result.0 == was.position_at(earlier) and identical(result.1, was.speed())
  }

  // No delay takes a tap to a speed at which its error isn't proved to be right.
  claim if 0.001 <= @shaft.speed() <= 10.0 { 0.001 <= result.1 <= 10.0 }

  time = @time - F64(delay)
  then = @past.shaft_at(time, @shaft)

  // At rest or in a chord there's no beat to measure by, so the tap's own is carried back.
  shaft = if tempo.is_beat(then.speed(), slices) { then } else { @shaft }
  (shaft.position_at(time), shaft.speed())
}
