// Matches each tap to a cut.
import ./cuts { Slices }
import ./headphone_delay { Delay }
import ./timing { Timing }

// `position` and `speed` are the spindle's when the tap counts as made, in ticks and turns a
// second. `error_ms` is negative for an early tap.
pub data Tap { position: Int, speed: F64, cut: Int, error_ms: Int, is_credited: Bool }

// All the taps of one try at a part, oldest first, and the presses that they're worked out from.
pub type Attempt {
  pub readonly slices: Slices,
  pub readonly delay: Delay,
  pub readonly presses: List<Timing>,
  pub readonly taps: List<Tap>,
}
  // There's a tap for each press, which counts as made earlier by the delay.
  claim @taps.size == @presses.size
  claim every i, tap in @taps {
    identical((tap.position, tap.speed), @presses[i].before(@delay, @slices))
  }
  // No cut is nearer to a tap than the one that it's matched to.
  claim every tap in @taps {
    every other: Int {
      cuts.distance(tap.position, tap.cut, @slices) <= cuts.distance(tap.position, other, @slices)
    }
  }
  // A tap that's halfway between two cuts is matched to the later one.
  claim every tap in @taps {
    cuts.distance(tap.position, tap.cut, @slices)
      < cuts.distance(tap.position, tap.cut + 1, @slices)
  }
  // The error is the time from the cut to the tap, at the speed that the spindle had then.
  claim every tap in @taps {
    is_time_for(tap.error_ms, tap.position - cuts.position_of(tap.cut, @slices), tap.speed)
  }
  // It's rounded the same way every time, so that the same presses give the same taps.
  claim every tap in @taps {
    tap.error_ms == milliseconds_for(tap.position - cuts.position_of(tap.cut, @slices), tap.speed)
  }
  // No cut is credited twice.
  claim every later in 0..@taps.size {
    every earlier in 0..later {
      if @taps[earlier].is_credited and @taps[later].is_credited {
        @taps[earlier].cut != @taps[later].cut
      }
    }
  }
  // Every tapped cut is credited.
  claim every tap in @taps {
    any best in @taps { best.is_credited and best.cut == tap.cut }
  }
  // None of a cut's taps has a smaller error than the credited one, or as small a one before it.
  claim every i, best in @taps {
    every j, other in @taps {
      if best.is_credited and other.cut == best.cut {
        best.error_ms.abs() < other.error_ms.abs()
          or (best.error_ms.abs() == other.error_ms.abs() and i <= j)
      }
    }
  }

pub fn Attempt.new(slices: Slices, delay: Delay = 0) -> Attempt {
  claim result.slices == slices and result.delay == delay and result.taps.is_empty()

  Attempt { slices, delay, presses: [], taps: [] }
}

// A tap may now be nearer to another cut, or lose its credit, so they're all matched afresh.
pub fn Attempt.set_delay(edit self, delay: Delay) {
  claim @slices == old @slices and @delay == delay and identical(@presses, old @presses)

  self = replay(@presses, @slices, delay)
}

// The taps are then those of the other presses alone, so one that lost its credit gets it back.
pub fn Attempt.take_back(edit self, place: Int) {
  require 0 <= place < @presses.size
  claim @slices == old @slices and @delay == old @delay
  claim identical(@presses, (old @presses)[..place] + (old @presses)[place + 1..])

  self = replay(@presses[..place] + @presses[place + 1..], @slices, @delay)
}

fn replay(presses: [Timing], slices: Slices, delay: Delay) -> Attempt {
  claim result.slices == slices and result.delay == delay and identical(result.presses, presses)

  var attempt = Attempt(slices, delay: delay)
  for press in presses { attempt.tap(press) }

  attempt
}

// A second tap at a cut stays matched to it, and takes its credit by being closer. Moving it to a
// free neighbor would steal the credit for a cut that the player is still about to tap.
pub fn Attempt.tap(edit self, press: Timing) {
  claim @slices == old @slices and @delay == old @delay
  claim identical(@presses, old @presses + [press])

  // Only an earlier tap's credit can change, and the type's claims say who has that.
  claim every i, was in old @taps {
    identical(@taps[i], Tap { ..was, is_credited: @taps[i].is_credited })
  }

  (position, speed) = press.before(@delay, @slices)
  cut = cuts.nearest(position, @slices)
  error_ms = milliseconds_for(position - cuts.position_of(cut, @slices), speed)
  var is_credited = true
  if @taps.find_where(tap => tap.is_credited and tap.cut == cut) is some(rival) {
    is_credited = error_ms.abs() < @taps[rival].error_ms.abs()
    @taps[rival].is_credited = not is_credited
  }

  @presses.push(press)
  @taps.push(Tap { position, speed, cut, error_ms, is_credited })
}

// The same presses and delay give the same taps, whatever came between. So going back to an earlier
// delay gives back its marks, and a press that's taken back leaves no trace.
pub proof fn going_back_restores(before: Attempt, after: Attempt) {
  require before.slices == after.slices and identical(before.presses, after.presses)
  require before.delay == after.delay
  claim identical(before.taps, after.taps)
}

fn milliseconds_for(ticks: Int, speed: F64) -> Int {
  claim is_time_for(result, ticks, speed)

  (cuts.to_turns(ticks) / speed * 1000.0).round().to_int_clamped()
}

// To the nearest millisecond. A spindle that's all but stopped is left out, as its times have no
// bound.
pub spec fn is_time_for(milliseconds: Int, ticks: Int, speed: F64) -> Bool {
  is_covered = 0.001 <= speed <= 10.0 and -cuts.ticks_per_turn <= ticks <= cuts.ticks_per_turn
  not is_covered or (F64(milliseconds) - F64(ticks) / 720_720.0 / speed).abs() <= 0.501
}
