// Keeps her taps, and matches each to a cut.
import ./cuts { Slices }
import ./headphone_delay { Delay }
import ./timing { Timing }

// All that's known of one tap.
pub data Tap {
  // It's none if the page couldn't tell what she was hearing.
  timing: Timing?,
  // The pointer that made it, for as long as that's down and may yet scroll.
  pointer: Int?,
  // This is worked out from the timing, and again whenever the delay or the other taps change.
  judgment: Judgment?,
}

// `position` and `speed` are the spindle's when the tap counts as made, in ticks and turns a
// second. `error_ms` is negative for an early tap.
pub data Judgment { position: Int, speed: F64, cut: Int, error_ms: Int, is_credited: Bool }

// All the taps of one try at a part, oldest first.
pub type Attempt {
  pub readonly slices: Slices,
  pub readonly delay: Delay,
  pub readonly taps: List<Tap>,
  // Most taps are at this cut or later, and so need no search for a rival.
  first_fresh_cut: Int = 0,
}
  claim every tap in @taps {
    if tap.judgment is some(it) { it.cut < @first_fresh_cut }
  }
  // Just the taps that have a timing are judged, and each counts as made earlier by the delay.
  claim every tap in @taps { (tap.judgment is none) == (tap.timing is none) }
  claim every tap in @taps {
    if tap.timing is some(timing) and tap.judgment is some(it) {
      identical((it.position, it.speed), timing.before(@delay, @slices))
    }
  }
  // No cut is nearer to a tap than the one that it's matched to.
  claim every tap in @taps {
    if tap.judgment is some(it) {
      every other: Int {
        cuts.distance(it.position, it.cut, @slices) <= cuts.distance(it.position, other, @slices)
      }
    }
  }
  // A tap that's halfway between two cuts is matched to the later one.
  claim every tap in @taps {
    if tap.judgment is some(it) {
      cuts.distance(it.position, it.cut, @slices) < cuts.distance(it.position, it.cut + 1, @slices)
    }
  }
  // The error is the time from the cut to the tap, at the speed that the spindle had then.
  claim every tap in @taps {
    if tap.judgment is some(it) {
      is_time_for(it.error_ms, it.position - cuts.position_of(it.cut, @slices), it.speed)
    }
  }
  // It's rounded the same way every time, so that the same taps get the same judgments.
  claim every tap in @taps {
    if tap.judgment is some(it) {
      it.error_ms == milliseconds_for(it.position - cuts.position_of(it.cut, @slices), it.speed)
    }
  }
  // No cut is credited twice.
  claim every later in 0..@taps.size {
    every earlier in 0..later {
      if @taps[earlier].judgment is some(first) and @taps[later].judgment is some(second) {
        not (first.is_credited and second.is_credited and first.cut == second.cut)
      }
    }
  }
  // Every tapped cut is credited.
  claim every tap in @taps {
    if tap.judgment is some(it) {
      any rival in @taps {
        rival.judgment is some(best) and best.is_credited and best.cut == it.cut
      }
    }
  }
  // None of a cut's taps has a smaller error than the credited one, or as small a one before it.
  claim every i, tap in @taps {
    every j, rival in @taps {
      if tap.judgment is some(best) and rival.judgment is some(other) {
        not (best.is_credited and other.cut == best.cut)
          or best.error_ms.abs() < other.error_ms.abs()
          or (best.error_ms.abs() == other.error_ms.abs() and i <= j)
      }
    }
  }

pub fn Attempt.new(slices: Slices, delay: Delay = 0) -> Attempt {
  claim result.slices == slices and result.delay == delay and result.taps.is_empty()

  Attempt { slices, delay, taps: [] }
}

pub fn Attempt.judgments(self) -> List<Judgment> {
  // The claims about marks and clean turns go by this, so it can't lose a tap or make one up.
  claim every tap in @taps {
    if tap.judgment is some(it) {
      any found in result { identical(found, it) }
    }
  }

  claim every found in result {
    any tap in @taps { identical(tap.judgment, some(found)) }
  }

  @taps.filter_map(tap => tap.judgment)
}

// A second tap at a cut stays matched to it, and takes its credit by being closer. Moving it to a
// free neighbor would steal the credit for a cut that the player is still about to tap.
pub fn Attempt.add(edit self, timing: Timing?, pointer: Int? = none) {
  claim @slices == old @slices and @delay == old @delay
  claim are_same_taps(@taps, old @taps + [Tap { timing, pointer, judgment: none }])

  // Only an earlier tap's credit can change, and the type's claims say who has that.
  claim every i, tap in old @taps {
    if tap.judgment is some(was) {
      @taps[i].judgment is some(now)
        and identical(now, Judgment { ..was, is_credited: now.is_credited })
    }
  }

  timed = timing else return @taps.push(Tap { timing, pointer, judgment: none })
  (position, speed) = timed.before(@delay, @slices)
  cut = cuts.nearest(position, @slices)
  error_ms = milliseconds_for(position - cuts.position_of(cut, @slices), speed)
  var is_credited = true
  if @find_credited(cut) is some(index) and edit @taps[index].judgment is some(rival) {
    is_credited = error_ms.abs() < rival.error_ms.abs()
    rival.is_credited = not is_credited
  }

  judgment = Judgment { position, speed, cut, error_ms, is_credited }
  @taps.push(Tap { timing, pointer, judgment })
  @first_fresh_cut = max(@first_fresh_cut, cut + 1)
}

fn Attempt.find_credited(self, cut: Int) -> Int? {
  if cut >= @first_fresh_cut { return none }
  @taps.find_where(tap => tap.judgment is some(it) and it.is_credited and it.cut == cut)
}

// Once its pointer has lifted, a tap is there to stay.
pub fn Attempt.lift(edit self, index: Int) {
  require 0 <= index < @taps.size
  claim @slices == old @slices and @delay == old @delay and @taps.size == old @taps.size
  claim every i, was in old @taps {
    identical(@taps[i], if i == index { Tap { ..was, pointer: none } } else { was })
  }

  @taps[index].pointer = none
}

// The other taps are then judged without it, so one that lost its credit gets it back.
pub fn Attempt.take_back(edit self, index: Int) {
  require 0 <= index < @taps.size
  claim @slices == old @slices and @delay == old @delay
  claim are_same_taps(@taps, (old @taps)[..index] + (old @taps)[index + 1..])

  taken = @taps.remove(index)
  if taken.judgment is not none { self = replay(@taps, @slices, @delay) }
}

// A tap may now be nearer to another cut, or lose its credit, so they're all judged afresh.
pub fn Attempt.set_delay(edit self, delay: Delay) {
  claim @slices == old @slices and @delay == delay and are_same_taps(@taps, old @taps)

  self = replay(@taps, @slices, delay)
}

fn replay(taps: [Tap], slices: Slices, delay: Delay) -> Attempt {
  claim result.slices == slices and result.delay == delay and are_same_taps(result.taps, taps)

  var attempt = Attempt(slices, delay: delay)
  for tap in taps { attempt.add(tap.timing, pointer: tap.pointer) }

  attempt
}

// They were made at the same times and in the same order, however they've been judged.
pub spec fn are_same_taps(these: [Tap], those: [Tap]) -> Bool {
  these.size == those.size and every i in 0..these.size {
    identical(these[i].timing, those[i].timing) and these[i].pointer == those[i].pointer
  }
}

// The same timings and delay give the same judgments, whatever came between. So going back to an
// earlier delay gives back its marks, and a tap that's taken back leaves no trace.
pub proof fn going_back_restores(before: Attempt, after: Attempt) {
  require before.slices == after.slices and before.delay == after.delay
  require before.taps.size == after.taps.size
  require every i, tap in before.taps { identical(tap.timing, after.taps[i].timing) }
  claim every i, tap in before.taps { identical(tap.judgment, after.taps[i].judgment) }
}

fn milliseconds_for(ticks: Int, speed: F64) -> Int {
  claim is_time_for(result, ticks, speed)

  (cuts.to_turns(ticks) / speed * 1000.0).round().to_int_clamped()
}

// To the nearest millisecond. A spindle that's all but stopped is left out, as its times have no
// bound.
pub spec fn is_time_for(milliseconds: Int, ticks: Int, speed: F64) -> Bool {
  is_covered = 0.001 <= speed <= 10.0 and -cuts.ticks_per_turn <= ticks <= cuts.ticks_per_turn
  not is_covered or (F64(milliseconds) - F64(ticks) / 720_720.0 / speed).abs() <= 0.501
}
