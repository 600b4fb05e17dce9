// Turns an attempt into the marks on the plate, and the figures beside it.
import ./cuts
import ./taps { Attempt, Tap }

// The plate shows this many turns, up to the latest tap.
pub const turns_shown = 4

pub const tolerance_ms = 40

pub table Verdict | label: Str {
  on_time         | "On time"
  early           | "Early"
  late            | "Late"
  extra           | "Extra"
  missed          | "Missed"
}

// A tap, or a cut that had none. `error_ms` is negative for an early tap, and `age` is how many
// whole turns older the mark is than the latest.
pub data Mark { verdict: Verdict, cut: Int, position: Int, error_ms: Int = 0, age: Int = 0 }

pub fn Mark.is_credited(self) -> Bool { @verdict is :on_time | :early | :late }

pub fn mark_of(tap: Tap) -> Mark {
  claim result.cut == tap.cut and result.position == tap.position
  claim result.error_ms == tap.error_ms
  claim result.is_credited() == tap.is_credited and result.verdict != :missed
  claim if tap.is_credited { verdict_suits_error(result) }

  verdict: Verdict = if not tap.is_credited {
    :extra
  } else if tap.error_ms < -tolerance_ms {
    :early
  } else if tap.error_ms > tolerance_ms {
    :late
  } else {
    :on_time
  }

  Mark { verdict, cut: tap.cut, position: tap.position, error_ms: tap.error_ms }
}

spec fn verdict_suits_error(mark: Mark) -> Bool {
  (mark.verdict == :early) == (mark.error_ms < -40)
    and (mark.verdict == :late) == (mark.error_ms > 40)
}

// A cut counts as missed only between two taps, so the player may stop to study the plate. If she
// stops for long enough it's a rest, and the marks start afresh from the tap that ends it.
pub fn marks(attempt: Attempt) -> List<Mark> {
  claim every mark in result { is_fair(mark, attempt) }

  // No cut in a rest is marked missed, and nor is one before the first tap or after the last.
  claim every mark in result {
    mark.verdict != :missed or is_in_short_gap(mark.cut, attempt)
  }

  latest = attempt.taps.map(tap => tap.cut).max() else return []
  earliest = first_since_rest(attempt, latest)
  var found = List<Mark>()
  for cut in max(earliest, latest - turns_shown * attempt.slices + 1)..=latest {
    for mark in marks_at(attempt, cut) {
      found.push(Mark { ..mark, age: (latest - cut) / attempt.slices })
    }
  }

  found
}

// A tap that couldn't be judged may have been for any cut between the taps on each side of it, so
// none of those is missed. `gaps` has the number of taps that came before each such one.
pub fn excuse(shown: [Mark], attempt: Attempt, gaps: [Int]) -> List<Mark> {
  claim every mark in result { shown.has(mark) }
  claim every mark in shown { mark.verdict == :missed or result.has(mark) }

  inner = gaps.filter(gap => 0 < gap < attempt.taps.size)
  shown.filter(mark => {
    mark.verdict != :missed
      or not inner.any(gap => attempt.taps[gap - 1].cut < mark.cut < attempt.taps[gap].cut)
  })
}

// The first cut that was tapped with no rest between it and `latest`.
fn first_since_rest(attempt: Attempt, latest: Int) -> Int {
  proved require is_tapped(latest, attempt)
  claim every cut in result..=latest { is_tapped(cut, attempt) or is_in_short_gap(cut, attempt) }

  shortest_rest = max(attempt.slices, 2)
  var first = latest
  for tap in reverse attempt.taps.sorted_by(it => it.cut) {
    invariant is_tapped(first, attempt)

    if first - tap.cut - 1 >= shortest_rest { break }
    first = tap.cut
  }

  first
}

fn marks_at(attempt: Attempt, cut: Int) -> List<Mark> {
  claim every mark in result { mark.cut == cut and is_fair(mark, attempt) }

  here = attempt.taps.filter(tap => tap.cut == cut)
  if here.is_empty() {
    return [Mark { verdict: :missed, cut, position: cuts.position_of(cut, attempt.slices) }]
  }

  here.map(tap => mark_of(tap))
}

// The player is never blamed for missing a cut that she tapped, or shown a tap or an error that she
// didn't make.
spec fn is_fair(mark: Mark, attempt: Attempt) -> Bool {
  cut_position = cuts.position_of(mark.cut, attempt.slices)
  if mark.verdict == :missed {
    return mark.position == cut_position and every tap in attempt.taps { tap.cut != mark.cut }
  }

  if mark.is_credited() and not verdict_suits_error(mark) { return false }
  any tap in attempt.taps {
    tap.cut == mark.cut
      and tap.position == mark.position
      and tap.is_credited == mark.is_credited()
      and taps.is_time_for(mark.error_ms, tap.position - cut_position, tap.speed)
  }
}

spec fn is_tapped(cut: Int, attempt: Attempt) -> Bool {
  any tap in attempt.taps { tap.cut == cut }
}

// It's between two taps that skip just one cut, or less than a whole turn's.
spec fn is_in_short_gap(cut: Int, attempt: Attempt) -> Bool {
  any earlier in attempt.taps {
    any later in attempt.taps {
      skipped = later.cut - earlier.cut - 1
      earlier.cut < cut < later.cut and (skipped == 1 or skipped < attempt.slices)
    }
  }
}

// `error_ms` is the mean distance from a cut. In `lean_ms`, early and late taps cancel out.
pub data Averages { error_ms: F64, lean_ms: F64 }

pub fn averages(shown: [Mark]) -> Averages? {
  errors = shown.filter(mark => mark.is_credited()).map(mark => mark.error_ms)
  if errors.is_empty() { return none }
  Averages {
    error_ms: F64(errors.sum(error => error.abs())) / F64(errors.size),
    lean_ms: F64(errors.sum()) / F64(errors.size),
  }
}

pub data Streak { current: Int = 0, best: Int = 0 }

// A streak is a run of taps that are on time, with no cut skipped and no extra tap among them.
pub fn streak(attempt: Attempt) -> Streak {
  var found = Streak {}
  var previous_cut: Int? = none
  for tap in attempt.taps {
    if previous_cut != tap.cut - 1 { found.current = 0 }
    is_on_time = mark_of(tap).verdict == :on_time
    found.current = if is_on_time { found.current + 1 } else { 0 }
    found.best = max(found.best, found.current)
    previous_cut = tap.cut
  }

  found
}
