// Turns an attempt into the marks on the plate, and the figures beside it.
import ./cuts
import ./taps { Attempt, Tap }

// The plate shows this many turns, up to the latest tap.
pub const turns_shown = 4

pub const tolerance_ms = 40

pub table Verdict | label: Str {
  on_time         | "On time"
  early           | "Early"
  late            | "Late"
  extra           | "Extra"
  missed          | "Missed"
}

// A tap, or a cut that had none. `error_ms` is negative for an early tap, and `age` is how many
// whole turns older the mark is than the latest.
pub data Mark { verdict: Verdict, cut: Int, position: Int, error_ms: Int = 0, age: Int = 0 }

pub fn Mark.is_credited(self) -> Bool { @verdict is :on_time | :early | :late }

pub fn mark_of(tap: Tap, slices: cuts.Slices) -> Mark {
  turns_late = cuts.to_turns(tap.position - cuts.position_of(tap.cut, slices))
  error_ms = (turns_late / tap.speed * 1000.0).round().to_int_clamped()
  verdict: Verdict = if not tap.is_credited {
    :extra
  } else if error_ms < -tolerance_ms {
    :early
  } else if error_ms > tolerance_ms {
    :late
  } else {
    :on_time
  }

  Mark { verdict, cut: tap.cut, position: tap.position, error_ms }
}

// A cut counts as missed only between two taps, so the player may stop to study the plate.
pub fn marks(attempt: Attempt) -> List<Mark> {
  tapped = attempt.taps.map(tap => tap.cut)
  (some(earliest), some(latest)) = (tapped.min(), tapped.max()) else return []
  var found = List<Mark>()
  for cut in max(earliest, latest - turns_shown * attempt.slices + 1)..=latest {
    for mark in marks_at(attempt, cut) {
      found.push(Mark { ..mark, age: (latest - cut) / attempt.slices })
    }
  }

  found
}

fn marks_at(attempt: Attempt, cut: Int) -> List<Mark> {
  here = attempt.taps.filter(tap => tap.cut == cut)
  if here.is_empty() {
    return [Mark { verdict: :missed, cut, position: cuts.position_of(cut, attempt.slices) }]
  }

  here.map(tap => mark_of(tap, attempt.slices))
}

// `error_ms` is the mean distance from a cut. In `lean_ms`, early and late taps cancel out.
pub data Averages { error_ms: F64, lean_ms: F64 }

pub fn averages(shown: [Mark]) -> Averages? {
  errors = shown.filter(mark => mark.is_credited()).map(mark => mark.error_ms)
  if errors.is_empty() { return none }
  Averages {
    error_ms: F64(errors.sum(error => error.abs())) / F64(errors.size),
    lean_ms: F64(errors.sum()) / F64(errors.size),
  }
}

pub data Streak { current: Int = 0, best: Int = 0 }

// A streak is a run of taps that are on time, with no cut skipped and no extra tap among them.
pub fn streak(attempt: Attempt) -> Streak {
  var found = Streak {}
  var previous_cut: Int? = none
  for tap in attempt.taps {
    if previous_cut != tap.cut - 1 { found.current = 0 }
    is_on_time = mark_of(tap, attempt.slices).verdict == :on_time
    found.current = if is_on_time { found.current + 1 } else { 0 }
    found.best = max(found.best, found.current)
    previous_cut = tap.cut
  }

  found
}
