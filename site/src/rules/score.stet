// Turns an attempt into the marks on the plate, and the figures beside it.
import ./cuts
import ./taps { Attempt, Judgment }

// The plate shows this many turns, up to the latest tap.
pub const turns_shown = 4

pub const tolerance_ms = 40

pub table Verdict | label: Str {
  on_time         | "On time"
  early           | "Early"
  late            | "Late"
  extra           | "Extra"
  missed          | "Missed"
}

// A tap, or a cut that had none. `error_ms` is negative for an early tap, and `age` is how many
// whole turns older the mark is than the latest.
pub data Mark { verdict: Verdict, cut: Int, position: Int, error_ms: Int = 0, age: Int = 0 }

pub fn Mark.is_credited(self) -> Bool { @verdict is :on_time | :early | :late }

pub fn mark_of(tap: Judgment) -> Mark {
  claim result.cut == tap.cut and result.position == tap.position
  claim result.error_ms == tap.error_ms
  claim result.is_credited() == tap.is_credited and result.verdict != :missed
  claim if tap.is_credited { verdict_suits_error(result) }

  verdict: Verdict = if not tap.is_credited {
    :extra
  } else if tap.error_ms < -tolerance_ms {
    :early
  } else if tap.error_ms > tolerance_ms {
    :late
  } else {
    :on_time
  }

  Mark { verdict, cut: tap.cut, position: tap.position, error_ms: tap.error_ms }
}

spec fn verdict_suits_error(mark: Mark) -> Bool {
  (mark.verdict == :early) == (mark.error_ms < -40)
    and (mark.verdict == :late) == (mark.error_ms > 40)
}

// A cut counts as missed only between two taps, so the player may stop to study the plate. If she
// stops for long enough it's a rest, and the marks start afresh from the tap that ends it.
pub fn marks(attempt: Attempt) -> List<Mark> {
  claim every mark in result { is_fair(mark, attempt.judgments(), attempt.slices) }

  // No cut in a rest is marked missed, and nor is one before the first tap or after the last.
  claim every mark in result {
    mark.verdict != :missed or is_in_short_gap(mark.cut, attempt.judgments(), attempt.slices)
  }

  judged = attempt.judgments()
  latest = judged.map(tap => tap.cut).max() else return []
  earliest = first_since_rest(judged, attempt.slices, latest)
  first = max(earliest, latest - turns_shown * attempt.slices + 1)
  shown = judged.filter(tap => tap.cut >= first)
  doubts = doubts_in(attempt)
  var found = List<Mark>()
  for cut in first..=latest {
    for mark in marks_at(cut, shown, doubts, attempt.slices) {
      found.push(Mark { ..mark, age: (latest - cut) / attempt.slices })
    }
  }

  found
}

// The first cut that was tapped with no rest between it and `latest`.
fn first_since_rest(judged: [Judgment], slices: cuts.Slices, latest: Int) -> Int {
  proved require is_tapped(latest, judged)
  claim every cut in result..=latest {
    is_tapped(cut, judged) or is_in_short_gap(cut, judged, slices)
  }

  shortest_rest = max(slices, 2)
  var first = latest
  for tap in reverse judged.sorted_by(it => it.cut) {
    invariant is_tapped(first, judged)

    if first - tap.cut - 1 >= shortest_rest { break }
    first = tap.cut
  }

  first
}

// The cuts of two judged taps, between which she made one or more that couldn't be judged.
data Doubt { after: Int, before: Int }

fn doubts_in(attempt: Attempt) -> List<Doubt> {
  var doubts = List<Doubt>(), was_unjudged = false
  var last_cut: Int? = none
  for tap in attempt.taps {
    if tap.judgment is some(it) {
      if was_unjudged and last_cut is some(after) { doubts.push(Doubt { after, before: it.cut }) }
      last_cut = it.cut
    }

    was_unjudged = tap.judgment is none
  }

  doubts
}

fn marks_at(cut: Int, judged: [Judgment], doubts: [Doubt], slices: cuts.Slices) -> List<Mark> {
  proved require every tap in judged {
    taps.is_time_for(tap.error_ms, tap.position - cuts.position_of(tap.cut, slices), tap.speed)
  }

  claim every mark in result { mark.cut == cut and is_fair(mark, judged, slices) }

  // A doubt only ever excuses a miss, and hides no tap.
  claim every tap in judged { tap.cut != cut or result.has(mark_of(tap)) }

  here = judged.filter(tap => tap.cut == cut)
  if not here.is_empty() { return here.map(tap => mark_of(tap)) }

  // A tap that couldn't be judged may have been for any cut between the taps on each side of it.
  if doubts.any(it => it.after < cut < it.before) { return [] }
  [Mark { verdict: :missed, cut, position: cuts.position_of(cut, slices) }]
}

// The player is never blamed for missing a cut that she tapped, or shown a tap or an error that she
// didn't make.
spec fn is_fair(mark: Mark, judged: [Judgment], slices: cuts.Slices) -> Bool {
  cut_position = cuts.position_of(mark.cut, slices)
  if mark.verdict == :missed {
    return mark.position == cut_position and not is_tapped(mark.cut, judged)
  }

  if mark.is_credited() and not verdict_suits_error(mark) { return false }
  any tap in judged {
    tap.cut == mark.cut
      and tap.position == mark.position
      and tap.is_credited == mark.is_credited()
      and taps.is_time_for(mark.error_ms, tap.position - cut_position, tap.speed)
  }
}

spec fn is_tapped(cut: Int, judged: [Judgment]) -> Bool {
  any tap in judged { tap.cut == cut }
}

// It's between two taps that skip just one cut, or less than a whole turn's.
spec fn is_in_short_gap(cut: Int, judged: [Judgment], slices: Int) -> Bool {
  any earlier in judged {
    any later in judged {
      skipped = later.cut - earlier.cut - 1
      earlier.cut < cut < later.cut and (skipped == 1 or skipped < slices)
    }
  }
}

// `error_ms` is the mean distance from a cut. In `lean_ms`, early and late taps cancel out.
pub data Averages { error_ms: F64, lean_ms: F64 }

pub fn averages(shown: [Mark]) -> Averages? {
  errors = shown.filter(mark => mark.is_credited()).map(mark => mark.error_ms)
  if errors.is_empty() { return none }
  Averages {
    error_ms: F64(errors.sum(error => error.abs())) / F64(errors.size),
    lean_ms: F64(errors.sum()) / F64(errors.size),
  }
}

pub data Streak { current: Int = 0, best: Int = 0 }

// A streak is a run of taps that are on time, with no cut skipped and no extra tap among them.
pub fn streak(attempt: Attempt) -> Streak {
  var found = Streak {}
  var previous_cut: Int? = none
  for tap in attempt.judgments() {
    if previous_cut != tap.cut - 1 { found.current = 0 }
    is_on_time = mark_of(tap).verdict == :on_time
    found.current = if is_on_time { found.current + 1 } else { 0 }
    found.best = max(found.best, found.current)
    previous_cut = tap.cut
  }

  found
}
