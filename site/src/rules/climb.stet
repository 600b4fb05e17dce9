// Which turns are clean, and the speed that a run of them earns.
import ./cuts { Slices }
import ./score
import ./taps { Attempt }
import ./tempo

pub const turns_needed = 4
pub const step_bpm = 4

// How many clean turns in a row led up to `current`, which is under way. It counts as far as four,
// and none before `first`.
pub fn clean_turns(attempt: Attempt, first: Int, current: Int) -> Int {
  claim 0 <= result <= 4
  claim every turn in current - result..current { turn >= first and was_clean(turn, attempt) }
  claim result == 4 or current - result <= first or not was_clean(current - result - 1, attempt)

  for count in 0..turns_needed {
    turn = current - count - 1
    if turn < first or not is_clean(turn, attempt) { return count }
  }

  turns_needed
}

fn is_clean(turn: Int, attempt: Attempt) -> Bool {
  claim result == was_clean(turn, attempt)

  judged = attempt.judgments()
  for cut in turn * attempt.slices..(turn + 1) * attempt.slices {
    here = judged.filter(tap => tap.cut == cut)
    if here.is_empty() or here.any(tap => score.mark_of(tap).verdict != :on_time) { return false }
  }

  true
}

// The cut on its starting line, and each one before the next, has an on-time tap and no extra one.
pub spec fn was_clean(turn: Int, attempt: Attempt) -> Bool {
  every cut in turn * attempt.slices..(turn + 1) * attempt.slices {
    (any tap in attempt.judgments() { tap.cut == cut and -40 <= tap.error_ms <= 40 })
      and every tap in attempt.judgments() { tap.cut != cut or tap.is_credited }
  }
}

// The speed after a step up, where her busiest part has this many slices.
pub fn faster(speed: F64, slices: Slices) -> F64 {
  spec bpm = speed * F64(slices) * 60.0
  claim if 0.0 <= bpm <= 480.0 {
    (result * F64(slices) * 60.0 - min(bpm + 4.0, 480.0)).abs() <= 1e-9
  }

  // It never slows down, and no part that could be tapped becomes too fast.
  claim if speed >= 0.0 { result >= speed }
  claim every count in 1..=slices {
    if tempo.zone(speed * F64(count)) == :beat { tempo.zone(result * F64(count)) == :beat }
  }

  top = tempo.speed_for(tempo.most_bpm, slices)
  if speed >= top { speed } else { min(speed + F64(step_bpm) / 60.0 / F64(slices), top) }
}
