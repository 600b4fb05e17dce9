import ../helpers { tapped_at }
import ./spindle

test "a turn has the cut on its starting line, even if that's tapped early, and not the next one" {
  attempt = tapped_at([960, 1540, 1900], slices: 2)
  expect [0, 1, 2].map(turn => is_clean(turn, attempt)) == [false, true, false]
}

test "an early, late, missed or extra tap spoils a turn" {
  times = each([959, 1500], [1000, 1541], [1000, 3000], [1000, 1500, 1500], [800, 1000, 1500])
  expect not is_clean(1, tapped_at(times, slices: 2))
}

test "a run ends at the turn under way, and goes back to a bad turn or the first that counts" {
  attempt = tapped_at([0, 500, 1100, 1500, 2000, 2500, 3000, 3500], slices: 1)
  expect List.filled_by(10, current => clean_turns(attempt, 1, current))
    == [0, 0, 1, 0, 1, 2, 3, 4, 4, 0]
}

test "a step is 4 bpm, and stops at 480, on any pancake" {
  for slices in 1..=16 {
    for bpm in 20..=480 {
      rate = faster(tempo.speed_for(bpm, slices), slices) * F64(slices)
      expect tempo.describe(rate) == "{min(bpm + 4, 480)} bpm"
    }
  }
}

test "a speed that's already past 480 bpm is left alone" {
  for speed in [2.0000001, 50.0] { expect faster(speed, 4) == speed }
}

test "after any steps, a typed tempo is within rounding of the speed only if it's just the same" (
  first: (tempo.Bpm, Slices),
  climbs: List<(Slices, u8)>,
) {
  var speed = tempo.speed_for(first.0, first.1)

  // In 720,720ths of a turn a minute, every such speed is a whole number.
  var exact = first.0 * 720_720 / first.1
  for (slices, steps) in climbs {
    for _ in 0..steps {
      speed = faster(speed, slices)
      exact = max(exact, min(exact + 4 * 720_720 / slices, 480 * 720_720 / slices))
    }
  }

  for slices in 1..=16 {
    shown = tempo.Bpm.of((exact * slices + 360_360) / 720_720) else continue
    gap = (tempo.speed_for(shown, slices) - speed).abs()
    expect if shown * 720_720 == exact * slices {
      gap <= spindle.most_rounding_gap
    } else {
      gap >= spindle.least_tempo_gap
    }
  }
}
