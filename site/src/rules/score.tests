import ../helpers { steady_timing, tapped_at }

// Times are multiples of 20 ms, so that they often fall on a cut, a tie or the edge of "on time".
// The longest gaps are rests.
type Gap = Int where -5 <= it <= 140

test "each tap is judged by how many milliseconds it is from its cut" {
  found = marks(tapped_at([40, 541, 960, 1459, 1542, 2500]))
  expect found.map(mark => (mark.cut, mark.verdict, mark.error_ms)) == [
    (0, :on_time, 40), (1, :late, 41), (2, :on_time, -40), (3, :early, -41), (3, :extra, 42),
    (4, :missed, 0), (5, :on_time, 0),
  ]
}

test "cuts before the first tap aren't missed" {
  expect marks(tapped_at([3000])).map(mark => mark.cut) == [6]
  expect marks(tapped_at([])).is_empty()
}

test "a gap of any length is either missed or a rest, on any pancake" {
  for slices in 1..=cuts.most_slices {
    for skipped in 0..=5 * slices {
      found = marks(tapped_at([0, 500 * (skipped + 1)], slices: slices)).map(mark => mark.verdict)
      is_rest = skipped >= slices and skipped >= 2
      before = if is_rest { [] } else { [Verdict.on_time] + List.filled(skipped, Verdict.missed) }
      expect (slices, skipped, found) == (slices, skipped, before + [Verdict.on_time])
    }
  }
}

test "no cut is missed between the taps on each side of one that couldn't be judged" (
  steps: List<(Gap, Bool)>,
) {
  var attempt = Attempt(4), times = List<Int>(), excused = Set<Int>()
  for i, (_, is_judged) in steps {
    time = 20 * steps[..i + 1].sum(it => it.0)
    attempt.add(if is_judged { steady_timing(time, 0.5) } else { none })
    if not is_judged { continue }
    if times.last() is some(earlier) and not steps[i - 1].1 {
      for cut in (earlier + 250).floor_div(500)..(time + 250).floor_div(500) { excused.add(cut) }
    }

    times.push(time)
  }

  expect marks(attempt)
    == marks(tapped_at(times)).filter(it => it.verdict != :missed or not excused.has(it.cut))
}

test "only the last four turns are shown" {
  found = marks(tapped_at(List.filled_by(30, i => i * 500)))
  expect found.map(mark => mark.cut) == List.filled_by(16, i => 14 + i)
  expect found.map(mark => mark.age) == [3, 3, 3, 3, 2, 2, 2, 2, 1, 1, 1, 1, 0, 0, 0, 0]
}

test "the averages leave out extra taps and missed cuts" {
  expect averages(marks(tapped_at([20, 200, 920]))) == Averages { error_ms: 50.0, lean_ms: -30.0 }
  expect averages([]) is none
}

test "a late tap, an extra tap and a missed cut each end a streak" {
  expect streak(tapped_at([0, 500, 1000])) == Streak { current: 3, best: 3 }
  expect streak(tapped_at([0, 500, 1100, 1500])) == Streak { current: 1, best: 2 }
  expect streak(tapped_at([0, 500, 510, 1000])) == Streak { current: 1, best: 2 }
  expect streak(tapped_at([0, 500, 1500])) == Streak { current: 1, best: 2 }
}

test "a tap that loses its credit leaves the streak, and Best too" {
  expect streak(tapped_at([0, 500, 970])) == Streak { current: 3, best: 3 }
  expect streak(tapped_at([0, 500, 970, 1000])) == Streak { current: 1, best: 2 }
}

test "the marks and the streak agree with a plain tally in milliseconds" (gaps: List<Gap>) {
  times = List.filled_by(gaps.size, i => 20 * gaps[..i + 1].sum())
  var judged = List<(Int, Verdict, Int)>(), run = List<Int>(), best = 0
  for i, time in times {
    cut = (time + 250).floor_div(500)
    error = time - 500 * cut
    rivals = List.filled_by(times.size, j => j).filter(j => (times[j] + 250).floor_div(500) == cut)
    verdict: Verdict = match error {
      _ if rivals.min_by(j => ((times[j] - 500 * cut).abs(), j)) != i => :extra
      -40..=40 => :on_time
      41..=250 => :late
      else => :early
    }

    judged.push((cut, verdict, error))
    if verdict != :on_time or not run.has(cut - 1) { run.clear() }
    if verdict == :on_time { run.push(cut) }
    best = max(best, run.size)
  }

  tapped = judged.map(it => it.0)
  latest = tapped.max() else 0
  var skipped = 0
  for cut in (tapped.min() else 0)..=latest {
    if tapped.has(cut) and skipped >= 4 { judged.retain(it => it.0 >= cut) }
    skipped = if tapped.has(cut) { 0 } else { skipped + 1 }
    if cut < latest and not tapped.has(cut) { judged.push((cut, :missed, 0)) }
  }

  expect marks(tapped_at(times)).map(mark => (mark.cut, mark.verdict, mark.error_ms))
    == judged.filter(it => it.0 > latest - 16).sorted_by(it => it.0)
  expect streak(tapped_at(times)) == Streak { current: run.size, best }
}
