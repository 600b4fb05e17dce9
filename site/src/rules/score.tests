// Four slices at half a turn a second, so there's a cut every 500 ms.
fn tapped_at(times_ms: [Int]) -> Attempt {
  var attempt = Attempt(4)
  for time in times_ms { attempt.tap(time * cuts.ticks_per_turn / 2000, 0.5) }

  attempt
}

test "each tap is judged by how many milliseconds it is from its cut" {
  found = marks(tapped_at([40, 541, 960, 1459, 1500, 2500]))
  expect found.map(mark => (mark.cut, mark.verdict, mark.error_ms)) == [
    (0, :on_time, 40), (1, :late, 41), (2, :on_time, -40), (3, :early, -41), (3, :extra, 0),
    (4, :missed, 0), (5, :on_time, 0),
  ]
}

test "cuts before the first tap aren't missed" {
  expect marks(tapped_at([3000])).map(mark => mark.cut) == [6]
  expect marks(tapped_at([])).is_empty()
}

test "only the last four turns are shown" {
  found = marks(tapped_at(List.filled_by(30, i => i * 500)))
  expect found.map(mark => mark.cut) == List.filled_by(16, i => 14 + i)
  expect found.map(mark => mark.age) == [3, 3, 3, 3, 2, 2, 2, 2, 1, 1, 1, 1, 0, 0, 0, 0]
}

test "the averages leave out extra taps and missed cuts" {
  expect averages(marks(tapped_at([20, 200, 920]))) == Averages { error_ms: 50.0, lean_ms: -30.0 }
  expect averages([]) is none
}

test "a late tap, an extra tap and a missed cut each end a streak" {
  expect streak(tapped_at([0, 500, 1000])) == Streak { current: 3, best: 3 }
  expect streak(tapped_at([0, 500, 1100, 1500])) == Streak { current: 1, best: 2 }
  expect streak(tapped_at([0, 500, 510, 1000])) == Streak { current: 1, best: 2 }
  expect streak(tapped_at([0, 500, 1500])) == Streak { current: 1, best: 2 }
}
