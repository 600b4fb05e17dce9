// Taps at these hundredths of a turn, and gives each tap's cut and whether it was credited.
fn matches(slices: Slices, hundredths: [Int]) -> List<(Int, Bool)> {
  var attempt = Attempt(slices)
  for at in hundredths { attempt.tap(at * cuts.ticks_per_turn / 100, 0.5) }

  attempt.taps.map(tap => (tap.cut, tap.is_credited))
}

test "a tap just before the starting line belongs to the next turn" {
  expect matches(4, [2, 24, 97]) == [(0, true), (1, true), (4, true)]
}

test "a closer tap takes the credit, and a farther one earns nothing and leaves the next cut free" {
  expect matches(4, [20, 25, 37, 50]) == [(1, false), (1, true), (1, false), (2, true)]
}

test "closer means in milliseconds, at each tap's own speed" {
  var attempt = Attempt(4)
  attempt.tap(cuts.to_ticks(0.24), 0.1)
  attempt.tap(cuts.to_ticks(0.27), 1.0)
  expect attempt.taps.map(tap => (tap.error_ms, tap.is_credited)) == [(-100, false), (20, true)]
}

test "errors that round to the same millisecond are a tie" {
  var attempt = Attempt(4)
  for turns in [0.1998, 0.2998] { attempt.tap(cuts.to_ticks(turns), 0.5) }

  expect attempt.taps.map(tap => (tap.error_ms, tap.is_credited)) == [(-100, true), (100, false)]
}

test "a cut can earn credit again on the next turn" {
  expect matches(3, [33, 133]) == [(1, true), (4, true)]
}

test "taps in any order match a search of all the cuts" (slices: Slices, places: List<u8>) {
  // Each tap's cut, and its error. A hundredth of a turn takes 20 ms.
  var found = List<(Int, F64)>()
  latest_first = List.filled_by(3 * slices + 1, cut => cut).reversed()
  for at in places {
    best = latest_first.min_by(cut => (Int(at) * slices - cut * 100).abs()) else panic("no cuts")
    found.push((best, (F64(20 * (Int(at) * slices - best * 100)) / F64(slices)).abs()))
  }

  expected = List.filled_by(found.size, i => {
    (cut, error) = found[i]
    is_beaten = found.any(it => it.0 == cut and it.1 < error) or found[..i].has((cut, error))
    (cut, not is_beaten)
  })

  expect matches(slices, places.map(at => Int(at))) == expected
}
