// Taps at these hundredths of a turn, and gives each tap's cut and whether it was credited.
fn matches(slices: Slices, hundredths: [Int]) -> List<(Int, Bool)> {
  var attempt = Attempt(slices)
  for at in hundredths { attempt.tap(at * cuts.ticks_per_turn / 100, 0.5) }

  attempt.taps.map(tap => (tap.cut, tap.is_credited))
}

test "a tap just before the starting line belongs to the next turn" {
  expect matches(4, [2, 24, 97]) == [(0, true), (1, true), (4, true)]
}

test "a second tap earns nothing, even if it's closer, and leaves the next cut free" {
  expect matches(4, [20, 25, 37, 50]) == [(1, true), (1, false), (1, false), (2, true)]
}

test "a cut can earn credit again on the next turn" {
  expect matches(3, [33, 133]) == [(1, true), (4, true)]
}

test "taps in any order match a search of all the cuts" (slices: Slices, places: List<u8>) {
  var seen = Set<Int>()
  var expected = List<(Int, Bool)>()
  latest_first = List.filled_by(3 * slices + 1, cut => cut).reversed()
  for at in places {
    best = latest_first.min_by(cut => (Int(at) * slices - cut * 100).abs()) else panic("no cuts")
    expected.push((best, not seen.has(best)))
    seen.add(best)
  }

  expect matches(slices, places.map(at => Int(at))) == expected
}
