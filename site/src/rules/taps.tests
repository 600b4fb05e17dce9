import ../helpers { steady_timing }
import ./spindle { Spindle }
import ./trail { Trail }

// Taps at these hundredths of a turn, and gives each tap's cut and whether it was credited.
fn matches(slices: Slices, hundredths: [Int]) -> List<(Int, Bool)> {
  var attempt = Attempt(slices)
  for at in hundredths { attempt.add(steady_timing(20 * at, 0.5)) }

  attempt.judgments().map(tap => (tap.cut, tap.is_credited))
}

test "a tap just before the starting line belongs to the next turn" {
  expect matches(4, [2, 24, 97]) == [(0, true), (1, true), (4, true)]
}

test "a closer tap takes the credit, and a farther one earns nothing and leaves the next cut free" {
  expect matches(4, [20, 25, 37, 50]) == [(1, false), (1, true), (1, false), (2, true)]
}

test "which tap is closer to a cut goes by milliseconds, at each tap's own speed" {
  var attempt = Attempt(4)
  attempt.add(steady_timing(2400, 0.1))
  attempt.add(steady_timing(270, 1.0))
  expect attempt.judgments().map(tap => (tap.error_ms, tap.is_credited))
    == [(-100, false), (20, true)]
}

test "errors that round to the same millisecond are a tie" {
  var attempt = Attempt(4)
  for time in [399.6, 599.6] {
    attempt.add(Timing(:page_clock, time, Spindle(0.5), Trail()))
  }

  expect attempt.judgments().map(tap => (tap.error_ms, tap.is_credited))
    == [(-100, true), (100, false)]
}

test "a cut can earn credit again on the next turn" {
  expect matches(3, [33, 133]) == [(1, true), (4, true)]
}

test "taps in any order match a search of all the cuts" (slices: Slices, places: List<u8>) {
  // Each tap's cut, and its error. A hundredth of a turn takes 20 ms.
  var found = List<(Int, F64)>()
  latest_first = List.filled_by(3 * slices + 1, cut => cut).reversed()
  for at in places {
    best = latest_first.min_by(cut => (Int(at) * slices - cut * 100).abs()) else panic("no cuts")
    found.push((best, (F64(20 * (Int(at) * slices - best * 100)) / F64(slices)).abs()))
  }

  expected = List.filled_by(found.size, i => {
    (cut, error) = found[i]
    is_beaten = found.any(it => it.0 == cut and it.1 < error) or found[..i].has((cut, error))
    (cut, not is_beaten)
  })

  expect matches(slices, places.map(at => Int(at))) == expected
}

test "a new delay can move a tap to another cut, and a cut's credit to another tap" {
  var attempt = Attempt(4)
  for time in [520, 690, 1300] { attempt.add(steady_timing(time, 0.5)) }

  expect attempt.judgments().map(tap => (tap.cut, tap.error_ms, tap.is_credited))
    == [(1, 20, true), (1, 190, false), (3, -200, true)]
  attempt.set_delay(200)
  expect attempt.judgments().map(tap => (tap.cut, tap.error_ms, tap.is_credited))
    == [(1, -180, false), (1, -10, true), (2, 100, true)]
}

test "after any delays, the taps are judged as if they were made earlier by the last one" (
  slices: Slices,
  steps: List<(u16, Delay?)>,
) {
  var attempt = Attempt(slices), last_delay = 0
  for (time, new_delay) in steps {
    attempt.add(steady_timing(time, 0.25))
    if new_delay is some(delay) {
      attempt.set_delay(delay)
      last_delay = delay
    }
  }

  var earlier = Attempt(slices)
  for (time, _) in steps { earlier.add(steady_timing(Int(time) - last_delay, 0.25)) }

  expect attempt.judgments() == earlier.judgments()
}

test "a tap that's taken back leaves the others as if it hadn't been made" (
  times: List<u16?>,
  pick: u8,
) {
  if times.is_empty() { return }
  index = Int(pick) % times.size
  var attempt = Attempt(4), twin = Attempt(4)
  for pointer, time in times {
    made = time.map(it => steady_timing(it, 0.1))
    attempt.add(made, pointer: pointer)
    if pointer != index { twin.add(made, pointer: pointer) }
  }

  attempt.take_back(index)
  expect attempt == twin
}
