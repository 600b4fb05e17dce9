// The spindle's speed changes at 1,000 ms, and she presses 100 ms later. This gives how many turns
// it had made, and its speed, when the press counts as made.
fn across_a_change(from: F64, to: F64, delay: Delay) -> (F64, F64) {
  var shaft = Spindle(from), past = Trail()
  shaft.advance(1000.0)
  past.add(shaft, 1000.0)
  shaft.set_speed(to)
  (position, speed) = Timing(:page_clock, 1100.0, shaft, past).before(delay, 4)
  (cuts.to_turns(position), speed)
}

test "a press that counts as made before a change of speed goes by the old speed" {
  expect across_a_change(0.5, 1.0, 0) == (0.6, 1.0)
  expect across_a_change(0.5, 1.0, 100) == (0.5, 1.0)
  expect across_a_change(0.5, 1.0, 101) == (0.4995, 0.5)
  expect across_a_change(0.5, 1.0, 500) == (0.3, 0.5)
}

test "a press that counts as made at rest or in a chord goes by its own speed" {
  expect across_a_change(0.0, 1.0, 300) == (-0.2, 1.0)
  expect across_a_change(65.0, 1.0, 300) == (64.8, 1.0)
}
