fn coast(edit spindle: Spindle, seconds: Int) {
  for _ in 0..seconds * 50 { spindle.advance(spindle.time + 20.0) }
}

fn crank(edit spindle: Spindle, pace: F64, seconds: Int) {
  spindle.grab_crank(0.0)
  for frame in 1..=seconds * 50 {
    spindle.move_crank((pace * F64(frame) / 50.0).floor_mod(1.0))
    spindle.advance(spindle.time + 20.0)
  }

  spindle.release_crank()
}

test "the spindle turns by the time that has passed" {
  var spindle = Spindle(0.5)
  coast(edit spindle, 3)
  expect cuts.to_turns(spindle.position).is_near(1.5, 1e-6)
  expect cuts.to_turns(spindle.position_at(3010.0)).is_near(1.505, 1e-6)
}

test "gentle cranking makes a beat, and brisk cranking makes a pitch that lasts" {
  var spindle = Spindle(0.0)
  crank(edit spindle, 0.4, 6)
  expect 0.45 < spindle.speed() < 0.5
  crank(edit spindle, 2.2, 6)
  coast(edit spindle, 10)
  expect 55.0 < spindle.speed() < 60.0
}

test "holding the crank still, or winding it backward, stops the spindle" {
  var spindle = Spindle(60.0)
  crank(edit spindle, each(0.0, -2.0), 5)
  expect spindle.speed() == 0.0
}

test "a sweep takes its time, and ends on its speed" {
  var spindle = Spindle(0.5)
  spindle.sweep_to(65.0)
  coast(edit spindle, 3)
  expect 4.0 < spindle.speed() < 8.0
  coast(edit spindle, 4)
  expect spindle.speed().is_near(65.0, 1e-6)
}

test "no hand can turn the spindle backward, or past its top speed" (moves: List<(u8, u8)>) {
  var spindle = Spindle(1.0)
  spindle.grab_crank(0.0)
  for (angle, milliseconds) in moves {
    before = spindle.position
    spindle.move_crank(F64(angle) / 256.0)
    spindle.advance(spindle.time + F64(milliseconds))
    expect spindle.position >= before and 0.0 <= spindle.pace <= top_pace
  }
}

test "the picture eases toward a sound that's close, and jumps to one that's far off" {
  var spindle = Spindle(1.0)
  spindle.align(Reading { position: cuts.to_ticks(0.05), time: 30.0 })
  expect cuts.to_turns(spindle.position).is_near(0.002, 1e-6)
  spindle.align(Reading { position: cuts.to_ticks(7.0), time: 30.0 })
  expect cuts.to_turns(spindle.position).is_near(6.97, 1e-6)
}

test "the picture goes back in the same way to a sound that's behind it" {
  var spindle = Spindle(1.0)
  spindle.align(Reading { position: 0, time: 90.0 })
  expect cuts.to_turns(spindle.position).is_near(-0.009, 1e-6)
  spindle.align(Reading { position: 0, time: 120.0 })
  expect cuts.to_turns(spindle.position).is_near(-0.12, 1e-6)
}

test "a speed that's set is kept exactly, and ends a sweep" {
  speed = each(0.01, 1.0 / 3.0, 8.0, 130.815)
  var spindle = Spindle(0.5)
  spindle.sweep_to(65.0)
  spindle.set_speed(speed)
  coast(edit spindle, 1)
  expect spindle.speed() == speed and speed_at(spindle.pace).is_near(speed, 1e-9)

  // A sweep that has nowhere to go isn't a change of speed.
  spindle.sweep_to(speed)
  coast(edit spindle, 1)
  expect spindle.speed() == speed
}
