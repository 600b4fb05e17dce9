// A frame comes this many ms after the last, and then the speed is set, in tenths of a turn a
// second.
data Frame { gap_ms: u8, tenths: u8 }

test "the trail gives the position and speed that the spindle had, at each ms of the last second" (
  frames: List<Frame>,
) {
  var shaft = Spindle(0.5), trail = Trail()

  // The position at the start of each millisecond, and the speed during it.
  var history = List<(Int, F64)>()
  for frame in frames {
    for ms in 0..frame.gap_ms {
      history.push((shaft.position_at(shaft.time + F64(ms)), shaft.speed()))
    }

    shaft.advance(F64(history.size))
    trail.add(shaft, shaft.time)
    shaft.set_speed(F64(frame.tenths) / 10.0)
  }

  for ms in max(history.size - 1000, 0)..history.size {
    then = trail.shaft_at(F64(ms), shaft)
    expect (ms, (then.position_at(F64(ms)), then.speed())) == (ms, history[ms])
  }

  expect trail.shaft_at(shaft.time, shaft).speed() == shaft.speed()
}

test "a long sweep leaves only its last second in the trail" {
  var trail = Trail()
  for frame in 0..1000 { trail.add(Spindle(0.5), 20.0 * F64(frame)) }

  expect trail.stretches.size == 50 and trail.since(19_880.0).stretches.size == 5
}
