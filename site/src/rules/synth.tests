// These listen to the samples themselves, since the claims stop at the count of clicks.
import math { tau }

const rate = 16_000.0

fn held(counts: [Slices], speed: F64) -> Orders {
  Orders { speed, parts: counts.map(slices => Part { slices, is_held: true }) }
}

// The left channel of what the synth plays next, in blocks of 10 ms.
fn listen(edit synth: Synth, orders: Orders, milliseconds: Int) -> List<F64> {
  synth.obey(orders)
  var heard = List<F64>()
  var block = List.filled(320, F32(0.0))
  for _ in 0..milliseconds / 10 {
    synth.fill(edit block)
    for i in 0..block.size by 2 { heard.push(F64(block[i])) }
  }

  heard
}

fn play(orders: Orders, milliseconds: Int) -> List<F64> {
  var synth = Synth(rate, 0, orders.speed)
  listen(edit synth, orders, milliseconds)
}

// The millisecond at which each sound begins, after at least 10 ms of quiet.
fn onsets(samples: [F64]) -> List<Int> {
  var found = List<Int>(), last_loud = -1000
  for i, sample in samples {
    if sample.abs() < 0.02 { continue }
    if i - last_loud > 160 { found.push((i + 8) / 16) }
    last_loud = i
  }

  found
}

fn loudness_at(hertz: F64, samples: [F64]) -> F64 {
  var x = 0.0, y = 0.0
  for i, sample in samples {
    angle = tau * hertz * F64(i) / rate
    x += sample * angle.cos()
    y += sample * angle.sin()
  }

  x.hypot(y) / F64(samples.size)
}

test "three against four is heard at the thirds and the quarters of each turn" {
  expect onsets(play(held([3], 0.5), 3900)) == [0, 667, 1333, 2000, 2667, 3333]
  expect onsets(play(held([3, 4], 0.5), 2100)) == [0, 500, 667, 1000, 1333, 1500, 2000]
}

test "four, five and six slices at speed sound a major chord, and nothing between its notes" {
  chord = play(held([4, 5, 6], 65.0), 1000)
  var notes = List<Int>()
  for hertz in 200..500 by 5 {
    if loudness_at(F64(hertz), chord) > 0.001 { notes.push(hertz) }
  }

  expect notes == [260, 325, 390]
}

test "a fork that comes down late joins in on the pancake's own cuts" {
  var synth = Synth(rate, 0, 0.5)
  expect onsets(listen(edit synth, Orders { speed: 0.5, parts: [Part { slices: 4 }] }, 700)) == []
  expect onsets(listen(edit synth, held([4], 0.5), 1000)) == [300, 800]
}

test "a pancake that's cut again keeps to the starting line" {
  var synth = Synth(rate, 0, 0.5)
  _ = listen(edit synth, held([4], 0.5), 1300)
  expect onsets(listen(edit synth, held([5], 0.5), 1000)) == [300, 700]
}

test "the spindle follows a change of speed" {
  var synth = Synth(rate, 0, 0.5)
  _ = listen(edit synth, held([4], 110.0), 300)
  expect loudness_at(440.0, listen(edit synth, held([4], 110.0), 500)) > 0.01
}

test "a stopped or muted spindle is silent" {
  expect play(held([3, 4], 0.0), 100).all(sample => sample == 0.0)
  expect play(Orders { ..held([3, 4], 9.0), is_muted: true }, 100).all(sample => sample == 0.0)
}

test "a tap sounds once, however often its orders are sent" {
  var synth = Synth(rate, 0, 0.5)
  tapped = Orders { speed: 0.5, parts: [Part { slices: 4, taps: 1 }] }
  _ = listen(edit synth, held([], 0.5), 100)
  expect onsets(listen(edit synth, tapped, 300)) == [0]
  expect onsets(listen(edit synth, tapped, 300)) == []
}

test "five forks are loud enough at any speed, and never clip" {
  slices: Slices = each(1, 16)
  samples = play(held(List.filled(5, slices), each(0.2, 8.0, 131.0)), 200)
  expect samples.any(sample => sample.abs() > 0.1) and samples.all(sample => sample.abs() < 0.95)
}

test "a synth that joins late plays the next cut, and no tap from before" {
  var synth = Synth(rate, 0, 0.0)
  orders = Orders { speed: 0.5, parts: [Part { slices: 4, is_held: true, taps: 3 }] }
  synth.jump_to(cuts.to_ticks(9.1), orders)
  expect onsets(listen(edit synth, orders, 500)) == [300]
}

test "wiping the plate makes no sound, and the next tap does" {
  var synth = Synth(rate, 0, 0.5)
  var heard = List<List<Int>>()
  for taps in [1, 2, 0, 1] {
    orders = Orders { speed: 0.5, parts: [Part { slices: 4, taps }] }
    heard.push(onsets(listen(edit synth, orders, 300)))
  }

  expect heard == [[0], [0], [], [0]]
}
