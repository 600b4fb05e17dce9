// These listen to the samples themselves, since the claims stop at the count of clicks.
import math { tau }

const rate = 16_000.0

fn held(counts: [Slices], speed: F64) -> Orders {
  Orders { speed, parts: counts.map(slices => Part { slices, is_held: true }) }
}

type Ear = left | right

// What one ear hears the synth play next, in blocks of 10 ms.
fn listen(edit synth: Synth, orders: Orders, milliseconds: Int, ear: Ear = :left) -> List<F64> {
  synth.obey(orders)
  var heard = List<F64>()
  var block = List.filled(320, F32(0.0))
  for _ in 0..milliseconds / 10 {
    synth.fill(edit block)
    for i in Int(ear)..block.size by 2 { heard.push(F64(block[i])) }
  }

  heard
}

fn play(orders: Orders, milliseconds: Int, ear: Ear = :left) -> List<F64> {
  var synth = Synth(rate, 0, orders.speed)
  listen(edit synth, orders, milliseconds, ear: ear)
}

fn peak(samples: [F64]) -> F64 {
  var loudest = 0.0
  for sample in samples { loudest = max(loudest, sample.abs()) }

  loudest
}

// The millisecond at which each sound begins, after at least 10 ms of quiet.
fn onsets(samples: [F64]) -> List<Int> {
  var found = List<Int>(), last_loud = -1000
  for i, sample in samples {
    if sample.abs() < 0.02 { continue }
    if i - last_loud > 160 { found.push((i + 8) / 16) }
    last_loud = i
  }

  found
}

fn loudness_at(hertz: F64, samples: [F64]) -> F64 {
  var x = 0.0, y = 0.0
  for i, sample in samples {
    angle = tau * hertz * F64(i) / rate
    x += sample * angle.cos()
    y += sample * angle.sin()
  }

  x.hypot(y) / F64(samples.size)
}

test "three against four is heard at the thirds and the quarters of each turn" {
  expect onsets(play(held([3], 0.5), 3900)) == [0, 667, 1333, 2000, 2667, 3333]
  expect onsets(play(held([3, 4], 0.5), 2100)) == [0, 500, 667, 1000, 1333, 1500, 2000]
}

test "four, five and six slices at speed sound a major chord, and nothing between its notes" {
  chord = play(held([4, 5, 6], 65.0), 1000, ear: each(:left, :right))
  var notes = List<Int>()
  for hertz in 200..500 by 5 {
    if loudness_at(F64(hertz), chord) > 0.001 { notes.push(hertz) }
  }

  expect notes == [260, 325, 390]
}

test "a fork that comes down late joins in on the pancake's own cuts" {
  var synth = Synth(rate, 0, 0.5)
  expect onsets(listen(edit synth, Orders { speed: 0.5, parts: [Part { slices: 4 }] }, 700)) == []
  expect onsets(listen(edit synth, held([4], 0.5), 1000)) == [300, 800]
}

test "a pancake that's cut again keeps to the starting line" {
  var synth = Synth(rate, 0, 0.5)
  _ = listen(edit synth, held([4], 0.5), 1300)
  expect onsets(listen(edit synth, held([5], 0.5), 1000)) == [300, 700]
}

test "the spindle follows a change of speed" {
  var synth = Synth(rate, 0, 0.5)
  _ = listen(edit synth, held([4], 110.0), 300)
  expect loudness_at(440.0, listen(edit synth, held([4], 110.0), 500)) > 0.01
}

test "a stopped or muted spindle is silent" {
  orders = each(held([3, 4], 0.0), Orders { ..held([3, 4], 9.0), is_muted: true })
  expect play(orders, 100, ear: each(:left, :right)).all(sample => sample == 0.0)
}

test "unmuting brings back the next cut" {
  var synth = Synth(rate, 0, 0.5)
  _ = listen(edit synth, Orders { ..held([4], 0.5), is_muted: true }, 700)
  expect onsets(listen(edit synth, held([4], 0.5), 1000)) == [300, 800]
}

test "a tap sounds once, however often its orders are sent" {
  var synth = Synth(rate, 0, 0.5)
  tapped = Orders { speed: 0.5, parts: [Part { slices: 4, taps_made: 1 }] }
  _ = listen(edit synth, held([], 0.5), 100)
  expect onsets(listen(edit synth, tapped, 300)) == [0]
  expect onsets(listen(edit synth, tapped, 300)) == []
}

test "five forks are loud enough at any speed, and never clip" {
  slices: Slices = each(1, 16)
  ear: Ear = each(:left, :right)
  samples = play(held(List.filled(5, slices), each(0.2, 8.0, 131.0)), 200, ear: ear)
  expect samples.any(sample => sample.abs() > 0.1) and samples.all(sample => sample.abs() < 0.95)
}

test "a synth that joins late plays the next cut, and no tap from before" {
  var synth = Synth(rate, 0, 0.0)
  orders = Orders { speed: 0.5, parts: [Part { slices: 4, is_held: true, taps_made: 3 }] }
  synth.jump_to(cuts.to_ticks(9.1), orders)
  expect onsets(listen(edit synth, orders, 500)) == [300]
}

test "wiping the plate makes no sound, and the next tap does" {
  var synth = Synth(rate, 0, 0.5)
  var heard = List<List<Int>>()
  for taps_made in [1, 2, 0, 1] {
    orders = Orders { speed: 0.5, parts: [Part { slices: 4, taps_made }] }
    heard.push(onsets(listen(edit synth, orders, 300)))
  }

  expect heard == [[0], [0], [], [0]]
}

test "every pancake's cuts are heard in both ears, for every count of slices" {
  slices: Slices = each(1..=16)
  parts = List.filled(each(0..voice_count), Part {}) + [Part { slices, is_held: true }]
  left = play(Orders { speed: 0.5, parts }, 1950, ear: :left)
  right = play(Orders { speed: 0.5, parts }, 1950, ear: :right)
  for times in [onsets(left), onsets(right)] {
    expect times.size == slices
    for cut, time in times {
      expect F64(time).is_near(2000.0 * F64(cut) / F64(slices), 1.0)
    }
  }

  // A pancake may lean to one side, but by less than 10 dB.
  expect peak(left) > 0.1 and peak(right) > 0.1 and 0.33 < peak(left) / peak(right) < 3.0
}

test "the spindle keeps its speed at any device's sample rate" {
  (sample_rate, speed) = (each(16_000, 44_100, 48_000, 96_000), each(0.125, 131.0))
  var synth = Synth(F64(sample_rate), 0, speed)
  var tenth_of_a_second = List.filled(2 * sample_rate / 10, F32(0.0))
  synth.fill(edit tenth_of_a_second)

  // A sample is a whole number of ticks, which costs a slow spindle up to a twentieth of a percent.
  expect (10.0 * cuts.to_turns(synth.position) / speed).is_near(1.0, 0.0006)
}

test "a synth that joins a muted chord is silent from its first block" {
  var synth = Synth(rate, 0, 0.0)
  synth.jump_to(0, Orders { ..held([4, 5, 6], 65.0), is_muted: true })
  var block = List.filled(320, F32(0.0))
  synth.fill(edit block)
  expect peak(block.map(sample => F64(sample))) == 0.0
}

test "the synth tells the time from the sample at which its cue comes" {
  var synth = Synth(rate, 0, 0.5)
  for first in [0, 160, 320] {
    var block = List.filled_by(320, i => F32(if first + i / 2 < 200 { 0.0 } else { 7.5 }))
    synth.fill(edit block)
  }

  // The cue came 12.5 ms after the spindle left the starting line.
  answer = synth.answer()
  expect answer.cue == 7.5
  expect cuts.to_turns(answer.position).is_near(0.5 * (answer.seconds - 7.4875), 1e-5)
}

test "the answer that's given as a speed is ordered says where the glide will end up" {
  (from, to) = (each(0.0, 0.5, 65.0), each(0.125, 2.0))
  var synth = Synth(rate, 0, from)
  synth.obey(held([], to))
  answer = synth.answer()
  _ = listen(edit synth, held([], to), 500)
  expected = cuts.to_turns(answer.position) + answer.speed * (0.5 - answer.seconds)

  // The glide goes in whole samples, so this is right to two of them.
  expect cuts.to_turns(synth.position).is_near(expected, 2.0 * max(from, to) / rate)
}
