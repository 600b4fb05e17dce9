import ./cuts
import ./headphone_delay { Delay }
import ./synth { Orders, Synth }
import ./tempo

fn answer(seconds: F64, turns: F64, speed: F64) -> Answer {
  Answer { position: cuts.to_ticks(turns), seconds, speed, cue: 1.0 }
}

// How many turns along a press at this second is placed, if it can be.
fn place(seconds: F64, answers: [Answer], ordered_speed: F64, delay: Delay = 0) -> F64? {
  timing = try Sound { seconds, answers, ordered_speed }.timing()
  cuts.to_turns(timing.before(delay, 1).0).round_to(6)
}

test "a press is placed by the speed that she's hearing, and not by one that's on its way" {
  answers = [answer(1.0, 0.0, 2.0), answer(2.0, 2.0, 1.0)]
  expect [1.9, 2.1].map(it => place(it, answers, 1.0)) == [some(1.8), some(2.1)]
  expect place(2.1, answers, 1.0, delay: 300) == 1.6
}

test "a sound from before the first answer, or long after the last, can't be timed" {
  expect place(1.0, [], 0.5) is none
  expect [0.999, 1.0, 11.0, 61.0].map(it => place(it, [answer(1.0, 0.0, 0.5)], 0.5))
    == [none, some(0.0), some(5.0), none]
}

test "an order that hasn't been answered matters only once it could have moved a cut" {
  answers = [answer(1.0, 0.0, 2.0)]
  expect [1.004, 1.1].map(it => place(it, answers, 1.0)) == [some(0.008), none]

  // A step of Climb's, from 120 bpm to 124, is too small to.
  expect place(1.1, answers, 124.0 / 60.0) == 0.2
}

type Ms = Int where 0 <= it <= 300

test "whenever the synth obeys an order that it hasn't answered, a press that's placed is right" (
  from: tempo.Bpm,
  to: tempo.Bpm,
  obeyed_at: Ms,
  pressed_at: Ms,
) {
  orders = Orders { speed: F64(to) / 60.0, parts: [] }
  var synth = Synth(8000.0, 0, F64(from) / 60.0)
  answers = [synth.answer()]

  // That answer is about the sound from 15 ms on.
  for ms in 0..15 + pressed_at {
    if ms == 15 + obeyed_at { synth.obey(orders) }
    var block = List.filled(16, F32(0.0))
    synth.fill(edit block)
  }

  if place(F64(15 + pressed_at) / 1000.0, answers, orders.speed) is some(turns) {
    expect (turns - cuts.to_turns(synth.position)).abs() / synth.speed <= 0.01
  } else {
    expect from != to or pressed_at == 0
  }
}
