// What she's hearing as she taps. The picture only eases toward the sound, a frame at a time, so
// this goes by the synth's own answers.
import ./spindle { Reading, Spindle }
import ./synth { Answer }
import ./timing { Timing }
import ./trail { Trail }

// Half of the 20 ms that a verdict may be out by. The rest is left for the browser's clocks.
const most_doubt_seconds = 0.01

// A sample is a whole number of ticks. At 192 kHz, that can cost this many turns a second.
const rounding_speed = 0.000134

// It's `unclear` if there's sound, but the browser doesn't say which of it has reached her.
pub type Hearing = silence | unclear | playing(Sound)

// She hears what was made at this second on the audio clock. The synth answers every order, and the
// oldest answer is first. It may not yet have answered the last, which was for `ordered_speed`.
pub data Sound { seconds: F64, answers: List<Answer>, ordered_speed: F64 }

// The timing of a tap at this point in the sound. It's none if there's no telling where the spindle
// was.
pub fn Sound.timing(self) -> Timing? {
  heard = @answers.filter(it => it.seconds <= @seconds)
  latest = try heard.last()

  // An order with no answer may have been obeyed at any moment since the last one that has.
  other_speed = if heard.size == @answers.size { @ordered_speed } else { latest.speed }
  drift = ((other_speed - latest.speed).abs() + rounding_speed) * (@seconds - latest.seconds)
  if drift > most_doubt_seconds * min(latest.speed, other_speed) { return none }

  var past = Trail()
  for i in 1..heard.size {
    if heard[i].speed != heard[i - 1].speed {
      past.add(shaft_of(heard[i - 1]), 1000.0 * heard[i].seconds)
    }
  }

  Timing(:audio_clock, 1000.0 * @seconds, shaft_of(latest), past)
}

fn shaft_of(answer: Answer) -> Spindle {
  Spindle.passing(
    Reading { position: answer.position, time: 1000.0 * answer.seconds },
    answer.speed,
  )
}
