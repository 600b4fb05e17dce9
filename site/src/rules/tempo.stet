// How a rate of clicks sounds, and which speeds suit a set of pancakes.
import ./cuts { Slices }
import ./harmony

// These are in clicks a second. The first is about as fast as a finger can tap, and the second is
// the lowest note of a piano.
const fastest_beat = 8.0
pub const lowest_pitch = 27.5
const middle_c = 261.63

// A speed goes through the crank's gears and back, so a rate of eight can come out a hair over.
const rounding_slack = 1e-6

pub const least_bpm = 20
pub const most_bpm = 480

// A tempo that the player may choose, in clicks a minute.
pub type Bpm = Int where least_bpm <= it <= most_bpm

pub type Zone = still | beat | purr | pitch

pub fn zone(rate: F64) -> Zone {
  claim if 0.0 < rate <= 8.0 { result == :beat }
  claim if result == :beat { 0.0 < rate < 8.001 }

  if rate <= 0.0 { return :still }
  if rate <= fastest_beat + rounding_slack { return :beat }
  if rate < lowest_pitch { :purr } else { :pitch }
}

// Whether a pancake can be tapped to, at this speed of the spindle.
pub fn is_beat(speed: F64, slices: Int) -> Bool { zone(speed * F64(slices)) == :beat }

// How far the clicks have fused, from 0 for a beat to 1 for a pitch.
pub fn fusion(rate: F64) -> F64 {
  ((rate - fastest_beat) / (lowest_pitch - fastest_beat)).clamp(0.0, 1.0)
}

pub fn describe(rate: F64) -> Text {
  match zone(rate) {
    :still => "at rest"
    :beat => "{(rate * 60.0).to_fixed(0)} bpm"
    // Eight a second can be tapped, so a rate that can't is never rounded down to that.
    :purr if rate < 9.0 => "{max(rate, 8.1).to_fixed(1)} a second"
    :purr => "{rate.to_fixed(0)} a second"
    :pitch => "{harmony.nearest_note(rate)} · {rate.to_fixed(0)} Hz"
  }
}

pub fn parse_bpm(text: Str) -> Bpm? { Bpm.of(try text.trim().to_int()) }

// The speed at which a pancake clicks at this tempo.
pub fn speed_for(bpm: Bpm, slices: Slices) -> F64 {
  claim (result * F64(slices) * 60.0 - F64(bpm)).abs() <= 1e-9

  // No tempo is too fast to tap, or so slow that the spindle would be at rest.
  claim zone(result * F64(slices)) == :beat and result >= 0.01

  F64(bpm) / 60.0 / F64(slices)
}

// The busiest pancake plays 120 beats a minute, unless a turn would then take under two seconds.
pub fn beat_speed(counts: [Slices]) -> F64 {
  // Any of the pancakes can then be tapped.
  claim every count in counts { zone(result * F64(count)) == :beat }

  min(0.5, 2.0 / F64(counts.max() else 1))
}

// The lowest pancake sings middle C, or the C below if it has just one slice.
pub fn chord_speed(counts: [Slices]) -> F64 { middle_c / F64(max(2, counts.min() else 1)) }
