// What musicians call the intervals, chords and notes that the pancakes make.
import ./cuts { Slices }
import ./ratios { Ratio }

pub fn interval_name(ratio: Ratio) -> Text {
  var (low, high) = (Int(ratio.low), Int(ratio.high))
  var octaves = 0

  // Either way of taking out an octave leaves the ratio in lowest terms.
  while high >= 2 * low {
    if high % 2 == 0 { high /= 2 } else { low *= 2 }
    octaves += 1
  }

  rest = simple_name(low, high) else panic("every ratio of slices has a name")
  if octaves == 0 { return rest }
  span = ["octave", "two octaves", "three octaves", "four octaves"][octaves - 1]
  if low == high { span } else { "{span} + {rest}" }
}

// These are the names of just intonation. "Septimal", "undecimal" and "tridecimal" mark a ratio
// with a factor of 7, 11 or 13, which falls between the keys of a piano.
table simple_name(low: Int, high: Int) -> Str? {
  1  | 1  => "unison"
  15 | 16 => "minor second"
  14 | 15 => "septimal semitone"
  13 | 14 => "tridecimal semitone"
  12 | 13 => "tridecimal neutral second"
  11 | 12 => "lesser neutral second"
  10 | 11 => "greater neutral second"
  9  | 10 => "minor whole tone"
  8  | 9  => "major second"
  7  | 8  => "septimal whole tone"
  13 | 15 => "tridecimal semifourth"
  6  | 7  => "septimal minor third"
  11 | 13 => "tridecimal minor third"
  5  | 6  => "minor third"
  9  | 11 => "neutral third"
  13 | 16 => "tridecimal neutral third"
  4  | 5  => "major third"
  11 | 14 => "undecimal major third"
  7  | 9  => "septimal major third"
  10 | 13 => "tridecimal semisixth"
  3  | 4  => "perfect fourth"
  11 | 15 => "undecimal augmented fourth"
  8  | 11 => "undecimal superfourth"
  5  | 7  => "lesser septimal tritone"
  7  | 10 => "greater septimal tritone"
  9  | 13 => "tridecimal diminished fifth"
  11 | 16 => "undecimal subfifth"
  2  | 3  => "perfect fifth"
  9  | 14 => "septimal minor sixth"
  7  | 11 => "undecimal minor sixth"
  5  | 8  => "minor sixth"
  8  | 13 => "tridecimal neutral sixth"
  3  | 5  => "major sixth"
  7  | 12 => "septimal major sixth"
  4  | 7  => "harmonic seventh"
  9  | 16 => "Pythagorean minor seventh"
  5  | 9  => "minor seventh"
  6  | 11 => "neutral seventh"
  7  | 13 => "tridecimal major seventh"
  8  | 15 => "major seventh"
  _  | _  => none
}

// A heading for what these pancakes make together.
pub fn title(counts: [Slices]) -> Text {
  (some(low), some(high)) = (counts.min(), counts.max()) else return "Silence"
  if ratios.lowest_terms(counts).size != 2 { return chord_name(counts) else "A chord of your own" }
  name = interval_name(Ratio(low, high))
  name[..1].upper_ascii() + name[1..]
}

// Doubling a count raises its note by an octave, which leaves a chord the same chord. So a chord
// is known by the odd parts of its counts, and 3:4:5 is as major as 4:5:6.
pub fn chord_name(counts: [Slices]) -> Str? {
  match ratios.distinct(ratios.lowest_terms(counts).map(odd_part)) {
    [1] => "One note"
    [1, 3] => "Power chord"
    [1, 3, 5] => "Major chord"
    [3, 5, 15] => "Minor chord"
    [1, 3, 9] => "Suspended chord"
    [3, 5, 7] => "Diminished chord"
    [3, 7, 9] => "Subminor chord"
    [1, 3, 5, 7] => "Barbershop seventh"
    [1, 3, 5, 9] => "Added-ninth chord"
    [1, 3, 5, 15] => "Major seventh chord"
    [3, 5, 7, 9] => "Half-diminished chord"
    [3, 5, 9, 15] => "Minor seventh chord"
    [1, 3, 5, 7, 9] => "Dominant ninth chord"
    [1, 3, 5, 9, 15] => "Major ninth chord"
    else => none
  }
}

fn odd_part(count: Int) -> Int {
  if count % 2 == 0 { odd_part(count / 2) } else { count }
}

// The place of a pitch on a keyboard, as MIDI numbers it: middle C is 60, and A 440 is 69.
pub fn key_number(hertz: F64) -> F64 { 69.0 + 12.0 * (hertz / 440.0).log2() }

pub fn nearest_note(hertz: F64) -> Text {
  key = key_number(hertz).round().to_int() else panic("only a moving pancake has a pitch")
  letter = ["C", "C♯", "D", "E♭", "E", "F", "F♯", "G", "A♭", "A", "B♭", "B"][key.floor_mod(12)]
  "{letter}{key.floor_div(12) - 1}"
}
