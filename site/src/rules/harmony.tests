fn name(a: Slices, b: Slices) -> Text { interval_name(Ratio(a, b)) }

test "intervals are named from lowest terms" {
  expect name(3, 4) == "perfect fourth" and name(16, 12) == "perfect fourth"
  expect name(4, 6) == "perfect fifth" and name(10, 15) == "perfect fifth"
  expect name(4, 5) == "major third" and name(10, 12) == "minor third"
  expect name(9, 15) == "major sixth" and name(10, 16) == "minor sixth"
  expect name(5, 5) == "unison"
}

test "a wide interval counts its octaves" {
  expect name(7, 14) == "octave"
  expect name(2, 6) == "octave + perfect fifth"
  expect name(3, 8) == "octave + perfect fourth"
  expect name(1, 5) == "two octaves + major third"
  expect name(1, 16) == "four octaves"
}

test "every pair has a name, and shares it with just the pairs in the same proportion" {
  var named = List<(Int, Int, Text)>()
  for low in 1..=cuts.most_slices {
    for high in low..=cuts.most_slices { named.push((low, high, name(low, high))) }
  }

  for (a, b, first) in named {
    for (c, d, second) in named { expect (first == second) == (a * d == b * c) }
  }
}

// This checks the table against the keyboard, which knows nothing of how the table was written.
test "each name has a word that suits the interval's size in semitones" {
  sizes = [
    ("unison", 0.0, 0.0), ("semitone", 0.9, 1.3), ("minor second", 0.9, 1.3),
    ("neutral second", 1.3, 1.7), ("major second", 1.8, 2.4), ("whole tone", 1.8, 2.4),
    ("semifourth", 2.4, 2.6), ("minor third", 2.6, 3.2), ("neutral third", 3.3, 3.7),
    ("major third", 3.8, 4.4), ("semisixth", 4.4, 4.6), ("perfect fourth", 4.9, 5.1),
    ("augmented fourth", 5.3, 6.2), ("superfourth", 5.3, 5.7), ("tritone", 5.8, 6.2),
    ("diminished fifth", 5.8, 6.7), ("subfifth", 6.3, 6.7), ("perfect fifth", 6.9, 7.1),
    ("minor sixth", 7.6, 8.2), ("neutral sixth", 8.3, 8.7), ("major sixth", 8.8, 9.4),
    ("harmonic seventh", 9.6, 9.8), ("minor seventh", 9.8, 10.2), ("neutral seventh", 10.3, 10.7),
    ("major seventh", 10.7, 11.2),
  ]
  for low in 1..=cuts.most_slices {
    for high in low..=min(2 * low - 1, cuts.most_slices) {
      semitones = 12.0 * (F64(high) / F64(low)).log2()
      said = name(low, high)
      expect sizes.any(((word, least, most)) => said.ends_with(word) and least <= semitones <= most)
    }
  }
}

test "a chord keeps its name when it's scaled, reordered or inverted" {
  expect chord_name([4, 5, 6]) == "Major chord"
  expect chord_name([12, 8, 10]) == "Major chord"
  expect chord_name([9, 12, 15]) == "Major chord"
  expect chord_name([10, 12, 15]) == "Minor chord"
  expect chord_name([4, 5, 6, 7]) == "Barbershop seventh"
  expect chord_name([7, 11, 13]) is none
  expect chord_name([]) is none
}

test "a pitch is named for the nearest key" {
  expect nearest_note(440.0) == "A4"
  expect nearest_note(258.0) == "C4"
  expect nearest_note(247.0) == "B3"
  expect nearest_note(27.5) == "A0"
}

test "two different counts are titled as an interval, and more as a chord" {
  expect title([8, 6, 6]) == "Perfect fourth"
  expect title([6, 8, 9]) == "Suspended chord"
  expect title([7, 11, 13]) == "A chord of your own"
}
