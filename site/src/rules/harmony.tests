fn name(a: Slices, b: Slices) -> Text { interval_name(Ratio(a, b)) }

test "intervals are named from lowest terms" {
  expect name(3, 4) == "perfect fourth" and name(16, 12) == "perfect fourth"
  expect name(4, 6) == "perfect fifth" and name(10, 15) == "perfect fifth"
  expect name(4, 5) == "major third" and name(10, 12) == "minor third"
  expect name(9, 15) == "major sixth" and name(10, 16) == "minor sixth"
  expect name(5, 5) == "unison"
}

test "a wide interval counts its octaves" {
  expect name(7, 14) == "octave"
  expect name(2, 6) == "octave + perfect fifth"
  expect name(3, 8) == "octave + perfect fourth"
  expect name(1, 5) == "two octaves + major third"
  expect name(1, 16) == "four octaves"
}

test "every pair has a name, and shares it with just the pairs in the same proportion" {
  var named = List<(Int, Int, Text)>()
  for low in 1..=cuts.most_slices {
    for high in low..=cuts.most_slices { named.push((low, high, name(low, high))) }
  }

  for (a, b, first) in named {
    for (c, d, second) in named { expect (first == second) == (a * d == b * c) }
  }
}

// This checks the table against the keyboard, which knows nothing of how the table was written.
test "each name has a word that suits the interval's size in semitones" {
  sizes = [
    ("unison", 0.0, 0.0), ("semitone", 0.9, 1.3), ("minor second", 0.9, 1.3),
    ("neutral second", 1.3, 1.7), ("major second", 1.8, 2.4), ("whole tone", 1.8, 2.4),
    ("semifourth", 2.4, 2.6), ("minor third", 2.6, 3.2), ("neutral third", 3.3, 3.7),
    ("major third", 3.8, 4.4), ("semisixth", 4.4, 4.6), ("perfect fourth", 4.9, 5.1),
    ("augmented fourth", 5.3, 6.2), ("superfourth", 5.3, 5.7), ("tritone", 5.8, 6.2),
    ("diminished fifth", 5.8, 6.7), ("subfifth", 6.3, 6.7), ("perfect fifth", 6.9, 7.1),
    ("minor sixth", 7.6, 8.2), ("neutral sixth", 8.3, 8.7), ("major sixth", 8.8, 9.4),
    ("harmonic seventh", 9.6, 9.8), ("minor seventh", 9.8, 10.2), ("neutral seventh", 10.3, 10.7),
    ("major seventh", 10.7, 11.2), ("octave", 0.0, 0.0), ("octaves", 0.0, 0.0),
  ]
  for low in 1..=cuts.most_slices {
    for high in low..=cuts.most_slices {
      semitones = (12.0 * (F64(high) / F64(low)).log2()).floor_mod(12.0)
      said = name(low, high)
      expect sizes.any(((word, least, most)) => said.ends_with(word) and least <= semitones <= most)
    }
  }
}

test "a chord keeps its name when it's scaled, reordered or inverted" {
  expect chord_name([4, 5, 6]) == "Major chord"
  expect chord_name([12, 8, 10]) == "Major chord"
  expect chord_name([9, 12, 15]) == "Major chord"
  expect chord_name([10, 12, 15]) == "Minor chord"
  expect chord_name([4, 5, 6, 7]) == "Barbershop seventh"
  expect chord_name([7, 11, 13]) is none
  expect chord_name([]) is none
}

test "a pitch is named for the nearest key" {
  expect nearest_note(440.0) == "A4"
  expect nearest_note(258.0) == "C4"
  expect nearest_note(247.0) == "B3"
  expect nearest_note(27.5) == "A0"
}

test "two different counts are titled as an interval, and more as a chord" {
  expect title([8, 6, 6]) == "Perfect fourth"
  expect title([6, 8, 9]) == "Suspended chord"
  expect title([7, 11, 13]) == "A chord of your own"
}

// Each chord as a musician spells it: its notes, in cents above the root, in just intonation.
const spellings: List<(Text, List<Int>)> = [
  ("One note", [0]),
  ("Power chord", [0, 702]),
  ("Major chord", [0, 386, 702]),
  ("Minor chord", [0, 316, 702]),
  ("Suspended chord", [0, 498, 702]),
  ("Diminished chord", [0, 316, 583]),
  ("Subminor chord", [0, 267, 702]),
  ("Barbershop seventh", [0, 386, 702, 969]),
  ("Added-ninth chord", [0, 204, 386, 702]),
  ("Major seventh chord", [0, 386, 702, 1088]),
  ("Half-diminished chord", [0, 316, 583, 1018]),
  ("Minor seventh chord", [0, 316, 702, 1018]),
  ("Dominant ninth chord", [0, 204, 386, 702, 969]),
  ("Major ninth chord", [0, 204, 386, 702, 1088]),
]

fn cents_above(root: Int, count: Int) -> Int {
  (1200.0 * (F64(count) / F64(root)).log2()).round().to_int_clamped().floor_mod(1200)
}

// Tries each note as the root. It knows nothing of lowest terms or odd parts.
fn name_by_ear(counts: [Slices]) -> Text {
  for root in counts {
    notes = counts.map(count => cents_above(root, count))
    for (chord, spelling) in spellings {
      if notes.all(it => spelling.has(it)) and spelling.all(it => notes.has(it)) { return chord }
    }
  }

  "A chord of your own"
}

test "every set of counts that fits the spindle is titled as a musician would hear it" {
  var sets: List<List<Slices>> = [[]]
  for count in 1..=16 {
    sets += sets.filter(counts => counts.size < 5).map(counts => counts + [count])
  }

  expect sets[1..].size == 6884
  var titles = Set<Text>()
  for counts in sets[1..] {
    expected = if counts is [low, high] { name(low, high) } else { name_by_ear(counts) }
    expect (counts, title(counts).lower_ascii()) == (counts, expected.lower_ascii())
    expect title(counts.reversed() + [counts[0]]) == title(counts)
    titles.add(title(counts))
  }

  expect spellings.all(((chord, _)) => titles.has(chord))
}

test "every wide interval counts the octaves that fit in it" {
  for low in 1..=8 {
    for high in 2 * low..=16 {
      span = match high / low {
        2..=3 => "octave"
        4..=7 => "two octaves"
        8..=15 => "three octaves"
        else => "four octaves"
      }

      expect name(low, high).cut_text(" + ").0 == span
    }
  }
}

test "each of the twelve notes keeps its name for nearly half a semitone either way" {
  bend = each(-0.49, 0.49)
  scale = List.filled_by(12, key => nearest_note(440.0 * 2.0.pow((F64(key) + bend) / 12.0)))
  expect scale.join(" ") == "A4 B♭4 B4 C5 C♯5 D5 E♭5 E5 F5 F♯5 G5 A♭5"
}

test "an interval's qualifiers suit its ratio" {
  for low in 1..=16 {
    for high in low..=16 {
      product = low * high / low.gcd(high).pow(2)
      for (word, prime) in [("septimal", 7), ("undecimal", 11), ("tridecimal", 13)] {
        if name(low, high).contains(word) { expect product % prime == 0 }
      }
    }
  }

  expect name(11, 12).starts_with("lesser") and name(10, 11).starts_with("greater")
  expect name(5, 7).starts_with("lesser") and name(7, 10).starts_with("greater")
  expect name(8, 9) == "major second" and name(9, 16) == "Pythagorean minor seventh"
}
