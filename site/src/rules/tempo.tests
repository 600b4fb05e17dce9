import ./spindle

test "a rate reads as a tempo, a count or a note" {
  expect [0.0, 1.5, 8.0, 20.0, 440.0].map(describe)
    == ["at rest", "90 bpm", "480 bpm", "20 a second", "A4 · 440 Hz"]
}

test "only a rounding error over eight a second is still a beat" {
  expect [8.00000001, 8.001, 8.5, 9.0].map(describe)
    == ["480 bpm", "8.1 a second", "8.5 a second", "9 a second"]
}

test "any pancake can be slowed to a beat and spun up to a C" (slices: Slices) {
  expect zone(beat_speed([slices]) * F64(slices)) == :beat
  expect describe(chord_speed([slices]) * F64(slices)) is "C3 · 131 Hz" | "C4 · 262 Hz"
  expect spindle.pace_for(chord_speed([slices])) <= spindle.top_pace
}

test "the busiest pancake sets a beat's speed, and the lowest a chord's, wherever they stand" {
  expect describe(beat_speed([5, 16, 4, 6]) * 16.0) == "120 bpm"
  expect describe(chord_speed([5, 16, 4, 6]) * 4.0) == "C4 · 262 Hz"
}

test "a tempo is a whole number from 20 to 480" {
  expect ["20", " 60 ", "480"].map(parse_bpm) == [some(20), some(60), some(480)]
  for text in ["19", "481", "60.5", "-60", "6 0", "1e2", "60 bpm", "fast", "", "9".repeat(30)] {
    expect (text, parse_bpm(text)) == (text, none)
  }
}

test "every tempo reads back as it was typed, on any pancake" {
  for slices in 1..=16 {
    for bpm in 20..=480 {
      expect describe(speed_for(bpm, slices) * F64(slices)) == "{bpm} bpm"
    }
  }
}
