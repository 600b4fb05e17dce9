import ./harmony

test "each recipe makes the chord that it promises" {
  expect menu.map(recipe => harmony.title(recipe.counts)) == [
    "Perfect fourth", "Perfect fifth", "Major chord", "Minor chord", "Suspended chord",
    "Barbershop seventh", "Major ninth chord",
  ]
}

test "any set that fits the spindle is read back from its link" (counts: List<Slices>) {
  expect parse(write(counts)) == if 1 <= counts.size <= 5 { some(counts) } else { none }
}

expect parse(each("", "0", "17", "3--4", "-3", "3-x", "3.5")) is none
