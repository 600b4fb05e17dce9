const twelfth = ticks_per_turn / 12

fn twelfths_with_a_cut(slices: Slices) -> List<Int> {
  List.filled_by(12, i => i).filter(i => passed(i * twelfth, (i + 1) * twelfth, slices) == 1)
}

test "three against four meet only at the starting line" {
  expect twelfths_with_a_cut(3) == [0, 4, 8]
  expect twelfths_with_a_cut(4) == [0, 3, 6, 9]
}

test "a spindle that rests on a cut passes it only as it leaves" {
  expect passed(0, 0, 4) == 0
  expect passed(0, 1, 4) == 1
  expect passed(1, 2, 4) == 0
}

test "the nearest cut may be behind, ahead, or in the next turn" {
  expect nearest(4 * twelfth, 4) == 1
  expect nearest(5 * twelfth, 4) == 2
  expect nearest(11 * twelfth, 4) == 4
  expect nearest(-twelfth, 4) == 0
}

test "a tie goes to the later cut" {
  expect nearest(2 * twelfth - 1, 3) == 0
  expect nearest(2 * twelfth, 3) == 1
}
