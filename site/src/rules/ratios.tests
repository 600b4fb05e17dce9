fn terms(a: Slices, b: Slices) -> (Int, Int) { (Ratio(a, b).low, Ratio(a, b).high) }

test "a pair is reduced, whichever comes first" {
  expect terms(4, 6) == (2, 3)
  expect terms(16, 12) == (3, 4)
  expect terms(7, 7) == (1, 1)
  expect terms(15, 16) == (15, 16)
}

test "a chord loses only the factor that all of its counts share" {
  expect lowest_terms([12, 8, 10, 8]) == [4, 5, 6]
  expect lowest_terms([10, 12, 15]) == [10, 12, 15]
  expect lowest_terms([9]) == [1]
  expect lowest_terms([]).is_empty()
}
