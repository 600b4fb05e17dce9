test "three against four has six clicks in twelve steps" {
  expect steps([3, 4]) == 12 and clicks([4, 3]) == [0, 3, 4, 6, 8, 9]
  expect chant([4, 3]).join(" ") == "Pass the gold- en but- ter"
}

test "four against six is two against three, twice over" {
  expect steps([4, 6]) == 12 and clicks([4, 6]) == [0, 2, 3, 4, 6, 8, 9, 10]
  expect chant([4, 6]).join(" ") == "Hot cup of tea Hot cup of tea"
}

test "a major chord takes sixty steps, and has no chant" {
  expect steps([4, 5, 6]) == 60 and chant([4, 5, 6]).is_empty()
}
