test "a new pancake takes the first free place, and a count of its own" {
  var batch = batch_of([1, 9, 16])
  _ = batch.remove(1)
  add_one(edit batch)
  expect batch == batch_of([1, 2, 16])
}

test "there's no room for a sixth pancake" {
  var batch = batch_of([3, 4])
  for _ in 0..4 { add_one(edit batch) }

  expect batch == batch_of([3, 4, 5, 6, 7])
}
