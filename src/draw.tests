test "the share is rounded up" {
  sizes = [0, 1, 10, 11, 10_000].map(population => picks("seed", population, 10).size)
  expect sizes == [0, 1, 1, 2, 1_000]
  expect picks("seed", 3, 100) == [0, 1, 2]
}

// These are what the Python in README.md gives.
expect picks("abc", 50, 10) == [8, 20, 28, 32, 43]
expect picks("abd", 50, 10) == [0, 1, 16, 22, 34]

test "every place is picked about as often" {
  var counts = List.filled(10, 0)
  for seed in 0..2_000 {
    for place in picks("{seed}", 10, 30) { counts[place] += 1 }
  }

  expect counts.all(count => 530 <= count <= 670)
}
