test "a scale steps down just when it stops fitting" {
  limits = [9_000_000, 1_000_000, 999_999, 750_000, 749_999, 500_000, 499_999, 250_000, 249_999]
  expect limits.map(limit => largest_within(limit)).map(it => "{it.parts}/{it.of}").join(" ")
    == "1/1 1/1 3/4 3/4 1/2 1/2 1/3 1/4 1/5"
}

// Letter is the broader of the first two, and 11 × 14 comes after A3 in the list.
expect smallest([:a4, :letter]) == :letter and smallest([:a2, :a3, :in11x14]) == :in11x14
