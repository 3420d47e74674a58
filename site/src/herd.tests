const staggered = [Animal { column: 0, plate_count: 4 }, Animal { column: 2, plate_count: 5 }]

test "homes overlap within an animal, and never continue onto the next" {
  expect Herd(staggered).homes == [0, 1, 4, 5, 6]
}

test "only plates in the same column stand side by side" {
  expect Herd(staggered).pairs == [Pair { upper: 2, lower: 4 }, Pair { upper: 3, lower: 5 }]
}

test "the pairs that match are marked" {
  var herd = Herd(staggered)
  herd.mark_matches([:red, :red, :gold, :blue, :red, :blue, :red, :red, :red])
  expect herd.pairs.map(pair => pair.is_marked) == [false, true]
}
