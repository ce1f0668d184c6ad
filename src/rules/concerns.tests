fn found(held: Int, last_counted: Int?, lost: Int = 0) -> List<Concern> {
  position = Position { par: 100, held, last_counted, lost }
  Concern.all.filter(concern => position.has(concern))
}

test "hoarding takes both the books and a count" {
  expect found(125, 125) == []
  expect found(126, 126) == [:hoarding]
  expect found(126, 125) == [:needs_count] and found(126, none) == [:needs_count]
  expect found(100, 300) == []
}

test "books that are below zero call for a count" {
  expect found(0, 50) == [] and found(-1, 50) == [:needs_count]
}

test "a hotel can hoard and lose at once, and what has turned up isn't lost" {
  expect found(200, 200, lost: 1) == [:hoarding, :losing]
  expect found(100, 100, lost: -1) == []
}
