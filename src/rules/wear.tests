fn life(washed: Size, discarded: Size, in_pool: Int = 1_000) -> Int {
  life_in_washes(History { rated_washes: 150, washed, discarded }, in_pool)
}

test "the estimate starts at the rating, and moves to what the laundry sees" {
  expect life(0, 0) == 150
  expect life(100_000, 1_000) == 125
  expect life(9_900_000, 99_000) == 100
}

test "a young pool doesn't seem to last forever, and an empty one has an estimate too" {
  expect life(20_000, 1) == 169
  expect life(0, 0, in_pool: 0) == 150
  expect life(0, 1_000, in_pool: -5) == 1
}

test "wear follows the pace of washing, and is rounded up" {
  expect expected_wear(Pace { washed: 2_800, days: 28 }, 100, 30) == 30
  expect expected_wear(Pace { washed: 2_801, days: 28 }, 100, 30) == 31
  expect expected_wear(Pace { washed: 0, days: 1 }, 100, 365) == 0
}
