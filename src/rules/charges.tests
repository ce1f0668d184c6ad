// Takes each party as (used, unpaid loss), and returns each charge as (wear, loss, lost pieces).
fn divided(cents: Size, bought: Size, parties: [(Size, Size)]) -> List<(Int, Int, Int)>? {
  charges =
    try divide(cents, bought, parties.map(((used, unpaid_loss)) => Party { used, unpaid_loss }))
  charges.map(charge => (charge.wear_cents, charge.loss_cents, charge.lost_pieces))
}

test "wear is divided by use, and the odd cent goes to the first of those who tie" {
  expect divided(1_000, 10, [(30, 0), (10, 0), (0, 0)])
    == some([(750, 0, 0), (250, 0, 0), (0, 0, 0)])
  expect divided(100, 10, [(7, 0), (7, 0), (7, 0)]) == some([(34, 0, 0), (33, 0, 0), (33, 0, 0)])
}

test "a hotel pays for the pieces that it lost, and the rest is wear" {
  expect divided(1_000, 10, [(30, 0), (10, 2)]) == some([(600, 0, 0), (200, 200, 2)])
}

test "if fewer pieces were bought than lost, the hotels that lost them share those" {
  expect divided(1_000, 10, [(99, 0), (0, 30), (0, 20)])
    == some([(0, 0, 0), (0, 600, 6), (0, 400, 4)])
}

test "wear can't be divided until somebody has used the item" {
  expect divided(1_000, 10, []) is none
  expect divided(1_000, 10, [(0, 9)]) is none
  expect divided(1_000, 10, [(0, 10)]) == some([(0, 1_000, 10)])
  expect divided(0, 10, [(0, 0)]) == some([(0, 0, 0)])
}

test "huge amounts are divided exactly" {
  expect divided(1 << 55, 4, [(1 << 50, 1), (1 << 51, 0)])
    == some([(1 << 53, 1 << 53, 1), (1 << 54, 0, 0)])
}
