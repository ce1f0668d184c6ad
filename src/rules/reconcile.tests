// The carts held 100 sheets of 1 kg and 200 towels of 0.5 kg, by estimate, and weighed 200 kg. A
// tolerance of 5% leaves room for 10 kg more or less.
fn tally(short_by: Int, in_carts: Size, damp_centigrams: Size) -> Tally {
  Tally {
    on_books: 500,
    counted: 500 - short_by,
    in_carts,
    damp_centigrams,
    unpaid_loss: 0,
    is_first_count: false,
  }
}

fn sheets(short_by: Int) -> Tally { tally(short_by, 100, 100_000) }
fn towels(short_by: Int) -> Tally { tally(short_by, 200, 50_000) }

// The correction and the missing pieces, for each item.
fn explained(tallies: [Tally], cart_grams: Size = 200_000) -> List<(Int, Int)> {
  findings(tallies, cart_grams, 5).map(finding => (finding.correction, finding.missing))
}

test "a shortfall that the carts could have held only corrects them" {
  expect explained([sheets(0), towels(0)]) == [(0, 0), (0, 0)]
  expect explained([sheets(5), towels(10)]) == [(5, 0), (10, 0)]
}

test "what the carts can't have held is lost" {
  expect explained([sheets(0), towels(21)]) == [(0, 0), (20, 1)]
  expect explained([sheets(20), towels(40)]) == [(5, 15), (10, 30)]
}

test "an unusual mix of the same weight is no loss" {
  expect explained([sheets(-40), towels(80)]) == [(-40, 0), (80, 0)]
}

test "a surplus corrects the carts as far as their weight allows, and the rest has turned up" {
  expect explained([sheets(-10), towels(0)]) == [(-10, 0), (0, 0)]
  expect explained([sheets(-30), towels(0)]) == [(-10, -20), (0, 0)]
  expect explained([sheets(-900), towels(0)]) == [(-10, -890), (0, 0)]
}

test "a surplus first cancels loss that hasn't been charged" {
  expect explained([Tally { ..sheets(-10), unpaid_loss: 7 }, towels(0)]) == [(-3, -7), (0, 0)]
}

test "at a first count, the surplus that the carts can't explain is the hotel's own linen" {
  first = [sheets(-300), towels(30)].map(item => Tally { ..item, is_first_count: true })
  expect explained(first) == [(-25, 0), (30, 0)]
  expect findings(first, 200_000, 5).map(finding => finding.brought_in) == [275, 0]
}

test "a first count's shortfall is like any other" {
  first = [sheets(-300), towels(430)].map(item => Tally { ..item, is_first_count: true })
  expect explained(first) == [(-100, 0), (220, 210)]
}

type Small = Int where 0 <= it <= 1_000
type Heavy = Int where 100 <= it <= 8_000_000

data Drawn { on_books: Small, counted: Small, in_carts: Small, weight: Heavy, unpaid_loss: Small }

fn Drawn.tally(self) -> Tally {
  Tally {
    on_books: @on_books,
    counted: @counted,
    in_carts: @in_carts,
    damp_centigrams: @weight,
    unpaid_loss: @unpaid_loss,
    is_first_count: false,
  }
}

test "with no carts, every difference is lost or has turned up" (items: List<Drawn>) {
  tallies = items.map(item => Tally { ..item.tally(), in_carts: 0 })
  expect explained(tallies, 0) == items.map(item => (0, item.on_books - item.counted))
}

test "the carts aren't corrected beyond their weight, by more than a piece of each item" (
  items: List<Drawn>,
) {
  cart_grams = items.sum(item => item.in_carts * item.weight).ceil_div(100)
  found = findings(items.map(item => item.tally()), cart_grams, 5)
  var change = 0
  for i, item in items { change += found[i].correction * item.weight }
  expect change.abs() <= cart_grams * 5 + 100 + items.sum(item => item.weight)
}

test "pieces are added to the carts by their weights, and taken off by their estimates" {
  loads = [Load { cart_grams: 100, pieces: 10 }, Load { cart_grams: 100, pieces: 30 }]
  expect revised(loads, 4) == [12, 32]
  expect revised(loads, -4) == [9, 27]
  expect revised(loads, -40) == [0, 0]
  expect revised(loads, 0) == [10, 30] and revised([], 0).is_empty()
  expect revised([Load { cart_grams: 300, pieces: 0 }, Load { cart_grams: 100, pieces: 0 }], 4)
    == [3, 1]
}
