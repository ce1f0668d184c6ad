import keys
import server/scenarios
import ./pool_scene { Pool, with_pool }
import ./scene { admin, let_days_pass, pair, sheets, towels }

with scenarios, Keys, keys.KeyChecks = scene.fake_keys()

fn sample_carts(position: Int = 0, query: Str = "") -> Int {
  admin().get("/reports/hotels{query}").int_at("hotels.{position}.sample_carts")
}

// Sends that many carts from A, and returns their ids.
fn Pool.send(self, carts: Size, damp_grams: Int, rooms: Int) -> List<Int> {
  List.filled_by(carts, _ => @a.send_cart(damp_grams, rooms).int_at("id"))
}

fn Pool.sort_each(self, carts: [Int], pieces: [Int]) {
  for cart in carts { expect @sort(cart, pieces).status() == 200 }
}

fn Pool.estimate(self, damp_grams: Int, rooms: Int) -> (Int, Int) {
  pair(@a.send_cart(damp_grams, rooms), "lines", "pieces")
}

// ## Estimates

test "five sorted carts make a sample, which only their own hotel's estimates go by" {
  with_pool(pool => {
    carts = pool.send(5, 150_000, 100)
    pool.sort_each(carts[..4], [100, 160])
    expect sample_carts() == 0 and pool.estimate(180_000, 100) == (100, 200)
    pool.sort_each(carts[4..], [100, 160])
    expect sample_carts() == 5 and pool.estimate(75_000, 54) == (51, 82)
    expect sample_carts(1) == 0 and pool.b.send_cart(100_000, 100).int_at("lines.0.pieces") == 200

    // Losing the sample alters no saved estimate.
    expect pool.take_back_sort(carts[0]).status() == 204 and sample_carts() == 0
    expect pair(pool.own_list(), "items.0.lines", "pieces") == (51, 82)
    expect pool.estimate(180_000, 100) == (100, 200)
  })
}

test "a sample is the 20 sorted carts that were entered last, within 90 days" {
  with_pool(pool => {
    carts = pool.send(21, 18_000, 10)
    pool.sort_each(carts[1..], [5, 28])
    pool.sort_each(carts[..1], [20, 0])
    expect sample_carts() == 20 and pool.estimate(180_000, 100) == (50, 280)

    let_days_pass(91)
    expect sample_carts() == 0 and pool.estimate(180_000, 100) == (100, 200)
  })
}

test "a sample goes by when its carts were entered, closed or not, whatever the report's days" {
  with_pool(pool => {
    carts = pool.send(5, 150_000, 100)
    let_days_pass(89)
    pool.sort_each(carts, [100, 160])
    expect pool.a.count(500, 1_200).status() == 201
    expect sample_carts(query: "?days=1") == 5 and pool.estimate(150_000, 100) == (100, 160)

    let_days_pass(1)
    expect sample_carts(query: "?days=365") == 0
  })
}

test "with a sample, an estimate ignores per_room, and has none of an item that's newer" {
  with_pool(pool => {
    pool.sort_each(pool.send(5, 150_000, 0), [100, 160])
    for item in [sheets, towels] { pool.a.set_use(item, per_room: 0, damp_percent: 0) }
    expect pool.estimate(75_000, 10_000) == (50, 80)

    pool.a.add_mats(per_room: 1)
    expect pool.a.send_cart(75_000, 50).int_at("lines.2.pieces") == 0
  })
}

// ## Counts

test "a count scales its carts' weight by the sample, before the tolerance" {
  with_pool(pool => {
    pool.sort_each(pool.send(5, 150_000, 100), [100, 160])
    expect pool.estimate(75_000, 54) == (51, 82)
    expect pool.finds(449, 1_100) == ((0, 5), (0, 13))
  })
}

test "a recount uses the sample and the settings that its count did" {
  with_pool(pool => {
    pool.sort_each(pool.send(5, 150_000, 100), [100, 160])
    expect pool.estimate(75_000, 50) == (50, 80)
    expect pool.finds(450, 1_120) == ((0, 0), (0, 0))

    // The cart was scaled to 80,000 g, so it has room for 4,000 g more.
    pool.a.set_use(towels, per_room: 2, damp_percent: 200)
    expect pool.finds(450, 1_100) == ((0, 8), (0, 12))
    expect pool.a.take_back_count(3).status() == 204

    // Without the sample, its 75,000 g would have no room.
    let_days_pass(91)
    expect sample_carts() == 0 and pool.finds(450, 1_100) == ((0, 8), (0, 12))
  })
}

type InCart = Int where 100 <= it <= 150
type PercentOfUsual = Int where 60 <= it <= 100

test "linen that's always drier than its setting isn't taken for loss, even with no tolerance" (
  sheet_count: InCart,
  towel_count: InCart,
  percent: PercentOfUsual,
) {
  with_pool(pool => {
    expect admin().put("/hotels/1", `{"name":"A","tolerance_percent":0}`).status() == 200
    pool.sort_each(pool.send(5, 1_600 * percent, 100), [100, 160])
    _ = pool.send(1, (sheet_count * 8 + towel_count * 5) * percent, 100)
    expect pool.finds(500 - sheet_count, 1_200 - towel_count).1 == (0, 0)
  })
}
