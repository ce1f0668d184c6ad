// A recount replaces the count that it repeats.
import keys
import server/scenarios { Reply }
import ./scene { Hotel, admin, buy, in_pool, sheets }
import ./sort_scene { Pool, pair, reported, with_pool }

with scenarios, Keys, keys.KeyChecks = scene.fake_keys()

// A sends ten usual carts, and gets that many pieces back.
fn Pool.turn_over(self, sheet_count: Int, towel_count: Int) {
  for _ in 0..10 { _ = @send_usual() }
  expect @a.receive(sheet_count, towel_count).status() == 201
}

fn is_losing() -> Bool {
  admin().get("/reports/hotels").json_at("hotels.0.concerns").contains("losing")
}

test "a shelf of towels that's overlooked and then found leaves no sheets lost" {
  with_pool(pool => {
    pool.turn_over(1_050, 1_920)
    expect pool.finds(1_000, 1_500) == ((18, 152), (32, 268))
    miscount = admin().get("/hotels/1/counts").json_at("items.0")
    carts = pool.own_list().body

    expect pool.finds(1_000, 2_000) == ((32, -232), (-32, -268))
    expect pool.in_carts()[..10].all(cart => cart == (105, 192))
    expect reported("lost") == (0, 0) and reported("unpaid_loss") == (0, 0) and not is_losing()
    expect in_pool() == (2_000, 3_000)
    expect admin().get("/hotels/1/counts").json_at("items.1") == miscount

    expect admin().delete("/hotels/1/counts/3").status() == 204
    expect pool.a.held() == (1_000, 1_500) and pool.own_list().body == carts
    expect reported("used") == (1_018, 2_152) and reported("unpaid_loss") == (32, 268)
  })
}

test "a settlement stands after a recount, and what was paid is set against the next loss" {
  with_pool(pool => {
    pool.turn_over(1_050, 1_920)
    _ = pool.finds(1_000, 1_500)
    _ = buy(sheets, 100, "1000.00")
    settled = admin().post("/settlements", "")
    expect settled.json_at("hotels.0.loss") == "320.00"

    expect pool.finds(1_000, 2_000) == ((32, -232), (-32, -268))
    expect admin().get("/settlements/1").body == settled.body

    expect pool.sort(pool.send_usual(), [100, 200]).status() == 200
    expect pool.finds(860, 1_800).1 == (40, 0) and reported("unpaid_loss") == (8, 0)
  })
}

test "a recount confirms the loss that a count which was too high had hidden" {
  with_pool(pool => {
    pool.turn_over(1_000, 2_000)
    expect pool.finds(800, 2_500) == ((200, -500), (0, 0))
    expect pool.finds(800, 2_000) == ((-87, 500), (87, 0))
    expect reported("used") == (1_113, 2_000)
    expect pool.finds(800, 2_000) == ((0, 0), (0, 0))
  })
}

test "a recount allows for deliveries since, and goes by the tolerance that the count went by" {
  with_pool(pool => {
    pool.turn_over(1_000, 2_000)
    expect pool.finds(900, 2_000).0 == (100, 0)
    expect admin().put("/hotels/1", `{"name":"A","tolerance_percent":0}`).status() == 200
    delivery = `{"lines":[{"item_id":1,"pieces":50}]}`
    expect pool.a.housekeeper.post("/hotels/1/clean-carts", delivery).status() == 201
    expect first_line(pool.a.count(945, 2_000), ["on_books", "correction", "missing"])
      == [950, 5, 0]
  })
}

fn first_line(count: Reply, fields: [Str]) -> List<Int> {
  fields.map(field => count.int_at("lines.0.{field}"))
}

fn Hotel.count_towels(self, pieces: Int) -> Reply {
  line = "\{\"item_id\":2,\"in_closets\":{pieces},\"in_use\":0}"
  @housekeeper.post("/hotels/{@id}/counts", "\{\"lines\":[{line}]}")
}

test "a recount of a first count changes what was brought in, and excuses no later loss" {
  with_pool(pool => {
    b = pool.b
    expect b.count_towels(400).status() == 201
    expect first_line(b.count_towels(4_000), ["brought_in", "missing"]) == [3_600, 0]
    expect first_line(b.count_towels(3_900), ["brought_in", "missing"]) == [-100, 0]
    expect in_pool().1 == 6_900

    expect b.send_cart(100_000, 100).status() == 201
    expect first_line(b.count_towels(3_600), ["correction", "missing"]) == [10, 90]
    expect admin().get("/reports/hotels").int_at("hotels.1.items.0.unpaid_loss") == 90
  })
}
