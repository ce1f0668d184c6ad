// A recount replaces the count that it repeats.
import json
import keys
import random
import server/scenarios { Reply }
import ./pool_scene { Pool, reported, with_pool }
import ./scene {
  Hotel, admin, at_laundry, buy, conflict_of, in_pool, mats, pair, sheets, sort_as, stocked_hotel,
  towels,
}
import ./units { Pieces }

with scenarios, Keys, keys.KeyChecks = scene.fake_keys()

// A sends ten usual carts, and gets that many pieces back.
fn Pool.turn_over(self, sheet_count: Int, towel_count: Int) {
  for _ in 0..10 { _ = @send_usual() }
  expect @a.receive(sheet_count, towel_count).status() == 201
}

fn is_losing() -> Bool {
  admin().get("/reports/hotels").json_at("hotels.0.concerns").contains("losing")
}

test "a shelf of towels that's overlooked and then found leaves no sheets lost" {
  with_pool(pool => {
    pool.turn_over(1_050, 1_920)
    expect pool.finds(1_000, 1_500) == ((18, 152), (32, 268))
    miscount = admin().get("/hotels/1/counts").json_at("items.0")
    carts = pool.own_list().body

    expect pool.finds(1_000, 2_000) == ((32, -232), (-32, -268))
    expect pool.in_carts()[..10].all(cart => cart == (105, 192))
    expect reported("lost") == (0, 0) and reported("unpaid_loss") == (0, 0) and not is_losing()
    expect in_pool() == (2_000, 3_000)
    expect admin().get("/hotels/1/counts").json_at("items.1") == miscount

    expect pool.a.take_back_count(3).status() == 204
    expect pool.a.held() == (1_000, 1_500) and pool.own_list().body == carts
    expect reported("used") == (1_018, 2_152) and reported("unpaid_loss") == (32, 268)
  })
}

test "a recount undoes a count that was too high, and a controller can take it back" {
  with_pool(pool => {
    pool.turn_over(1_000, 2_000)
    expect pool.finds(1_000, 2_090) == ((0, -90), (0, 0))
    expect pool.finds(1_000, 2_000) == ((0, 90), (0, 0))
    expect pool.in_carts()[..10].all(cart => cart == (100, 200))
    expect in_pool() == (2_000, 3_000) and at_laundry() == (1_000, 1_000)

    expect pool.a.take_back_count(3).status() == 204
    expect pool.in_carts()[..10].all(cart => cart == (100, 191))
    expect reported("held") == (1_000, 2_090)
    expect in_pool() == (2_000, 3_000) and at_laundry() == (1_000, 910)
  })
}

test "recounts stay within the weight of the carts, however many there are" {
  with_pool(pool => {
    // The carts have room for 180 more towels.
    pool.turn_over(1_000, 2_000)
    _ = pool.finds(1_000, 2_090)
    expect pool.finds(1_000, 1_770) == ((0, 270), (0, 50))
    expect pool.in_carts()[..10].all(cart => cart == (100, 218))
    expect pool.finds(1_000, 1_760) == ((0, 0), (0, 10)) and in_pool() == (2_000, 2_940)
  })
}

test "a count is still a recount if the only dirty cart since was taken back" {
  with_pool(pool => {
    pool.turn_over(1_000, 2_000)
    expect pool.finds(1_000, 1_910) == ((0, 90), (0, 0))
    expect pool.a.take_back_cart(pool.send_usual()).status() == 204
    expect pool.finds(1_000, 2_000) == ((0, -90), (0, 0))
    expect in_pool() == (2_000, 3_000) and at_laundry() == (1_000, 1_000)
  })
}

test "a count after a new dirty cart leaves the earlier ones alone, and so does its recount" {
  with_pool(pool => {
    pool.turn_over(1_000, 2_000)
    _ = pool.finds(1_000, 2_090)
    _ = pool.send_usual()
    expect pool.finds(900, 1_885) == ((0, 5), (0, 0))
    expect pool.finds(900, 1_800) == ((0, 13), (0, 72))
    expect pool.in_carts()[..10].all(cart => cart == (100, 191))
  })
}

test "a settlement stands after a recount, and what was paid is set against the next loss" {
  with_pool(pool => {
    pool.turn_over(1_050, 1_920)
    _ = pool.finds(1_000, 1_500)
    _ = buy(sheets, 100, "1000.00")
    settled = admin().post("/settlements", "")
    expect settled.json_at("hotels.0.loss") == "320.00"

    expect pool.finds(1_000, 2_000) == ((32, -232), (-32, -268))
    expect admin().get("/settlements/1").body == settled.body

    expect pool.sort(pool.send_usual(), [100, 200]).status() == 200
    expect pool.finds(860, 1_800).1 == (40, 0) and reported("unpaid_loss") == (8, 0)
  })
}

test "a recount of a count that was paid for can be taken back, but the count can't" {
  with_pool(pool => {
    _ = pool.send_usual()
    expect pool.finds(860, 1_800) == ((12, 0), (28, 0))
    _ = buy(sheets, 100, "1000.00")
    expect admin().post("/settlements", "").json_at("hotels.0.loss") == "280.00"

    expect first_line(pool.a.count(900, 1_800), ["correction", "missing", "already_charged_for"])
      == [-12, -28, 28]
    expect pool.a.take_back_count(3).status() == 204 and pool.a.held() == (860, 1_800)
    expect reported("lost") == (28, 0) and reported("unpaid_loss") == (0, 0)
    expect conflict_of(pool.a.take_back_count(2)) == "settled"
  })
}

test "a recount confirms the loss that a count which was too high had hidden" {
  with_pool(pool => {
    pool.turn_over(1_000, 2_000)
    expect pool.finds(800, 2_500) == ((200, -500), (0, 0))
    expect pool.finds(800, 2_000) == ((-87, 500), (87, 0))
    expect reported("used") == (1_113, 2_000)
    expect pool.finds(800, 2_000) == ((0, 0), (0, 0))
  })
}

test "a recount allows for deliveries since, and goes by the tolerance that the count went by" {
  with_pool(pool => {
    pool.turn_over(1_000, 2_000)
    expect pool.finds(900, 2_000).0 == (100, 0)
    expect admin().put("/hotels/1", `{"name":"A","tolerance_percent":0}`).status() == 200
    expect pool.a.receive_only(sheets, 50).status() == 201
    expect first_line(pool.a.count(945, 2_000), ["on_books", "correction", "missing"])
      == [950, 5, 0]
  })
}

test "a recount mends a count that came before a forgotten delivery was entered" {
  with_pool(pool => {
    pool.turn_over(950, 1_900)
    expect pool.finds(1_000, 2_000) == ((-50, -100), (0, 0))
    expect pool.a.receive(50, 100).status() == 201
    expect pool.finds(1_000, 2_000) == ((50, 100), (0, 0))
    expect reported("used") == (1_000, 2_000) and at_laundry() == (1_000, 1_000)
  })
}

fn first_line(count: Reply, fields: [Str]) -> List<Int> {
  fields.map(field => count.int_at("lines.0.{field}"))
}

// For B, which stocks nothing else.
fn Hotel.count_towels(self, pieces: Int) -> Reply {
  line = "\{\"item_id\":2,\"in_closets\":{pieces},\"in_use\":0}"
  @housekeeper.post("/hotels/{@id}/counts", "\{\"lines\":[{line}]}")
}

test "a recount of a first count changes what was brought in, and excuses no later loss" {
  with_pool(pool => {
    b = pool.b
    expect b.count_towels(400).status() == 201
    expect first_line(b.count_towels(4_000), ["brought_in", "missing"]) == [3_600, 0]
    expect first_line(b.count_towels(3_900), ["brought_in", "missing"]) == [-100, 0]
    expect in_pool().1 == 6_900

    expect b.send_cart(100_000, 100).status() == 201
    expect first_line(b.count_towels(3_600), ["correction", "missing"]) == [10, 90]
    expect admin().get("/reports/hotels").int_at("hotels.1.items.0.unpaid_loss") == 90
  })
}

test "a delivery doesn't end the recounts of a first count" {
  with_pool(pool => {
    b = pool.b
    expect b.count_towels(400).status() == 201 and b.receive_only(towels, 200).status() == 201
    expect first_line(b.count_towels(400), ["brought_in", "missing"]) == [-200, 0]
    expect first_line(b.count_towels(150), ["brought_in", "missing"]) == [-200, 50]
    expect admin().get("/reports/hotels").int_at("hotels.1.items.0.unpaid_loss") == 50
    expect in_pool().1 == 2_950
  })
}

test "an item that's newer than the count goes by the first recount that had it" {
  with_pool(pool => {
    _ = pool.send_usual()
    expect pool.finds(900, 1_800) == ((0, 0), (0, 0))
    pool.a.add_mats(dry_grams: 900)
    expect pool.a.count_items([900, 1_800, 50]).int_at("lines.2.brought_in") == 50

    // The cart has room for 9,000 g more, which was 10 mats.
    pool.a.set_use(mats, per_room: 0, damp_percent: 100)
    expect pool.a.receive_only(mats, 30).status() == 201
    recount = pool.a.count_items([900, 1_800, 5])
    expect ["correction", "missing", "brought_in"].map(field => recount.int_at("lines.2.{field}"))
      == [10, 15, -50]
  })
}

test "a hotel isn't reported as losing when only the recount of its miscount is in the period" {
  with_pool(pool => {
    pool.turn_over(1_000, 2_000)
    expect pool.finds(1_000, 2_500).1 == (0, -320)
    scene.let_days_pass(91)
    expect pool.finds(1_000, 2_000).1 == (0, 320)
    expect reported("lost") == (0, 0) and not is_losing()
  })
}

test "a recount's loss is reported in the period of the count that it repeats" {
  with_pool(pool => {
    _ = pool.send_usual()
    _ = pool.finds(900, 1_800)
    scene.let_days_pass(91)
    expect pool.finds(900, 1_700) == ((0, 18), (0, 82))
    expect reported("unpaid_loss") == (0, 82) and reported("lost") == (0, 0) and not is_losing()

    longer = admin().get("/reports/hotels?days=92")
    expect pair(longer, "hotels.0.items", "lost") == (0, 82)
    expect longer.json_at("hotels.0.concerns").contains("losing")
  })
}

// ## Any miscount

// A figure for A's 2,000 towels. Few of all that it could send are near what its carts can explain.
type Miscount = near(NearCount) | far(Pieces)
type NearCount = Pieces where 1_500 <= it <= 2_500

test "a hotel that lost nothing ends with the right books, whatever it miscounted first" (
  miscounts: [Miscount; 3],
) {
  set_time_limit(120s)
  with_pool(pool => {
    // These two carts hold as much as ten usual ones.
    for _ in 0..2 { expect pool.a.send_cart(900_000, 500).status() == 201 }
    expect pool.a.receive(1_000, 2_000).status() == 201
    for miscount in miscounts {
      _ = match miscount {
        :near(pieces) => pool.finds(1_000, pieces)
        :far(pieces) => pool.finds(1_000, pieces)
      }
    }

    _ = pool.finds(1_000, 2_000)
    expect reported("lost") == (0, 0) and reported("unpaid_loss") == (0, 0)
    expect reported("used") == (1_000, 2_000)
    expect in_pool() == (2_000, 3_000) and at_laundry() == (1_000, 1_000)
  })
}

// Two hotels that do all the same things, except that one of them miscounts.
data Twins { careful: Hotel, careless: Hotel }

fn Twins.both(self) -> List<Hotel> { [@careful, @careless] }

// They send a few carts. Sometimes enough are sorted first to make a sample, of drier linen.
fn Twins.send(self, edit rng: random.Rng) {
  sorted = if rng.below(3) == 0 { 5 } else { 0 }
  for n in 0..sorted + rng.below(4) {
    rooms = 10 + rng.below(50)
    grams = rooms * (1_500 + rng.below(300))
    for hotel in @both() {
      cart = hotel.send_cart(grams, rooms).int_at("id")
      if n < sorted {
        expect sort_as(admin(), cart, [rooms, 2 * rooms]).status() == 200
      }
    }
  }
}

// Changes something that a count goes by, or makes a delivery. Returns the pieces of each item in
// that.
fn Twins.meanwhile(self, edit rng: random.Rng) -> Int {
  amount = 1 + rng.below(30)
  match rng.below(5) {
    0 => for hotel in @both() {
      body = json.object().put("name", "{hotel.id}").put("tolerance_percent", amount - 1).finish()
      expect admin().put("/hotels/{hotel.id}", body).status() == 200
    }
    1 => for hotel in @both() { hotel.set_use(towels, per_room: 2, damp_percent: 2 * amount) }
    2 => {
      item = json.object().put("name", "Sheet").put("dry_grams", 700 + 6 * amount)
      body = item.put("rated_washes", 150).put("laundry_par", 0).finish()
      expect admin().put("/items/{sheets}", body).status() == 200
    }
    3 => scene.let_days_pass(4 * amount)
    else => {
      for hotel in @both() { expect hotel.receive(amount, amount).status() == 201 }
      return amount
    }
  }

  0
}

// A figure that's a little or a long way from `pieces`, on either side.
fn draw_near(pieces: Int, edit rng: random.Rng) -> Int {
  spread = if rng.below(2) == 0 { 10 } else { 300 }
  max(pieces - spread + rng.below(2 * spread + 1), 0)
}

// One counts rightly. The other miscounts, perhaps more than once, and is right in the end.
fn Twins.count(self, settles: Bool, edit rng: random.Rng) {
  (held_sheets, held_towels) = @careful.held()
  var right = [held_sheets, held_towels].map(held => draw_near(held, edit rng))
  expect @careful.count_items(right).status() == 201
  for _ in 0..1 + rng.below(2) {
    expect @careless.count_items(right.map(pieces => draw_near(pieces, edit rng))).status() == 201
    for _ in 0..rng.below(3) {
      delivered = @meanwhile(edit rng)
      for edit pieces in right { pieces += delivered }
    }
  }

  if settles {
    for item in [sheets, towels] { _ = buy(item, 1_000, "1000.00") }
    expect admin().post("/settlements", "").status() == 201
  }

  expect @careless.count_items(right).status() == 201
}

fn Hotel.cart_lines(self) -> List<Text> {
  carts = @housekeeper.get("/hotels/{@id}/carts")
  List.filled_by(carts.int_at("items.size"), i => carts.json_at("items.{i}.lines"))
}

fn Twins.expect_same(self, fields: [Str]) {
  expect @careless.cart_lines() == @careful.cart_lines()
  for days in [30, 365] {
    report = admin().get("/reports/hotels?days={days}")
    for field in fields {
      expect (field, pair(report, "hotels.1.items", field))
        == (field, pair(report, "hotels.0.items", field))
    }
  }
}

test "miscounts and then a recount leave the same books, use and loss as counting rightly" (
  seed: u64,
) {
  set_time_limit(120s)
  scene.with_server(() => {
    _ = scene.open_pool()
    for item in [sheets, towels] { _ = buy(item, 100_000, "1000.00") }
    twins = Twins { careful: stocked_hotel("1"), careless: stocked_hotel("2") }
    var rng = random.new(seed)
    for _ in 0..3 {
      for hotel in twins.both() { expect hotel.receive(300, 600).status() == 201 }
      twins.send(edit rng)
      twins.count(settles: false, edit rng)
      twins.expect_same(["held", "used", "carts_corrected_by", "lost", "unpaid_loss"])
    }

    // A settlement stands, so after one they may have paid for different pieces.
    for hotel in twins.both() { expect hotel.send_rooms(50).status() == 201 }
    twins.count(settles: true, edit rng)
    twins.expect_same(["held", "used", "carts_corrected_by", "lost"])
  })
}
