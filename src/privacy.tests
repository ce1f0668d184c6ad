// What a housekeeper and the laundry can learn of money, and of other hotels. NOTES.md lists it.
import keys
import server/scenarios { Reply, TestClient }
import server/two_worlds
import ./scene {
  Hotel, admin, buy, open_pool, pieces_of, sheets, sort_as, stocked_hotel, towels, with_server,
}

with scenarios, Keys, keys.KeyChecks = scene.fake_keys()

data BusyPool { laundry: TestClient, harbor: Hotel, summit: Hotel }

// Each hotel has used towels and lost 20, and has an open cart.
fn busy_pool() -> BusyPool {
  laundry = open_pool()
  (harbor, summit) = (stocked_hotel("Harbor"), stocked_hotel("Summit"))
  for hotel in [harbor, summit] {
    for reply in [
      hotel.receive(200, 400),
      hotel.send_rooms(25),
      hotel.count(175, 325),
      hotel.send_rooms(5),
    ] {
      expect reply.status() == 201
    }
  }

  BusyPool { laundry, harbor, summit }
}

// Harbor and the laundry go on with their work, so that those replies are compared too.
fn BusyPool.carry_on(self) {
  mistyped = @harbor.send_rooms(1).int_at("id")
  expect @harbor.correct_cart(mistyped, 20_000, 10).status() == 200
  for reply in [
    @harbor.receive(10, 20),
    @harbor.count(170, 290),
    @laundry.post("/laundry/washes", pieces_of(towels, 50)),
    @laundry.post("/laundry/discards", pieces_of(towels, 5)),
  ] {
    expect reply.status() == 201
  }

  // Summit's open cart is as heavy in both worlds, but its occupancy and estimate differ.
  cart = @laundry.get("/laundry/carts?hotel_id={@summit.id}").int_at("items.0.id")
  expect @harbor.correct_cart(cart, 20_000, 10).status() == 404
  expect sort_as(@laundry, cart, [10, 20]).status() == 200
  expect @laundry.delete("/laundry/carts/{cart}/sort").status() == 204
  expect @laundry.get("/laundry/carts").int_at("items.size") == 1
  expect sort_as(@laundry, cart, [0, 30]).status() == 200
  expect sort_as(@harbor.housekeeper, cart, [10, 20]).status() == 403
  expect @harbor.housekeeper.delete("/laundry/carts/{cart}/sort").status() == 403

  // A correction's reply has the purchase, so neither may send one.
  for outsider in [@harbor.housekeeper, @laundry] {
    expect outsider.put("/purchases/2", `{"pieces":1,"cost":1}`).status() == 403
  }
}

// Summit's settings, a delivery, two dirty carts, a correction and a count all depend on `scale`.
// Enough towels are bought to replace all that are lost, and the hotels are charged.
fn BusyPool.keep_secrets(self, scale: Int, cost: Str) -> Reply {
  standard = "\{\"per_room\":{scale},\"damp_percent\":25,\"par\":{scale}}"
  expect admin().put("/hotels/{@summit.id}/items/{towels}", standard).status() == 200
  for reply in [
    @summit.receive(10 * scale, 20 * scale),
    @summit.send_rooms(10 * scale),
    @summit.count(200 - 10 * scale, 400 - 70 * scale),
    buy(towels, 500 * scale, cost),
    admin().post("/settlements", ""),
  ] {
    expect reply.status() == 201
  }

  cart = @summit.send_cart(2_000 * scale, scale).int_at("id")
  expect @summit.correct_cart(cart, 20_000, 10 * scale).status() == 200

  // The pool's total is no secret, so it ends up the same in both worlds.
  (sheets_in_pool, towels_in_pool) = scene.in_pool()
  expect buy(sheets, 1_100 - sheets_in_pool, cost).status() == 201
  buy(towels, 4_000 - towels_in_pool, cost)
}

// This finds each route by itself, including any that's added later.
test "a housekeeper and the laundry get the same replies whatever linen cost and another hotel recorded" {
  set_time_limit(5m)
  two_worlds.run(with_server, worlds => {
    pool = busy_pool()
    _ = worlds.secretly_either(
      owner: admin(),
      outsiders: [pool.harbor.housekeeper, pool.laundry],
      () => pool.keep_secrets(1, "400.00"),
      () => pool.keep_secrets(3, "9876.54"),
    )

    pool.carry_on()
  })
}

// That test stays clear of the things that they can learn, which follow.

test "a refusal gives away the pool's total, but not who changed it" {
  with_server(() => {
    pool = busy_pool()
    expect pool.summit.count(170, 215).int_at("lines.1.missing") == 99
    in_pool = 2_000 - 20 - 20 - 99

    refusal = `{"error":"The whole pool has fewer pieces than that.","code":"more_than_pool"}`
    expect pool.harbor.receive(1, in_pool + 1).body == refusal
    expect pool.laundry.post("/laundry/discards", pieces_of(towels, in_pool + 1)).body == refusal
    expect pool.harbor.receive(1, in_pool).status() == 201
    expect pool.laundry.post("/laundry/discards", pieces_of(towels, in_pool)).status() == 201
  })
}

test "the gaps in a hotel's ids count the other hotels' carts and counts" {
  with_server(() => {
    pool = busy_pool()
    expect pool.harbor.housekeeper.get("/hotels/1/carts").int_at("items.0.id") == 3
    expect pool.harbor.send_rooms(1).int_at("id") == 7
    expect pool.harbor.count(169, 313).int_at("id") == 3
  })
}

test "a count shows the lost pieces that were paid for, which other hotels' losses can hold back" {
  with_server(() => {
    pool = busy_pool()
    _ = buy(towels, 30, "120")
    _ = admin().post("/settlements", "")
    expect pool.harbor.count(170, 315).int_at("lines.1.already_charged_for") == 15
  })
}

test "the laundry's list gives away when a hotel has counted" {
  with_server(() => {
    pool = busy_pool()
    expect pool.summit.count(170, 215).status() == 201
    listed = pool.laundry.get("/laundry/carts")
    expect listed.int_at("items.size") == 1 and listed.text_at("items.0.hotel_name") == "Harbor"
  })
}
