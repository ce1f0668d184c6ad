// Mistakes, and what correcting them leaves on the books. This pool has only towels.
import json
import keys
import tasks
import server/scenarios { Reply }
import ./scene { Hotel, admin, buy, expect_refusal, new_hotel, pieces_of, sort_as, with_server }

with scenarios, Keys, keys.KeyChecks = scene.fake_keys()

const towel = 1

// Two hotels have counted 400 towels each, and the laundry 1,000. A damp towel weighs 500 g.
fn with_hotel(then: fn(Hotel)) {
  with_server(() => {
    item = `{"name":"Towel","dry_grams":400,"rated_washes":100,"laundry_par":300}`
    expect admin().post("/items", item).status() == 201

    hotels = [new_hotel("A"), new_hotel("B")]
    for hotel in hotels {
      standard = `{"per_room":2,"damp_percent":25,"par":400}`
      expect admin().put("/hotels/{hotel.id}/items/{towel}", standard).status() == 200
      expect hotel.count_items([400]).status() == 201
    }

    _ = record("counts", 1_000)
    expect pool() == (1_800, 1_000)
    then(hotels[0])
  })
}

// Adds one of the laundry's records, and returns its path.
fn record(kind: Str, pieces: Int) -> Text {
  "/laundry/records/{admin().post("/laundry/{kind}", pieces_of(towel, pieces)).int_at("id")}"
}

fn buying(field: Str) -> Int { admin().get("/reports/buying").int_at("items.0.{field}") }

// The pool's total, and how many of those are at the laundry.
fn pool() -> (Int, Int) { (buying("in_pool"), buying("at_laundry")) }

fn Hotel.send(self, damp_grams: Int, rooms: Int) -> Reply {
  body = json.object().put("damp_grams", damp_grams).put("occupied_rooms", rooms).finish()
  @housekeeper.post("/hotels/{@id}/dirty-carts", body)
}

// ## Purchases and discards

fn correct(path: Str, pieces: Int) -> Reply {
  admin().put(path, json.object().put("pieces", pieces).finish())
}

test "deleting a purchase leaves what the laundry has counted since" {
  with_hotel(_ => {
    _ = buy(towel, 5_000, "2000.00")
    _ = record("counts", 1_500)
    expect admin().delete("/purchases/1").status() == 204
    expect pool() == (2_300, 1_500) and buying("to_buy") == 0
  })
}

test "deleting a discard leaves what the laundry has counted since" {
  with_hotel(_ => {
    discard = record("discards", 400)
    _ = record("counts", 960)
    expect admin().delete(discard).status() == 204
    expect pool() == (1_760, 960) and buying("discarded") == 0
  })
}

test "a purchase that the laundry has counted since is corrected in its cost, and not in the pool" {
  with_hotel(a => {
    _ = buy(towel, 5_000, "2000.00")
    _ = record("counts", 1_500)
    expect admin().put("/purchases/1", `{"pieces":500,"cost":1900.00}`).status() == 200
    expect pool() == (2_300, 1_500)

    _ = a.send(100_000, 100)
    draft = admin().get("/reports/charges")
    expect draft.int_at("hotels.0.hotel_id") == a.id
      and draft.json_at("hotels.0.total") == "1900.00"

    expect admin().delete("/purchases/1").status() == 204
    expect buying("in_pool") == 2_300 and admin().get("/reports/charges").json_at("cost") == "0.00"
  })
}

test "a correction moves the difference until the laundry counts" {
  with_hotel(_ => {
    _ = buy(towel, 500, "2000.00")
    expect admin().put("/purchases/1", `{"pieces":450,"cost":2000.00}`).status() == 200
    expect pool() == (2_250, 1_450)
    expect admin().delete("/purchases/1").status() == 204 and pool() == (1_800, 1_000)

    discard = record("discards", 400)
    refusal = correct(discard, 1_801)
    expect refusal.status() == 409 and refusal.text_at("code") == "more_than_pool"
    expect pool() == (1_400, 600)
    expect correct(discard, 1_800).status() == 200 and pool() == (0, -800)
    expect correct(discard, 400).status() == 200 and pool() == (1_400, 600)

    count = record("counts", 960)
    for pieces in [5_000, 40] {
      expect correct(discard, pieces).status() == 200
      expect pool() == (1_760, 960) and buying("discarded") == pieces
    }

    expect admin().delete(discard).status() == 204
    expect pool() == (1_760, 960) and buying("discarded") == 0
    expect correct(count, 900).status() == 409 and correct(count, 900).text_at("code") == "recount"
  })
}

test "a discard can be lowered even if the pool is below zero" {
  with_hotel(_ => {
    _ = buy(towel, 5_000, "2000.00")
    discard = record("discards", 3_000)
    expect admin().delete("/purchases/1").status() == 204 and buying("in_pool") == -1_200
    expect correct(discard, 2_999).status() == 200 and buying("in_pool") == -1_199
  })
}

test "a corrected record keeps its id, author, date and place" {
  with_hotel(_ => {
    (bought, wash) = (buy(towel, 77, "66.00").body, record("washes", 77))
    washed = admin().get("/laundry/records").json_at("items.0")
    _ = buy(towel, 1, "1.00")
    _ = record("washes", 1)
    scene.let_days_pass(1)

    purchase = admin().put("/purchases/1", `{"pieces":88,"cost":99}`).body
    expect purchase == bought.replace(`:77,"cost":66.00`, `:88,"cost":99.00`)
    expect admin().get("/purchases").json_at("items.1") == purchase

    clerk = scene.new_account("lee", "laundry")
    corrected = clerk.put(wash, `{"pieces":88}`).body
    expect corrected == washed.replace(`"pieces":77`, `"pieces":88`)
    expect clerk.get("/laundry/records").json_at("items.1") == corrected
    expect buying("washed") == 89 and pool() == (1_889, 1_089)
  })
}

test "a correction has the ranges of a new record, and the refusals of a deletion" {
  with_hotel(a => {
    _ = buy(towel, 500, "2000.00")
    discard = record("discards", 1)
    for pieces in [0, 1_000_001] {
      expect correct(discard, pieces).status() == 400
      expect admin().put("/purchases/1", "\{\"pieces\":{pieces},\"cost\":1}").status() == 400
    }

    for body in [`{"pieces":1,"cost":0}`, `{"pieces":1,"cost":1.005}`, `{"pieces":1}`] {
      expect admin().put("/purchases/1", body).status() == 400
    }

    body = `{"pieces":1,"cost":1}`
    expect admin().put("/purchases/2", body).status() == 404
    expect correct("/laundry/records/9", 1).status() == 404
    expect scene.new_account("lee", "laundry").put("/purchases/1", body).status() == 403
    expect a.housekeeper.put(discard, `{"pieces":1}`).status() == 403

    _ = a.send(100_000, 100)
    expect admin().post("/settlements", "").status() == 201
    expect admin().put("/purchases/1", body).text_at("code") == "settled"
  })
}

test "a purchase that's entered during the laundry's count is wholly before it or after it" {
  with_hotel(_ => {
    first = each(0, 1)
    _ = tasks.map_index(2, i => {
      if i == first { _ = buy(towel, 5_000, "2000.00") } else { _ = record("counts", 1_500) }
    })

    expect admin().delete("/purchases/1").status() == 204 and pool() == (2_300, 1_500)
  })
}

test "corrections that are sent during the laundry's count don't undo it" {
  with_hotel(_ => {
    _ = buy(towel, 5_000, "2000.00")
    discard = record("discards", 400)
    statuses = tasks.map_index(3, i => match i {
      0 => admin().put("/purchases/1", `{"pieces":500,"cost":1900.00}`).status()
      1 => admin().post("/laundry/counts", pieces_of(towel, 1_460)).status()
      else => correct(discard, 40).status()
    })

    expect statuses == [200, 201, 200] and pool() == (2_260, 1_460)
  })
}

// ## Carts that are taken back

fn Hotel.deliver(self, pieces: Int) -> Reply {
  @housekeeper.post("/hotels/{@id}/clean-carts", "\{\"lines\":[{pieces_of(towel, pieces)}]}")
}

fn Hotel.take_back(self, cart: Reply) -> Reply {
  @housekeeper.delete("/hotels/{@id}/carts/{cart.int_at("id")}")
}

// Counts its towels, and returns the correction and the pieces that are missing.
fn Hotel.finds(self, pieces: Int) -> (Int, Int) {
  count = @count_items([pieces])
  (count.int_at("lines.0.correction"), count.int_at("lines.0.missing"))
}

fn Hotel.in_first_cart(self) -> Int {
  carts = @housekeeper.get("/hotels/{@id}/carts")
  carts.int_at("items.{carts.int_at("items.size") - 1}.lines.0.pieces")
}

fn Hotel.standing(self, field: Str) -> Int {
  admin().get("/reports/hotels").int_at("hotels.{@id - 1}.items.0.{field}")
}

// The hotel, as the admin works with it.
fn Hotel.for_controller(self) -> Hotel { Hotel { id: @id, housekeeper: admin() } }

test "a housekeeper can't hide a loss by deleting a delivery that someone else entered" {
  with_hotel(a => {
    // With no dirty cart, its next count would be a recount of its first.
    cart = a.send(500, 0).int_at("id")
    expect sort_as(admin(), cart, [1]).status() == 200 and a.deliver(1).status() == 201

    delivery = a.for_controller().deliver(200)
    expect a.take_back(delivery).status() == 403 and a.standing("held") == 600
    expect a.finds(400) == (0, 200)
  })
}

test "a housekeeper takes back her own deliveries, a controller any, and each stays listed" {
  with_hotel(a => {
    (first, own) = (a.for_controller().deliver(200), a.deliver(30))
    colleague = Hotel { id: a.id, housekeeper: scene.new_account("Bo", "housekeeper", a.id) }
    expect colleague.take_back(own).status() == 403
    expect a.take_back(own).status() == 204 and a.standing("held") == 600

    carts = a.housekeeper.get("/hotels/{a.id}/carts")
    expect carts.int_at("items.0.lines.0.pieces") == 30
    expect carts.int_at("items.0.taken_back_by") == own.int_at("recorded_by")
    expect carts.text_at("items.0.taken_back_at") > own.text_at("recorded_at")
    expect carts.json_at("items.1") == first.body and not first.contains("taken_back")

    again = a.take_back(own)
    expect again.status() == 409 and again.text_at("code") == "taken_back"
    expect a.for_controller().take_back(first).status() == 204
    expect a.standing("held") == 400 and pool() == (1_800, 1_000)

    expect a.standing("deliveries_taken_back") == 230
    expect admin().get("/reports/hotels").int_at("hotels.1.items.0.deliveries_taken_back") == 0
  })
}

test "a dirty cart that's taken back counts for nothing, and stays listed" {
  with_hotel(a => {
    cart = a.for_controller().send(1_000_000, 1_000)
    expect a.take_back(cart).status() == 204

    // So this is a recount of the hotel's first count.
    expect a.finds(390) == (0, 0) and pool() == (1_790, 1_000)
    expect a.standing("used") == 0 and a.standing("deliveries_taken_back") == 0
    expect a.in_first_cart() == 2_000 and a.take_back(cart).text_at("code") == "taken_back"
  })
}

test "taking back a cart leaves what the laundry has counted since" {
  with_hotel(a => {
    cart = if each(true, false) { a.deliver(200) } else { a.send(100_000, 100) }
    _ = record("counts", 1_000)
    expect a.take_back(cart).status() == 204
    expect a.standing("held") == 400 and pool() == (1_800, 1_000)
  })
}

test "a cart that's entered during the laundry's count is wholly before it or after it" {
  with_hotel(a => {
    first = each(0, 1)
    replies = tasks.map_index(2, i => {
      if i == first {
        a.deliver(200)
      } else {
        admin().post("/laundry/counts", pieces_of(towel, 900))
      }
    })

    expect a.take_back(replies[first]).status() == 204 and pool() == (1_700, 900)
  })
}

test "a delivery is reported in the period when it was taken back" {
  with_hotel(a => {
    delivery = a.deliver(30)
    scene.let_days_pass(100)
    expect a.take_back(delivery).status() == 204 and a.standing("deliveries_taken_back") == 30

    scene.let_days_pass(91)
    expect a.standing("deliveries_taken_back") == 0
    longer = admin().get("/reports/hotels?days=92")
    expect longer.int_at("hotels.0.items.0.deliveries_taken_back") == 30
  })
}

test "a cart that two people take back at once is taken back once" {
  with_hotel(a => {
    delivery = a.deliver(30)
    statuses = tasks.map_index(2, i => [a, a.for_controller()][i].take_back(delivery).status())
    expect statuses.sorted() == [204, 409] and a.standing("held") == 400
  })
}

test "the database keeps a cart that was taken back, as it is" {
  with_hotel(a => {
    expect a.take_back(a.deliver(30)).status() == 204
    expect_refusal("taken_back_cart_is_final", "update cart set taken_back_by = 1")
    expect_refusal("hotel_follows_its_records", "delete from cart_line")

    // This cart is empty, so the sums would still be right without it.
    expect a.send(1, 0).int_at("lines.0.pieces") == 0
    expect_refusal("cart_is_kept", "delete from cart where kind = 'dirty'")
  })
}
