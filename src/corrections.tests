// Mistakes, and what correcting them leaves on the books. This pool has only towels.
import keys
import server/scenarios
import ./scene { Hotel, admin, buy, new_hotel, pieces_of, with_server }

with scenarios, Keys, keys.KeyChecks = scene.fake_keys()

const towel = 1

// Two hotels have counted 400 towels each, and the laundry 1,000. A damp towel weighs 500 g.
fn with_hotel(then: fn(Hotel)) {
  with_server(() => {
    item = `{"name":"Towel","dry_grams":400,"rated_washes":100,"laundry_par":300}`
    expect admin().post("/items", item).status() == 201

    hotels = [new_hotel("A"), new_hotel("B")]
    for hotel in hotels {
      standard = `{"per_room":2,"damp_percent":25,"par":400}`
      expect admin().put("/hotels/{hotel.id}/items/{towel}", standard).status() == 200
      expect hotel.count_items([400]).status() == 201
    }

    _ = record("counts", 1_000)
    expect pool() == (1_800, 1_000)
    then(hotels[0])
  })
}

// Adds one of the laundry's records, and returns its path.
fn record(kind: Str, pieces: Int) -> Text {
  "/laundry/records/{admin().post("/laundry/{kind}", pieces_of(towel, pieces)).int_at("id")}"
}

fn buying(field: Str) -> Int { admin().get("/reports/buying").int_at("items.0.{field}") }

// The pool's total, and how many of those are at the laundry.
fn pool() -> (Int, Int) { (buying("in_pool"), buying("at_laundry")) }

// ## Purchases and discards

test "deleting a purchase leaves what the laundry has counted since" {
  with_hotel(_ => {
    _ = buy(towel, 5_000, "2000.00")
    _ = record("counts", 1_500)
    expect admin().delete("/purchases/1").status() == 204
    expect pool() == (2_300, 1_500) and buying("to_buy") == 0
  })
}

test "deleting a discard leaves what the laundry has counted since" {
  with_hotel(_ => {
    discard = record("discards", 400)
    _ = record("counts", 960)
    expect admin().delete(discard).status() == 204
    expect pool() == (1_760, 960) and buying("discarded") == 0
  })
}
