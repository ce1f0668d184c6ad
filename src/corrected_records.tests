// Purchases, washes and discards that are corrected or taken back. All of them here are of towels.
import json
import keys
import tasks
import server/scenarios { Reply }
import ./pool_scene { with_pool }
import ./scene { admin, buy, conflict_of, pieces_of, towels }

with scenarios, Keys, keys.KeyChecks = scene.fake_keys()

// Adds one of the laundry's records, and returns its path.
fn record(kind: Str, pieces: Int) -> Text {
  "/laundry/records/{admin().post("/laundry/{kind}", pieces_of(towels, pieces)).int_at("id")}"
}

fn buying(field: Str) -> Int { admin().get("/reports/buying").int_at("items.1.{field}") }

// The pool's total, and how many of those are at the laundry.
fn books() -> (Int, Int) { (buying("in_pool"), buying("at_laundry")) }

fn correct(path: Str, pieces: Int) -> Reply {
  admin().put(path, json.object().put("pieces", pieces).finish())
}

test "deleting a purchase leaves what the laundry has counted since" {
  with_pool(pool => {
    _ = buy(towels, 5_000, "2000.00")
    pool.count_laundry(towels, 1_500)
    expect admin().delete("/purchases/1").status() == 204
    expect books() == (3_500, 1_500) and buying("to_buy") == 0
  })
}

test "deleting a discard leaves what the laundry has counted since" {
  with_pool(pool => {
    discard = record("discards", 400)
    pool.count_laundry(towels, 960)
    expect admin().delete(discard).status() == 204
    expect books() == (2_960, 960) and buying("discarded") == 0
  })
}

test "a purchase that the laundry has counted since is corrected in its cost, and not in the pool" {
  with_pool(pool => {
    _ = buy(towels, 5_000, "2000.00")
    pool.count_laundry(towels, 1_500)
    expect admin().put("/purchases/1", `{"pieces":500,"cost":1900.00}`).status() == 200
    expect books() == (3_500, 1_500)

    _ = pool.send_usual()
    draft = admin().get("/reports/charges")
    expect draft.int_at("hotels.0.hotel_id") == pool.a.id
      and draft.json_at("hotels.0.total") == "1900.00"

    expect admin().delete("/purchases/1").status() == 204
    expect buying("in_pool") == 3_500 and admin().get("/reports/charges").json_at("cost") == "0.00"
  })
}

test "a correction moves the difference until the laundry counts" {
  with_pool(_ => {
    _ = buy(towels, 500, "2000.00")
    expect admin().put("/purchases/1", `{"pieces":450,"cost":2000.00}`).status() == 200
    expect books() == (3_450, 1_450)
    expect admin().delete("/purchases/1").status() == 204 and books() == (3_000, 1_000)

    discard = record("discards", 400)
    expect conflict_of(correct(discard, 3_001)) == "more_than_pool"
    expect books() == (2_600, 600)
    expect correct(discard, 3_000).status() == 200 and books() == (0, -2_000)
    expect correct(discard, 400).status() == 200 and books() == (2_600, 600)

    count = record("counts", 960)
    for pieces in [5_000, 40] {
      expect correct(discard, pieces).status() == 200
      expect books() == (2_960, 960) and buying("discarded") == pieces
    }

    expect admin().delete(discard).status() == 204
    expect books() == (2_960, 960) and buying("discarded") == 0
    expect conflict_of(correct(count, 900)) == "recount"
  })
}

test "a discard can be lowered even if the pool is below zero" {
  with_pool(_ => {
    _ = buy(towels, 5_000, "2000.00")
    discard = record("discards", 4_200)
    expect admin().delete("/purchases/1").status() == 204 and buying("in_pool") == -1_200
    expect correct(discard, 4_199).status() == 200 and buying("in_pool") == -1_199
  })
}

test "a corrected record keeps its id, author, date and place" {
  with_pool(pool => {
    (bought, wash) = (buy(towels, 77, "66.00").body, record("washes", 77))
    washed = admin().get("/laundry/records").json_at("items.0")
    _ = buy(towels, 1, "1.00")
    _ = record("washes", 1)
    scene.let_days_pass(1)

    purchase = admin().put("/purchases/1", `{"pieces":88,"cost":99}`).body
    expect purchase == bought.replace(`:77,"cost":66.00`, `:88,"cost":99.00`)
    expect admin().get("/purchases").json_at("items.1") == purchase

    corrected = pool.laundry.put(wash, `{"pieces":88}`).body
    expect corrected == washed.replace(`"pieces":77`, `"pieces":88`)
    expect pool.laundry.get("/laundry/records").json_at("items.1") == corrected
    expect buying("washed") == 89 and books() == (3_089, 1_089)
  })
}

test "a correction has the ranges of a new record, and the refusals of a deletion" {
  with_pool(pool => {
    _ = buy(towels, 500, "2000.00")
    discard = record("discards", 1)
    for pieces in [0, 1_000_001] {
      expect correct(discard, pieces).status() == 400
      expect admin().put("/purchases/1", "\{\"pieces\":{pieces},\"cost\":1}").status() == 400
    }

    for body in [`{"pieces":1,"cost":0}`, `{"pieces":1,"cost":1.005}`, `{"pieces":1}`] {
      expect admin().put("/purchases/1", body).status() == 400
    }

    body = `{"pieces":1,"cost":1}`
    expect admin().put("/purchases/2", body).status() == 404
    expect correct("/laundry/records/9", 1).status() == 404
    expect pool.laundry.put("/purchases/1", body).status() == 403
    expect pool.a.housekeeper.put(discard, `{"pieces":1}`).status() == 403

    _ = pool.send_usual()
    expect admin().post("/settlements", "").status() == 201
    expect admin().put("/purchases/1", body).text_at("code") == "settled"
  })
}

test "a purchase that's entered during the laundry's count is wholly before it or after it" {
  with_pool(pool => {
    first = each(0, 1)
    _ = tasks.map_index(2, i => {
      if i == first { _ = buy(towels, 5_000, "2000.00") } else { pool.count_laundry(towels, 1_500) }
    })

    expect admin().delete("/purchases/1").status() == 204 and books() == (3_500, 1_500)
  })
}

test "corrections that are sent during the laundry's count don't undo it" {
  with_pool(_ => {
    _ = buy(towels, 5_000, "2000.00")
    discard = record("discards", 400)
    statuses = tasks.map_index(3, i => match i {
      0 => admin().put("/purchases/1", `{"pieces":500,"cost":1900.00}`).status()
      1 => admin().post("/laundry/counts", pieces_of(towels, 1_460)).status()
      else => correct(discard, 40).status()
    })

    expect statuses == [200, 201, 200] and books() == (3_460, 1_460)
  })
}
