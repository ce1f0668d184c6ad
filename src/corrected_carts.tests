// Dirty carts whose weight and rooms are corrected in place.
import keys
import tasks
import server/scenarios { Reply }
import ./pool_scene { Pool, reported, with_pool }
import ./scene { Hotel, at_laundry, conflict_of, expect_refusal, in_pool, pair, sheets, towels }

with scenarios, Keys, keys.KeyChecks = scene.fake_keys()

// Returns the id of a cart of A's that weighed 180,000 g, and is estimated at 10 and 21.
fn Pool.send_mistyped(self) -> Int { @a.send_cart(18_000, 100).int_at("id") }

// The sheets and towels in a cart that has just been estimated.
fn estimate_in(cart: Reply) -> (Int, Int) {
  expect pair(cart, "lines", "first_pieces") == pair(cart, "lines", "pieces")
  pair(cart, "lines", "pieces")
}

// ## Correcting

test "a correction replaces the estimate, and keeps who entered the cart, when and with what" {
  with_pool(pool => {
    entered = pool.a.send_cart(18_000, 100)
    cart = entered.int_at("id")
    expect estimate_in(entered) == (10, 21)

    first = pool.a.correct_cart(cart, 180_000, 100)
    expect first.status() == 200 and first.body == pool.own_list().json_at("items.0")
    expect estimate_in(first) == (100, 200) and reported("used") == (100, 200)
    expect pool.a.held() == (900, 1_800) and at_laundry() == (1_100, 1_200)
    expect first.int_at("corrected_by") == entered.int_at("recorded_by")

    scene.let_days_pass(1)
    second = pool.a.for_controller().correct_cart(cart, 90_000, 50)
    expect estimate_in(second) == (50, 100) and pool.a.held() == (950, 1_900)
    expect second.int_at("damp_grams") == 90_000 and second.int_at("occupied_rooms") == 50
    expect second.int_at("corrected_by") == 1
    expect second.text_at("corrected_at") > first.text_at("corrected_at")
    expect second.int_at("entered_damp_grams") == 18_000
    expect second.int_at("entered_occupied_rooms") == 100
    for field in ["id", "recorded_by", "recorded_at"] {
      expect second.json_at(field) == entered.json_at(field)
    }

    expect pool.a.correct_cart(cart, 90_000, 50).int_at("entered_occupied_rooms") == 100
  })
}

test "a correction changes no other cart" {
  with_pool(pool => {
    (first, second) = (pool.send_usual(), pool.a.send_cart(180_000, 100))
    expect estimate_in(pool.a.correct_cart(first, 180_000, 108)) == (102, 204)
    expect pool.a.held() == (798, 1_596)
    expect pool.own_list().json_at("items.0") == second.body and estimate_in(second) == (100, 200)
    expect not second.contains("corrected_") and not second.contains("entered_")
  })
}

test "a count goes by the corrected figures, and taking it back restores their estimate" {
  with_pool(pool => {
    cart = pool.a.send_cart(90_000, 50).int_at("id")
    expect pool.a.correct_cart(cart, 180_000, 100).status() == 200
    expect pool.finds(900, 1_760) == ((0, 18), (0, 22))
    expect conflict_of(pool.a.correct_cart(cart, 180_000, 100)) == "counted"

    expect pool.a.take_back_count(2).status() == 204
    expect pool.in_carts() == [(100, 200)] and pool.a.held() == (900, 1_800)
    expect pool.a.correct_cart(cart, 180_000, 100).status() == 200
  })
}

test "the laundry is shown the corrected weight and nothing new, and can then sort the cart" {
  with_pool(pool => {
    cart = pool.send_mistyped()
    listed = pool.laundry.get("/laundry/carts").body
    expect conflict_of(pool.sort(cart, [110, 170])) == "wrong_weight"

    expect pool.a.correct_cart(cart, 180_000, 100).status() == 200
    expect pool.laundry.get("/laundry/carts").body == listed.replace(":18000,", ":180000,")
    expect pool.sort(cart, [110, 170]).status() == 200
    expect conflict_of(pool.a.correct_cart(cart, 180_000, 100)) == "sorted"
    expect pool.take_back_sort(cart).status() == 204 and pool.in_carts() == [(100, 200)]
  })
}

test "a correction goes by the hotel's sample of that moment" {
  with_pool(pool => {
    first = pool.send_usual()
    for _ in 0..5 {
      expect pool.sort(pool.a.send_cart(150_000, 100).int_at("id"), [100, 160]).status() == 200
    }

    expect estimate_in(pool.a.correct_cart(first, 75_000, 54)) == (51, 82)
    expect pool.a.held() == (449, 1_118)
  })
}

test "a sample goes by its carts' corrected figures" {
  with_pool(pool => {
    for _ in 0..5 {
      cart = pool.a.send_cart(15_000, 10).int_at("id")
      expect pool.a.correct_cart(cart, 150_000, 100).status() == 200
      expect pool.sort(cart, [100, 160]).status() == 200
    }

    expect estimate_in(pool.a.send_cart(75_000, 54)) == (51, 82)
  })
}

test "a correction goes by the hotel's items and settings of that moment" {
  with_pool(pool => {
    b = pool.b
    entered = b.send_cart(100_000, 100)
    cart = entered.int_at("id")
    expect entered.json_at("lines") == `[{"item_id":2,"first_pieces":200,"pieces":200}]`

    b.set_use(sheets, per_room: 1, damp_percent: 0)
    corrected = b.correct_cart(cart, 180_000, 100)
    expect estimate_in(corrected) == (100, 200) and b.held() == (-100, -200)

    for item in [sheets, towels] { b.set_use(item, per_room: 0, damp_percent: 0) }
    expect conflict_of(b.correct_cart(cart, 90_000, 50)) == "no_usage"
    expect b.housekeeper.get("/hotels/{b.id}/carts").json_at("items.0") == corrected.body
    expect b.held() == (-100, -200) and at_laundry() == (1_100, 1_200)

    expect b.take_back_cart(cart).status() == 204
    expect b.held() == (0, 0) and at_laundry() == (1_000, 1_000)
  })
}

// ## Refusals

test "only its own hotel can correct a dirty cart, and only until it's taken back" {
  with_pool(pool => {
    Pool { laundry, a, b } = pool
    cart = pool.send_usual()
    for outsider in [Hotel { ..a, housekeeper: laundry }, Hotel { ..b, id: a.id }, b] {
      expect outsider.correct_cart(cart, 90_000, 50).status() == 404
    }

    expect a.correct_cart(cart, 0, 100).status() == 400
    expect a.correct_cart(cart, 90_000, 50).status() == 200
    expect a.take_back_cart(cart).status() == 204
    expect a.held() == (1_000, 2_000) and at_laundry() == (1_000, 1_000)
    expect conflict_of(a.correct_cart(cart, 180_000, 100)) == "taken_back"
    expect pool.own_list().int_at("items.0.entered_damp_grams") == 180_000

    delivery = a.receive(1, 1).int_at("id")
    for id in [delivery, 99] { expect a.correct_cart(id, 180_000, 100).status() == 404 }
    expect a.take_back_cart(delivery).status() == 204
    expect a.correct_cart(delivery, 180_000, 100).status() == 404
  })
}

test "a correction that has several faults is refused for the first" {
  with_pool(pool => {
    a = pool.a
    (counted, taken_back) = (pool.send_usual(), pool.send_usual())
    expect pool.sort(counted, [100, 200]).status() == 200
    expect a.take_back_cart(taken_back).status() == 204 and a.count(900, 1_800).status() == 201
    (sorted, open) = (pool.send_usual(), pool.send_usual())
    expect pool.sort(sorted, [100, 200]).status() == 200

    for item in [sheets, towels] { a.set_use(item, per_room: 0, damp_percent: 0) }
    expect [taken_back, counted, sorted, open].map(cart => conflict_of(a.correct_cart(cart, 1, 0)))
      == ["taken_back", "counted", "sorted", "no_usage"]
    for (grams, rooms) in [(1_000_001, 0), (1, -1), (1, 10_001)] {
      expect a.correct_cart(99, grams, rooms).status() == 400
    }
  })
}

test "the database keeps the figures that a cart was first entered with" {
  with_pool(pool => {
    cart = pool.send_mistyped()
    rule = "cart_keeps_its_entered_figures"
    expect_refusal(rule, "update cart set damp_grams = 180000")
    expect_refusal(rule, "update cart set occupied_rooms = 50")

    expect pool.a.correct_cart(cart, 90_000, 50).status() == 200
    expect_refusal(rule, "update cart set entered_damp_grams = damp_grams")
    expect_refusal(rule, "update cart set entered_occupied_rooms = occupied_rooms")
    expect_refusal("correction_is_complete", "update cart set corrected_by = null")
    expect_refusal(rule, """
      update cart set corrected_by = null, corrected_at = null,
        entered_damp_grams = null, entered_occupied_rooms = null
      """)
  })
}

// ## After the laundry has counted

test "a correction leaves the pool's total alone, even if the laundry has counted since" {
  with_pool(pool => {
    cart = pool.send_mistyped()
    pool.count_laundry(towels, 1_200)
    expect in_pool() == (2_000, 3_179)

    expect pool.a.correct_cart(cart, 180_000, 100).status() == 200
    expect pool.a.held() == (900, 1_800) and reported("used") == (100, 200)
    expect in_pool() == (2_000, 3_179) and at_laundry() == (1_100, 1_379)
    expect reported("unpaid_loss") == (0, 0)

    pool.count_laundry(towels, 1_200)
    expect in_pool() == (2_000, 3_000)
  })
}

test "a corrected cart that's taken back leaves what the laundry counted, whenever that was" {
  with_pool(pool => {
    cart = pool.send_mistyped()
    counted_before = each(0..4)
    for step in 0..4 {
      if step == counted_before { pool.count_laundry(towels, 1_234) }
      expect match step {
        0 => pool.a.correct_cart(cart, 180_000, 100).status() == 200
        1 => pool.sort(cart, [110, 170]).status() == 200
        2 => pool.take_back_sort(cart).status() == 204
        else => pool.a.correct_cart(cart, 90_000, 50).status() == 200
      }
    }

    expect pool.a.take_back_cart(cart).status() == 204
    expect pool.a.held() == (1_000, 2_000) and at_laundry() == (1_000, 1_234)
  })
}

// ## Callers who act at once

test "of several corrections at once, one is left in force, and the entered figures stay" {
  with_pool(pool => {
    cart = pool.send_mistyped()
    statuses = tasks.map_index(3, i => {
      pool.a.correct_cart(cart, 90_000 * (i + 1), 50 * (i + 1)).status()
    })

    own = pool.own_list()
    rooms = own.int_at("items.0.occupied_rooms")
    expect statuses == [200, 200, 200] and own.int_at("items.0.damp_grams") == 1_800 * rooms
    expect pool.in_carts() == [(rooms, 2 * rooms)] and in_pool() == (2_000, 3_000)
    expect pool.a.held() == (1_000 - rooms, 2_000 - 2 * rooms)
    expect own.int_at("items.0.entered_damp_grams") == 18_000
  })
}

// Corrects a cart to the usual figures during another call, and returns both replies.
fn Pool.correct_during(self, cart: Int, position: Int, call: fn() -> Reply) -> (Reply, Reply) {
  replies = tasks.map_index(2, i => {
    if i == position { @a.correct_cart(cart, 180_000, 100) } else { call() }
  })

  (replies[position], replies[1 - position])
}

test "a correction that's sent during a count is wholly before it or after it" {
  with_pool(pool => {
    cart = pool.a.send_cart(90_000, 50).int_at("id")

    // A count holds other writes from its start, so the correction only wins with a head start.
    head_start = each(0ms, 20ms, 40ms, 80ms)
    (correction, count) = pool.correct_during(cart, each(0, 1), () => {
      _ = tasks.sleep(head_start)
      pool.a.count(950, 1_860)
    })

    expect count.status() == 201 and pool.a.held() == (950, 1_860)
    if correction.status() == 200 {
      expect pair(count, "lines", "on_books") == (900, 1_800)
    } else {
      expect conflict_of(correction) == "counted"
      expect pair(count, "lines", "on_books") == (950, 1_900)
    }
  })
}

test "a correction that's sent during a sort is wholly before it or after it" {
  with_pool(pool => {
    // This sort fits the cart's weight, but is under half of the corrected one.
    cart = pool.a.send_cart(90_000, 50).int_at("id")
    (correction, sort) = pool.correct_during(cart, each(0, 1), () => pool.sort(cart, [40, 80]))
    if correction.status() == 200 {
      expect conflict_of(sort) == "wrong_weight" and pool.a.held() == (900, 1_800)
    } else {
      expect conflict_of(correction) == "sorted" and pool.a.held() == (960, 1_920)
    }
  })
}

test "a cart that's taken back during its correction counts for nothing" {
  with_pool(pool => {
    cart = pool.send_mistyped()
    (correction, taken) = pool.correct_during(cart, each(0, 1), () => pool.a.take_back_cart(cart))
    expect correction.status() == 200 or conflict_of(correction) == "taken_back"
    expect taken.status() == 204
    expect pool.a.held() == (1_000, 2_000) and at_laundry() == (1_000, 1_000)
  })
}
