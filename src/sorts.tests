import keys
import tasks
import server/scenarios
import ./pool_scene { Pool, reported, with_pool }
import ./scene {
  admin, at_laundry, buy, conflict_of, expect_refusal, in_pool, lines_json, pair, pieces_of,
  sort_as, towels,
}

with scenarios, Keys, keys.KeyChecks = scene.fake_keys()

fn Pool.listed(self, query: Str = "") -> List<Int> {
  reply = @laundry.get("/laundry/carts{query}")
  List.filled_by(reply.int_at("items.size"), i => reply.int_at("items.{i}.id"))
}

// ## The laundry's list

test "the laundry is shown a cart's hotel, weight and time, and nothing else" {
  with_pool(pool => {
    cart = pool.a.send_cart(180_000, 100)
    expect pool.laundry.get("/laundry/carts").json_at("items.0")
      == `{"id":1,"hotel_id":1,"hotel_name":"A","damp_grams":180000,"recorded_at":`
        + "{cart.json_at("recorded_at")}}"
    expect admin().get("/laundry/carts").body == pool.laundry.get("/laundry/carts").body
    expect pool.a.housekeeper.get("/laundry/carts").status() == 403
  })
}

test "the laundry's list has the open dirty carts, newest first, by page and by hotel" {
  with_pool(pool => {
    Pool { a, b, .. } = pool
    _ = pool.send_usual()
    expect a.count(900, 1_800).status() == 201 and a.receive(1, 1).status() == 201
    expect a.take_back_cart(pool.send_usual()).status() == 204
    (first, second, third) = (pool.send_usual(), b.send_rooms(1).int_at("id"), pool.send_usual())

    expect pool.listed() == [third, second, first]
    expect pool.listed("?hotel_id={b.id}") == [second] and pool.listed("?hotel_id=9").is_empty()

    query = "?hotel_id={a.id}&limit=1"
    next = pool.laundry.get("/laundry/carts{query}").text_at("next")
    expect pool.listed(query) == [third] and pool.listed("{query}&after={next}") == [first]
  })
}

// ## Sorting

test "a sort replaces the estimate or an earlier sort, and moves the difference" {
  with_pool(pool => {
    cart = pool.send_usual()
    unsorted = pool.laundry.get("/laundry/carts").json_at("items.0")
    sorted = pool.sort(cart, [110, 170])
    expect sorted.status() == 200
    expect sorted.body
      == unsorted.trim_suffix("}")
        + `,"sorted_by":4,"sorted_at":`
        + "{sorted.json_at("sorted_at")},\"lines\":{lines_json([110, 170])}}"
    expect pool.laundry.get("/laundry/carts").json_at("items.0") == sorted.body
    expect pool.a.held() == (890, 1_830) and in_pool() == (2_000, 3_000)
    expect reported("used") == (110, 170) and reported("sorted") == (110, 170)

    again = sort_as(admin(), cart, [200, 0])
    expect again.json_at("lines") == `[{"item_id":1,"pieces":200}]`
    expect pool.a.held() == (800, 2_000) and in_pool() == (2_000, 3_000)

    own = pool.own_list()
    expect pair(own, "items.0.lines", "first_pieces") == (100, 200)
    expect pair(own, "items.0.lines", "pieces") == (200, 0)
    expect own.int_at("items.0.sorted_by") == 1
    expect own.text_at("items.0.sorted_at") == again.text_at("sorted_at")
  })
}

test "a sort moves the laundry's books even if it has counted since" {
  with_pool(pool => {
    cart = pool.send_usual()
    pool.count_laundry(towels, 1_200)
    expect pool.sort(cart, [100, 190]).status() == 200
    expect pool.a.held() == (900, 1_810) and at_laundry() == (1_100, 1_190)
    expect in_pool() == (2_000, 3_000) and reported("unpaid_loss") == (0, 0)
  })
}

test "a sort is refused if it can't be right, or the cart isn't open" {
  with_pool(pool => {
    cart = pool.send_usual()
    expect sort_as(pool.a.housekeeper, cart, [100, 200]).status() == 403
    for pieces in [179, 721] {
      expect conflict_of(pool.sort(cart, [0, pieces])) == "wrong_weight"
    }

    expect pool.a.held() == (900, 1_800)
    for pieces in [180, 720] { expect pool.sort(cart, [0, pieces]).status() == 200 }
    expect conflict_of(pool.a.take_back_cart(cart)) == "sorted"

    // Each of these has the faults that come later in the order too.
    expect pool.a.count(1_000, 1_280).status() == 201
    expect conflict_of(pool.sort(cart, [0, 0, 1])) == "counted"
    expect conflict_of(pool.a.take_back_cart(cart)) == "counted"

    other = pool.b.send_cart(100_000, 100).int_at("id")
    expect conflict_of(pool.sort(other, [1, 0])) == "not_stocked"
    expect pool.b.take_back_cart(other).status() == 204
    expect conflict_of(pool.sort(other, [1, 0])) == "taken_back"

    delivery = pool.a.receive(100, 200).int_at("id")
    expect pool.sort(delivery, [100, 200]).status() == 404
    expect pool.a.take_back_cart(delivery).status() == 204
    for id in [delivery, 99] { expect pool.sort(id, [100, 200]).status() == 404 }
  })
}

test "a sort's lines are checked as a delivery's are, and may come in any order" {
  with_pool(pool => {
    path = "/laundry/carts/{pool.send_usual()}/sort"
    (sheet_line, towel_line) = (pieces_of(1, 100), pieces_of(2, 200))
    for lines in ["", "{sheet_line},{sheet_line}", "{sheet_line},{pieces_of(2, 0)}"] {
      expect pool.laundry.put(path, "\{\"lines\":[{lines}]}").status() == 400
    }

    sorted = pool.laundry.put(path, "\{\"lines\":[{towel_line},{sheet_line}]}")
    expect sorted.json_at("lines") == lines_json([100, 200])
  })
}

// ## Taking a sort back

test "taking a sort back restores the first estimate" {
  with_pool(pool => {
    cart = pool.send_usual()
    (own, listed) = (pool.own_list().body, pool.laundry.get("/laundry/carts").body)
    for pieces in [[110, 170], [200, 0]] { expect pool.sort(cart, pieces).status() == 200 }

    expect pool.a.housekeeper.delete("/laundry/carts/{cart}/sort").status() == 403
    expect pool.take_back_sort(cart).status() == 204
    expect pool.a.held() == (900, 1_800) and in_pool() == (2_000, 3_000)
    expect pool.own_list().body == own and pool.laundry.get("/laundry/carts").body == listed
    expect reported("used") == (100, 200) and reported("sorted") == (0, 0)
    expect conflict_of(pool.take_back_sort(cart)) == "not_sorted"
  })
}

test "a sort can only be taken back while its cart is open" {
  with_pool(pool => {
    (sorted, unsorted, taken_back) = (pool.send_usual(), pool.send_usual(), pool.send_usual())
    expect pool.sort(sorted, [100, 200]).status() == 200
    expect pool.a.take_back_cart(taken_back).status() == 204
    expect pool.a.count(800, 1_600).status() == 201

    expect [sorted, unsorted, taken_back].map(cart => conflict_of(pool.take_back_sort(cart)))
      == ["counted", "counted", "taken_back"]
    for id in [pool.a.receive(1, 1).int_at("id"), 99] {
      expect pool.take_back_sort(id).status() == 404
    }
  })
}

test "a sort can have an item that's newer than its cart, which leaves no line behind" {
  with_pool(pool => {
    cart = pool.send_usual()
    own = pool.own_list().body
    pool.a.add_mats()

    expect pool.sort(cart, [100, 190, 10]).json_at("lines") == lines_json([100, 190, 10])
    expect pool.own_list().json_at("items.0.lines.2")
      == `{"item_id":3,"first_pieces":0,"pieces":10}`
    expect scene.number("select held from holding where item_id = 3") == -10

    if each(true, false) {
      expect pool.sort(cart, [100, 200]).status() == 200
      expect pool.own_list().int_at("items.0.lines.size") == 2
    }

    expect pool.take_back_sort(cart).status() == 204 and pool.own_list().body == own
    expect scene.number("select held from holding where item_id = 3") == 0
  })
}

test "a cart that's taken back leaves what the laundry counted while it was sorted" {
  with_pool(pool => {
    cart = pool.send_usual()
    expect pool.sort(cart, [110, 190]).status() == 200
    pool.count_laundry(towels, 1_190)
    expect pool.sort(cart, [120, 150]).status() == 200 and pool.take_back_sort(cart).status() == 204
    expect at_laundry() == (1_100, 1_200) and in_pool() == (2_000, 3_000)

    expect pool.a.take_back_cart(cart).status() == 204
    expect pool.a.held() == (1_000, 2_000) and at_laundry() == (1_000, 1_190)
  })
}

// ## Counts

test "a count after nothing but sorted carts has none to revise, and nor has its recount" {
  with_pool(pool => {
    _ = pool.send_usual()
    expect pool.finds(900, 1_800) == ((0, 0), (0, 0))
    cart = pool.send_usual()
    sorted = pool.sort(cart, [100, 192]).body
    expect pool.finds(800, 1_600) == ((0, 0), (0, 8))
    expect pool.finds(800, 1_595) == ((0, 0), (0, 5)) and pool.listed().is_empty()

    _ = buy(towels, 20, "80.00")
    draft = admin().get("/reports/charges")
    expect draft.json_at("hotels.0.loss") == "52.00" and draft.json_at("hotels.0.wear") == "28.00"

    for count in [4, 3] { expect pool.a.take_back_count(count).status() == 204 }

    expect pool.a.held() == (800, 1_608) and pool.listed() == [cart]
    expect pool.laundry.get("/laundry/carts").json_at("items.0") == sorted
    expect pair(pool.own_list(), "items.0.lines", "pieces") == (100, 192)
  })
}

test "a count and its recount revise only the unsorted cart, whose weight alone earns tolerance" {
  with_pool(pool => {
    (first, _) = (pool.send_usual(), pool.send_usual())
    expect pool.sort(first, [100, 200]).status() == 200
    expect pool.finds(800, 1_560) == ((0, 18), (0, 22))
    expect pool.in_carts() == [(100, 200), (100, 218)]
    expect reported("used") == (200, 418) and reported("sorted") == (100, 200)

    expect pool.finds(800, 1_650) == ((0, -36), (0, -54))
    expect pool.in_carts() == [(100, 200), (100, 182)]
  })
}

test "the database refuses to revise a sorted cart, or to take it back" {
  with_pool(pool => {
    expect pool.sort(pool.send_usual(), [100, 200]).status() == 200
    expect_refusal("sorted_line_holds_its_sort", "update cart_line set pieces = pieces + 1")
    expect_refusal(
      "sorted_cart_is_dirty_and_stands",
      "update cart set taken_back_by = 1, taken_back_at = now()",
    )

    // Everything adds up here, but the count has put its correction in the sorted cart.
    expect_refusal(
      "count_can_be_undone_and_spares_sorts_2",
      """
        with c as (insert into hotel_count (id, hotel_id, recorded_by) values (9, 1, 1)),
          l as (insert into count_line values (1, 9, 1, 900, 899, 0, 1, 0, 0, 0)),
          k as (update cart set count_id = 9),
          r as (update cart_line set pieces = 101, sorted_pieces = null where item_id = 1),
          i as (update item set at_laundry = at_laundry + 1 where id = 1)
        update holding set held = 899 where item_id = 1
        """,
    )
  })
}

// ## Callers who act at once

test "a sort that's sent or taken back during a count is wholly before it or after it" {
  with_pool(pool => {
    (first, second) = (pool.send_usual(), pool.send_usual())
    expect pool.sort(second, [100, 190]).status() == 200
    counter = each(0, 1, 2)
    statuses = tasks.map_index(3, i => match (i + 3 - counter) % 3 {
      0 => pool.a.count(800, 1_500).status()
      1 => pool.sort(first, [100, 180]).status()
      else => pool.take_back_sort(second).status()
    })

    (counted, sorted, taken_back) =
      (statuses[counter], statuses[(counter + 1) % 3], statuses[(counter + 2) % 3])
    expect counted == 201 and sorted is 200 | 409 and taken_back is 204 | 409

    // An unsorted cart is raised to the 218 towels that it could have held.
    in_first = if sorted == 200 { 180 } else { 218 }
    in_second = if taken_back == 204 { 218 } else { 190 }
    expect pool.in_carts() == [(100, in_first), (100, in_second)]
    expect pool.a.held() == (800, 1_500) and in_pool() == (2_000, 2_500 + in_first + in_second)
  })
}

test "of two sorts and a taking back of the cart at once, one is left in force" {
  with_pool(pool => {
    cart = pool.send_usual()
    taker = each(0, 1, 2)
    statuses = tasks.map_index(3, i => {
      if i == taker { return pool.a.take_back_cart(cart).status() }
      pool.sort(cart, [110 + i, 170 + i]).status()
    })

    if statuses[taker] == 204 {
      expect statuses.sorted() == [204, 409, 409] and pool.a.held() == (1_000, 2_000)
    } else {
      expect statuses.sorted() == [200, 200, 409]
      (sheet_count, towel_count) = pool.in_carts()[0]
      expect towel_count == sheet_count + 60
      expect pool.a.held() == (1_000 - sheet_count, 2_000 - towel_count)
    }

    expect in_pool() == (2_000, 3_000)
  })
}
