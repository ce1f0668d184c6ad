// Tests of the whole server: who may do what, and what the database itself refuses.
import keys
import server/access_test { Customer }
import server/request_search
import server/scenarios { anonymous }
import ./scene {
  admin, buy, expect_refusal, new_account, open_pool, sort_as, stocked_hotel, towels, with_server,
}

with scenarios, Keys, keys.KeyChecks = scene.fake_keys()

fn with_washed_pool(then: fn()) {
  with_server(() => {
    laundry = open_pool()
    for route in ["washes", "discards"] {
      _ = laundry.post("/laundry/{route}", scene.pieces_of(towels, 2))
    }

    then()
  })
}

// A hotel that has paid for a loss and corrected a cart, and has a count, carts, a sort and a
// purchase that can be taken back.
fn set_up_hotel(name: Str) -> Customer {
  hotel = stocked_hotel(name)
  driver = new_account("{name}'s driver", "laundry")
  for reply in [
    hotel.receive(200, 400),
    hotel.send_rooms(25),
    hotel.count(175, 325),
    buy(towels, 100, "400"),
    admin().post("/settlements", ""),
    hotel.count(175, 325),
    hotel.receive(2, 4),
    hotel.send_rooms(2),
    buy(towels, 3, "10"),
  ] {
    expect reply.status() == 201
  }

  mistaken = hotel.send_rooms(1).int_at("id")
  expect hotel.correct_cart(mistaken, 4_000, 2).status() == 200
  expect hotel.take_back_cart(mistaken).status() == 204

  cart = hotel.send_rooms(1).int_at("id")
  expect hotel.correct_cart(cart, 6_000, 3).status() == 200
  expect sort_as(admin(), cart, [2, 7]).status() == 200
  expect admin().delete("/laundry/carts/{cart}/sort").status() == 204
  expect sort_as(driver, cart, [3, 5]).status() == 200

  Customer {
    people: [hotel.housekeeper],
    staff: [admin(), new_account("{name}'s controller", "controller")],
    staff_only: [
      "/accounts/*",
      "/laundry/*",
      "/purchases/*",
      "/reports/*",
      "/settlements/*",
      "POST PUT /items/*",
      "GET POST /hotels",
      "PUT /hotels/:hotel",
      "PUT /hotels/:hotel/items/:item",
      "DELETE /hotels/:hotel/counts/:id",
    ],
  }
}

// This finds each route by itself, including any that's added later.
test "each route keeps hotels apart" {
  set_time_limit(5m)
  access_test.run(with_washed_pool, set_up_hotel, [:shared("GET /items")])
}

test "the laundry's staff reach only the laundry's routes and the list of items" {
  with_washed_pool(() => {
    _ = set_up_hotel("Harbor")
    laundry = new_account("lou", "laundry")
    for path in [
      "/accounts", "/hotels", "/purchases", "/settlements", "/settlements/1", "/reports/buying",
      "/reports/charges", "/reports/hotels",
    ] {
      expect laundry.get(path).status() == 403 and anonymous().get(path).status() == 401
    }

    for part in ["items", "carts", "counts"] {
      expect laundry.get("/hotels/1/{part}").status() == 404
    }

    expect laundry.post("/settlements", "").status() == 403
    expect laundry.delete("/purchases/2").status() == 403
  })
}

test "no request panics, or breaks one of the database's rules" (seed: request_search.Seed) {
  set_time_limit(5m)
  request_search.run(with_washed_pool, seed, set_up_hotel)
}

test "the database refuses books that don't add up, whoever writes them" {
  with_washed_pool(() => {
    _ = set_up_hotel("Harbor")
    expect_refusal("every_piece_has_a_place", "update holding set held = held + 1")
    expect_refusal("only_counts_confirm_loss", "update holding set missing = missing + 1")
    expect_refusal("lost_pieces_are_charged_once", "update holding set charged_for = 0")
    expect_refusal("charges_add_up", "update settled_item set cost = cost + 0.01")
    expect_refusal("charge_is_final", "update charge set used = used + 1")
    expect_refusal("purchase_is_settled_once", "update purchase set recorded_at = now()")

    // This charge is in order, except that no count has confirmed its loss.
    expect_refusal(
      "only_confirmed_loss_is_charged",
      """
        with s as (insert into settlement (id, recorded_by) values (9, 1)),
          i as (insert into settled_item values (9, 2, 3, 10)),
          c as (insert into charge values (9, 2, 1, 0, 3, 0, 10)),
          p as (update purchase set settlement_id = 9 where id = 2)
        update holding set charged_for = charged_for + 3 where item_id = 2
        """,
    )
  })
}

test "the database refuses a change to the pool's total that no record explains" {
  with_washed_pool(() => {
    _ = set_up_hotel("Harbor")
    rule = "pool_follows_its_records"
    expect_refusal(rule, "update item set in_pool = in_pool + 1, at_laundry = at_laundry + 1")
    expect_refusal(rule, "delete from purchase where settlement_id is null")
    expect_refusal(rule, "delete from laundry_record where kind = 'discard'")
    expect_refusal(rule, "delete from laundry_record where kind = 'count'")
    expect_refusal(
      "laundry_count_is_final",
      "update laundry_record set pieces = pieces + 1, on_books = on_books + 1 where kind = 'count'",
    )
    expect_refusal(
      "laundry_record_keeps_its_place",
      "update laundry_record set recorded_at = now() - interval '1 day' where kind = 'wash'",
    )

    // This count leaves the laundry's books at some other number than it found.
    expect_refusal(
      "laundry_count_sets_its_books",
      """
        insert into laundry_record (kind, item_id, pieces, on_books, recorded_by)
        values ('count', 1, 7, 7, 1)
        """,
    )
  })
}
