import keys
import tasks
import server/scenarios
import ./pool_scene { Pool, with_pool }
import ./scene {
  Hotel, admin, conflict_of, expect_refusal, in_pool, mats, open_pool, sort_as, stocked_hotel,
  with_server,
}

with scenarios, Keys, keys.KeyChecks = scene.fake_keys()

// It got 200 sheets and 400 towels, and has sent half of them back in two carts, of 200 kg in all.
fn busy_hotel() -> Hotel {
  _ = open_pool()
  hotel = stocked_hotel("Harbor")
  _ = hotel.count(0, 0)
  for reply in [hotel.receive(200, 400), hotel.send_rooms(25), hotel.send_rooms(75)] {
    expect reply.status() == 201
  }

  hotel
}

fn Hotel.get_ten_mats(self) {
  @add_mats()
  expect admin().post("/laundry/counts", scene.pieces_of(mats, 10)).status() == 201
  expect @receive_only(mats, 10).status() == 201
}

// What its two newest carts are thought to hold, of the item at that position.
fn Hotel.in_last_carts(self, position: Int) -> (Int, Int) {
  reply = @housekeeper.get("/hotels/{@id}/carts")
  (reply.int_at("items.1.lines.{position}.pieces"), reply.int_at("items.0.lines.{position}.pieces"))
}

test "a count revises the carts' estimates, and that leaves the pool's total alone" {
  with_server(() => {
    harbor = busy_hotel()
    count = harbor.count(104, 180)
    expect count.int_at("lines.0.correction") == -4 and count.int_at("lines.1.correction") == 20
    expect harbor.in_last_carts(0) == (24, 72) and harbor.in_last_carts(1) == (55, 165)
    expect harbor.held() == (104, 180)
    expect in_pool() == (1_000, 2_000)
  })
}

test "a count confirms the loss of what the carts can't have held" {
  with_server(() => {
    harbor = busy_hotel()
    expect harbor.count(100, 150).int_at("lines.1.missing") == 30
    expect harbor.held() == (100, 150) and in_pool() == (1_000, 1_970)

    // Those carts are full, so they can't explain a second shortfall. Nor can they be taken back.
    expect harbor.count(100, 145).int_at("lines.1.missing") == 5
    expect harbor.housekeeper.delete("/hotels/1/carts/2").text_at("code") == "counted"

    expect harbor.count(100, 180).int_at("lines.1.missing") == -35
    expect in_pool() == (1_000, 2_000)
  })
}

test "a hotel's first count brings its own linen into the pool" {
  with_server(() => {
    _ = open_pool()
    harbor = stocked_hotel("Harbor")
    body = `{"lines":[{"item_id":2,"in_closets":0,"in_use":0},{"item_id":1,"in_closets":70,"in_use":30}]}`
    expect harbor.housekeeper.post("/hotels/1/counts", body).int_at("lines.0.brought_in") == 100
    expect in_pool() == (1_100, 2_000)

    // That earns it no credit.
    expect sort_as(admin(), harbor.send_cart(1_000, 1).int_at("id"), [1]).status() == 200
    expect harbor.count(89, 0).int_at("lines.0.missing") == 10
  })
}

test "a first count corrects the carts too, so a hotel that lost nothing pays for no loss" {
  with_server(() => {
    _ = open_pool()
    harbor = stocked_hotel("Harbor")
    _ = harbor.receive(200, 400)

    // This cart of 100 kg is taken for 50 sheets and 100 towels, but it's 200 towels.
    _ = harbor.send_rooms(50)
    expect harbor.count(200, 200).status() == 201

    _ = scene.buy(scene.towels, 100, "400")
    expect admin().get("/reports/charges").json_at("hotels.0.loss") == "0.00"
    expect in_pool() == (1_000, 2_100)
  })
}

test "a count has to cover every item, even one that's newer than the carts" {
  with_server(() => {
    harbor = busy_hotel()
    harbor.get_ten_mats()
    expect harbor.count(100, 200).text_at("code") == "incomplete_count"

    count = harbor.count_items([100, 200, 6])
    expect count.int_at("lines.2.correction") == 4
    expect harbor.housekeeper.get("/hotels/1/carts").int_at("items.1.lines.2.pieces") == 3
  })
}

test "a count that lacks a line, repeats one or has one too many is refused, and saves nothing" {
  with_pool(pool => {
    Pool { a, b, .. } = pool
    for (hotel, items) in [(a, ""), (a, "1 1"), (a, "1 2 2"), (b, "1 2")] {
      lines = items.words().map(item => "\{\"item_id\":{item},\"in_closets\":7,\"in_use\":0}")
      body = "\{\"lines\":[{lines.join(",")}]}"
      expect conflict_of(hotel.housekeeper.post("/hotels/{hotel.id}/counts", body))
        == "incomplete_count"
    }

    expect scene.number("select count(*) from hotel_count") == 1
    expect a.held() == (1_000, 2_000) and in_pool() == (2_000, 3_000)
  })
}

test "a rare item's correction isn't all put in the one cart that was thought to have some" {
  with_server(() => {
    _ = open_pool()
    harbor = stocked_hotel("Harbor")
    _ = admin().post("/items", `{"name":"Robe","dry_grams":800,"rated_washes":90,"laundry_par":0}`)
    _ = admin().put("/hotels/1/items/3", `{"per_room":0.01,"damp_percent":25,"par":50}`)
    _ = harbor.count_items([1_000, 2_000, 50])

    // Only the last cart is large enough for its estimate to round up to a robe.
    for _ in 0..9 { _ = harbor.send_rooms(49) }
    expect harbor.send_rooms(51).int_at("lines.2.pieces") == 1

    (sheets, towels) = harbor.held()
    expect harbor.count_items([sheets, towels, 9]).int_at("lines.2.correction") == 40
    expect harbor.in_last_carts(2) == (4, 5)
  })
}

test "a controller takes back the latest count, with all that it did" {
  with_server(() => {
    harbor = busy_hotel()
    carts = harbor.housekeeper.get("/hotels/1/carts").body
    typo = harbor.count(100, 20).int_at("id")
    expect harbor.housekeeper.get("/hotels/1/counts").int_at("items.0.lines.1.missing") == 160

    expect harbor.housekeeper.delete("/hotels/1/counts/{typo}").status() == 403
    expect admin().delete("/hotels/1/counts/1").text_at("code") == "not_latest"
    expect admin().delete("/hotels/1/counts/{typo}").status() == 204

    expect harbor.housekeeper.get("/hotels/1/carts").body == carts
    expect harbor.held() == (100, 200) and in_pool() == (1_000, 2_000)
    expect scene.number("select at_laundry from item where id = 2") == 1_800
    expect harbor.count(100, 150).int_at("lines.1.missing") == 30
  })
}

test "taking back a recount leaves every cart as it was, even if it added a line for a new item" {
  with_server(() => {
    harbor = busy_hotel()
    _ = harbor.count(97, 207)
    harbor.get_ten_mats()

    var earlier = List<(Int, Text)>()
    for counted in [[104, 190, 9], [93, 215, 6]] {
      carts = harbor.housekeeper.get("/hotels/1/carts").body
      recount = harbor.count_items(counted)
      expect [0, 1, 2].all(i => recount.int_at("lines.{i}.correction") != 0)
      earlier.push((recount.int_at("id"), carts))
    }

    for (id, carts) in earlier.reversed() {
      expect admin().delete("/hotels/1/counts/{id}").status() == 204
      expect harbor.housekeeper.get("/hotels/1/carts").body == carts
    }
  })
}

test "two housekeepers who send the same count at once confirm its loss only once" {
  with_server(() => {
    harbor = busy_hotel()
    missing = tasks.map_index(2, _ => harbor.count(100, 150).int_at("lines.1.missing"))
    expect missing.sorted() == [0, 30] and in_pool() == (1_000, 1_970)
  })
}

test "the database refuses a hotel's books that its carts and counts don't explain" {
  with_server(() => {
    harbor = busy_hotel()
    expect harbor.count(100, 150).status() == 201 and harbor.send_rooms(1).int_at("id") == 4

    rule = "hotel_follows_its_records"
    expect_refusal(
      rule,
      "with i as (update item set at_laundry = at_laundry - 1) update holding set held = held + 1",
    )
    expect_refusal(
      rule,
      "update cart_line set pieces = pieces + 1, first_pieces = first_pieces + 1",
    )
    expect_refusal(rule, "update cart set taken_back_by = 1, taken_back_at = now() where id = 4")
    expect_refusal(rule, "delete from cart_line where cart_id = 1")
    expect_refusal("cart_keeps_its_kind", "update cart set kind = 'clean', damp_grams = null")
    expect_refusal("count_is_final", "update count_line set in_use = in_closets, in_closets = 0")

    // The books follow this revision, but no count made it.
    expect_refusal(
      "only_counts_revise_carts",
      """
        with c as (update cart_line set pieces = pieces + 1 where cart_id = 4),
          i as (update item set at_laundry = at_laundry + 1)
        update holding set held = held - 1
        """,
    )
  })
}

test "the database refuses a count that leaves other books, or revises carts in a way that can't be undone" {
  with_server(() => {
    harbor = busy_hotel()
    expect harbor.count(100, 200).status() == 201
    expect_refusal(
      "count_sets_the_books",
      """
        with c as (insert into hotel_count (id, hotel_id, recorded_by) values (9, 1, 1))
        insert into count_line values (1, 9, 1, 7, 7, 0, 0, 0, 0, 0)
        """,
    )

    expect_refusal(
      "count_can_be_undone_and_spares_sorts_2",
      """
        with c as (insert into hotel_count (id, hotel_id, recorded_by) values (9, 1, 1)),
          l as (insert into count_line values (1, 9, 1, 100, 99, 0, 1, 0, 0, 0)),
          r as (update cart_line set pieces = pieces + 1 where cart_id = 2 and item_id = 1),
          i as (update item set at_laundry = at_laundry + 1 where id = 1)
        update holding set held = 99 where item_id = 1
        """,
    )
  })
}

test "carts that arrive or are taken back during a count are wholly before it or after it" {
  with_server(() => {
    harbor = busy_hotel()
    statuses = tasks.map_index(3, i => match i {
      0 => harbor.count(100, 150).status()
      1 => harbor.send_rooms(10).status()
      else => harbor.housekeeper.delete("/hotels/1/carts/2").status()
    })

    is_counted = scene.number("select count(count_id) from cart where id = 2") == 1
    expect statuses == [201, 201, if is_counted { 409 } else { 204 }]
    rooms_since = scene.number("""
      select coalesce(sum(occupied_rooms), 0)::int from cart
      where count_id is null and taken_back_at is null
      """)
    expect harbor.held() == (100 - rooms_since, 150 - 2 * rooms_since)
  })
}
