import keys
import tasks
import server/scenarios
import ./pool_scene { reported, with_pool }
import ./scene {
  Hotel, admin, at_laundry, conflict_of, expect_refusal, in_pool, let_days_pass, new_hotel,
  open_pool, pair, stocked_hotel, towels, with_server,
}

with scenarios, Keys, keys.KeyChecks = scene.fake_keys()

test "carts move linen between a hotel and the laundry, and leave the pool's total alone" {
  with_server(() => {
    _ = open_pool()
    harbor = stocked_hotel("Harbor")
    expect harbor.receive(200, 400).status() == 201

    cart = harbor.send_rooms(30)
    expect cart.int_at("lines.0.pieces") == 30 and cart.int_at("lines.1.pieces") == 60
    expect harbor.held() == (170, 340)
    expect in_pool() == (1_000, 2_000)
  })
}

test "a cart that can't be right is refused" {
  with_server(() => {
    _ = open_pool()
    (harbor, bare) = (stocked_hotel("Harbor"), new_hotel("Bare"))
    expect bare.send_rooms(10).text_at("code") == "no_usage"
    expect bare.receive(1, 1).text_at("code") == "not_stocked"
    expect harbor.receive(1, 2_001).text_at("code") == "more_than_pool"
    expect harbor.send_rooms(0).status() == 400

    twice = `{"lines":[{"item_id":1,"pieces":1},{"item_id":1,"pieces":2}]}`
    for body in [twice, `{"lines":[]}`] {
      expect harbor.housekeeper.post("/hotels/1/clean-carts", body).status() == 400
    }

    expect harbor.held() == (0, 0)
  })
}

test "carts that several hotels send at once are all on the books" {
  with_server(() => {
    _ = open_pool()
    hotels = [stocked_hotel("Harbor"), stocked_hotel("Summit")]
    expect tasks.map_index(6, i => hotels[i % 2].send_rooms(10).status()) == List.filled(6, 201)
    expect hotels.all(hotel => hotel.held() == (-30, -60))
    expect scene.number("select at_laundry from item where id = 1") == 1_060
  })
}

test "a retry doesn't record a cart twice, even if a reply is lost" {
  with_server(() => {
    _ = open_pool()
    harbor = stocked_hotel("Harbor")
    keyed = Hotel { ..harbor, housekeeper: harbor.housekeeper.with_header("idempotency-key", "k") }
    _ = simulate(only: [:lost_reply], () => keyed.receive(5, 10))
    expect keyed.receive(5, 10).status() == 201
    expect harbor.held() == (5, 10)
  })
}

test "a hotel lists its own carts, and can take one back" {
  with_server(() => {
    _ = open_pool()
    (harbor, summit) = (stocked_hotel("Harbor"), stocked_hotel("Summit"))
    (clean, dirty) = (harbor.receive(200, 400).int_at("id"), harbor.send_rooms(30).int_at("id"))

    newest = harbor.housekeeper.get("/hotels/1/carts?limit=1")
    expect newest.text_at("items.0.kind") == "dirty" and newest.int_at("items.0.lines.size") == 2
    next = harbor.housekeeper.get("/hotels/1/carts?after={newest.text_at("next")}")
    expect next.int_at("items.0.lines.1.pieces") == 400

    expect summit.housekeeper.get("/hotels/2/carts").int_at("items.size") == 0
    expect summit.housekeeper.delete("/hotels/2/carts/{dirty}").status() == 404

    expect harbor.housekeeper.delete("/hotels/1/carts/{dirty}").status() == 204
    expect harbor.held() == (200, 400)
    expect harbor.housekeeper.delete("/hotels/1/carts/{clean}").status() == 204
    expect harbor.held() == (0, 0) and in_pool() == (1_000, 2_000)
  })
}

// ## Taking a cart back
//
// src/cart_moves.tests has what that does to the laundry's books.

test "a housekeeper can't hide a loss by deleting a delivery that someone else entered" {
  with_pool(pool => {
    // With no dirty cart, its next count would be a recount of its first.
    a = pool.a
    expect pool.sort(a.send_cart(500, 0).int_at("id"), [0, 1]).status() == 200
    expect a.receive_only(towels, 1).status() == 201

    delivery = a.for_controller().receive_only(towels, 200).int_at("id")
    expect a.take_back_cart(delivery).status() == 403 and reported("held") == (1_000, 2_200)
    expect pool.finds(1_000, 2_000) == ((0, 0), (0, 200))
  })
}

test "a housekeeper takes back her own deliveries, a controller any, and each stays listed" {
  with_pool(pool => {
    a = pool.a
    (first, own) = (a.for_controller().receive_only(towels, 200), a.receive_only(towels, 30))
    colleague = Hotel { ..a, housekeeper: scene.new_account("Bo", "housekeeper", a.id) }
    expect colleague.take_back_cart(own.int_at("id")).status() == 403
    expect a.take_back_cart(own.int_at("id")).status() == 204 and reported("held") == (1_000, 2_200)

    carts = pool.own_list()
    expect carts.int_at("items.0.lines.0.pieces") == 30
    expect carts.int_at("items.0.taken_back_by") == own.int_at("recorded_by")
    expect carts.text_at("items.0.taken_back_at") > own.text_at("recorded_at")
    expect carts.json_at("items.1") == first.body and not first.contains("taken_back")

    expect conflict_of(a.take_back_cart(own.int_at("id"))) == "taken_back"
    expect a.for_controller().take_back_cart(first.int_at("id")).status() == 204
    expect reported("held") == (1_000, 2_000)
    expect in_pool() == (2_000, 3_000) and at_laundry() == (1_000, 1_000)

    expect reported("deliveries_taken_back") == (0, 230)
    expect admin().get("/reports/hotels").int_at("hotels.1.items.0.deliveries_taken_back") == 0
  })
}

test "a dirty cart that's taken back counts for nothing, and stays listed" {
  with_pool(pool => {
    cart = pool.a.for_controller().send_cart(180_000, 100).int_at("id")
    expect pool.a.take_back_cart(cart).status() == 204

    // So this is a recount of the hotel's first count.
    expect pool.finds(1_000, 1_990) == ((0, 0), (0, 0))
    expect in_pool() == (2_000, 2_990) and at_laundry() == (1_000, 1_000)
    expect reported("used") == (0, 0) and reported("deliveries_taken_back") == (0, 0)
    expect pool.in_carts() == [(100, 200)]
    expect conflict_of(pool.a.take_back_cart(cart)) == "taken_back"
  })
}

test "a delivery is reported in the period when it was taken back" {
  with_pool(pool => {
    delivery = pool.a.receive_only(towels, 30).int_at("id")
    let_days_pass(100)
    expect pool.a.take_back_cart(delivery).status() == 204
    expect reported("deliveries_taken_back") == (0, 30)

    let_days_pass(91)
    expect reported("deliveries_taken_back") == (0, 0)
    longer = admin().get("/reports/hotels?days=92")
    expect longer.int_at("hotels.0.items.1.deliveries_taken_back") == 30
  })
}

test "a cart that two people take back at once is taken back once" {
  with_pool(pool => {
    delivery = pool.a.receive_only(towels, 30).int_at("id")
    takers = [pool.a, pool.a.for_controller()]
    statuses = tasks.map_index(2, i => takers[i].take_back_cart(delivery).status())
    expect statuses.sorted() == [204, 409] and reported("held") == (1_000, 2_000)
  })
}

test "the database keeps a cart that was taken back, as it is" {
  with_pool(pool => {
    expect pool.a.take_back_cart(pool.a.receive_only(towels, 30).int_at("id")).status() == 204
    expect_refusal("taken_back_cart_is_final", "update cart set taken_back_by = 1")
    expect_refusal("hotel_follows_its_records", "delete from cart_line")

    // This cart is empty, so the sums would still be right without it.
    expect pair(pool.a.send_cart(1, 0), "lines", "pieces") == (0, 0)
    expect_refusal("cart_is_kept", "delete from cart where kind = 'dirty'")
  })
}
