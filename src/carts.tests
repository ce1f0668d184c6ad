import keys
import tasks
import server/scenarios
import ./scene { Hotel, in_pool, new_hotel, open_pool, stocked_hotel, with_server }

with scenarios, Keys, keys.KeyChecks = scene.fake_keys()

test "carts move linen between a hotel and the laundry, and leave the pool's total alone" {
  with_server(() => {
    _ = open_pool()
    harbor = stocked_hotel("Harbor")
    expect harbor.receive(200, 400).status() == 201

    cart = harbor.send_rooms(30)
    expect cart.int_at("lines.0.pieces") == 30 and cart.int_at("lines.1.pieces") == 60
    expect harbor.held() == (170, 340)
    expect in_pool() == (1_000, 2_000)
  })
}

test "a cart that can't be right is refused" {
  with_server(() => {
    _ = open_pool()
    (harbor, bare) = (stocked_hotel("Harbor"), new_hotel("Bare"))
    expect bare.send_rooms(10).text_at("code") == "no_usage"
    expect bare.receive(1, 1).text_at("code") == "not_stocked"
    expect harbor.receive(1, 2_001).text_at("code") == "more_than_pool"
    expect harbor.send_rooms(0).status() == 400

    twice = `{"lines":[{"item_id":1,"pieces":1},{"item_id":1,"pieces":2}]}`
    for body in [twice, `{"lines":[]}`] {
      expect harbor.housekeeper.post("/hotels/1/clean-carts", body).status() == 400
    }

    expect harbor.held() == (0, 0)
  })
}

test "carts that several hotels send at once are all on the books" {
  with_server(() => {
    _ = open_pool()
    hotels = [stocked_hotel("Harbor"), stocked_hotel("Summit")]
    expect tasks.map_index(6, i => hotels[i % 2].send_rooms(10).status()) == List.filled(6, 201)
    expect hotels.all(hotel => hotel.held() == (-30, -60))
    expect scene.number("select at_laundry from item where id = 1") == 1_060
  })
}

test "a retry doesn't record a cart twice, even if a reply is lost" {
  with_server(() => {
    _ = open_pool()
    harbor = stocked_hotel("Harbor")
    keyed = Hotel { ..harbor, housekeeper: harbor.housekeeper.with_header("idempotency-key", "k") }
    _ = simulate(only: [:lost_reply], () => keyed.receive(5, 10))
    expect keyed.receive(5, 10).status() == 201
    expect harbor.held() == (5, 10)
  })
}

test "a hotel lists its own carts, and can take one back" {
  with_server(() => {
    _ = open_pool()
    (harbor, summit) = (stocked_hotel("Harbor"), stocked_hotel("Summit"))
    (clean, dirty) = (harbor.receive(200, 400).int_at("id"), harbor.send_rooms(30).int_at("id"))

    newest = harbor.housekeeper.get("/hotels/1/carts?limit=1")
    expect newest.text_at("items.0.kind") == "dirty" and newest.int_at("items.0.lines.size") == 2
    next = harbor.housekeeper.get("/hotels/1/carts?after={newest.text_at("next")}")
    expect next.int_at("items.0.lines.1.pieces") == 400

    expect summit.housekeeper.get("/hotels/2/carts").int_at("items.size") == 0
    expect summit.housekeeper.delete("/hotels/2/carts/{dirty}").status() == 404

    expect harbor.housekeeper.delete("/hotels/1/carts/{dirty}").status() == 204
    expect harbor.held() == (200, 400)
    expect harbor.housekeeper.delete("/hotels/1/carts/{clean}").status() == 204
    expect harbor.held() == (0, 0) and in_pool() == (1_000, 2_000)
  })
}
