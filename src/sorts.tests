import keys
import server/scenarios { Reply }
import ./scene { Hotel, admin }
import ./sort_scene { Pool, with_pool }

with scenarios, Keys, keys.KeyChecks = scene.fake_keys()

fn Hotel.take_back_cart(self, id: Int) -> Reply { @housekeeper.delete("/hotels/{@id}/carts/{id}") }

fn Pool.listed(self, query: Str = "") -> List<Int> {
  reply = @laundry.get("/laundry/carts{query}")
  List.filled_by(reply.int_at("items.size"), i => reply.int_at("items.{i}.id"))
}

// ## The laundry's list

test "the laundry is shown a cart's hotel, weight and time, and nothing else" {
  with_pool(pool => {
    cart = pool.a.send_cart(180_000, 100)
    expect pool.laundry.get("/laundry/carts").json_at("items.0")
      == `{"id":1,"hotel_id":1,"hotel_name":"A","damp_grams":180000,"recorded_at":`
        + "{cart.json_at("recorded_at")}}"
    expect admin().get("/laundry/carts").body == pool.laundry.get("/laundry/carts").body
    expect pool.a.housekeeper.get("/laundry/carts").status() == 403
  })
}

test "the laundry's list has the open dirty carts, newest first, by page and by hotel" {
  with_pool(pool => {
    Pool { a, b, .. } = pool
    _ = pool.send_usual()
    expect a.count(900, 1_800).status() == 201 and a.receive(1, 1).status() == 201
    expect a.take_back_cart(pool.send_usual()).status() == 204
    (first, second, third) = (pool.send_usual(), b.send_rooms(1).int_at("id"), pool.send_usual())

    expect pool.listed() == [third, second, first]
    expect pool.listed("?hotel_id={b.id}") == [second] and pool.listed("?hotel_id=9").is_empty()

    query = "?hotel_id={a.id}&limit=1"
    next = pool.laundry.get("/laundry/carts{query}").text_at("next")
    expect pool.listed(query) == [third] and pool.listed("{query}&after={next}") == [first]
  })
}
