// Taking a cart back undoes all that it has moved, and leaves what the laundry has counted.
import keys
import server/scenarios
import ./scene { admin, in_pool, pieces_of, sheets, towels }
import ./sort_scene { Pool, at_laundry, with_pool }

with scenarios, Keys, keys.KeyChecks = scene.fake_keys()

fn Pool.count_laundry(self, item: Int, pieces: Int) {
  expect @laundry.post("/laundry/counts", pieces_of(item, pieces)).status() == 201
}

test "the laundry keeps what it counted when a count and then the cart it revised are taken back" {
  with_pool(pool => {
    cart = pool.send_usual()
    expect pool.finds(890, 1_800) == ((10, 0), (0, 0))
    pool.count_laundry(sheets, 1_110)
    pool.count_laundry(towels, 1_200)

    expect admin().delete("/hotels/1/counts/2").status() == 204 and at_laundry() == (1_100, 1_200)
    expect pool.a.take_back_cart(cart).status() == 204
    expect pool.a.held() == (1_000, 2_000) and at_laundry() == (1_110, 1_200)
    expect in_pool() == (2_110, 3_200)
  })
}
