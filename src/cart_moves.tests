// Taking a cart back undoes all that it has moved, and leaves what the laundry has counted.
import keys
import random
import tasks
import server/scenarios
import ./pool_scene { reported, with_pool }
import ./scene { at_laundry, in_pool, pieces_of, sheets, towels }

with scenarios, Keys, keys.KeyChecks = scene.fake_keys()

test "taking back a cart leaves what the laundry has counted since" {
  with_pool(pool => {
    cart = if each(true, false) { pool.a.receive(100, 200).int_at("id") } else { pool.send_usual() }
    for item in [sheets, towels] { pool.count_laundry(item, 1_000) }
    expect pool.a.take_back_cart(cart).status() == 204 and reported("held") == (1_000, 2_000)
    expect in_pool() == (2_000, 3_000) and at_laundry() == (1_000, 1_000)
  })
}

test "a cart that's entered during the laundry's count is wholly before it or after it" {
  with_pool(pool => {
    first = each(0, 1)
    replies = tasks.map_index(2, i => {
      if i == first {
        pool.a.receive_only(towels, 200)
      } else {
        pool.laundry.post("/laundry/counts", pieces_of(towels, 900))
      }
    })

    expect pool.a.take_back_cart(replies[first].int_at("id")).status() == 204
    expect in_pool() == (2_000, 2_900) and at_laundry() == (1_000, 900)
  })
}

test "the laundry keeps what it counted when a count and then the cart it revised are taken back" {
  with_pool(pool => {
    cart = pool.send_usual()
    expect pool.finds(890, 1_800) == ((10, 0), (0, 0))
    pool.count_laundry(sheets, 1_110)
    pool.count_laundry(towels, 1_200)

    expect pool.a.take_back_count(2).status() == 204 and at_laundry() == (1_100, 1_200)
    expect pool.a.take_back_cart(cart).status() == 204
    expect pool.a.held() == (1_000, 2_000) and at_laundry() == (1_110, 1_200)
    expect in_pool() == (2_110, 3_200)
  })
}

test "each of the carts that a count revised undoes only its own part of the count's moves" {
  with_pool(pool => {
    (first, second) = (pool.send_usual(), pool.send_usual())
    expect pool.finds(780, 1_600) == ((20, 0), (0, 0))
    expect pool.in_carts() == [(110, 200), (110, 200)]
    pool.count_laundry(sheets, 1_220)

    expect pool.a.take_back_count(2).status() == 204 and at_laundry() == (1_200, 1_400)
    expect pool.a.take_back_cart(first).status() == 204
    expect pool.a.held() == (900, 1_800) and at_laundry() == (1_210, 1_200)
    expect pool.a.take_back_cart(second).status() == 204
    expect pool.a.held() == (1_000, 2_000) and at_laundry() == (1_220, 1_000)
  })
}

test "whatever has revised a cart, taking it back leaves the laundry with what it last counted" (
  seed: u64,
) {
  set_time_limit(120s)
  with_pool(pool => {
    var rng = random.new(seed), counted = [1_000, 1_000]
    for _ in 0..3 {
      cart = pool.send_usual()
      var counts = List<Int>()
      for _ in 0..12 {
        amount = rng.below(20)

        // While a count has closed the cart, sorts and corrections are refused.
        match rng.below(10) {
          0..=2 => {
            item = rng.below(2)
            counted[item] = 1_000 + 10 * amount
            pool.count_laundry(item + 1, counted[item])
          }
          3 | 4 => counts.push(pool.a.count(890 + amount, 1_790 + rng.below(20)).int_at("id"))
          5 | 6 => if counts.pop() is some(id) { expect pool.a.take_back_count(id).status() == 204 }
          7 => expect pool.sort(cart, [90 + amount, 200]).status() is 200 | 409
          8 => expect pool.take_back_sort(cart).status() is 204 | 409
          else =>
            expect pool.a.correct_cart(cart, 170_000 + 1_000 * amount, 100).status() is 200 | 409
        }
      }

      for id in counts.reversed() { expect pool.a.take_back_count(id).status() == 204 }
      expect pool.take_back_sort(cart).status() is 204 | 409
      expect pool.a.take_back_cart(cart).status() == 204
      expect pool.a.held() == (1_000, 2_000) and at_laundry() == (counted[0], counted[1])
    }
  })
}
