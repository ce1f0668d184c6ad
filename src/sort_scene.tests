// Helpers for the tests of sorts and samples.
import server/scenarios { TestClient }
import ./scene { Hotel, in_pool, new_hotel, pieces_of, sheets, towels, with_server }

pub data Pool { laundry: TestClient, a: Hotel, b: Hotel }

// A has counted 1,000 sheets and 2,000 towels, and the laundry 1,000 of each. B stocks only towels,
// and has none. A damp sheet weighs 800 g, and a damp towel 500 g.
pub fn with_pool(then: fn(Pool)) {
  with_server(() => {
    scene.add_items()
    (a, b, laundry) = (new_hotel("A"), new_hotel("B"), scene.new_account("lee", "laundry"))
    a.set_use(sheets, per_room: 1, damp_percent: 0)
    for hotel in [a, b] { hotel.set_use(towels, per_room: 2, damp_percent: 25) }
    expect a.count(1_000, 2_000).status() == 201
    for item in [sheets, towels] {
      expect laundry.post("/laundry/counts", pieces_of(item, 1_000)).status() == 201
    }

    expect in_pool() == (2_000, 3_000)
    then(Pool { laundry, a, b })
  })
}

// Returns the id of a cart of A's that its settings estimate at 100 sheets and 200 towels.
pub fn Pool.send_usual(self) -> Int { @a.send_cart(180_000, 100).int_at("id") }
