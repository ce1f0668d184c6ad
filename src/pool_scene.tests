// A pool that's ready to use, with a laundry and two hotels. It's the scene of most tests of carts,
// counts and corrections. src/scene.tests has the steps that suit any pool.
import server/scenarios { Reply, TestClient }
import ./scene {
  Hotel, admin, in_pool, new_hotel, pair, pieces_of, sheets, sort_as, towels, with_server,
}

pub data Pool { laundry: TestClient, a: Hotel, b: Hotel }

// A has counted 1,000 sheets and 2,000 towels, and the laundry 1,000 of each. B stocks only towels,
// and has none. A damp sheet weighs 800 g, and a damp towel 500 g.
pub fn with_pool(then: fn(Pool)) {
  with_server(() => {
    scene.add_items()
    (a, b, laundry) = (new_hotel("A"), new_hotel("B"), scene.new_account("lee", "laundry"))
    a.set_use(sheets, per_room: 1, damp_percent: 0)
    for hotel in [a, b] { hotel.set_use(towels, per_room: 2, damp_percent: 25) }
    expect a.count(1_000, 2_000).status() == 201

    pool = Pool { laundry, a, b }
    for item in [sheets, towels] { pool.count_laundry(item, 1_000) }
    expect in_pool() == (2_000, 3_000)
    then(pool)
  })
}

pub fn Pool.count_laundry(self, item: Int, pieces: Int) {
  expect @laundry.post("/laundry/counts", pieces_of(item, pieces)).status() == 201
}

// Returns the id of a cart of A's that its settings estimate at 100 sheets and 200 towels.
pub fn Pool.send_usual(self) -> Int { @a.send_cart(180_000, 100).int_at("id") }

pub fn Pool.sort(self, cart: Int, pieces: [Int]) -> Reply { sort_as(@laundry, cart, pieces) }

pub fn Pool.take_back_sort(self, cart: Int) -> Reply {
  @laundry.delete("/laundry/carts/{cart}/sort")
}

// A field of A's items in the report on hotels.
pub fn reported(field: Str) -> (Int, Int) {
  pair(admin().get("/reports/hotels"), "hotels.0.items", field)
}

// Counts A, and returns the corrections and then the pieces that are missing.
pub fn Pool.finds(self, sheet_count: Int, towel_count: Int) -> ((Int, Int), (Int, Int)) {
  count = @a.count(sheet_count, towel_count)
  (pair(count, "lines", "correction"), pair(count, "lines", "missing"))
}

pub fn Pool.own_list(self) -> Reply { @a.housekeeper.get("/hotels/{@a.id}/carts") }

// What each of A's carts holds, oldest first.
pub fn Pool.in_carts(self) -> List<(Int, Int)> {
  own = @own_list()
  List.filled_by(own.int_at("items.size"), i => pair(own, "items.{i}.lines", "pieces")).reversed()
}
