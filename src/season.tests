// Plays out a season in which the test knows where every piece really is, and the server only hears
// what a scale and a clipboard would tell it.
import keys
import random
import server/scenarios
import ./scene { Hotel, admin, buy, open_pool, pieces_of, stocked_hotel, towels, with_server }

with scenarios, Keys, keys.KeyChecks = scene.fake_keys()

data Truth {
  hotel: Hotel,
  lost_a_day: Int,
  hoarded_a_day: Int,
  sheets: Int,
  towels: Int,
  used: Int = 0,
  lost: Int = 0,
}

fn open_hotel(name: Str, lost_a_day: Int, hoarded_a_day: Int) -> Truth {
  hotel = stocked_hotel(name)
  expect hotel.count(200, 400).status() == 201
  Truth { hotel, lost_a_day, hoarded_a_day, sheets: 200, towels: 400 }
}

// Guests use more or fewer towels than usual, and the cart is up to 4% wetter or drier than usual.
fn Truth.play_day(edit self, edit rng: random.Rng) {
  rooms = 20 + rng.below(40)
  sent = rooms * 2 - 10 + rng.below(21)
  grams = (rooms * 1_000 + sent * 500) * (96 + rng.below(9)) / 100
  cart = "\{\"damp_grams\":{grams},\"occupied_rooms\":{rooms}}"
  expect @hotel.housekeeper.post("/hotels/{@hotel.id}/dirty-carts", cart).status() == 201
  expect @hotel.receive(rooms, sent + @lost_a_day + @hoarded_a_day).status() == 201

  @used += sent
  @lost += @lost_a_day
  @towels += @hoarded_a_day
}

fn play_season(seed: u64) {
  laundry = open_pool()
  var rng = random.new(seed)
  var hotels = [
    open_hotel("Careful", 0, 0),
    open_hotel("Hoarder", 0, 10),
    open_hotel("Loser", 20, 0),
  ]
  for _ in 0..3 {
    for edit truth in hotels {
      for _ in 0..7 { truth.play_day(edit rng) }
      expect truth.hotel.count(truth.sheets, truth.towels).status() == 201
      expect truth.hotel.held() == (truth.sheets, truth.towels)
    }
  }

  report = admin().get("/reports/hotels")
  expect [0, 1, 2].map(i => report.json_at("hotels.{i}.concerns"))
    == ["[]", `["hoarding"]`, `["losing"]`]

  // Those who lost nothing had their use found exactly, and pay for no loss.
  _ = buy(towels, 1_000, "3333.33")
  bill = admin().post("/settlements", "")
  for i in 0..2 {
    expect bill.int_at("charges.{i}.used") == hotels[i].used
    expect bill.json_at("hotels.{i}.loss") == "0.00"
  }

  // The third pays for over half of what it lost, and for nothing that it didn't.
  charged_for = bill.int_at("charges.2.lost_pieces")
  expect hotels[2].lost / 2 < charged_for <= hotels[2].lost
  expect scene.number("select (sum(wear + loss) * 100)::int from charge") == 333_333

  // The rest is on the laundry's books, until its own count makes the pool's total true.
  really_in_pool = 2_000 + 3 * 400 + 1_000 - hotels[2].lost
  _ = laundry.post(
    "/laundry/counts",
    pieces_of(towels, really_in_pool - hotels.sum(truth => truth.towels)),
  )
  expect scene.in_pool().1 == really_in_pool
}

test "over a season, only the hotel that loses linen pays for loss" {
  set_time_limit(120s)
  with_server(() => play_season(each(1, 2, 3)))
}
