import keys
import server/scenarios
import ./scene { admin, let_days_pass, new_hotel, open_pool, stocked_hotel, with_server }

with scenarios, Keys, keys.KeyChecks = scene.fake_keys()

fn concerns_of_hotels() -> List<Text> {
  reply = admin().get("/reports/hotels")
  List.filled_by(reply.int_at("hotels.size"), i => reply.json_at("hotels.{i}.concerns"))
}

test "a count tells a hotel that hoards from one that loses" {
  with_server(() => {
    _ = open_pool()
    (harbor, summit, _) = (stocked_hotel("Harbor"), stocked_hotel("Summit"), new_hotel("Bare"))
    for hotel in [harbor, summit] {
      _ = hotel.count(0, 0)
      _ = hotel.receive(300, 800)
      _ = hotel.send_rooms(100)
    }

    expect concerns_of_hotels() == [`["needs_count"]`, `["needs_count"]`, "[]"]

    _ = harbor.count(200, 600)
    _ = summit.count(200, 400)
    expect concerns_of_hotels() == [`["hoarding"]`, `["losing"]`, "[]"]
    expect admin().get("/reports/hotels").json_at("hotels.1.items.1")
      == `{"item_id":2,"concerns":["losing"],"par":400,"held":400,"last_counted":400,"lost":180,`
        + `"used":220,"sorted":0,"carts_corrected_by":20,"unpaid_loss":180,`
        + `"deliveries_taken_back":0}`

    // An old loss stops being a concern, but it's still owed.
    let_days_pass(91)
    expect concerns_of_hotels() == [`["hoarding"]`, "[]", "[]"]
    expect admin().get("/reports/hotels").int_at("hotels.1.items.1.unpaid_loss") == 180
    expect admin().get("/reports/hotels?days=92").int_at("hotels.1.items.1.lost") == 180
  })
}
