import keys
import server/scenarios { Reply, day, kill, start, wait }
import ./scene { Hotel, admin, buy, open_pool, sheets, stocked_hotel, towels, with_server }

with scenarios, Keys, keys.KeyChecks = scene.fake_keys()

// Each got 200 sheets and 400 towels. Harbor has sent back 75 rooms' worth, and Summit 25.
fn two_hotels() -> (Hotel, Hotel) {
  _ = open_pool()
  (harbor, summit) = (stocked_hotel("Harbor"), stocked_hotel("Summit"))
  for (hotel, rooms) in [(harbor, 75), (summit, 25)] {
    expect hotel.receive(200, 400).status() == 201 and hotel.send_rooms(rooms).status() == 201
  }

  (harbor, summit)
}

// What each hotel pays, as "wear + loss".
fn bills(reply: Reply) -> List<Text> {
  List.filled_by(reply.int_at("hotels.size"), i => {
    "{reply.json_at("hotels.{i}.wear")} + {reply.json_at("hotels.{i}.loss")}"
  })
}

fn draft() -> Reply { admin().get("/reports/charges") }

test "all is wear, and divided by use, until a count confirms a loss" {
  with_server(() => {
    (_, summit) = two_hotels()
    _ = buy(towels, 100, "400")
    _ = buy(sheets, 10, "100.01")
    expect bills(draft()) == ["375.01 + 0.00", "125.00 + 0.00"]

    // Of 25 towels that are short, its carts could have held 5. That's use, and 20 are lost.
    _ = summit.count(175, 325)
    expect bills(draft()) == ["309.16 + 0.00", "110.85 + 80.00"]
    expect draft().json_at("cost") == "500.01" and draft().json_at("hotels.1.total") == "190.85"
  })
}

test "use counts for a year, and a purchase waits until somebody has used its item" {
  with_server(() => {
    (_, summit) = two_hotels()
    _ = buy(towels, 100, "400")
    kill()
    wait(day * 364)
    start([])
    expect bills(draft()) == ["300.00 + 0.00", "100.00 + 0.00"]

    kill()
    wait(day * 2)
    start([])
    expect draft().json_at("cost") == "0.00" and bills(draft()).is_empty()

    _ = summit.send_rooms(1)
    expect bills(draft()) == ["0.00 + 0.00", "400.00 + 0.00"]
  })
}
