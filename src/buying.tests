import keys
import server/scenarios
import ./scene {
  admin, buy, let_days_pass, open_pool, pieces_of, sheets, stocked_hotel, towels, with_server,
}

with scenarios, Keys, keys.KeyChecks = scene.fake_keys()

fn of_sheets(field: Str, days: Int = 30) -> Int {
  admin().get("/reports/buying?days={days}").int_at("items.0.{field}")
}

test "the report says what to buy to stay at par, and what that would cost" {
  with_server(() => {
    clerk = open_pool()
    for name in ["Harbor", "Summit"] { _ = stocked_hotel(name) }
    expect of_sheets("par") == 600 and of_sheets("life_in_washes") == 150
    expect of_sheets("to_buy") == 0 and not admin().get("/reports/buying").contains("cost")

    _ = buy(sheets, 10, "999")
    _ = buy(sheets, 90, "1125")
    _ = clerk.post("/laundry/washes", pieces_of(sheets, 1_000))
    _ = clerk.post("/laundry/washes", pieces_of(towels, 7))
    _ = clerk.post("/laundry/discards", pieces_of(sheets, 300))

    // (1,000 + 800 * 150) / (300 + 800) washes, and 1,000 washes a day.
    expect of_sheets("life_in_washes") == 110 and of_sheets("wearing_out") == 273
    expect of_sheets("to_buy") == 73 and of_sheets("to_buy", days: 7) == 0
    expect admin().get("/reports/buying").json_at("items.0.estimated_cost") == "912.50"
    expect admin().get("/reports/buying?days=0").status() == 400
  })
}

test "the pace of washing is that of the last four weeks" {
  with_server(() => {
    clerk = open_pool()
    _ = clerk.post("/laundry/washes", pieces_of(sheets, 600))
    let_days_pass(3)
    expect of_sheets("wearing_out") == 30

    let_days_pass(30)
    expect of_sheets("wearing_out") == 0
    _ = clerk.post("/laundry/washes", pieces_of(sheets, 280))
    expect of_sheets("wearing_out") == 2
  })
}
