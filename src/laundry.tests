import keys
import server/scenarios
import ./scene { add_items, new_account, new_hotel, pieces_of, sheets, with_server }

with scenarios, Keys, keys.KeyChecks = scene.fake_keys()

fn sheets_in_pool() -> Int { scene.number("select in_pool from item where id = 1") }

test "a count sets the laundry's stock, a discard lowers it, and a wash leaves it alone" {
  with_server(() => {
    add_items()
    lee = new_account("lee", "laundry")
    expect lee.post("/laundry/counts", pieces_of(sheets, 500)).status() == 201
    expect lee.post("/laundry/washes", pieces_of(sheets, 900)).status() == 201
    expect lee.post("/laundry/discards", pieces_of(sheets, 20)).status() == 201
    expect sheets_in_pool() == 480

    expect lee.post("/laundry/counts", pieces_of(sheets, 470)).status() == 201
    expect sheets_in_pool() == 470
    expect lee.get("/laundry/records?limit=2").text_at("items.1.kind") == "discard"
  })
}

test "a wash or a discard can be taken back, but not a count" {
  with_server(() => {
    add_items()
    lee = new_account("lee", "laundry")
    for route in ["counts", "washes", "discards"] {
      _ = lee.post("/laundry/{route}", pieces_of(sheets, 50))
    }

    statuses = [1, 2, 3, 3].map(id => lee.delete("/laundry/records/{id}").status())
    expect statuses == [409, 204, 204, 404]
    expect sheets_in_pool() == 50
  })
}

test "impossible records are refused, and so are housekeepers" {
  with_server(() => {
    add_items()
    (lee, harbor) = (new_account("lee", "laundry"), new_hotel("Harbor"))
    expect lee.post("/laundry/discards", pieces_of(sheets, 1)).text_at("code") == "more_than_pool"
    for route in ["counts", "washes", "discards"] {
      expect lee.post("/laundry/{route}", pieces_of(9, 1)).status() == 404
      expect lee.post("/laundry/{route}", pieces_of(sheets, -1)).status() == 400
      expect harbor.housekeeper.post("/laundry/{route}", pieces_of(sheets, 1)).status() == 403
    }
  })
}
