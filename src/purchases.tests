import keys
import server/scenarios
import ./scene { admin, buy, in_pool, open_pool, sheets, with_server }

with scenarios, Keys, keys.KeyChecks = scene.fake_keys()

test "a purchase adds to the pool, and can be taken back" {
  with_server(() => {
    laundry = open_pool()
    expect buy(sheets, 50, "612.5").json_at("cost") == "612.50"
    expect in_pool() == (1_050, 2_000)
    expect admin().get("/purchases").int_at("items.0.pieces") == 50
    expect laundry.get("/purchases").status() == 403

    expect admin().delete("/purchases/1").status() == 204
    expect in_pool() == (1_000, 2_000)
  })
}

test "a purchase needs an item, some pieces and a cost in whole cents" {
  with_server(() => {
    _ = open_pool()
    expect buy(9, 1, "1").status() == 404
    expect buy(sheets, 0, "1").status() == 400
    for cost in ["0", "-1", "1.005", "1e30"] { expect buy(sheets, 1, cost).status() == 400 }
    expect in_pool() == (1_000, 2_000)
  })
}
