import keys
import server/scenarios { anonymous }
import ./scene { admin, with_server }

with scenarios, Keys, keys.KeyChecks = scene.fake_keys()

const sheet: Str = `{"name":"Sheet","dry_grams":800,"rated_washes":150,"laundry_par":200}`

test "a controller adds an item, under a name of its own" {
  with_server(() => {
    expect anonymous().post("/items", sheet).status() == 401
    expect admin().post("/items", sheet).int_at("dry_grams") == 800
    expect admin().post("/items", sheet).text_at("code") == "name_taken"
    expect admin().post("/items", sheet.replace("800", "0")).text_at("field") == "dry_grams"
  })
}

test "an item can be changed, and the list shows it" {
  with_server(() => {
    _ = admin().post("/items", sheet)
    _ = admin().post("/items", sheet.replace("Sheet", "Towel"))
    expect admin().put("/items/1", sheet.replace("150", "120")).status() == 200
    expect admin().put("/items/2", sheet).status() == 409
    expect admin().put("/items/3", sheet).status() == 404
    expect admin().get("/items").int_at("items.0.rated_washes") == 120
  })
}

test "a pool has at most 100 items" {
  with_server(() => {
    for n in 1..=100 {
      expect admin().post("/items", sheet.replace("Sheet", "{n}")).status() == 201
    }

    expect admin().post("/items", sheet).status() == 409
  })
}
