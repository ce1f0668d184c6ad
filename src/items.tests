import keys
import server/scenarios { anonymous }
import ./scene { admin, with_server }

with scenarios, Keys, keys.KeyChecks = scene.fake_keys()

const sheet: Str = `{"name":"Sheet","dry_grams":800,"rated_washes":150,"laundry_par":200}`

test "a controller adds an item, under a name of its own" {
  with_server(() => {
    expect anonymous().post("/items", sheet).status() == 401
    expect admin().post("/items", sheet).int_at("dry_grams") == 800
    expect admin().post("/items", sheet).text_at("code") == "name_taken"
    expect admin().post("/items", sheet.replace("800", "0")).text_at("field") == "dry_grams"
  })
}
