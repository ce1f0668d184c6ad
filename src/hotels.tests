import keys
import server/scenarios
import ./scene { admin, with_server }

with scenarios, Keys, keys.KeyChecks = scene.fake_keys()

const harbor: Str = `{"name":"Harbor","tolerance_percent":5}`

test "a controller adds a hotel, and changes its tolerance" {
  with_server(() => {
    expect admin().post("/hotels", harbor).status() == 201
    expect admin().post("/hotels", harbor).text_at("code") == "name_taken"
    expect admin().put("/hotels/1", harbor.replace("5", "51")).status() == 400
    expect admin().put("/hotels/1", harbor.replace("5", "2")).status() == 200
    expect admin().get("/hotels").int_at("items.0.tolerance_percent") == 2
  })
}

test "a pool has at most 100 hotels" {
  with_server(() => {
    for n in 1..=100 {
      expect admin().post("/hotels", harbor.replace("Harbor", "{n}")).status() == 201
    }

    expect admin().post("/hotels", harbor).status() == 409
  })
}
