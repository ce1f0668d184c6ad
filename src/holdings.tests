import keys
import server/scenarios
import ./scene { add_items, admin, stocked_hotel, with_server }

with scenarios, Keys, keys.KeyChecks = scene.fake_keys()

test "a controller sets how a hotel uses an item, and its housekeeper can only look" {
  with_server(() => {
    add_items()
    (harbor, summit) = (stocked_hotel("Harbor"), stocked_hotel("Summit"))
    standard = `{"per_room":2.5,"damp_percent":30,"par":450}`
    expect harbor.housekeeper.put("/hotels/1/items/2", standard).status() == 403
    expect admin().put("/hotels/1/items/3", standard).status() == 404
    expect admin().put("/hotels/3/items/2", standard).status() == 404
    expect admin().put("/hotels/1/items/2", standard).status() == 200

    expect harbor.housekeeper.get("/hotels/1/items").json_at("items.1.per_room") == "2.50"
    expect summit.housekeeper.get("/hotels/2/items").int_at("items.1.par") == 400
    expect summit.housekeeper.get("/hotels/1/items").status() == 404
  })
}
