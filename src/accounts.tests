import keys
import tasks
import server/scenarios { Reply, TestClient, wait }
import ./scene { new_account, new_hotel, admin, with_server, with_token }

with scenarios, Keys, keys.KeyChecks = scene.fake_keys()

test "only a controller hands out tokens, and can replace or withdraw one" {
  with_server(() => {
    laundry = new_account("lee", "laundry")
    expect laundry.get("/items").status() == 200
    expect laundry.post("/accounts/2/token", "").status() == 403

    replaced = with_token("lee", admin().post("/accounts/2/token", "").text_at("token"))
    expect laundry.get("/items").status() == 401 and replaced.get("/items").status() == 200

    expect admin().delete("/accounts/2/token").status() == 204
    expect replaced.get("/items").status() == 401
    expect admin().get("/accounts").text_at("items.1.role") == "laundry"
  })
}

test "a housekeeper belongs to one hotel, and a controller reaches them all" {
  with_server(() => {
    (harbor, _) = (new_hotel("Harbor"), new_hotel("Summit"))
    expect harbor.housekeeper.get("/hotels/1").text_at("name") == "Harbor"
    expect harbor.housekeeper.get("/hotels/2").status() == 404
    expect new_account("lee", "laundry").get("/hotels/2").status() == 404
    expect new_account("cam", "controller").get("/hotels/2").text_at("name") == "Summit"
    expect admin().get("/hotels/3").status() == 404

    expect admin().post("/accounts", `{"name":"a","role":"housekeeper"}`).status() == 400
    expect admin().post("/accounts", `{"name":"a","role":"laundry","hotel_id":1}`).status() == 400
    expect admin().post("/accounts", `{"name":"a","role":"housekeeper","hotel_id":3}`).status()
      == 404
  })
}

test "the admin's token is a setting, so it can't be replaced or withdrawn here" {
  with_server(() => {
    cam = new_account("cam", "controller")
    for reply in [cam.delete("/accounts/1/token"), cam.post("/accounts/1/token", "")] {
      expect reply.status() == 409 and reply.text_at("code") == "set_by_setting"
    }
  })
}

test "an account's old token stops working if and only if the reply says so" {
  with_server(() => {
    cam = new_account("cam", "controller")
    holders = [admin(), cam, new_hotel("Harbor").housekeeper, new_account("lee", "laundry")]

    expect admin().get("/accounts").int_at("items.size") == holders.size
    position = each(0..holders.size)
    reply = cam.call(each("POST", "DELETE"), "/accounts/{position + 1}/token", "")
    expect holders[position].get("/items").status() == if reply.status() < 300 { 401 } else { 200 }
  })
}

// The caller's headers arrive, and then `meanwhile` is sent, and then the caller's body arrives.
fn overtaken(caller: TestClient, route: Str, body: Str, meanwhile: Str) -> Reply {
  replies = tasks.map_index(2, i => {
    if i == 0 { return send(caller.with_slow_body(1s), route, body) }
    wait(300ms)
    send(admin(), meanwhile, "")
  })

  expect replies[1].status() < 300
  replies[0]
}

fn send(caller: TestClient, route: Str, body: Str) -> Reply {
  (method, path) = route.cut(' ')
  caller.call(method, path else panic("a route has a path"), body)
}

test "a controller whose token is withdrawn can't finish a request for a new one" {
  with_server(() => {
    cam = new_account("cam", "controller")
    reply = overtaken(cam, "POST /accounts/2/token", "\{   }", "DELETE /accounts/2/token")
    expect reply.status() == 401
    expect scene.number("select count(token_hash) from account") == 0
  })
}

test "no caller can finish a write once their token has been replaced or withdrawn" {
  with_server(() => {
    clerk = scene.open_pool()
    (harbor, cam) = (scene.stocked_hotel("Harbor"), new_account("cam", "controller"))
    cart = `{"damp_grams":2000,"occupied_rooms":1}`
    sheet = scene.pieces_of(scene.sheets, 1)
    writes = [
      (2, clerk, "POST /laundry/discards", sheet),
      (3, harbor.housekeeper, "POST /hotels/1/dirty-carts", cart),
      (4, cam, "POST /hotels/1/dirty-carts", cart),
      (4, cam, "POST /laundry/discards", sheet),
      (4, cam, "POST /purchases", `{"item_id":1,"pieces":1,"cost":1}`),
      (4, cam, "PUT /hotels/1/items/1", `{"per_room":1,"damp_percent":0,"par":0}`),
    ]

    (account, caller, route, body) = writes[each(0..writes.size)]
    expect send(caller, route, body).status() < 300
    change = "{each("POST", "DELETE")} /accounts/{account}/token"
    expect overtaken(caller, route, body, change).status() == 401
  })
}
