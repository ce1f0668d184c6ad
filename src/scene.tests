// Helpers for tests that run the real server beside an empty database, on a simulated network and
// clock.
import json
import keys { FakeKeys }
import sql
import server/db { Schema }
import server/scenarios { Reply, TestClient, as_user, day, kill, start, wait }
import server/test_db
import ./database
import ./main

const admin_token: Str = "the admin's token for tests"

// The test database accepts any client, so its password is empty.
pub fn fake_keys() -> FakeKeys {
  FakeKeys.with_keys([("DATABASE_URL", "".bytes), ("ADMIN_TOKEN", admin_token.bytes)])
}

pub fn with_server(scene: fn()) { test_db.run(main.main, database.Migrations.steps, scene) }

pub fn with_token(name: Str, token: Str) -> TestClient {
  as_user(name).with_header("authorization", "Bearer {token}")
}

pub fn admin() -> TestClient { with_token("admin", admin_token) }

pub fn new_account(name: Str, role: Str, hotel_id: Int? = none) -> TestClient {
  body = json.object().put("name", name).put("role", role).put("hotel_id", hotel_id).finish()
  id = admin().post("/accounts", body).int_at("id")
  with_token(name, admin().post("/accounts/{id}/token", "").text_at("token"))
}

// A hotel, as its housekeeper works with it.
pub data Hotel { id: Int, housekeeper: TestClient }

pub fn new_hotel(name: Str) -> Hotel {
  body = json.object().put("name", name).put("tolerance_percent", 5).finish()
  id = admin().post("/hotels", body).int_at("id")
  Hotel { id, housekeeper: new_account(name, "housekeeper", id) }
}

// The same hotel, as a controller works with it.
pub fn Hotel.for_controller(self) -> Hotel { Hotel { id: @id, housekeeper: admin() } }

pub const sheets = 1
pub const towels = 2
pub const mats = 3

// Adds sheets of 800 g and towels of 400 g.
pub fn add_items() {
  for body in [
    `{"name":"Sheet","dry_grams":800,"rated_washes":150,"laundry_par":200}`,
    `{"name":"Towel","dry_grams":400,"rated_washes":100,"laundry_par":200}`,
  ] {
    expect admin().post("/items", body).status() == 201
  }
}

// A room of this hotel uses a sheet and two towels, which weigh 1 kg and 0.5 kg each when damp.
pub fn stocked_hotel(name: Str) -> Hotel {
  hotel = new_hotel(name)
  for (item, body) in [
    (sheets, `{"per_room":1,"damp_percent":25,"par":200}`),
    (towels, `{"per_room":2,"damp_percent":25,"par":400}`),
  ] {
    expect admin().put("/hotels/{hotel.id}/items/{item}", body).status() == 200
  }

  hotel
}

pub fn pieces_of(item: Int, pieces: Int) -> Text {
  json.object().put("item_id", item).put("pieces", pieces).finish()
}

// A field of the first two entries of a list in a reply, which are the sheets' and the towels'.
pub fn pair(reply: Reply, list: Str, field: Str) -> (Int, Int) {
  (reply.int_at("{list}.0.{field}"), reply.int_at("{list}.1.{field}"))
}

pub fn conflict_of(reply: Reply) -> Text {
  expect reply.status() == 409
  reply.text_at("code")
}

// Returns the one number that a query finds.
pub fn number(query: Sql) -> Int {
  test_db.rows(query)[0][0]?.to_int() else panic("the query should find a number")
}

// Sends a statement past the server, and expects the database to name the rule or the constraint
// that it breaks.
pub fn expect_refusal(rule: Str, take statement: sql.Statement) {
  with db.Pool = db.new_pool(), db.Db = test_db.of_scene() {
    db.transaction(tx => tx.execute(statement)) catch e {
      match e.cause {
        :constraint(name) => expect name == rule
        else => expect "{e}" == "it broke the rule {rule}"
      }

      return
    }
  }

  panic("{rule} let it be saved")
}

// Starts the pool with 1,000 sheets and 2,000 towels at the laundry, and returns its clerk.
pub fn open_pool() -> TestClient {
  add_items()
  laundry = new_account("lee", "laundry")
  expect laundry.post("/laundry/counts", pieces_of(sheets, 1_000)).status() == 201
  expect laundry.post("/laundry/counts", pieces_of(towels, 2_000)).status() == 201
  laundry
}

pub fn Hotel.receive(self, sheet_count: Int, towel_count: Int) -> Reply {
  lines = "[{pieces_of(sheets, sheet_count)},{pieces_of(towels, towel_count)}]"
  @housekeeper.post("/hotels/{@id}/clean-carts", "\{\"lines\":{lines}}")
}

pub fn Hotel.receive_only(self, item: Int, pieces: Int) -> Reply {
  @housekeeper.post("/hotels/{@id}/clean-carts", "\{\"lines\":[{pieces_of(item, pieces)}]}")
}

pub fn Hotel.set_use(self, item: Int, per_room: Int, damp_percent: Int) {
  body = json.object().put("per_room", per_room).put("damp_percent", damp_percent).put("par", 0)
  expect admin().put("/hotels/{@id}/items/{item}", body.finish()).status() == 200
}

// Adds mats to the pool, as its third item, and has this hotel stock them. They come back dry.
pub fn Hotel.add_mats(self, per_room: Int = 0, dry_grams: Int = 500) {
  mat = json.object().put("name", "Mat").put("dry_grams", dry_grams)
  body = mat.put("rated_washes", 90).put("laundry_par", 0).finish()
  expect admin().post("/items", body).int_at("id") == mats
  @set_use(mats, per_room, damp_percent: 0)
}

pub fn Hotel.send_cart(self, damp_grams: Int, rooms: Int) -> Reply {
  body = json.object().put("damp_grams", damp_grams).put("occupied_rooms", rooms).finish()
  @housekeeper.post("/hotels/{@id}/dirty-carts", body)
}

pub fn Hotel.correct_cart(self, id: Int, damp_grams: Int, rooms: Int) -> Reply {
  body = json.object().put("damp_grams", damp_grams).put("occupied_rooms", rooms).finish()
  @housekeeper.put("/hotels/{@id}/dirty-carts/{id}", body)
}

pub fn Hotel.take_back_cart(self, id: Int) -> Reply {
  @housekeeper.delete("/hotels/{@id}/carts/{id}")
}

// Sends a cart that weighs just what the linen of that many rooms usually does.
pub fn Hotel.send_rooms(self, rooms: Int) -> Reply { @send_cart(rooms * 2_000, rooms) }

// The sheets and towels that the books say it has.
pub fn Hotel.held(self) -> (Int, Int) {
  reply = @housekeeper.get("/hotels/{@id}/items")
  (reply.int_at("items.0.held"), reply.int_at("items.1.held"))
}

pub fn in_pool() -> (Int, Int) {
  (number("select in_pool from item where id = 1"), number("select in_pool from item where id = 2"))
}

pub fn at_laundry() -> (Int, Int) { pair(admin().get("/reports/buying"), "items", "at_laundry") }

// Counts that many of the first item, the second and so on, all of them in the closets.
pub fn Hotel.count_items(self, pieces: [Int]) -> Reply {
  lines = List.filled_by(pieces.size, i => {
    json.object().put("item_id", i + 1).put("in_closets", pieces[i]).put("in_use", 0).finish()
  })

  @housekeeper.post("/hotels/{@id}/counts", "\{\"lines\":[{lines.join(",")}]}")
}

pub fn Hotel.count(self, sheet_count: Int, towel_count: Int) -> Reply {
  @count_items([sheet_count, towel_count])
}

// Only a controller may do this.
pub fn Hotel.take_back_count(self, id: Int) -> Reply { admin().delete("/hotels/{@id}/counts/{id}") }

// The pieces of the first item, the second and so on, as a sort's lines. Any 0 is left out.
pub fn lines_json(pieces: [Int]) -> Text {
  var lines = List<Text>()
  for i, count in pieces {
    if count > 0 { lines.push(pieces_of(i + 1, count)) }
  }

  "[{lines.join(",")}]"
}

pub fn sort_as(by: TestClient, cart: Int, pieces: [Int]) -> Reply {
  by.put("/laundry/carts/{cart}/sort", "\{\"lines\":{lines_json(pieces)}}")
}

pub fn buy(item: Int, pieces: Int, cost: Str) -> Reply {
  admin().post("/purchases", "\{\"item_id\":{item},\"pieces\":{pieces},\"cost\":{cost}}")
}

// Time passes quickest while the server is off.
pub fn let_days_pass(days: Int) {
  kill()
  wait(day * days)
  start([])
}
