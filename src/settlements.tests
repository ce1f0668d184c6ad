import keys
import sql
import tasks
import server/scenarios { Reply }
import ./pool_scene { with_pool }
import ./scene {
  Hotel, admin, buy, conflict_of, expect_refusal, let_days_pass, open_pool, sheets, stocked_hotel,
  towels, with_server,
}

with scenarios, Keys, keys.KeyChecks = scene.fake_keys()

// Each got 200 sheets and 400 towels. Harbor has sent back 75 rooms' worth, and Summit 25.
fn two_hotels() -> (Hotel, Hotel) {
  _ = open_pool()
  (harbor, summit) = (stocked_hotel("Harbor"), stocked_hotel("Summit"))
  for (hotel, rooms) in [(harbor, 75), (summit, 25)] {
    expect hotel.receive(200, 400).status() == 201 and hotel.send_rooms(rooms).status() == 201
  }

  (harbor, summit)
}

// What each hotel pays, as "wear + loss".
fn bills(reply: Reply) -> List<Text> {
  List.filled_by(reply.int_at("hotels.size"), i => {
    "{reply.json_at("hotels.{i}.wear")} + {reply.json_at("hotels.{i}.loss")}"
  })
}

fn draft() -> Reply { admin().get("/reports/charges") }

test "all is wear, and divided by use, until a count confirms a loss" {
  with_server(() => {
    (_, summit) = two_hotels()
    _ = buy(towels, 100, "400")
    _ = buy(sheets, 10, "100.01")
    expect bills(draft()) == ["375.01 + 0.00", "125.00 + 0.00"]

    // Of 25 towels that are short, its carts could have held 5. That's use, and 20 are lost.
    _ = summit.count(175, 325)
    expect bills(draft()) == ["309.16 + 0.00", "110.85 + 80.00"]
    expect draft().json_at("cost") == "500.01" and draft().json_at("hotels.1.total") == "190.85"
  })
}

test "use counts for a year, and a purchase waits until somebody has used its item" {
  with_server(() => {
    (_, summit) = two_hotels()
    _ = buy(towels, 100, "400")
    let_days_pass(364)
    expect bills(draft()) == ["300.00 + 0.00", "100.00 + 0.00"]

    let_days_pass(2)
    expect draft().json_at("cost") == "0.00" and bills(draft()).is_empty()

    _ = summit.send_rooms(1)
    expect bills(draft()) == ["0.00 + 0.00", "400.00 + 0.00"]
  })
}

fn settle_up() -> Reply { admin().post("/settlements", "") }

test "a settlement charges what the draft said, once, and is final" {
  with_server(() => {
    (_, summit) = two_hotels()
    count = summit.count(175, 325).int_at("id")
    _ = buy(towels, 100, "400")
    drafted = draft()

    settled = settle_up()
    expect settled.status() == 201 and settled.json_at("charges") == drafted.json_at("charges")
    expect admin().get("/settlements/1").body == settled.body
    expect admin().get("/settlements").int_at("items.0.id") == 1
    expect admin().get("/settlements/2").status() == 404

    expect settle_up().text_at("code") == "nothing_to_settle"
    expect admin().delete("/purchases/1").text_at("code") == "settled"
    expect admin().delete("/hotels/2/counts/{count}").text_at("code") == "settled"

    // The 20 towels have been paid for.
    _ = buy(towels, 10, "41")
    expect bills(settle_up()) == ["30.00 + 0.00", "11.00 + 0.00"]
  })
}

test "a settlement leaves out an item that nobody has used, and a later one shares it" {
  with_pool(pool => {
    expect pool.b.send_cart(100_000, 100).status() == 201
    _ = buy(sheets, 10, "100.00")
    _ = buy(towels, 100, "400.00")
    expect bills(settle_up()) == ["0.00 + 0.00", "400.00 + 0.00"]
    expect conflict_of(settle_up()) == "nothing_to_settle"

    expect admin().put("/purchases/1", `{"pieces":10,"cost":120.00}`).status() == 200
    _ = pool.send_usual()
    later = settle_up()
    expect bills(later) == ["120.00 + 0.00"] and later.int_at("hotels.0.hotel_id") == pool.a.id
  })
}

test "a loss that's larger than a purchase is charged over several" {
  with_server(() => {
    (_, summit) = two_hotels()
    _ = summit.count(175, 325)
    _ = buy(towels, 15, "60")
    expect bills(settle_up()) == ["0.00 + 0.00", "0.00 + 60.00"]
    _ = buy(towels, 15, "61.50")
    expect bills(settle_up()) == ["30.00 + 0.00", "11.00 + 20.50"]
  })
}

test "pieces that turn up after they were paid for are set against the next loss" {
  with_server(() => {
    (_, summit) = two_hotels()
    _ = summit.count(175, 325)
    _ = buy(towels, 20, "80")
    _ = settle_up()

    // In each of these recounts, the cart explains 10 towels.
    expect summit.count(175, 355).int_at("lines.1.missing") == -20
    expect summit.count(175, 320).int_at("lines.1.missing") == 25
    _ = buy(towels, 100, "400")
    expect settle_up().int_at("charges.1.lost_pieces") == 5
  })
}

test "when two controllers settle at once, the hotels are charged once" {
  with_server(() => {
    _ = two_hotels()
    _ = buy(towels, 100, "400")
    expect tasks.map_index(2, _ => settle_up().status()).sorted() == [201, 409]
    expect scene.number("select sum(wear + loss)::int from charge") == 400
  })
}

test "a count can be taken back after a settlement, unless the hotel paid for what it confirmed" {
  with_server(() => {
    (_, summit) = two_hotels()
    _ = summit.count(175, 325)

    // Only the first count's 20 towels are charged.
    typo = summit.count(175, 32).int_at("id")
    _ = buy(towels, 20, "80")
    expect bills(settle_up()) == ["0.00 + 0.00", "0.00 + 80.00"]
    expect admin().delete("/hotels/2/counts/{typo}").status() == 204

    // They turn up, so the hotel has paid for more than is missing, but not because of this typo.
    _ = summit.count(175, 355)
    second_typo = summit.count(175, 34).int_at("id")
    expect admin().delete("/hotels/2/counts/{second_typo}").status() == 204
  })
}

// Settles the first purchase, of 100 towels for 400.00, with charges that are written by hand as
// (hotel, used, lost pieces, wear in cents, loss in cents).
fn settlement_of(charges: [(Int, Int, Int, Int, Int)], pieces: Int = 100) -> sql.Statement {
  """
    with s as (insert into settlement (id, recorded_by) values (9, 1)),
      i as (insert into settled_item values (9, 2, {pieces}, 400)),
      p as (update purchase set settlement_id = 9 where id = 1),
      c as (
        insert into charge select 9, 2, hotel, used, lost, wear / 100.0, loss / 100.0
        from unnest(
          {charges.map(charge => charge.0)}::bigint[], {charges.map(charge => charge.1)}::bigint[],
          {charges.map(charge => charge.2)}::bigint[], {charges.map(charge => charge.3)}::bigint[],
          {charges.map(charge => charge.4)}::bigint[]) given (hotel, used, lost, wear, loss)
        returning *)
    update holding set charged_for = c.lost_pieces from c
    where holding.hotel_id = c.hotel_id and holding.item_id = 2
    """
}

test "the database refuses charges that add up, but aren't divided by use and loss" {
  with_server(() => {
    // Harbor used 150 towels. Summit used 50, and has lost 20.
    (_, summit) = two_hotels()
    _ = admin().put("/hotels/2", `{"name":"Summit","tolerance_percent":0}`)
    _ = summit.count(175, 330)
    _ = buy(towels, 100, "400")

    for (rule, charges) in [
      ("wear_is_divided_by_use", [(1, 150, 0, 24_001, 0), (2, 50, 20, 7_999, 8_000)]),
      ("wear_is_divided_by_use", [(1, 150, 0, 8_000, 0), (2, 50, 20, 24_000, 8_000)]),
      ("loss_is_charged_at_cost", [(1, 150, 0, 23_999, 0), (2, 50, 20, 8_000, 8_001)]),
    ] {
      expect_refusal(rule, settlement_of(charges))
    }

    expect_refusal(
      "loss_is_charged_at_cost",
      settlement_of([(1, 150, 0, 18_000, 0), (2, 50, 20, 6_000, 16_000)], pieces: 50),
    )

    expect bills(settle_up()) == ["240.00 + 0.00", "80.00 + 80.00"]
  })
}

test "the database keeps a charge, and the count that it rests on" {
  with_server(() => {
    (_, summit) = two_hotels()
    _ = summit.count(175, 345)
    _ = summit.count(175, 325)
    _ = buy(towels, 20, "80")
    expect bills(settle_up()) == ["0.00 + 0.00", "0.00 + 80.00"]

    // Harbor's charge is for nothing, so the sums would still be right without it.
    expect_refusal("charge_is_kept", "delete from charge where hotel_id = 1")
    expect_refusal(
      "charged_loss_keeps_its_count",
      """
        with c as (delete from hotel_count where id = 2),
          i as (update item set in_pool = in_pool + 20 where id = 2)
        update holding set held = held + 20, missing = 0 where hotel_id = 2 and item_id = 2
        """,
    )
  })
}

test "a loss isn't charged if its count is taken back at the same time" {
  with_server(() => {
    (_, summit) = two_hotels()
    count = summit.count(175, 325).int_at("id")
    _ = buy(towels, 100, "400")
    statuses = tasks.map_index(2, i => {
      if i == 0 {
        settle_up().status()
      } else {
        admin().delete("/hotels/2/counts/{count}").status()
      }
    })

    charged_for = scene.number("select sum(lost_pieces)::int from charge")
    expect (statuses, charged_for) == ([201, 409], 20) or (statuses, charged_for) == ([201, 204], 0)
  })
}
