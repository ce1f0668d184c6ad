// Which items each hotel stocks, how it uses them and how many it should hold.
import error
import json { Json }
import sql { Row }
import server/db { Tx }
import server/http
import server/row
import server/verbs { Verbs }
import ./access { AtHotel, Controller, Holder }
import ./rules/estimate { Usage }
import ./units { Dampness, PerRoom, Pieces, Tolerance }

pub fn add_routes(edit router: http.Router<Holder>) {
  router.change("PUT /hotels/:hotel/items/:item", set_standard)
  router.query("GET /hotels/:hotel/items", list_holdings)
}

// `par` is how many pieces the hotel should hold in all, in its closets and its rooms.
data Standard is Json { per_room: PerRoom, damp_percent: Dampness, par: Pieces }

data Holding is Json, Row {
  item_id: Int,
  per_room: PerRoom,
  damp_percent: Int,
  par: Int,
  held: Int,
}

fn set_standard(
  controller: Controller,
  edit tx: Tx,
  hotel: Int,
  item: Int,
  new: Standard,
) -> Holding {
  at = access.controller_at(controller, edit tx, hotel)
  item_id = error.found(tx.one<Int>("select id from {access.items()} where id = {item}"))
  row.required(tx.execute_one<Holding>("""
    insert into {access.holdings(at)} (hotel_id, item_id, per_room, damp_percent, par)
    values ({at.hotel_id}, {item_id}, {new.per_room}, {new.damp_percent}, {new.par})
    on conflict (hotel_id, item_id) do update
    set per_room = excluded.per_room, damp_percent = excluded.damp_percent, par = excluded.par
    returning *
    """))
}

data HoldingList is Json { items: List<Holding> }

fn list_holdings(at: AtHotel, edit tx: Tx) -> HoldingList {
  HoldingList { items: tx.all<Holding>("select * from {access.holdings(at)} order by item_id") }
}

// An item that a hotel stocks.
pub data Stocked { item_id: Int, usage: Usage }
pub Stocked is Row

pub fn stocked(edit tx: Tx, at: AtHotel) -> List<Stocked> {
  tx.all<Stocked>("""
    select item_id, per_room, dry_grams, damp_percent
    from {access.holdings(at)} join {access.items()} on item.id = item_id order by item_id
    """)
}

pub fn tolerance(edit tx: Tx, at: AtHotel) -> Tolerance {
  row.required(tx.one<Tolerance>("select tolerance_percent from {access.hotel(at)}"))
}
