// The hotels that share the pool.
import error
import json { Json }
import sql { Row }
import server/db { Page, Tx }
import server/http { Created }
import server/owned
import server/row_ids { Id }
import server/verbs { Verbs }
import ./access { AtHotel, Controller, Holder, Hotels }
import ./units { Name, Tolerance }

pub fn add_routes(edit router: http.Router<Holder>) {
  router.change("POST /hotels", add_hotel)
  router.change("PUT /hotels/:hotel", change_hotel)
  router.read("GET /hotels", list_hotels)
  router.query("GET /hotels/:hotel", show_hotel)
}

data Description is Json { name: Name, tolerance_percent: Tolerance }
data Hotel is Json, Row { id: Id<Hotels>, name: Text, tolerance_percent: Int }

fn add_hotel(controller: Controller, edit tx: Tx, new: Description) -> Created<Hotel> {
  Created(
    tx.execute_one<Hotel>("""
      insert into {access.hotels(controller)} (name, tolerance_percent)
      values ({new.name}, {new.tolerance_percent})
      on conflict (name) do nothing returning *
      """)
      else fail error.conflict("Another hotel has that name.", code: "name_taken")
  )
}

// If the unique key refuses the name, the reply is a 409.
fn change_hotel(controller: Controller, edit tx: Tx, hotel: Int, new: Description) -> Hotel {
  error.found(tx.execute_one<Hotel>("""
    update {access.hotels(controller)}
    set name = {new.name}, tolerance_percent = {new.tolerance_percent}
    where id = {hotel} returning *
    """))
}

fn list_hotels(controller: Controller, paging: owned.Wanted<100>) -> Page<Hotel> {
  db.page<Hotel>(access.hotels(controller), "id", paging.page())
}

fn show_hotel(at: AtHotel, edit tx: Tx) -> Hotel {
  error.found(tx.one<Hotel>("select * from {access.hotel(at)}"))
}
