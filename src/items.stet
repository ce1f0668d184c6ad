// The kinds of linen in the pool, such as a king sheet or a bath towel.
import error
import json { Json }
import sql { Row }
import server/db { Page, Tx }
import server/http { Created }
import server/owned
import server/row_ids { Id }
import server/verbs { Verbs }
import ./access { Controller, Holder, Items, Member }
import ./units { Name, PieceGrams, Pieces, Washes }

pub fn add_routes(edit router: http.Router<Holder>) {
  router.change("POST /items", add_item)
  router.change("PUT /items/:id", change_item)
  router.read("GET /items", list_items)
}

data Description is Json {
  name: Name,
  dry_grams: PieceGrams,
  rated_washes: Washes,  // how many washes its maker says that a piece lasts
  laundry_par: Pieces,   // how many pieces the laundry needs, in the wash and on its shelves
}

data Item is Json, Row {
  id: Id<Items>,
  name: Text,
  dry_grams: Int,
  rated_washes: Int,
  laundry_par: Int,
}

fn add_item(_: Controller, edit tx: Tx, new: Description) -> Created<Item> {
  Created(
    tx.execute_one<Item>("""
      insert into {access.writable_items()} (name, dry_grams, rated_washes, laundry_par)
      values ({new.name}, {new.dry_grams}, {new.rated_washes}, {new.laundry_par})
      on conflict (name) do nothing returning *
      """)
      else fail error.conflict("Another item has that name.", code: "name_taken")
  )
}

// If the unique key refuses the name, the reply is a 409.
fn change_item(_: Controller, edit tx: Tx, id: Int, new: Description) -> Item {
  error.found(tx.execute_one<Item>("""
    update {access.writable_items()}
    set name = {new.name}, dry_grams = {new.dry_grams}, rated_washes = {new.rated_washes},
      laundry_par = {new.laundry_par}
    where id = {id} returning *
    """))
}

fn list_items(_: Member, paging: owned.Wanted<100>) -> Page<Item> {
  db.page<Item>(access.items(), "id", paging.page())
}
