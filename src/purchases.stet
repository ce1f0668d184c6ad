// Replacements that the pool has bought. They arrive at the laundry.
import error
import json { Json }
import sql { Row }
import server/db { Page, Tx }
import server/http { Created }
import server/owned
import server/row
import server/verbs { Verbs }
import ./access { Controller, Holder }
import ./stock
import ./units { Cost, Money, SomePieces }

pub fn add_routes(edit router: http.Router<Holder>) {
  router.change("POST /purchases", record_purchase)
  router.read("GET /purchases", list_purchases)
  router.change("PUT /purchases/:id", correct_purchase)
  router.change("DELETE /purchases/:id", take_back_purchase)
}

// `cost` is for all of the pieces.
data NewPurchase is Json { item_id: Int, pieces: SomePieces, cost: Cost }

data Purchase is Json, Row {
  id: Int,
  item_id: Int,
  pieces: Int,
  cost: Money,
  settlement_id: Int?,
  recorded_by: Int,
  recorded_at: Moment,
}

fn record_purchase(controller: Controller, edit tx: Tx, new: NewPurchase) -> Created<Purchase> {
  stock.add_at_laundry(edit tx, new.item_id, new.pieces)
  Created(row.required(tx.execute_one<Purchase>("""
    insert into {access.purchases(controller)} (item_id, pieces, cost, recorded_by)
    values ({new.item_id}, {new.pieces}, {new.cost}, {controller.account_id})
    returning *
    """)))
}

fn list_purchases(controller: Controller, paging: owned.Wanted<100>) -> Page<Purchase> {
  db.page<Purchase>(access.purchases(controller), "id desc", paging.page())
}

data Correction is Json { pieces: SomePieces, cost: Cost }

fn correct_purchase(controller: Controller, edit tx: Tx, id: Int, new: Correction) -> Purchase {
  purchase = correct_books(controller, edit tx, id, new.pieces)
  corrected = Purchase { ..purchase, pieces: new.pieces, cost: new.cost }
  tx.save(access.purchases(controller), purchase, corrected)
  corrected
}

// Takes back a purchase that was entered by mistake.
fn take_back_purchase(controller: Controller, edit tx: Tx, id: Int) {
  purchase = correct_books(controller, edit tx, id, 0)
  tx.delete(access.purchases(controller), purchase)
}

data MarkedPurchase is Row { purchase: Purchase, last_laundry_count: Int }

// Corrects the books for a purchase that was really of `pieces`, and returns it as it's saved.
fn correct_books(controller: Controller, edit tx: Tx, id: Int, pieces: Int) -> Purchase {
  MarkedPurchase { purchase, last_laundry_count } =
    error.found(tx.find<MarkedPurchase>(access.purchases(controller), id))
  if purchase.settlement_id is not none {
    fail error.conflict("The hotels have been charged for this purchase.", code: "settled")
  }

  stock.correct_at_laundry(edit tx, purchase.item_id, last_laundry_count, pieces - purchase.pieces)
  purchase
}
