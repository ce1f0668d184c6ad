// Shares the cost of purchases among the hotels. A settlement is final.
import error
import format { Flat }
import json { Json }
import sql { Row }
import server/db { Page, Tx }
import server/http { Created }
import server/owned
import server/row
import server/verbs { Verbs }
import ./access { Controller, Holder }
import ./statement { Bought, Charge, Statement, adds_up }

pub fn add_routes(edit router: http.Router<Holder>) {
  router.query("GET /reports/charges", statement.draft)
  router.change("POST /settlements", settle)
  router.read("GET /settlements", list_settlements)
  router.query("GET /settlements/:id", show_settlement)
}

data Header is Json, Row { id: Int, recorded_by: Int, recorded_at: Moment }
data Settlement is Json { header: Flat<Header>, statement: Flat<Statement> }

data StoredItem is Row { settlement_id: Int, item: Bought }
data StoredCharge is Row { settlement_id: Int, charge: Charge }

fn settle(controller: Controller, edit tx: Tx) -> Created<Settlement> {
  // The bills that are sent add up, to the cent, to the cost that's being shared.
  claim if succeeds { adds_up(result.value.statement.value) }

  draft = statement.draft(controller, edit tx)
  if draft.items.is_empty() {
    fail error.conflict("No purchase is ready to be shared.", code: "nothing_to_settle")
  }

  header = row.required(tx.execute_one<Header>("""
    insert into {access.settlements(controller)} (recorded_by)
    values ({controller.account_id}) returning *
    """))

  _ = tx.insert_all(
    access.settled_items(controller),
    draft.items.map(item => StoredItem { settlement_id: header.id, item }),
  )

  _ = tx.insert_all(
    access.charges(controller),
    draft.charges.map(charge => StoredCharge { settlement_id: header.id, charge }),
  )

  tx.execute("""
    update {access.purchases(controller)} set settlement_id = {header.id}
    where settlement_id is null and item_id = any({draft.items.map(item => item.item_id)})
    """)

  for charge in draft.charges.filter(charge => charge.lost_pieces > 0) {
    tx.must_change("""
      update {access.all_holdings(controller)} set charged_for = charged_for + {charge.lost_pieces}
      where hotel_id = {charge.hotel_id} and item_id = {charge.item_id}
      """)
  }

  Created(Settlement { header: Flat(header), statement: Flat(draft) })
}

fn list_settlements(controller: Controller, paging: owned.Wanted<100>) -> Page<Header> {
  db.page<Header>(access.settlements(controller), "id desc", paging.page())
}

fn show_settlement(controller: Controller, edit tx: Tx, id: Int) -> Settlement {
  header = error.found(tx.find<Header>(access.settlements(controller), id))
  items = tx.all<Bought>(
    "select * from {access.settled_items(controller)} where settlement_id = {id} order by item_id"
  )

  charges = tx.all<Charge>("""
    select * from {access.charges(controller)} where settlement_id = {id} order by item_id, hotel_id
    """)

  Settlement { header: Flat(header), statement: Flat(Statement.of(items, charges)) }
}
