// What the laundry records: washes, discards, and counts of what it has.
import error
import json { Json }
import sql { Row }
import server/db { Page, Tx }
import server/http { Created }
import server/owned
import server/row
import server/verbs { Verbs }
import ./access { Holder, Launderer }
import ./stock
import ./units { Pieces, SomePieces }

pub fn add_routes(edit router: http.Router<Holder>) {
  router.change("POST /laundry/washes", record_wash)
  router.change("POST /laundry/discards", record_discard)
  router.change("POST /laundry/counts", record_count)
  router.read("GET /laundry/records", list_records)
  router.change("PUT /laundry/records/:id", correct_record)
  router.change("DELETE /laundry/records/:id", take_back_record)
}

pub type Kind = wash | discard | count
pub Kind is Json
pub Kind is Row

data Record is Json, Row {
  id: Int,
  kind: Kind,
  item_id: Int,
  pieces: Int,
  recorded_by: Int,
  recorded_at: Moment,
}

data Batch is Json { item_id: Int, pieces: SomePieces }

// A piece can be washed many times between records, so the size of the pool is no limit here.
fn record_wash(by: Launderer, edit tx: Tx, batch: Batch) -> Created<Record> {
  _ = error.found(tx.one<Int>("select id from {access.items()} where id = {batch.item_id}"))
  Created(save(by, edit tx, :wash, batch.item_id, batch.pieces))
}

fn record_discard(by: Launderer, edit tx: Tx, batch: Batch) -> Created<Record> {
  stock.check_pool_has(edit tx, batch.item_id, batch.pieces)
  stock.add_at_laundry(edit tx, batch.item_id, -batch.pieces)
  Created(save(by, edit tx, :discard, batch.item_id, batch.pieces))
}

// `pieces` is all that isn't at a hotel: dirty, clean or on a truck.
data Count is Json { item_id: Int, pieces: Pieces }

fn record_count(by: Launderer, edit tx: Tx, count: Count) -> Created<Record> {
  on_books =
    error.found(tx.one<Int>("select at_laundry from {access.items()} where id = {count.item_id}"))

  stock.add_at_laundry(edit tx, count.item_id, count.pieces - on_books)
  Created(save(by, edit tx, :count, count.item_id, count.pieces, on_books))
}

// A count saves what the books said, which explains its change to the pool. That comes from the
// hotels' records, so it isn't in the reply.
fn save(
  by: Launderer,
  edit tx: Tx,
  kind: Kind,
  item_id: Int,
  pieces: Int,
  on_books: Int? = none,
) -> Record {
  row.required(tx.execute_one<Record>("""
    insert into {access.laundry_records(by)} (kind, item_id, pieces, on_books, recorded_by)
    values ({kind}, {item_id}, {pieces}, {on_books}, {by.account_id})
    returning *
    """))
}

fn list_records(by: Launderer, paging: owned.Wanted<100>) -> Page<Record> {
  db.page<Record>(access.laundry_records(by), "id desc", paging.page())
}

data Correction is Json { pieces: SomePieces }

fn correct_record(by: Launderer, edit tx: Tx, id: Int, new: Correction) -> Record {
  record = correct_books(by, edit tx, id, new.pieces)
  corrected = Record { ..record, pieces: new.pieces }
  tx.save(access.laundry_records(by), record, corrected)
  corrected
}

// Takes back a wash or a discard that was entered by mistake.
fn take_back_record(by: Launderer, edit tx: Tx, id: Int) {
  record = correct_books(by, edit tx, id, 0)
  tx.delete(access.laundry_records(by), record)
}

// Corrects the books for a wash or a discard that was really of `pieces`, and returns it as it's
// saved.
fn correct_books(by: Launderer, edit tx: Tx, id: Int, pieces: Int) -> Record {
  record = error.found(tx.find<Record>(access.laundry_records(by), id))
  match record.kind {
    :wash => {}
    :discard => {
      // Discards and counts share their ids, so a discard's own id serves as its mark.
      last_laundry_count = id
      raised_by = pieces - record.pieces
      if raised_by > 0
          and stock.next_laundry_count(edit tx, record.item_id, last_laundry_count) is none {
        stock.check_pool_has(edit tx, record.item_id, raised_by)
      }

      stock.correct_at_laundry(edit tx, record.item_id, last_laundry_count, -raised_by)
    }
    :count => fail error.conflict("To correct the laundry's count, count again.", code: "recount")
  }

  record
}
