// The books: how many pieces of each item the pool has, and where they are. Every change to them
// goes through this module.
//
// Undoing a record mustn't undo what the laundry has counted since. So a record is marked with its
// `last_laundry_count`, which the database fills in as it's saved. The laundry's counts with a
// higher id than that came after the record.
import error
import server/db { Tx }
import ./access { AtHotel }

// Pieces go from a hotel to the laundry, or the other way if `pieces` is negative. This leaves
// `in_pool` alone, and the database refuses books whose places don't add up to that.
pub fn move_to_laundry(edit tx: Tx, at: AtHotel, item_id: Int, pieces: Int) {
  tx.must_change(
    "update {access.writable_items()} set at_laundry = at_laundry + {pieces} where id = {item_id}"
  )
  tx.must_change(
    "update {access.holdings(at)} set held = held - {pieces} where item_id = {item_id}"
  )
}

// Pieces join the pool at the laundry, or leave it there if `pieces` is negative.
pub fn add_at_laundry(edit tx: Tx, item_id: Int, pieces: Int) {
  tx.must_change("""
    update {access.writable_items()}
    set in_pool = in_pool + {pieces}, at_laundry = at_laundry + {pieces} where id = {item_id}
    """)
}

// The laundry's first count of an item after a record with this mark.
pub fn next_laundry_count(edit tx: Tx, item_id: Int, last_laundry_count: Int) -> Int? {
  tx.one<Int>("""
    select id from {access.laundry_counts()} where item_id = {item_id} and id > {last_laundry_count}
    order by id limit 1
    """)
}

// A record with this mark should have added `pieces` more to the laundry. If that has counted the
// item since, its books are right already, and only what they said then has changed.
pub fn correct_at_laundry(edit tx: Tx, item_id: Int, last_laundry_count: Int, pieces: Int) {
  match next_laundry_count(edit tx, item_id, last_laundry_count) {
    some(count_id) => tx.must_change(
      "update {access.laundry_counts()} set on_books = on_books + {pieces} where id = {count_id}"
    )
    none => add_at_laundry(edit tx, item_id, pieces)
  }
}

// Pieces join the pool at a hotel, or leave it there if `pieces` is negative. The hotel's confirmed
// loss changes by `missing`.
pub fn add_at_hotel(edit tx: Tx, at: AtHotel, item_id: Int, pieces: Int, missing: Int) {
  tx.must_change(
    "update {access.writable_items()} set in_pool = in_pool + {pieces} where id = {item_id}"
  )
  tx.must_change("""
    update {access.holdings(at)} set held = held + {pieces}, missing = missing + {missing}
    where item_id = {item_id}
    """)
}

// Undoes a move to the laundry that has this mark, as if it never had been. If the laundry has
// counted since, it keeps what it found, so the pool's total changes with the hotel's books.
pub fn take_back_move(
  edit tx: Tx,
  at: AtHotel,
  item_id: Int,
  last_laundry_count: Int,
  pieces: Int,
) {
  add_at_hotel(edit tx, at, item_id, pieces, missing: 0)
  correct_at_laundry(edit tx, item_id, last_laundry_count, -pieces)
}

// One place's books rest on estimates, and may be behind what's really there. So the number that
// someone has counted out is only refused if the whole pool doesn't have that many.
pub fn check_pool_has(edit tx: Tx, item_id: Int, pieces: Int) {
  in_pool = error.found(tx.one<Int>("select in_pool from {access.items()} where id = {item_id}"))
  if pieces > in_pool {
    fail error.conflict("The whole pool has fewer pieces than that.", code: "more_than_pool")
  }
}
