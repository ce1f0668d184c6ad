// The books: how many pieces of each item the pool has, and where they are. Every change to them
// goes through this module.
import error
import server/db { Tx }
import ./access

// Pieces join the pool at the laundry, or leave it there if `pieces` is negative.
pub fn add_at_laundry(edit tx: Tx, item_id: Int, pieces: Int) {
  tx.must_change("""
    update {access.items()} set in_pool = in_pool + {pieces}, at_laundry = at_laundry + {pieces}
    where id = {item_id}
    """)
}

// One place's books rest on estimates, and may be behind what's really there. So the number that
// someone has counted out is only refused if the whole pool doesn't have that many.
pub fn check_pool_has(edit tx: Tx, item_id: Int, pieces: Int) {
  in_pool = error.found(tx.one<Int>("select in_pool from {access.items()} where id = {item_id}"))
  if pieces > in_pool {
    fail error.conflict("The whole pool has fewer pieces than that.", code: "more_than_pool")
  }
}
