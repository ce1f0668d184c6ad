// What a cart moves between its hotel and the laundry.
//
// A cart moves its pieces when it's entered. It moves the difference each time that it's corrected,
// sorted or revised by a count, and each time that a sort or a count is taken back. Taking the cart
// back undoes all of those moves. The laundry may have counted between any two, so each has its own
// mark (see src/stock), and is undone by itself.
//
// The first move isn't saved, since it's what the later ones leave of the cart's lines. Those are
// saved in two tables, which no other module reaches:
// - sort_move has the moves of corrections as well as of sorts, with a row for each.
// - undone_revision has a count's move and its undoing in one row, for all of the count's carts.
import sql { Row }
import server/db { Tx }
import ./access { AtHotel }
import ./carts { Kind, Line, MarkedCart }
import ./stock

// `pieces` went to the laundry, or came from it if that's negative.
data Move is Row { item_id: Int, last_laundry_count: Int, pieces: Int }

// A new cart's first move.
pub fn move_lines(edit tx: Tx, at: AtHotel, kind: Kind, lines: [Line]) {
  for line in lines {
    stock.move_to_laundry(edit tx, at, line.item_id, sent(line, kind))
  }
}

// The pieces that a cart's line takes to the laundry, which are negative for a delivery.
fn sent(line: Line, kind: Kind) -> Int {
  match kind {
    :dirty => line.pieces
    :clean => -line.pieces
  }
}

// Moves what a correction or a sort has added to the cart, whose lines were `before`.
pub fn move_difference(edit tx: Tx, at: AtHotel, cart_id: Int, before: [Line]) {
  var gained = Map.of(carts.lines_of(edit tx, at, cart_id), line => (line.item_id, line.pieces))
  for line in before { gained.get_or_insert(line.item_id, 0) -= line.pieces }
  for item_id, pieces in gained {
    if pieces == 0 { continue }
    stock.move_to_laundry(edit tx, at, item_id, pieces)
    tx.execute("""
      insert into {access.sort_moves(at)} (hotel_id, cart_id, item_id, pieces)
      values ({at.hotel_id}, {cart_id}, {item_id}, {pieces})
      on conflict (hotel_id, cart_id, item_id, last_laundry_count)
        do update set pieces = sort_move.pieces + excluded.pieces
      """)
  }
}

// How many pieces of an item a count added to each of some carts.
pub data Revision { count_id: Int, item_id: Int, cart_ids: List<Int>, gained: List<Int> }

// This saves nothing, since the carts can't be taken back while the count stands.
pub fn move_revision(edit tx: Tx, at: AtHotel, revision: Revision) {
  // Pieces only move between the hotel and the laundry, so none is lost or joins the pool.
  claim stock.add_at_hotel never called and stock.add_at_laundry never called
  claim never uses access.writable_items except [stock.move_to_laundry]

  stock.move_to_laundry(edit tx, at, revision.item_id, revision.gained.sum())
}

// Undoes `move_revision`, for a count with this mark that's taken back.
pub fn move_revision_back(edit tx: Tx, at: AtHotel, revision: Revision, last_laundry_count: Int) {
  claim stock.add_at_hotel never called and stock.add_at_laundry never called
  claim never uses access.writable_items except [stock.move_to_laundry]

  Revision { count_id, item_id, cart_ids, gained } = revision
  stock.move_to_laundry(edit tx, at, item_id, -gained.sum())

  // The two moves cancel out, unless the laundry has counted in between.
  if stock.next_laundry_count(edit tx, item_id, last_laundry_count) is none { return }
  tx.execute("""
    insert into {access.undone_revisions(at)}
      (hotel_id, count_id, item_id, made_since, cart_ids, gained)
    values ({at.hotel_id}, {count_id}, {item_id}, {last_laundry_count}, {cart_ids}::bigint[],
      {gained}::bigint[])
    """)
}

// Undoes all that an open cart has moved.
pub fn take_back_all(edit tx: Tx, at: AtHotel, marked: MarkedCart) {
  for move in all_moves(edit tx, at, marked) {
    stock.take_back_move(edit tx, at, move.item_id, move.last_laundry_count, move.pieces)
  }
}

fn all_moves(edit tx: Tx, at: AtHotel, marked: MarkedCart) -> List<Move> {
  MarkedCart { cart, last_laundry_count } = marked
  later = later_moves(edit tx, at, cart.id)
  first = carts.lines_of(edit tx, at, cart.id).map(line => {
    moved_later = later.filter(move => move.item_id == line.item_id).sum(move => move.pieces)
    Move { item_id: line.item_id, last_laundry_count, pieces: sent(line, cart.kind) - moved_later }
  })

  first + later
}

// The cart is open, so any count that revised it has been taken back. A row of undone_revision is
// then two opposite moves, whose marks are `made_since` and `undone_since`.
fn later_moves(edit tx: Tx, at: AtHotel, cart_id: Int) -> List<Move> {
  moves = tx.all<Move>("""
    select item_id, last_laundry_count, pieces from {access.sort_moves(at)} where cart_id = {cart_id}
    union all
    select item_id, last_laundry_count, sign * gained[array_position(cart_ids, {cart_id})]
    from {access.undone_revisions(at)} cross join lateral (
      values (undone_revision.made_since, 1), (undone_revision.undone_since, -1))
      move (last_laundry_count, sign)
    where {cart_id} = any(cart_ids)
    """)

  moves.filter(move => move.pieces != 0)
}
