// Revises the estimates of a hotel's dirty carts when it's counted, and restores them when the
// count is taken back. Both change only the carts' lines, and return the revision for
// src/cart_moves.
//
// Postgres's statistics may know nothing of a hotel, or of its latest carts. It then expects one
// row, and may join carts to lines by reading all of one for each of the other. So no statement
// here leaves it that choice: `offset 0` in a lateral subquery has it look up each cart's lines by
// key.
import sql { Row }
import server/db { Tx }
import server/row
import ./access { AtHotel, Carts }
import ./cart_moves { Revision }
import ./carts { Kind }
import ./rules/reconcile { Load }

// The carts that a count can revise: a hotel's unsorted dirty ones that are open, or else those
// that an earlier count closed.
pub type Revisable = open | closed_by(count_id: Int)

fn Revisable.rows(self, at: AtHotel) -> sql.Rows<Carts> {
  unsorted = access.carts(at).read_only().where("kind = {Kind.dirty} and sorted_at is null")
  match self {
    :open => unsorted.where("count_id is null")
    :closed_by(count_id) => unsorted.where("count_id = {count_id}")
  }
}

// What the carts weighed together.
pub fn Revisable.grams(self, edit tx: Tx, at: AtHotel) -> Size {
  row.required(tx.one<Size>("select coalesce(sum(damp_grams), 0)::bigint from {@rows(at)}"))
}

data ItemTotal is Row { item_id: Int, pieces: Size }

// The pieces that the carts were estimated to hold before any count, by item.
pub fn Revisable.first_pieces(self, edit tx: Tx, at: AtHotel) -> Map<Int, Size> {
  totals = tx.all<ItemTotal>("""
    select item_id, sum(first_pieces)::bigint as pieces
    from {@rows(at)} cross join lateral (
      select item_id, first_pieces from {access.cart_lines(at)} where cart_id = cart.id offset 0) line
    group by item_id
    """)

  Map.of(totals, total => (total.item_id, total.pieces))
}

// `load` has the cart's first estimate of an item, and `on_line` its present one. A cart has no
// line for an item that the hotel only began to stock afterward.
data LoadedCart is Row { id: Int, load: Load, on_line: Int? }

fn Revisable.load(self, edit tx: Tx, at: AtHotel, item_id: Int) -> List<LoadedCart> {
  tx.all<LoadedCart>("""
    select id, damp_grams as cart_grams, coalesce(first_pieces, 0) as pieces, pieces as on_line
    from {@rows(at)} left join lateral (
      select first_pieces, pieces from {access.cart_lines(at)}
      where cart_id = cart.id and item_id = {item_id} offset 0) line on true
    where damp_grams is not null order by id
    """)
}

// Has the carts hold `correction` more pieces of an item than their first estimates, whatever they
// hold now. Returns none if that changes nothing.
pub fn Revisable.revise(
  self,
  edit tx: Tx,
  at: AtHotel,
  count_id: Int,
  item_id: Int,
  correction: Int,
) -> Revision? {
  claim access.writable_items never called

  match self {
    // These hold their first estimates, which is what taking the count back restores.
    :open => {
      if correction == 0 { return none }
      correct_lines(edit tx, at, count_id, item_id, @load(edit tx, at, item_id), correction)
    }

    // These hold what an earlier count left, so that's saved for `restore`.
    :closed_by(closed_by) => {
      loaded = @load(edit tx, at, item_id)
      revision = try correct_lines(edit tx, at, count_id, item_id, loaded, correction)
      tx.execute("""
        insert into {access.earlier_estimates(at)}
          (hotel_id, count_id, item_id, closed_by, cart_ids, pieces)
        values ({at.hotel_id}, {count_id}, {item_id}, {closed_by}, {revision.cart_ids}::bigint[],
          {loaded.map(cart => cart.on_line)}::bigint[])
        """)

      revision
    }
  }
}

fn correct_lines(
  edit tx: Tx,
  at: AtHotel,
  count_id: Int,
  item_id: Int,
  loaded: [LoadedCart],
  correction: Int,
) -> Revision? {
  pieces = reconcile.revised(loaded.map(cart => cart.load), correction)
  gained = List.filled_by(loaded.size, i => pieces[i] - (loaded[i].on_line else 0))
  if gained.all(change => change == 0) { return none }

  cart_ids = loaded.map(cart => cart.id)
  set_lines(edit tx, at, item_id, cart_ids, pieces)
  Revision { count_id, item_id, cart_ids, gained }
}

fn set_lines(edit tx: Tx, at: AtHotel, item_id: Int, cart_ids: [Int], pieces: [Int]) {
  tx.execute("""
    insert into {access.cart_lines(at)} (hotel_id, cart_id, item_id, first_pieces, pieces)
    select {at.hotel_id}, unnest({cart_ids}::bigint[]), {item_id}, 0, unnest({pieces}::bigint[])
    on conflict (hotel_id, cart_id, item_id) do update set pieces = excluded.pieces
    """)
}

// What the carts held of an item before a recount, in order of cart, or none where one had no line.
data Earlier is Row { closed_by: Int, pieces: List<Size?> }

// Leaves an item in the carts as it was before the hotel's latest count, which made `correction`.
// Returns the revision that this undoes, or none if the count made none.
pub fn restore(
  edit tx: Tx,
  at: AtHotel,
  count_id: Int,
  item_id: Int,
  correction: Int,
) -> Revision? {
  claim access.writable_items never called

  earlier = tx.one<Earlier>("""
    select closed_by, pieces from {access.earlier_estimates(at)}
    where count_id = {count_id} and item_id = {item_id}
    """)

  if earlier is none and correction == 0 { return none }

  // If it saved nothing, it revised the carts that it closed, which held their first estimates.
  loaded = Revisable.closed_by(earlier?.closed_by else count_id).load(edit tx, at, item_id)
  before = earlier?.pieces else loaded.map(cart => some(cart.load.pieces))
  restore_lines(edit tx, at, item_id, loaded, before)

  gained = List.filled_by(loaded.size, i => (loaded[i].on_line else 0) - (before[i] else 0))
  Revision { count_id, item_id, cart_ids: loaded.map(cart => cart.id), gained }
}

fn restore_lines(edit tx: Tx, at: AtHotel, item_id: Int, loaded: [LoadedCart], before: [Size?]) {
  var cart_ids = List<Int>(), pieces = List<Int>(), without_line = List<Int>()
  for i, cart in loaded {
    if before[i] == cart.on_line { continue }
    match before[i] {
      some(held) => {
        cart_ids.push(cart.id)
        pieces.push(held)
      }
      none => without_line.push(cart.id)
    }
  }

  set_lines(edit tx, at, item_id, cart_ids, pieces)
  if not without_line.is_empty() {
    tx.execute(
      "delete from {access.cart_lines(at)} where item_id = {item_id} and cart_id = any({without_line})"
    )
  }
}

// These carts can't be taken back now, and only a recount revises them again.
pub fn close_carts(edit tx: Tx, at: AtHotel, count_id: Int) {
  tx.execute("update {access.carts(at)} set count_id = {count_id} where count_id is null")
}

// Undoes `close_carts`, for a count that's taken back.
pub fn open_carts(edit tx: Tx, at: AtHotel, count_id: Int) {
  claim access.writable_items never called

  tx.execute("update {access.carts(at)} set count_id = null where count_id = {count_id}")
}
