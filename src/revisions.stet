// Revises the estimates of a hotel's dirty carts when it's counted.
import sql { Row }
import server/db { Tx }
import server/row
import ./access { AtHotel }
import ./carts { Kind }
import ./rules/reconcile { Load }
import ./stock

// What the dirty carts since the hotel's last count weighed together.
pub fn open_grams(edit tx: Tx, at: AtHotel) -> Size {
  row.required(tx.one<Size>("""
    select coalesce(sum(damp_grams), 0)::bigint from {access.carts(at)} where count_id is null
    """))
}

data ItemTotal is Row { item_id: Int, pieces: Size }

// The pieces that those carts are estimated to have held, by item.
pub fn open_pieces(edit tx: Tx, at: AtHotel) -> Map<Int, Size> {
  totals = tx.all<ItemTotal>("""
    select item_id, sum(pieces)::bigint as pieces
    from {access.carts(at)} join {access.cart_lines(at)} on cart_id = cart.id
    where count_id is null and kind = {Kind.dirty} group by item_id
    """)

  Map.of(totals, total => (total.item_id, total.pieces))
}

data OpenCart is Row { id: Int, load: Load }

// Adds `correction` pieces of an item to those carts. The pieces move between the hotel and the
// laundry, and none joins the pool or leaves it.
pub fn revise_open_carts(edit tx: Tx, at: AtHotel, item_id: Int, correction: Int) {
  claim stock.add_at_hotel never called and stock.add_at_laundry never called
  claim never uses access.writable_items except [stock.move_to_laundry]

  if correction == 0 { return }

  // A cart has no line for an item that the hotel only began to stock afterward.
  open = tx.all<OpenCart>("""
    select id, damp_grams as cart_grams, coalesce(pieces, 0) as pieces
    from {access.carts(at)} left join {access.cart_lines(at)} on cart_id = cart.id and item_id = {item_id}
    where count_id is null and damp_grams is not null order by id
    """)

  cart_ids = open.map(cart => cart.id)
  pieces = reconcile.revised(open.map(cart => cart.load), correction)
  tx.execute("""
    insert into {access.cart_lines(at)} (hotel_id, cart_id, item_id, first_pieces, pieces)
    select {at.hotel_id}, unnest({cart_ids}::bigint[]), {item_id}, 0, unnest({pieces}::bigint[])
    on conflict (hotel_id, cart_id, item_id) do update set pieces = excluded.pieces
    """)

  stock.move_to_laundry(edit tx, at, item_id, correction)
}

// Later counts leave these carts alone.
pub fn close_carts(edit tx: Tx, at: AtHotel, count_id: Int) {
  tx.execute("update {access.carts(at)} set count_id = {count_id} where count_id is null")
}

// Gives the carts that a count closed their first estimates again.
pub fn reopen_carts(edit tx: Tx, at: AtHotel, count_id: Int) {
  claim access.writable_items never called

  tx.execute("""
    update {access.cart_lines(at)} set pieces = first_pieces
    where pieces <> first_pieces
      and cart_id in (select cart.id from {access.carts(at)} where cart.count_id = {count_id})
    """)

  tx.execute("update {access.carts(at)} set count_id = null where count_id = {count_id}")
}
