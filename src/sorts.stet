// Dirty carts that the laundry counts by hand as it sorts them.
import error
import format { Flat }
import json { Json }
import server/db { Page, Tx }
import server/http
import server/owned
import server/row
import server/verbs { Verbs }
import ./access { AtHotel, CartToSort, Holder, Launderer }
import ./cart_moves
import ./carts { Contents, CountedLine, Header }
import ./holdings { Stocked }
import ./rules/estimate { Batch }
import ./stock
import ./units { CartGrams }

pub fn add_routes(edit router: http.Router<Holder>) {
  router.query("GET /laundry/carts", list_carts)
  router.change("PUT /laundry/carts/:id/sort", sort_cart)
  router.change("DELETE /laundry/carts/:id/sort", take_back_sort)
}

// `lines` is what the laundry counted, and never an estimate.
data Cart is Json { header: Flat<CartToSort>, lines: List<CountedLine>? }

fn with_sort(by: Launderer, edit tx: Tx, cart: CartToSort) -> Cart {
  if cart.sorted_at is none { return Cart { header: Flat(cart), lines: none } }
  lines = tx.all<CountedLine>("""
    select item_id, pieces from {access.sorted_lines(by)} line
    where hotel_id = {cart.hotel_id} and cart_id = {cart.id} order by item_id
    """)

  Cart { header: Flat(cart), lines }
}

data Filter is http.Query { hotel_id: Int? }

fn list_carts(by: Launderer, edit tx: Tx, filter: Filter, paging: owned.Wanted<100>) -> Page<Cart> {
  var open = access.carts_to_sort(by)
  if filter.hotel_id is some(hotel_id) { open = open.where("hotel_id = {hotel_id}") }
  page = tx.page<CartToSort>(open, "id desc", paging.page())
  Page { items: page.items.map(cart => with_sort(by, edit tx, cart)), next: page.next }
}

fn sort_cart(by: Launderer, edit tx: Tx, id: Int, sort: Contents) -> Cart {
  // Pieces only move between the hotel and the laundry, so none is lost or joins the pool.
  claim stock.add_at_hotel never called and stock.add_at_laundry never called
  claim never uses access.writable_items except [stock.move_to_laundry]

  if not sort.has_a_line_each() {
    fail error.bad_request("A sort needs one line for each item that's in the cart.")
  }

  at = access.launderer_at_cart(by, edit tx, id)
  cart = open_cart(edit tx, at, id)
  stocked = holdings.stocked(edit tx, at)
  sort.check_stocked(stocked)
  check_weight(sort, stocked, cart.damp_grams else panic("a dirty cart has been weighed"))

  before = carts.lines_of(edit tx, at, id)
  save_lines(edit tx, at, id, sort)
  cart_moves.move_difference(edit tx, at, id, before)
  tx.must_change("""
    update {access.carts(at)} set sorted_by = {by.account_id}, sorted_at = now() where id = {id}
    """)

  with_sort(by, edit tx, row.required(tx.find<CartToSort>(access.carts_to_sort(by), id)))
}

fn take_back_sort(by: Launderer, edit tx: Tx, id: Int) {
  claim stock.add_at_hotel never called and stock.add_at_laundry never called
  claim never uses access.writable_items except [stock.move_to_laundry]

  at = access.launderer_at_cart(by, edit tx, id)
  if open_cart(edit tx, at, id).sorted_at is none {
    fail error.conflict("This cart hasn't been sorted.", code: "not_sorted")
  }

  before = carts.lines_of(edit tx, at, id)
  restore_estimate(edit tx, at, id)
  cart_moves.move_difference(edit tx, at, id, before)
  tx.must_change("update {access.carts(at)} set sorted_by = null, sorted_at = null where id = {id}")
}

fn open_cart(edit tx: Tx, at: AtHotel, id: Int) -> Header {
  cart = row.required(tx.find<Header>(access.carts_on_record(at), id))
  cart.check_open()
  cart
}

fn check_weight(sort: Contents, stocked: [Stocked], cart_grams: CartGrams) {
  pieces = Map.of(sort.lines, line => (line.item_id, line.pieces))
  batches =
    stocked.map(item => Batch { usage: item.usage, pieces: pieces.get(item.item_id) else 0 })
  if not estimate.could_weigh(batches, cart_grams) {
    fail error.conflict(
      "Those pieces would usually weigh under half or over twice what this cart did.",
      code: "wrong_weight",
    )
  }
}

fn save_lines(edit tx: Tx, at: AtHotel, id: Int, sort: Contents) {
  remove_added_lines(edit tx, at, id)
  tx.execute(
    "update {access.cart_lines(at)} set pieces = 0, sorted_pieces = 0 where cart_id = {id}"
  )

  // A cart has no line for an item that the hotel only began to stock afterward.
  (item_ids, pieces) = (sort.lines.map(line => line.item_id), sort.lines.map(line => line.pieces))
  tx.execute("""
    insert into {access.cart_lines(at)}
      (hotel_id, cart_id, item_id, first_pieces, pieces, sorted_pieces, is_added_by_sort)
    select {at.hotel_id}, {id}, item_id, 0, pieces, pieces, true
    from unnest({item_ids}::bigint[], {pieces}::bigint[]) counted (item_id, pieces)
    on conflict (hotel_id, cart_id, item_id)
      do update set pieces = excluded.pieces, sorted_pieces = excluded.sorted_pieces
    """)
}

fn restore_estimate(edit tx: Tx, at: AtHotel, id: Int) {
  remove_added_lines(edit tx, at, id)
  tx.execute("""
    update {access.cart_lines(at)} set pieces = first_pieces, sorted_pieces = null
    where cart_id = {id}
    """)
}

fn remove_added_lines(edit tx: Tx, at: AtHotel, id: Int) {
  tx.execute("delete from {access.cart_lines(at)} where cart_id = {id} and is_added_by_sort")
}
