// Carts of linen, which leave a hotel dirty by weight and come back clean by count.
import error
import format { Flat }
import json { Json }
import sql { Row }
import server/db { Page, Tx }
import server/http { Created }
import server/owned
import server/row
import server/verbs { Verbs }
import ./access { AtHotel, Holder }
import ./cart_moves
import ./holdings { Stocked }
import ./rules/estimate { DirtyCart }
import ./samples
import ./stock
import ./units { SomePieces }

pub fn add_routes(edit router: http.Router<Holder>) {
  router.change("POST /hotels/:hotel/dirty-carts", record_dirty)
  router.change("PUT /hotels/:hotel/dirty-carts/:id", correct_dirty)
  router.change("POST /hotels/:hotel/clean-carts", record_clean)
  router.query("GET /hotels/:hotel/carts", list_carts)
  router.change("DELETE /hotels/:hotel/carts/:id", take_back_cart)
}

pub type Kind = dirty | clean
pub Kind is Json
pub Kind is Row

pub data Header {
  id: Int,
  kind: Kind,
  damp_grams: Int?,
  occupied_rooms: Int?,
  count_id: Int?,  // the count that took it into account. Until then, the cart is open.
  recorded_by: Int,
  recorded_at: Moment,
  taken_back_by: Int?,
  taken_back_at: Moment?,
  sorted_by: Int?,
  sorted_at: Moment?,
  corrected_by: Int?,
  corrected_at: Moment?,
  entered_damp_grams: Int?,  // A corrected cart keeps the figures that it was first entered with.
  entered_occupied_rooms: Int?,
}

pub Header is Json
pub Header is Row

pub fn Header.check_open(self) {
  if @taken_back_at is not none {
    fail error.conflict("This cart has been taken back already.", code: "taken_back")
  }

  if @count_id is not none {
    fail error.conflict("A count has since taken this cart into account.", code: "counted")
  }
}

fn Header.check_hotel_may_change(self) {
  @check_open()
  if @sorted_at is not none {
    fail error.conflict("The laundry has sorted this cart.", code: "sorted")
  }
}

// `first_pieces` is what the cart was recorded with, or last corrected to, and `pieces` is what
// it's now thought to hold.
pub data Line { item_id: Int, first_pieces: Int, pieces: Int }
pub Line is Json
pub Line is Row

data Cart is Json { header: Flat<Header>, lines: List<Line> }

fn record_dirty(at: AtHotel, edit tx: Tx, new: DirtyCart) -> Created<Cart> {
  Created(save(edit tx, at, new, estimated_lines(edit tx, at, new)))
}

fn estimated_lines(edit tx: Tx, at: AtHotel, new: DirtyCart) -> List<Line> {
  stocked = holdings.stocked(edit tx, at)
  tolerance = holdings.tolerance(edit tx, at)
  estimates = match samples.of_hotel(edit tx, at) {
    some(sample) => sample.pieces_in(new, tolerance)
    none => estimate.pieces_in(new, stocked.map(item => item.usage), tolerance)
      else fail error.conflict(
        "A controller has to set what this hotel's rooms use.",
        code: "no_usage",
      )
  }

  List.filled_by(stocked.size, i => new_line(stocked[i].item_id, estimates[i]))
}

fn correct_dirty(at: AtHotel, edit tx: Tx, id: Int, new: DirtyCart) -> Cart {
  // A revised estimate never changes the pool's total, even if the laundry has counted since. So
  // pieces only move between the hotel and the laundry, and none is lost.
  claim stock.add_at_hotel never called and stock.add_at_laundry never called
  claim never uses access.writable_items except [stock.move_to_laundry]

  dirty = access.carts_on_record(at).where("kind = {Kind.dirty}")
  error.found(tx.find<Header>(dirty, id)).check_hotel_may_change()
  lines = estimated_lines(edit tx, at, new)

  before = lines_of(edit tx, at, id)
  tx.execute("delete from {access.cart_lines(at)} where cart_id = {id}")
  insert_lines(edit tx, at, id, lines)
  cart_moves.move_difference(edit tx, at, id, before)

  cart = row.required(tx.execute_one<Header>("""
    update {access.carts(at)}
    set damp_grams = {new.damp_grams}, occupied_rooms = {new.occupied_rooms},
      corrected_by = {at.account_id}, corrected_at = now(),
      entered_damp_grams = coalesce(entered_damp_grams, damp_grams),
      entered_occupied_rooms = coalesce(entered_occupied_rooms, occupied_rooms)
    where id = {id} returning *
    """))

  Cart { header: Flat(cart), lines }
}

pub data CountedLine { item_id: Int, pieces: SomePieces }
pub CountedLine is Json
pub CountedLine is Row

// What was counted by hand in a cart: a delivery, or a dirty one that the laundry has sorted.
pub data Contents { lines: List<CountedLine> }
pub Contents is Json

fn Contents.item_ids(self) -> Set<Int> { Set.of(@lines.map(line => line.item_id)) }

pub fn Contents.has_a_line_each(self) -> Bool {
  not @lines.is_empty() and @item_ids().size == @lines.size
}

pub fn Contents.check_stocked(self, stocked: [Stocked]) {
  if not Set.of(stocked.map(item => item.item_id)).has_all(@item_ids()) {
    fail error.conflict("This hotel doesn't stock one of those items.", code: "not_stocked")
  }
}

fn record_clean(at: AtHotel, edit tx: Tx, new: Contents) -> Created<Cart> {
  if not new.has_a_line_each() {
    fail error.bad_request("A clean cart needs one line for each item that's in it.")
  }

  new.check_stocked(holdings.stocked(edit tx, at))
  lines = new.lines.map(line => new_line(line.item_id, line.pieces)).sorted_by(line => line.item_id)
  for line in lines { stock.check_pool_has(edit tx, line.item_id, line.pieces) }
  Created(save(edit tx, at, none, lines))
}

fn new_line(item_id: Int, pieces: Int) -> Line { Line { item_id, first_pieces: pieces, pieces } }

data StoredLine is Row { hotel_id: Int, cart_id: Int, line: Line }

// A cart that wasn't weighed is a clean one.
fn save(edit tx: Tx, at: AtHotel, weighed: DirtyCart?, take lines: List<Line>) -> Cart {
  kind: Kind = if weighed is none { :clean } else { :dirty }
  cart = row.required(tx.execute_one<Header>("""
    insert into {access.carts(at)} (hotel_id, kind, damp_grams, occupied_rooms, recorded_by)
    values ({at.hotel_id}, {kind}, {weighed?.damp_grams}, {weighed?.occupied_rooms}, {at.account_id})
    returning *
    """))

  insert_lines(edit tx, at, cart.id, lines)
  cart_moves.move_lines(edit tx, at, kind, lines)
  Cart { header: Flat(cart), lines }
}

fn insert_lines(edit tx: Tx, at: AtHotel, cart_id: Int, lines: [Line]) {
  _ = tx.insert_all(
    access.cart_lines(at),
    lines.map(line => StoredLine { hotel_id: at.hotel_id, cart_id, line }),
  )
}

fn list_carts(at: AtHotel, edit tx: Tx, paging: owned.Wanted<100>) -> Page<Cart> {
  page = tx.page<Header>(access.carts_on_record(at), "id desc", paging.page())
  carts = page.items.map(cart => Cart { header: Flat(cart), lines: lines_of(edit tx, at, cart.id) })
  Page { items: carts, next: page.next }
}

pub fn lines_of(edit tx: Tx, at: AtHotel, cart_id: Int) -> List<Line> {
  tx.all<Line>("select * from {access.cart_lines(at)} where cart_id = {cart_id} order by item_id")
}

pub data MarkedCart { cart: Header, last_laundry_count: Int }
pub MarkedCart is Row

// Takes back a cart that was entered by mistake. It stays in the hotel's list, with its lines.
fn take_back_cart(at: AtHotel, edit tx: Tx, id: Int) {
  marked = error.found(tx.find<MarkedCart>(access.carts_on_record(at), id))
  cart = marked.cart
  if cart.kind == :clean and not at.may_take_back_delivery(cart.recorded_by) {
    fail error.forbidden()
  }

  cart.check_hotel_may_change()
  cart_moves.take_back_all(edit tx, at, marked)
  tx.must_change("""
    update {access.carts(at)} set taken_back_by = {at.account_id}, taken_back_at = now()
    where id = {id}
    """)
}
