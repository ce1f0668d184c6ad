// A hotel's physical counts, which correct its carts and confirm its losses.
import error
import format { Flat }
import json { Json }
import sql { Row }
import server/db { Page, Tx }
import server/http { Created }
import server/owned
import server/row
import server/verbs { Verbs }
import ./access { AtHotel, Controller, Holder }
import ./cart_moves
import ./count_basis { Basis, Books }
import ./revisions
import ./rules/reconcile { Finding, Tally }
import ./stock
import ./units { Pieces }

pub fn add_routes(edit router: http.Router<Holder>) {
  router.query("GET /hotels/:hotel/counts", list_counts)

  // These rewrite all the carts between two counts. A count that ran out of time would have even
  // more to do at its next try, so the hotel could never be counted.
  router.with(http.Options { time_limit: 10m }, group => {
    group.change("POST /hotels/:hotel/counts", record_count)
    group.change("DELETE /hotels/:hotel/counts/:id", take_back_count)
  })
}

// A long transaction that conflicts with another has to start again, and so might never finish. So
// this makes every other write wait for ours. Each takes a slot first, so if any has been saved
// since ours began, we start again here, before the work is done.
fn hold_other_writes(edit tx: Tx) {
  _ = tx.all<Int>("select id from {access.write_slots()} order by id for update")
}

// `in_use` is the rest of the hotel's linen: on beds, in bathrooms, or dirty and not yet in a cart.
// It has no default, since a hotel that left it out would be charged for all of that.
data Counted is Json { item_id: Int, in_closets: Pieces, in_use: Pieces }
data NewCount is Json { lines: List<Counted> }

data Header is Json, Row { id: Int, recorded_by: Int, recorded_at: Moment }

data Line is Json, Row {
  item_id: Int,
  on_books: Int,
  in_closets: Int,
  in_use: Int,
  correction: Int,
  missing: Int,
  brought_in: Int,
  already_charged_for: Int,  // lost pieces that the hotel had paid for before this count
}

fn Line.added_to_pool(self) -> Int { @brought_in - @missing }

data Count is Json { header: Flat<Header>, lines: List<Line> }
data StoredLine is Row { hotel_id: Int, count_id: Int, line: Line, damp_centigrams: Int }

fn record_count(at: AtHotel, edit tx: Tx, new: NewCount) -> Created<Count> {
  hold_other_writes(edit tx)
  books = count_basis.todays_books(edit tx, at)
  counted = new.lines.sorted_by(line => line.item_id)

  // The items share the carts' weight, so one can't be explained without the others.
  if counted.is_empty() or counted.map(line => line.item_id) != books.map(item => item.item_id) {
    fail error.conflict(
      "A count needs one line for each item that the hotel stocks, and no others.",
      code: "incomplete_count",
    )
  }

  basis = count_basis.of_next_count(edit tx, at, books)
  findings = explain(edit tx, at, basis, counted)

  // A line says what the count changes in today's books, so it leaves out what's in them already.
  lines =
    List.filled_by(books.size, i => counted[i].line(books[i], findings[i].less(basis.replaced[i])))
  count = save(edit tx, at, basis, lines)
  for i, line in lines {
    revised = basis.carts.revise(edit tx, at, count.id, line.item_id, findings[i].correction)
    if revised is some(revision) { cart_moves.move_revision(edit tx, at, revision) }
    stock.add_at_hotel(edit tx, at, line.item_id, line.added_to_pool(), line.missing)
  }

  revisions.close_carts(edit tx, at, count.id)
  Created(Count { header: Flat(count), lines })
}

// Sets what was counted against the books that the count goes by.
fn explain(edit tx: Tx, at: AtHotel, basis: Basis, counted: [Counted]) -> List<Finding> {
  in_carts = basis.carts.first_pieces(edit tx, at)
  tallies = List.filled_by(
    counted.size,
    i => counted[i].tally(basis.books[i], in_carts.get(counted[i].item_id) else 0),
  )

  reconcile.findings(tallies, basis.terms.cart_grams, basis.terms.tolerance_percent)
}

fn Counted.tally(self, books: Books, in_carts: Size) -> Tally {
  Tally {
    on_books: books.held,
    counted: @in_closets + @in_use,
    in_carts,
    damp_centigrams: books.damp_centigrams,
    unpaid_loss: max(books.lost - books.charged_for, 0),
    is_first_count: books.is_first_count,
  }
}

fn Counted.line(self, books: Books, change: Finding) -> Line {
  Line {
    item_id: @item_id,
    on_books: books.held,
    in_closets: @in_closets,
    in_use: @in_use,
    correction: change.correction,
    missing: change.missing,
    brought_in: change.brought_in,
    already_charged_for: books.charged_for,
  }
}

// A count is saved with what it went by, so that its recounts can go by the same.
fn save(edit tx: Tx, at: AtHotel, basis: Basis, lines: [Line]) -> Header {
  count = row.required(tx.execute_one<Header>("""
    insert into {access.counts(at)} (hotel_id, recorded_by, repeats, cart_grams, tolerance_percent)
    values ({at.hotel_id}, {at.account_id}, {basis.repeats}, {basis.terms.cart_grams},
      {basis.terms.tolerance_percent})
    returning *
    """))

  stored = List.filled_by(lines.size, i => StoredLine {
    hotel_id: at.hotel_id,
    count_id: count.id,
    line: lines[i],
    damp_centigrams: basis.books[i].damp_centigrams,
  })

  _ = tx.insert_all(access.count_lines(at), stored)
  count
}

fn list_counts(at: AtHotel, edit tx: Tx, paging: owned.Wanted<100>) -> Page<Count> {
  page = tx.page<Header>(access.counts(at), "id desc", paging.page())
  counts =
    page.items.map(count => Count { header: Flat(count), lines: lines_of(edit tx, at, count.id) })
  Page { items: counts, next: page.next }
}

fn lines_of(edit tx: Tx, at: AtHotel, count_id: Int) -> List<Line> {
  tx.all<Line>(
    "select * from {access.count_lines(at)} where count_id = {count_id} order by item_id"
  )
}

data MarkedCount is Row { count: Header, last_laundry_count: Int }

// Takes back a count that was a mistake, with all that it did. A hotel can't do that itself, since
// a count is the evidence of its losses.
fn take_back_count(controller: Controller, edit tx: Tx, hotel: Int, id: Int) {
  at = access.controller_at(controller, edit tx, hotel)
  hold_other_writes(edit tx)
  MarkedCount { count, last_laundry_count } =
    error.found(tx.find<MarkedCount>(access.counts(at), id))
  if tx.one<Int>("select id from {access.counts(at)} where id > {id} limit 1") is not none {
    fail error.conflict("Only a hotel's latest count can be taken back.", code: "not_latest")
  }

  if backs_a_charge(edit tx, at, id) {
    fail error.conflict(
      "The hotel has been charged for a loss that this count confirmed.",
      code: "settled",
    )
  }

  for line in lines_of(edit tx, at, id) {
    if revisions.restore(edit tx, at, id, line.item_id, line.correction) is some(revision) {
      cart_moves.move_revision_back(edit tx, at, revision, last_laundry_count)
    }

    stock.add_at_hotel(edit tx, at, line.item_id, -line.added_to_pool(), -line.missing)
  }

  revisions.open_carts(edit tx, at, id)
  tx.delete(access.counts(at), count)
}

// Whether the hotel has since paid for pieces that only this count confirmed.
fn backs_a_charge(edit tx: Tx, at: AtHotel, count_id: Int) -> Bool {
  tx.one<Int>("""
    select item_id from {access.count_lines(at)} join {access.holdings(at)} using (item_id)
    where count_id = {count_id} and charged_for > already_charged_for
      and charged_for > holding.missing - count_line.missing
    limit 1
    """)
    is not none
}
