// A hotel's physical counts, which correct its carts and confirm its losses.
import error
import format { Flat }
import json { Json }
import sql { Row }
import server/db { Page, Tx }
import server/http { Created }
import server/owned
import server/row
import server/verbs { Verbs }
import ./access { AtHotel, Controller, Holder }
import ./cart_moves
import ./holdings
import ./revisions { Revisable }
import ./rules/estimate { Usage }
import ./rules/reconcile { Finding, Tally }
import ./samples
import ./stock
import ./units { Pieces, Tolerance }

pub fn add_routes(edit router: http.Router<Holder>) {
  router.query("GET /hotels/:hotel/counts", list_counts)

  // These rewrite all the carts between two counts. A count that ran out of time would have even
  // more to do at its next try, so the hotel could never be counted.
  router.with(http.Options { time_limit: 10m }, group => {
    group.change("POST /hotels/:hotel/counts", record_count)
    group.change("DELETE /hotels/:hotel/counts/:id", take_back_count)
  })
}

// A long transaction that conflicts with another has to start again, and so might never finish. So
// this makes every other write wait for ours. Each takes a slot first, so if any has been saved
// since ours began, we start again here, before the work is done.
fn hold_other_writes(edit tx: Tx) {
  _ = tx.all<Int>("select id from {access.write_slots()} order by id for update")
}

// `in_use` is the rest of the hotel's linen: on beds, in bathrooms, or dirty and not yet in a cart.
// It has no default, since a hotel that left it out would be charged for all of that.
data Counted is Json { item_id: Int, in_closets: Pieces, in_use: Pieces }
data NewCount is Json { lines: List<Counted> }

data Header is Json, Row { id: Int, recorded_by: Int, recorded_at: Moment }

data Line is Json, Row {
  item_id: Int,
  on_books: Int,
  in_closets: Int,
  in_use: Int,
  correction: Int,
  missing: Int,
  brought_in: Int,
  already_charged_for: Int,  // lost pieces that the hotel had paid for before this count
}

fn Line.added_to_pool(self) -> Int { @brought_in - @missing }

data Count is Json { header: Flat<Header>, lines: List<Line> }
data StoredLine is Row { hotel_id: Int, count_id: Int, line: Line, damp_centigrams: Int }

// A recount replaces the count that it repeats, and any earlier recounts of that. So it's explained
// as if none of them had been made, and its lines say how that differs from what they found.
fn record_count(at: AtHotel, edit tx: Tx, new: NewCount) -> Created<Count> {
  hold_other_writes(edit tx)
  carts = revisions.revisable(edit tx, at)
  books = read_books(edit tx, at, carts.repeats)
  counted = new.lines.sorted_by(line => line.item_id)

  // The items share the carts' weight, so one can't be explained without the others.
  if counted.is_empty() or counted.map(line => line.item_id) != books.map(item => item.item_id) {
    fail error.conflict(
      "A count needs one line for each item that the hotel stocks, and no others.",
      code: "incomplete_count",
    )
  }

  in_carts = carts.first_pieces(edit tx, at)
  tallies = List.filled_by(
    books.size,
    i => books[i].tally(counted[i], in_carts.get(books[i].item_id) else 0),
  )

  Terms { cart_grams, tolerance_percent } = terms(edit tx, at, carts)
  findings = reconcile.findings(tallies, cart_grams, tolerance_percent)
  lines = List.filled_by(books.size, i => books[i].line(counted[i], findings[i]))

  count = row.required(tx.execute_one<Header>("""
    insert into {access.counts(at)} (hotel_id, recorded_by, repeats, cart_grams, tolerance_percent)
    values ({at.hotel_id}, {at.account_id}, {carts.repeats}, {cart_grams}, {tolerance_percent})
    returning *
    """))

  stored = List.filled_by(books.size, i => StoredLine {
    hotel_id: at.hotel_id,
    count_id: count.id,
    line: lines[i],
    damp_centigrams: tallies[i].damp_centigrams,
  })

  _ = tx.insert_all(access.count_lines(at), stored)
  for i, line in lines {
    revised = carts.revise(edit tx, at, count.id, line.item_id, findings[i].correction)
    if revised is some(revision) { cart_moves.move_revision(edit tx, at, revision) }
    stock.add_at_hotel(edit tx, at, line.item_id, line.added_to_pool(), line.missing)
  }

  revisions.close_carts(edit tx, at, count.id)
  Created(Count { header: Flat(count), lines })
}

// `cart_grams` is scaled by the hotel's sample, if it has one.
data Terms is Row { cart_grams: Size, tolerance_percent: Tolerance }

// A recount goes by the same terms as the count before it, unless that's too old to have saved any.
fn terms(edit tx: Tx, at: AtHotel, carts: Revisable) -> Terms {
  if carts.repeats is some(repeated) {
    saved = tx.one<Terms>("""
      select cart_grams, tolerance_percent from {access.counts(at)}
      where id >= {repeated} and cart_grams is not null and tolerance_percent is not null
      order by id limit 1
      """)

    if saved is some(found) { return found }
  }

  weighed = carts.grams(edit tx, at)
  Terms {
    cart_grams: samples.of_hotel(edit tx, at).map(sample => sample.usual_grams(weighed))
      else weighed,
    tolerance_percent: holdings.tolerance(edit tx, at),
  }
}

data Books is Row {
  item_id: Int,
  usage: Usage,
  held: Int,
  lost: Int,
  charged_for: Int,

  // For a recount, these go back to the count that it repeats.
  is_first_count: Bool,
  replaced: Finding,  // what that and its recounts have found together
  charged_for_then: Int,
  damp_centigrams_then: Size?,  // Each of them that saved a weight went by the same one.
}

// The hotel's books, in order of item.
fn read_books(edit tx: Tx, at: AtHotel, repeats: Int?) -> List<Books> {
  tx.all<Books>("""
    select item_id, per_room, dry_grams, damp_percent, held, holding.missing as lost, charged_for,
      not exists (
        select 1 from {access.count_lines(at)}
        where count_line.item_id = holding.item_id and coalesce(count_id < {repeats}, true))
        as is_first_count,
      coalesce(replaced.correction, 0) as correction, coalesce(replaced.missing, 0) as missing,
      coalesce(replaced.brought_in, 0) as brought_in,
      coalesce(replaced.charged_for_then, charged_for) as charged_for_then, damp_centigrams_then
    from {access.holdings(at)} join {access.items()} on item.id = item_id
    left join (
      select item_id, sum(correction)::bigint as correction, sum(missing)::bigint as missing,
        sum(brought_in)::bigint as brought_in, min(already_charged_for) as charged_for_then,
        min(damp_centigrams) as damp_centigrams_then
      from {access.count_lines(at)} where count_id >= {repeats}
      group by item_id) replaced using (item_id)
    order by item_id
    """)
}

// Sets what was counted against the books, as they'd be without the counts that it replaces.
fn Books.tally(self, counted: Counted, in_carts: Size) -> Tally {
  Tally {
    on_books: @held + @replaced.correction + @replaced.missing - @replaced.brought_in,
    counted: counted.in_closets + counted.in_use,
    in_carts,
    damp_centigrams: @damp_centigrams_then else @usage.damp_centigrams(),
    unpaid_loss: max(@lost - @replaced.missing - @charged_for_then, 0),
    is_first_count: @is_first_count,
  }
}

fn Books.line(self, counted: Counted, found: Finding) -> Line {
  Finding { correction, missing, brought_in } = found.less(@replaced)
  Line {
    item_id: @item_id,
    on_books: @held,
    in_closets: counted.in_closets,
    in_use: counted.in_use,
    correction,
    missing,
    brought_in,
    already_charged_for: @charged_for,
  }
}

fn list_counts(at: AtHotel, edit tx: Tx, paging: owned.Wanted<100>) -> Page<Count> {
  page = tx.page<Header>(access.counts(at), "id desc", paging.page())
  counts =
    page.items.map(count => Count { header: Flat(count), lines: lines_of(edit tx, at, count.id) })
  Page { items: counts, next: page.next }
}

fn lines_of(edit tx: Tx, at: AtHotel, count_id: Int) -> List<Line> {
  tx.all<Line>(
    "select * from {access.count_lines(at)} where count_id = {count_id} order by item_id"
  )
}

data MarkedCount is Row { count: Header, last_laundry_count: Int }

// Takes back a count that was a mistake, with all that it did. A hotel can't do that itself, since
// a count is the evidence of its losses.
fn take_back_count(controller: Controller, edit tx: Tx, hotel: Int, id: Int) {
  at = access.controller_at(controller, edit tx, hotel)
  hold_other_writes(edit tx)
  MarkedCount { count, last_laundry_count } =
    error.found(tx.find<MarkedCount>(access.counts(at), id))
  if tx.one<Int>("select id from {access.counts(at)} where id > {id} limit 1") is not none {
    fail error.conflict("Only a hotel's latest count can be taken back.", code: "not_latest")
  }

  if backs_a_charge(edit tx, at, id) {
    fail error.conflict(
      "The hotel has been charged for a loss that this count confirmed.",
      code: "settled",
    )
  }

  for line in lines_of(edit tx, at, id) {
    if revisions.restore(edit tx, at, id, line.item_id, line.correction) is some(revision) {
      cart_moves.move_revision_back(edit tx, at, revision, last_laundry_count)
    }

    stock.add_at_hotel(edit tx, at, line.item_id, -line.added_to_pool(), -line.missing)
  }

  revisions.open_carts(edit tx, at, id)
  tx.delete(access.counts(at), count)
}

// Whether the hotel has since paid for pieces that only this count confirmed.
fn backs_a_charge(edit tx: Tx, at: AtHotel, count_id: Int) -> Bool {
  tx.one<Int>("""
    select item_id from {access.count_lines(at)} join {access.holdings(at)} using (item_id)
    where count_id = {count_id} and charged_for > already_charged_for
      and charged_for > holding.missing - count_line.missing
    limit 1
    """)
    is not none
}
