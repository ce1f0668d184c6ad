// What a hotel's count goes by.
//
// A count with no dirty cart since the last one is a recount. It replaces the count that it
// repeats, and any earlier recounts of that. So a new count goes by how things stand today, and a
// recount by how they stood for the count that it repeats. Only this module tells the two apart.
import sql { Row }
import server/db { Tx }
import ./access { AtHotel }
import ./carts { Kind }
import ./holdings
import ./revisions { Revisable }
import ./rules/estimate { Usage }
import ./rules/reconcile { Finding }
import ./samples
import ./units { Tolerance }

// Its lists are in order of item.
pub data Basis {
  repeats: Int?,  // the count that a recount repeats
  carts: Revisable,
  terms: Terms,
  books: List<Books>,
  replaced: List<Finding>,  // what the counts that it replaces have found together
}

// `cart_grams` is what the carts weighed, scaled by the hotel's sample if it has one.
pub data Terms { cart_grams: Size, tolerance_percent: Tolerance }
pub Terms is Row

// What a hotel's books say of one item.
pub data Books {
  item_id: Int,
  held: Int,
  lost: Int,
  charged_for: Int,
  damp_centigrams: Size,  // of one piece
  is_first_count: Bool,
}

const nothing_found = Finding { correction: 0, missing: 0, brought_in: 0 }

pub fn of_next_count(edit tx: Tx, at: AtHotel, today: [Books]) -> Basis {
  match repeated_count(edit tx, at) {
    none => of_new_count(edit tx, at, today)
    some(repeated) => of_recount(edit tx, at, today, repeated)
  }
}

data Closing is Row { count_id: Int? }

// The count that closed the hotel's newest dirty cart, sorted or not, or none if that's still open.
// Until a hotel has sent one, every count repeats its first.
fn repeated_count(edit tx: Tx, at: AtHotel) -> Int? {
  newest = tx.one<Closing>("""
    select count_id from {access.carts(at)} where kind = {Kind.dirty}
    order by count_id desc nulls first limit 1
    """)

  if newest is some(cart) { return cart.count_id }
  tx.one<Int>("select id from {access.counts(at)} order by id limit 1")
}

// ## A new count

fn of_new_count(edit tx: Tx, at: AtHotel, today: [Books]) -> Basis {
  Basis {
    repeats: none,
    carts: :open,
    terms: todays_terms(edit tx, at, :open),
    books: today,
    replaced: List.filled(today.size, nothing_found),
  }
}

fn todays_terms(edit tx: Tx, at: AtHotel, revisable: Revisable) -> Terms {
  weighed = revisable.grams(edit tx, at)
  Terms {
    cart_grams: samples.of_hotel(edit tx, at).map(sample => sample.usual_grams(weighed))
      else weighed,
    tolerance_percent: holdings.tolerance(edit tx, at),
  }
}

data Holding is Row {
  item_id: Int,
  usage: Usage,
  held: Int,
  lost: Int,
  charged_for: Int,
  is_first_count: Bool,
}

// In order of item.
pub fn todays_books(edit tx: Tx, at: AtHotel) -> List<Books> {
  stocked = tx.all<Holding>("""
    select item_id, per_room, dry_grams, damp_percent, held, missing as lost, charged_for,
      not exists (select 1 from {access.count_lines(at)} where count_line.item_id = holding.item_id)
        as is_first_count
    from {access.holdings(at)} join {access.items()} on item.id = item_id order by item_id
    """)

  stocked.map(item => Books {
    item_id: item.item_id,
    held: item.held,
    lost: item.lost,
    charged_for: item.charged_for,
    damp_centigrams: item.usage.damp_centigrams(),
    is_first_count: item.is_first_count,
  })
}

// ## A recount

// It goes by today's figures only where the counts that it replaces saved none. That's so if
// they're from an early release, or the hotel has only stocked an item since.
fn of_recount(edit tx: Tx, at: AtHotel, today: [Books], repeated: Int) -> Basis {
  revisable = Revisable.closed_by(repeated)
  replaced = Map.of(read_replaced(edit tx, at, repeated), item => (item.item_id, item))
  Basis {
    repeats: repeated,
    carts: revisable,
    terms: saved_terms(edit tx, at, repeated) else todays_terms(edit tx, at, revisable),
    books: today.map(books => replaced.get(books.item_id).map(by => books.before(by)) else books),
    replaced: today.map(books => replaced.get(books.item_id)?.found else nothing_found),
  }
}

fn saved_terms(edit tx: Tx, at: AtHotel, repeated: Int) -> Terms? {
  tx.one<Terms>("""
    select cart_grams, tolerance_percent from {access.counts(at)}
    where id >= {repeated} and cart_grams is not null and tolerance_percent is not null
    order by id limit 1
    """)
}

// One item's lines in the counts that a recount replaces.
data Replaced is Row {
  item_id: Int,
  found: Finding,          // by all of them together
  charged_for: Int,        // before the first of them
  damp_centigrams: Size?,  // from the first that saved it
  is_first_count: Bool,    // whether no count before them had the item
}

fn read_replaced(edit tx: Tx, at: AtHotel, repeated: Int) -> List<Replaced> {
  tx.all<Replaced>("""
    select item_id, sum(correction)::bigint as correction, sum(missing)::bigint as missing,
      sum(brought_in)::bigint as brought_in,
      (array_agg(already_charged_for order by count_id))[1] as charged_for,
      (array_agg(damp_centigrams order by count_id) filter (where damp_centigrams is not null))[1]
        as damp_centigrams,
      not exists (
        select 1 from {access.count_lines(at)} earlier
        where earlier.item_id = count_line.item_id and earlier.count_id < {repeated})
        as is_first_count
    from {access.count_lines(at)} where count_id >= {repeated} group by item_id
    """)
}

// The books as they were before those counts, but with any deliveries since.
fn Books.before(self, replaced: Replaced) -> Books {
  Finding { correction, missing, brought_in } = replaced.found
  Books {
    item_id: @item_id,
    held: @held + correction + missing - brought_in,
    lost: @lost - missing,
    charged_for: replaced.charged_for,
    damp_centigrams: replaced.damp_centigrams else @damp_centigrams,
    is_first_count: replaced.is_first_count,
  }
}
