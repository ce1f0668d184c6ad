// A hotel's sample: the sorted carts that its estimates and counts learn from.
import sql { Row }
import server/db { Tx }
import ./access { AtHotel, Carts, Controller }
import ./rules/estimate { Batch, Sample }
import ./units { CartGrams, Rooms }

const fewest_carts = 5
const most_carts = 20
const period = 90 * 24h

data Sampled is Row { id: Int, damp_grams: CartGrams, occupied_rooms: Rooms }

// Picks the sample from one hotel's carts. It's empty if the hotel has none.
fn pick(edit tx: Tx, carts: sql.Rows<Carts>) -> List<Sampled> {
  newest = tx.all<Sampled>("""
    select id, damp_grams, occupied_rooms from {carts}
    where sorted_at is not null and recorded_at > now() - {period}
      and damp_grams is not null and occupied_rooms is not null
    order by recorded_at desc, id desc limit {most_carts}
    """)

  if newest.size < fewest_carts { [] } else { newest }
}

pub fn cart_count(controller: Controller, edit tx: Tx, hotel_id: Int) -> Int {
  pick(edit tx, access.all_carts(controller).where("hotel_id = {hotel_id}")).size
}

// It has a batch for each item that the hotel stocks, in order of item.
pub fn of_hotel(edit tx: Tx, at: AtHotel) -> Sample? {
  carts = pick(edit tx, access.carts(at).read_only())
  if carts.is_empty() { return none }

  batches = tx.all<Batch>("""
    select per_room, dry_grams, damp_percent, coalesce(pieces, 0) as pieces
    from {access.holdings(at)} join {access.items()} on item.id = item_id
    left join (
      select item_id, sum(pieces)::bigint as pieces from {access.cart_lines(at)}
      where cart_id = any({carts.map(cart => cart.id)}) group by item_id) sorted using (item_id)
    order by item_id
    """)

  Sample {
    grams: carts.sum(cart => cart.damp_grams),
    rooms: carts.sum(cart => cart.occupied_rooms),
    batches,
  }
}
