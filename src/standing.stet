// Tells controllers which hotels are hoarding or losing linen.
import format { Flat }
import json { Json }
import sql { Row }
import server/db { Tx }
import server/http
import server/verbs { Verbs }
import ./access { Controller, Holder }
import ./cart_totals
import ./rules/concerns { Concern, Position }
import ./samples
import ./units { Days }

pub fn add_routes(edit router: http.Router<Holder>) { router.query("GET /reports/hotels", report) }

data Facts is Row {
  hotel_id: Int,
  item_id: Int,
  position: Position,
  used: Int,
  sorted: Int,
  carts_corrected_by: Int,
  unpaid_loss: Int,
  deliveries_taken_back: Int,
}

data ItemStanding is Json {
  item_id: Int,
  concerns: List<Concern>,
  position: Flat<Position>,
  used: Int,
  sorted: Int,  // the part of `used` that was in sorted carts

  // If counts keep raising a hotel's carts, it may be losing linen too slowly for them to confirm.
  carts_corrected_by: Int,
  unpaid_loss: Int,            // however long ago it was confirmed
  deliveries_taken_back: Int,  // in pieces
}

data Hotel is Json, Row { hotel_id: Int, name: Text, last_counted_at: Moment? }

data Standing is Json {
  hotel: Flat<Hotel>,
  sample_carts: Int,
  concerns: List<Concern>,
  items: List<ItemStanding>,
}

data Back is http.Query { days: Days = 90 }
data Report is Json { days: Int, hotels: List<Standing> }

fn report(controller: Controller, edit tx: Tx, back: Back) -> Report {
  hotels = tx.all<Hotel>("""
    select id as hotel_id, name, (
      select max(recorded_at) from {access.all_counts(controller)}
      where hotel_count.hotel_id = hotel.id) as last_counted_at
    from {access.hotels(controller)} order by id
    """)

  by_hotel = read_facts(controller, edit tx, back.days * 24h).group_by(facts => facts.hotel_id)
  standings = hotels.map(hotel => {
    items = by_hotel.get(hotel.hotel_id).map(own => own.map(facts => facts.standing())) else []
    found = Concern.all.filter(concern => items.any(item => item.concerns.has(concern)))
    sample_carts = samples.cart_count(controller, edit tx, hotel.hotel_id)
    Standing { hotel: Flat(hotel), sample_carts, concerns: found, items }
  })

  Report { days: back.days, hotels: standings }
}

// A recount is in the period if the count that it repeats is. Otherwise undoing a miscount could
// look like a loss.
fn read_facts(controller: Controller, edit tx: Tx, period: Duration) -> List<Facts> {
  tx.all<Facts>("""
    select hotel_id, item_id, par, held, greatest(missing - charged_for, 0) as unpaid_loss,
      coalesce(used, 0) as used, coalesce(sorted, 0) as sorted, coalesce(lost, 0) as lost,
      coalesce(taken_back.pieces, 0) as deliveries_taken_back,
      coalesce(corrected, 0) as carts_corrected_by, (
        select in_closets + in_use from {access.all_count_lines(controller)}
        where count_line.hotel_id = holding.hotel_id and count_line.item_id = holding.item_id
        order by count_id desc limit 1) as last_counted
    from {access.all_holdings(controller)}
    left join {cart_totals.use_over(controller, period)} sent using (hotel_id, item_id)
    left join {cart_totals.deliveries_taken_back(controller, period)} taken_back
      using (hotel_id, item_id)
    left join (
      select count_line.hotel_id, item_id, sum(count_line.missing)::bigint as lost,
        sum(correction)::bigint as corrected
      from {access.all_count_lines(controller)} join {access.all_counts(controller)}
        on hotel_count.id = count_id
      where coalesce(repeats, hotel_count.id) in (
        select recent.id from {access.all_counts(controller)} recent
        where recent.recorded_at > now() - {period})
      group by count_line.hotel_id, item_id) counted using (hotel_id, item_id)
    order by item_id
    """)
}

fn Facts.standing(self) -> ItemStanding {
  ItemStanding {
    item_id: @item_id,
    concerns: Concern.all.filter(concern => @position.has(concern)),
    position: Flat(@position),
    used: @used,
    sorted: @sorted,
    carts_corrected_by: @carts_corrected_by,
    unpaid_loss: @unpaid_loss,
    deliveries_taken_back: @deliveries_taken_back,
  }
}
