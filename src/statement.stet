// Who pays what for some purchases.
import json { Json }
import sql { Row }
import server/db { Tx }
import ./access { Controller }
import ./cart_totals
import ./rules/charges { Party, is_share }
import ./units { Money }

// The purchases of one item, taken together.
pub data Bought { item_id: Int, pieces: Size, cost: Money }
pub Bought is Json
pub Bought is Row

// What one hotel pays for one item. `used` and `lost_pieces` are what it's worked out from.
pub data Charge {
  item_id: Int,
  hotel_id: Int,
  used: Int,
  lost_pieces: Int,
  wear: Money,
  loss: Money,
}

pub Charge is Json
pub Charge is Row

pub data HotelTotal { hotel_id: Int, wear: Money, loss: Money, total: Money }

pub data Statement {
  cost: Money,
  hotels: List<HotelTotal>,
  items: List<Bought>,
  charges: List<Charge>,
}

pub Statement is Json

pub fn Statement.of(take items: List<Bought>, take lines: List<Charge>) -> Statement {
  claim result.items == old items and result.charges == old lines
  claim result.cost == result.items.sum(item => item.cost)

  // The hotels' bills add up to the charges, and each is for that hotel's own.
  claim result.hotels.sum(hotel => hotel.total)
    == result.charges.sum(line => line.wear) + result.charges.sum(line => line.loss)
  claim every hotel in result.hotels { is_bill_for(hotel, result.charges) }

  by_hotel = lines.group_by(line => line.hotel_id)
  var hotels = by_hotel.entry_list().map(own => {
    (wear, loss) = (own.value.sum(line => line.wear), own.value.sum(line => line.loss))
    HotelTotal { hotel_id: own.key, wear, loss, total: wear + loss }
  })

  proof sum_by_groups(lines, line => line.hotel_id, by_hotel, line => line.wear.units)
  proof sum_by_groups(lines, line => line.hotel_id, by_hotel, line => line.loss.units)
  prove hotels.sum(hotel => hotel.wear) == lines.sum(line => line.wear)
  prove hotels.sum(hotel => hotel.loss) == lines.sum(line => line.loss)
  prove hotels.sum(hotel => hotel.total)
    == hotels.sum(hotel => hotel.wear) + hotels.sum(hotel => hotel.loss)
  hotels.sort_by(hotel => hotel.hotel_id)
  Statement { cost: items.sum(item => item.cost), hotels, items, charges: lines }
}

pub spec fn adds_up(statement: Statement) -> Bool {
  statement.hotels.sum(hotel => hotel.total) == statement.cost
    and statement.cost == statement.items.sum(item => item.cost)
    and every hotel in statement.hotels { is_bill_for(hotel, statement.charges) }
}

spec fn is_bill_for(hotel: HotelTotal, lines: [Charge]) -> Bool {
  own = lines.filter(line => line.hotel_id == hotel.hotel_id)
  hotel.wear == own.sum(line => line.wear)
    and hotel.loss == own.sum(line => line.loss)
    and hotel.total == hotel.wear + hotel.loss
}

// About the life of a piece, so those who wore it out are the ones who pay for it.
const period_of_use = 365 * 24h

data Payer is Row { item_id: Int, hotel_id: Int, party: Party }

// Divides the purchases that haven't been settled. It leaves out an item whose wear nobody can be
// charged for yet, because no hotel has used it.
pub fn draft(controller: Controller, edit tx: Tx) -> Statement {
  // The bills add up, to the cent, to the cost that's being shared.
  claim if succeeds { adds_up(result) }

  unsettled = tx.all<Bought>("""
    select item_id, sum(pieces)::bigint as pieces, sum(cost) as cost
    from {access.purchases(controller)} where settlement_id is null
    group by item_id order by item_id
    """)

  all_payers = tx.all<Payer>("""
    select item_id, hotel_id, coalesce(used, 0) as used,
      greatest(missing - charged_for, 0) as unpaid_loss
    from {access.all_holdings(controller)}
      left join {cart_totals.use_over(controller, period_of_use)} recent using (hotel_id, item_id)
    where item_id = any({unsettled.map(item => item.item_id)}) order by hotel_id
    """)

  var items = List<Bought>(), lines = List<Charge>()
  for item in unsettled {
    invariant lines.sum(line => line.wear) + lines.sum(line => line.loss)
      == items.sum(each => each.cost)

    payers = all_payers.filter(payer => payer.item_id == item.item_id)
    lines.append(charges_for(item, payers) else continue)
    items.push(item)
  }

  Statement.of(items, lines)
}

fn charges_for(item: Bought, payers: [Payer]) -> List<Charge>? {
  proved require every payer in payers { payer.item_id == item.item_id }

  claim if result is some(lines) {
    lines.sum(line => line.wear) + lines.sum(line => line.loss) == item.cost
  }

  // Each hotel's line is its own: it pays for loss only if it has lost some, and for wear only if
  // it has used some.
  claim if result is some(lines) {
    lines.size == payers.size and every i in 0..payers.size {
      lines[i].hotel_id == payers[i].hotel_id
        and lines[i].lost_pieces <= payers[i].party.unpaid_loss
        and (payers[i].party.unpaid_loss > 0 or lines[i].loss == 0)
        and (payers[i].party.used > 0 or lines[i].wear == 0)
    }
  }

  // A purchase only waits if nobody has used its item.
  claim if payers.sum(payer => payer.party.used) > 0 { result is not none }

  // Wear is divided by the use that the lines report, which is each hotel's own.
  claim if result is some(lines) {
    every i in 0..payers.size {
      lines[i].item_id == item.item_id and lines[i].used == payers[i].party.used
    }
  }

  claim if result is some(lines) and payers.sum(payer => payer.party.used) > 0 {
    every line in lines {
      is_share(
        line.wear.units,
        lines.sum(each => each.wear.units),
        line.used,
        payers.sum(payer => payer.party.used),
      )
    }
  }

  // Confirmed loss is charged first, at what the pieces cost, and nobody is paid.
  claim if result is some(lines) {
    lines.sum(line => line.lost_pieces)
      == min(item.pieces, payers.sum(payer => payer.party.unpaid_loss))
  }

  claim if result is some(lines) {
    every line in lines {
      is_share(line.loss.units, item.cost.units, line.lost_pieces, item.pieces)
        and line.lost_pieces >= 0
        and line.loss >= 0
        and line.wear >= 0
    }
  }

  divided = try charges.divide(item.cost.units, item.pieces, payers.map(payer => payer.party))
  List.filled_by(payers.size, i => Charge {
    item_id: item.item_id,
    hotel_id: payers[i].hotel_id,
    used: payers[i].party.used,
    lost_pieces: divided[i].lost_pieces,
    wear: Money.units(divided[i].wear_cents),
    loss: Money.units(divided[i].loss_cents),
  })
}
