// Who pays what for some purchases.
import json { Json }
import sql { Row }
import server/db { Tx }
import ./access { Controller }
import ./carts
import ./rules/charges { Party }
import ./units { Money }

// The purchases of one item, taken together.
pub data Bought { item_id: Int, pieces: Size, cost: Money }
pub Bought is Json
pub Bought is Row

// What one hotel pays for one item. `used` and `lost_pieces` are what it's worked out from.
pub data Charge {
  item_id: Int,
  hotel_id: Int,
  used: Int,
  lost_pieces: Int,
  wear: Money,
  loss: Money,
}

pub Charge is Json
pub Charge is Row

pub data HotelTotal { hotel_id: Int, wear: Money, loss: Money, total: Money }

pub data Statement {
  cost: Money,
  hotels: List<HotelTotal>,
  items: List<Bought>,
  charges: List<Charge>,
}

pub Statement is Json

pub fn Statement.of(take items: List<Bought>, take lines: List<Charge>) -> Statement {
  var hotels = List<HotelTotal>()
  for hotel_id, own in lines.group_by(line => line.hotel_id) {
    (wear, loss) = (own.sum(line => line.wear), own.sum(line => line.loss))
    hotels.push(HotelTotal { hotel_id, wear, loss, total: wear + loss })
  }

  hotels.sort_by(hotel => hotel.hotel_id)
  Statement { cost: items.sum(item => item.cost), hotels, items, charges: lines }
}

// About the life of a piece, so those who wore it out are the ones who pay for it.
const period_of_use = 365 * 24h

data Payer is Row { item_id: Int, hotel_id: Int, party: Party }

// Divides the purchases that haven't been settled. It leaves out an item whose wear nobody can be
// charged for yet, because no hotel has used it.
pub fn draft(controller: Controller, edit tx: Tx) -> Statement {
  unsettled = tx.all<Bought>("""
    select item_id, sum(pieces)::bigint as pieces, sum(cost) as cost
    from {access.purchases(controller)} where settlement_id is null
    group by item_id order by item_id
    """)

  all_payers = tx.all<Payer>("""
    select item_id, hotel_id, coalesce(used, 0) as used,
      greatest(missing - charged_for, 0) as unpaid_loss
    from {access.all_holdings(controller)}
      left join {carts.use_over(controller, period_of_use)} recent using (hotel_id, item_id)
    where item_id = any({unsettled.map(item => item.item_id)}) order by hotel_id
    """)

  var items = List<Bought>(), lines = List<Charge>()
  for item in unsettled {
    payers = all_payers.filter(payer => payer.item_id == item.item_id)
    lines.append(charges_for(item, payers) else continue)
    items.push(item)
  }

  Statement.of(items, lines)
}

fn charges_for(item: Bought, payers: [Payer]) -> List<Charge>? {
  claim if result is some(lines) {
    lines.sum(line => line.wear) + lines.sum(line => line.loss) == item.cost
  }

  // Each hotel's line is its own: it pays for loss only if it has lost some, and for wear only if
  // it has used some.
  claim if result is some(lines) {
    lines.size == payers.size and every i in 0..payers.size {
      lines[i].hotel_id == payers[i].hotel_id
        and lines[i].lost_pieces <= payers[i].party.unpaid_loss
        and (payers[i].party.unpaid_loss > 0 or lines[i].loss == 0)
        and (payers[i].party.used > 0 or lines[i].wear == 0)
    }
  }

  divided = try charges.divide(item.cost.units, item.pieces, payers.map(payer => payer.party))
  List.filled_by(payers.size, i => Charge {
    item_id: item.item_id,
    hotel_id: payers[i].hotel_id,
    used: payers[i].party.used,
    lost_pieces: divided[i].lost_pieces,
    wear: Money.units(divided[i].wear_cents),
    loss: Money.units(divided[i].loss_cents),
  })
}
