// Divides what replacements of one item cost among the hotels.
//
// The pieces that were bought first replace confirmed losses, and the hotel that lost a piece pays
// what a new one cost. The rest replace ordinary wear, and are paid for in proportion to use.
import decimal
import sql { Row }

pub data Party {
  used: Size,         // pieces that it sent away dirty
  unpaid_loss: Size,  // pieces that counts confirmed as lost, and that it hasn't been charged for
}

pub Party is Row

pub data Charge { wear_cents: Int, loss_cents: Int, lost_pieces: Int }

// Returns a charge for each party, or none if there's wear to pay for and nobody has used the item.
pub fn divide(cents: Size, bought: Size, parties: [Party]) -> List<Charge>? {
  require bought >= 1

  claim if parties.sum(party => party.used) > 0 { result is not none }

  claim if result is some(charges) {
    charges.size == parties.size
      and charges.sum(charge => charge.wear_cents) + charges.sum(charge => charge.loss_cents)
        == cents
  }

  // A hotel pays for no more pieces than were confirmed lost, and at the price that they cost.
  claim if result is some(charges) {
    every i in 0..parties.size {
      0 <= charges[i].lost_pieces <= parties[i].unpaid_loss
        and is_share(charges[i].loss_cents, cents, charges[i].lost_pieces, bought)
    }
  }

  // No confirmed loss is passed off as wear.
  claim if result is some(charges) {
    charges.sum(charge => charge.lost_pieces)
      == min(bought, parties.sum(party => party.unpaid_loss))
  }

  claim if result is some(charges) and parties.sum(party => party.used) > 0 {
    every i in 0..parties.size {
      is_share(
        charges[i].wear_cents,
        charges.sum(charge => charge.wear_cents),
        parties[i].used,
        parties.sum(party => party.used),
      )
    }
  }

  // Nobody is paid for using or losing linen, or charged for what they neither used nor lost.
  claim if result is some(charges) {
    every i in 0..parties.size {
      charges[i].wear_cents >= 0
        and charges[i].loss_cents >= 0
        and (parties[i].used > 0 or charges[i].wear_cents == 0)
        and (parties[i].unpaid_loss > 0 or charges[i].loss_cents == 0)
    }
  }

  replaced = losses_replaced(bought, parties.map(party => party.unpaid_loss))

  // The last share is for the pieces that replace wear.
  shares = split(cents, replaced + [bought - replaced.sum()])
  wear = try divide_wear(shares[parties.size], parties.map(party => party.used))

  List.filled_by(parties.size, i => Charge {
    wear_cents: wear[i],
    loss_cents: shares[i],
    lost_pieces: replaced[i],
  })
}

// A housekeeper is shown how many lost pieces their hotel has paid for, and that says nothing of
// the price.
pub proof fn price_is_hidden(cents: Size, other_cents: Size, bought: Size, parties: [Party]) {
  require bought >= 1

  claim if divide(cents, bought, parties) is some(charges)
      and divide(other_cents, bought, parties) is some(others) {
    every i in 0..parties.size { charges[i].lost_pieces == others[i].lost_pieces }
  }
}

// Whether `share` is `amount * part / whole`, rounded one way or the other.
pub spec fn is_share(share: Int, amount: Int, part: Int, whole: Int) -> Bool {
  -whole < share * whole - amount * part < whole
}

// If fewer pieces were bought than lost, the rest of the loss waits for the next purchase.
fn losses_replaced(bought: Size, losses: [Int]) -> List<Int> {
  if losses.sum() <= bought { copy losses } else { split(bought, losses) }
}

fn divide_wear(cents: Int, uses: [Int]) -> List<Int>? {
  if cents == 0 { List.filled(uses.size, 0) } else { decimal.split_by_weights(cents, uses) }
}

fn split(total: Int, weights: [Int]) -> List<Int> {
  decimal.split_by_weights(total, weights) else panic("no weight is negative, and one is positive")
}
