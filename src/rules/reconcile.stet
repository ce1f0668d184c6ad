// Explains the difference between a hotel's books and its physical count.
//
// Pieces that the count doesn't find either left in dirty carts that were underestimated, or are
// lost. The carts were weighed, so they can only have held so much. They're corrected as far as
// their weight allows, and only what they can't have held is confirmed as missing. Pieces that the
// count finds too many of are explained in the same way, in the other direction.
part proofs/reconcile

import decimal
import sql { Row }
import /src/units { CartGrams, Tolerance }

// What's known of one item when it's counted.
pub data Tally {
  on_books: Int,
  counted: Size,
  in_carts: Size,         // as first estimated, in the dirty carts that the count can revise
  damp_centigrams: Size,  // of one piece
  unpaid_loss: Size,      // confirmed by earlier counts, and not yet charged
  is_first_count: Bool,
}

pub data Finding {
  correction: Int,  // pieces to add to the carts' estimates, or if it's negative, to take off them
  missing: Int,     // pieces that are confirmed lost, or if it's negative, that have turned up
  brought_in: Int,  // pieces that the hotel had before its first count
}

pub Finding is Row

// What a recount changes, if this is what it finds in place of the counts that it replaces.
pub fn Finding.less(self, replaced: Finding) -> Finding {
  Finding {
    correction: @correction - replaced.correction,
    missing: @missing - replaced.missing,
    brought_in: @brought_in - replaced.brought_in,
  }
}

fn Tally.shortfall(self) -> Int { @on_books - @counted }
fn Tally.surplus(self) -> Int { max(-@shortfall(), 0) }

// The correction that would explain the count if the carts had never been weighed. A surplus goes
// against unpaid loss before it goes against the carts, so that the hotel isn't charged for pieces
// which one count overlooked and a later one found.
fn Tally.full_correction(self) -> Int {
  claim result == full_correction_of(self)

  turned_up = min(@surplus(), @unpaid_loss)
  max(@shortfall() + turned_up, -@in_carts)
}

// `cart_grams` is what the dirty carts that the count can revise weighed together, scaled by the
// hotel's sample if it has one.
pub fn findings(tallies: [Tally], cart_grams: Size, tolerance: Tolerance) -> List<Finding> {
  claim result.size == tallies.size
  claim every i in 0..tallies.size { is_sound(tallies[i], result[i]) }

  // Nothing is confirmed lost if all that's short could have left in the carts.
  claim if weight_with_shortfalls(tallies) <= cart_grams * (100 + tolerance) {
    every finding in result { finding.missing <= 0 }
  }

  // Whatever mix the carts were taken for, a hotel has lost nothing if they could have held all
  // that it can't show.
  claim if weight_unaccounted_for(tallies) <= cart_grams * (100 + tolerance) {
    every finding in result { finding.missing <= 0 }
  }

  // If only the estimates were wrong, the pool neither gains nor loses a piece.
  claim if tallies.all(tally => tally.unpaid_loss == 0 and unaccounted_for(tally) >= 0)
      and cart_grams * (100 - tolerance)
        <= weight_unaccounted_for(tallies)
        <= cart_grams * (100 + tolerance) {
    every finding in result { finding.missing == 0 and finding.brought_in == 0 }
  }

  claim every i in 0..tallies.size { follows_the_count(tallies[i], result[i]) }

  // A loss isn't hidden in the carts: they're raised no further than their weight allows.
  claim if result.any(finding => finding.correction > 0) {
    revised_weight(tallies, result) <= cart_grams * (100 + tolerance) + rounding_weight(tallies)
  }

  // A loss is only confirmed once the carts are as heavy as they could have been.
  claim if result.any(finding => finding.missing > 0) {
    revised_weight(tallies, result) >= cart_grams * (100 + tolerance)
  }

  // Nor is use hidden: the carts are lowered no further than their weight allows.
  claim if result.any(finding => finding.correction < 0) {
    revised_weight(tallies, result) >= cart_grams * (100 - tolerance)
  }

  // A hotel only brings linen in, or earns credit against future losses, once the carts have none
  // of the item left, or are as light as they could have been.
  claim every i in 0..tallies.size {
    if result[i].brought_in - result[i].missing > tallies[i].unpaid_loss
        and tallies[i].in_carts + result[i].correction > 0 {
      revised_weight(tallies, result) <= cart_grams * (100 - tolerance) + rounding_weight(tallies)
    }
  }

  weight = tallies.sum(tally => (tally.in_carts + tally.full_correction()) * tally.damp_centigrams)
  too_heavy = Refused.of(
    weight - cart_grams * (100 + tolerance),
    tallies.sum(tally => max(tally.full_correction(), 0) * tally.damp_centigrams),
  )
  too_light = Refused.of(
    cart_grams * (100 - tolerance) - weight,
    tallies.sum(tally => max(-tally.full_correction(), 0) * tally.damp_centigrams),
  )

  found = tallies.map(tally => tally.finding(too_heavy, too_light))
  prove weight == full_weight(tallies)
  prove too_heavy.whole == max(raised_weight(tallies), 1)
  prove too_light.whole == max(lowered_weight(tallies), 1)
  proof weight_moves_by_refused_part(tallies, found, too_heavy, too_light)
  found
}

spec fn is_sound(tally: Tally, finding: Finding) -> Bool {
  // The books end up at what was counted.
  tally.on_books - finding.correction - finding.missing + finding.brought_in == tally.counted
    // No more is confirmed lost than the count was short by.
    and finding.missing <= max(tally.on_books - tally.counted, 0)
    and tally.in_carts + finding.correction >= 0
}

// Each finding is within the item's own difference from the books, and in its direction.
spec fn follows_the_count(tally: Tally, finding: Finding) -> Bool {
  surplus = tally.counted - tally.on_books
  if surplus <= 0 {
    finding.brought_in == 0 and finding.correction >= 0 and finding.missing >= 0
  } else if tally.is_first_count {
    0 <= finding.brought_in <= surplus and finding.correction <= 0 and finding.missing == 0
  } else {
    // No more turns up than the count found, and unpaid loss is canceled first.
    finding.brought_in == 0
      and finding.correction <= 0
      and min(surplus, tally.unpaid_loss) <= -finding.missing <= surplus
  }
}

spec fn revised_weight(tallies: [Tally], found: [Finding]) -> Int {
  range_list(0, min(tallies.size, found.size))
    .sum(i => (tallies[i].in_carts + found[i].correction) * tallies[i].damp_centigrams)
}

// Pieces are whole, so each item that differs from the books may be rounded by one.
spec fn rounding_weight(tallies: [Tally]) -> Int {
  tallies.sum(tally => if tally.on_books != tally.counted { tally.damp_centigrams } else { 0 })
}

spec fn weight_with_shortfalls(tallies: [Tally]) -> Int {
  tallies.sum(
    tally => (tally.in_carts + max(tally.on_books - tally.counted, 0)) * tally.damp_centigrams
  )
}

// The pieces that have left the hotel since its last count, or were lost before and aren't paid
// for. It doesn't depend on the estimates, since the books were lowered by what's in the carts.
spec fn unaccounted_for(tally: Tally) -> Int {
  tally.on_books + tally.in_carts + tally.unpaid_loss - tally.counted
}

spec fn weight_unaccounted_for(tallies: [Tally]) -> Int {
  tallies.sum(tally => max(unaccounted_for(tally), 0) * tally.damp_centigrams)
}

// The fraction of the corrections in one direction that the carts' weight rules out.
type Refused { part: Int, whole: Int } where 0 <= part <= whole and whole >= 1

fn Refused.of(beyond_tolerance: Int, corrections_weight: Int) -> Refused {
  whole = max(corrections_weight, 1)
  Refused { part: beyond_tolerance.clamp(0, whole), whole }
}

fn Refused.pieces(self, corrected: Int, rounding: Round) -> Int {
  require corrected >= 0

  corrected.mul_div(@part, @whole, rounding) else never
}

// Each rounding is in the hotel's favor.
fn Tally.finding(self, too_heavy: Refused, too_light: Refused) -> Finding {
  claim is_sound(self, result) and follows_the_count(self, result)
  claim is_rounded(self, result, too_heavy, too_light)
  claim if too_heavy.part == 0 { result.missing <= 0 }
  claim if too_heavy.part == too_heavy.whole { result.correction <= 0 }
  claim if too_light.part == too_light.whole { result.correction >= 0 }
  claim if too_light.part == 0 {
    result.brought_in - result.missing <= @unpaid_loss or @in_carts + result.correction == 0
  }

  full = @full_correction()
  correction = if full >= 0 {
    full - too_heavy.pieces(full, :floor)
  } else {
    full + too_light.pieces(-full, :ceiling)
  }

  // What the carts don't explain of a first count's surplus is the hotel's own linen.
  unexplained = @shortfall() - correction
  brought_in = if @is_first_count { max(-unexplained, 0) } else { 0 }
  Finding { correction, missing: unexplained + brought_in, brought_in }
}

// One item in one dirty cart.
pub data Load { cart_grams: CartGrams, pieces: Size }
pub Load is Row

// Returns each cart's new estimate. Pieces are added by the carts' weights, since the estimates of
// a rare item are mostly rounding. They're taken off by the estimates, so that none goes below
// zero.
pub fn revised(loads: [Load], correction: Int) -> List<Int> {
  // The carts gain or lose exactly the correction, and none is left with less than nothing.
  claim result.size == loads.size
  claim result.sum() == loads.sum(load => load.pieces) + correction
  claim if loads.sum(load => load.pieces) + correction >= 0 {
    every pieces in result { pieces >= 0 }
  }

  // No cart gains a whole piece more than its weight's share of the correction.
  claim if correction > 0 {
    every i in 0..loads.size {
      (result[i] - loads[i].pieces - 1) * loads.sum(load => load.cart_grams)
        < correction * loads[i].cart_grams
    }
  }

  estimates = loads.map(load => load.pieces)
  if correction == 0 { return estimates }
  if correction < 0 {
    return decimal.split_by_weights(estimates.sum() + correction, estimates)
      else panic("pieces are only taken off carts that have some")
  }

  gains = decimal.split_by_weights(correction, loads.map(load => load.cart_grams))
    else panic("pieces are only added if there are carts")
  List.filled_by(loads.size, i => estimates[i] + gains[i])
}
