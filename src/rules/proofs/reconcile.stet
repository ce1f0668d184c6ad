// Shows that refusing a fraction of each item's correction refuses that fraction of their weight.
part of reconcile

// `Tally.full_correction`, in a form that a sum can use.
spec fn full_correction_of(tally: Tally) -> Int {
  shortfall = tally.on_books - tally.counted
  if shortfall >= 0 { return shortfall }
  max(min(shortfall + tally.unpaid_loss, 0), -tally.in_carts)
}

spec fn full_weight(tallies: [Tally]) -> Int {
  tallies.sum(tally => (tally.in_carts + full_correction_of(tally)) * tally.damp_centigrams)
}

spec fn raised_weight(tallies: [Tally]) -> Int {
  tallies.sum(tally => max(full_correction_of(tally), 0) * tally.damp_centigrams)
}

spec fn lowered_weight(tallies: [Tally]) -> Int {
  tallies.sum(tally => max(-full_correction_of(tally), 0) * tally.damp_centigrams)
}

// Whether the finding's correction is what's left after the refused fraction, rounded up.
spec fn is_rounded(tally: Tally, finding: Finding, too_heavy: Refused, too_light: Refused) -> Bool {
  full = full_correction_of(tally)
  refused = if full >= 0 { too_heavy } else { too_light }
  0 <= refused.whole * (finding.correction - full) + refused.part * full < refused.whole
}

// The carts lose the weight that was too heavy, or gain what was too light, unless every correction
// in that direction is refused first.
proof fn weight_moves_by_refused_part(
  tallies: [Tally],
  found: [Finding],
  too_heavy: Refused,
  too_light: Refused,
) {
  require found.size == tallies.size
  require every i in 0..tallies.size { is_rounded(tallies[i], found[i], too_heavy, too_light) }
  require too_heavy.whole == max(raised_weight(tallies), 1)
  require too_light.whole == max(lowered_weight(tallies), 1)

  spec gained = revised_weight(tallies, found) - full_weight(tallies)
  spec rounding = rounding_weight(tallies)
  claim if too_light.part == 0 {
    gained >= -too_heavy.part
      and (too_heavy.part == too_heavy.whole or gained <= rounding - too_heavy.part)
  }

  claim if too_heavy.part == 0 {
    gained <= rounding + too_light.part
      and (too_light.part == too_light.whole or gained >= too_light.part)
  }

  weight_after_refusals(tallies, found, too_heavy, too_light)
}

// The weight moves by the refused fraction of the corrections' weight, apart from rounding.
proof fn weight_after_refusals(
  tallies: [Tally],
  found: [Finding],
  too_heavy: Refused,
  too_light: Refused,
) {
  require found.size == tallies.size
  require every i in 0..tallies.size { is_rounded(tallies[i], found[i], too_heavy, too_light) }

  claim if too_light.part == 0 {
    0
      <= too_heavy.whole * (revised_weight(tallies, found) - full_weight(tallies))
        + too_heavy.part * raised_weight(tallies)
      <= too_heavy.whole * rounding_weight(tallies)
  }

  claim if too_heavy.part == 0 {
    0
      <= too_light.whole * (revised_weight(tallies, found) - full_weight(tallies))
        - too_light.part * lowered_weight(tallies)
      <= too_light.whole * rounding_weight(tallies)
  }

  if tallies.size > 0 {
    last = tallies.size - 1
    weight_after_refusals(tallies[..last], found[..last], too_heavy, too_light)
    tally = tallies[last]
    piece = tally.damp_centigrams
    rounding = if tally.on_books != tally.counted { piece } else { 0 }
    prove revised_weight(tallies, found)
      == revised_weight(tallies[..last], found[..last])
        + (tally.in_carts + found[last].correction) * piece
    prove rounding_weight(tallies) == rounding_weight(tallies[..last]) + rounding
    one_item(tally, found[last], too_heavy, too_light)
  }
}

proof fn one_item(tally: Tally, finding: Finding, too_heavy: Refused, too_light: Refused) {
  require is_rounded(tally, finding, too_heavy, too_light)

  spec full = full_correction_of(tally)
  spec gained = (finding.correction - full) * tally.damp_centigrams
  spec rounding = if tally.on_books != tally.counted { tally.damp_centigrams } else { 0 }
  claim if too_light.part == 0 {
    0
      <= too_heavy.whole * gained + too_heavy.part * (max(full, 0) * tally.damp_centigrams)
      <= too_heavy.whole * rounding
  }

  claim if too_heavy.part == 0 {
    0
      <= too_light.whole * gained - too_light.part * (max(-full, 0) * tally.damp_centigrams)
      <= too_light.whole * rounding
  }
}
