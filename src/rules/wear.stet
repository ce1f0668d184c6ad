// Estimates how fast an item wears out, and how many pieces to buy.
import sql { Row }
import /src/units { Days, Washes }

// All that the laundry has recorded of an item.
pub data History { rated_washes: Washes, washed: Size, discarded: Size }
pub History is Row

// Returns how many washes a piece lasts. No piece can be followed, but in the long run that's the
// pool's washes divided by its discards. A young pool has had many washes and few discards, and
// would seem to last forever. So the maker's rating counts as one whole pool that has worn out.
pub fn life_in_washes(history: History, in_pool: Int) -> Int {
  // It's never beyond both the rating and what the laundry has seen.
  claim result >= 1
  claim result <= history.rated_washes or result * history.discarded <= history.washed
  claim result >= history.rated_washes or (result + 1) * history.discarded > history.washed

  rated_pieces = max(in_pool, 1)
  washes = history.washed + rated_pieces * history.rated_washes
  max(washes / (history.discarded + rated_pieces), 1)
}

// How busy the laundry has lately been with an item.
pub data Pace { washed: Size, days: Days }

// Returns how many pieces will wear out in the days ahead, rounded up.
pub fn expected_wear(pace: Pace, life: Int, days_ahead: Days) -> Int {
  require life >= 1

  (pace.washed * days_ahead).ceil_div(pace.days * life)
}

// Linen that a hotel is hoarding is still in the pool, so it's to be fetched and not bought again.
pub fn to_buy(in_pool: Int, par: Int, wearing_out: Int) -> Int {
  // The pool will still be at par afterward, and no smaller order would do.
  claim result >= 0 and in_pool + result - wearing_out >= par
  claim result == 0 or in_pool + result - wearing_out == par

  max(par + wearing_out - in_pool, 0)
}
