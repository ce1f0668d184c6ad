# Notes

## Rules that must always hold
1. The charges of a settlement add up, to the cent, to the purchases that it shares, and no
   purchase is shared twice.
2. Ordinary wear is divided by use. A hotel that used none of an item pays for none of its wear.
3. A hotel pays for a lost piece only after a physical count has confirmed the loss, and only once.
4. Revising a cart's estimate never changes the number of pieces in the pool.
5. Every piece in the pool is in one place: at a hotel or at the laundry. After a count, the books
   say what was counted.
6. A housekeeper sees and changes only their own hotel's records, and only controllers see money.
   Controllers work for the pool, so each sees every hotel. A housekeeper may work out the three
   things that README.md lists.
7. Correcting or deleting a purchase or a discard never undoes what the laundry has counted since.
8. A recount gets the usual benefit of the doubt, and revising carts never changes the pool's total.
9. A cart that's taken back stays on record, and leaves every balance and later charge as if it had
   never been entered. So if the laundry has counted since, it keeps what it counted, and the pool's
   total changes. Entering the cart again moves its pieces like any new entry.
10. A sorted cart holds exactly what the laundry counted, whatever counts are made or taken back.
11. Sorting, and taking a sort back, never change the pool's total or confirm a loss.
12. The laundry is never shown a hotel's occupancy, estimates, books or counts. It may work out what
    README.md lists, and a discard that's larger than the pool is still refused.
13. The figures that a cart was first entered with stay on record, however often it's corrected.
14. Correcting a cart never confirms a loss, and changes no other cart.
15. A miscount and then a recount leave a hotel with the same books, use and loss as counting rightly
    the first time.
16. Other people's records can't keep a count from finishing.
17. Taking back a cart from before the laundry's count leaves none of that cart's later moves in the
    laundry's books.

## Other rules
**Carts**
- A dirty cart is taken to hold the hotel's usual mix of items, or its sample's if it has one. Its
  weight sets the amount, and occupancy moves that a quarter of the way to its own figure, but not
  beyond the hotel's tolerance.
- A hotel answers for the deliveries that it or a controller has recorded. The laundry records none.
- A cart can be taken back once, before the hotel's next count, and not while it's sorted. A
  housekeeper may take back a delivery only if their own account entered it, and a controller may
  take back any.
- Records take effect in the order that they arrive, and can't be backdated. So enter a hotel's
  carts before its count.
- The books of a hotel or of the laundry can be below zero between counts, since they rest on
  estimates. A delivery or a discard is only refused if the whole pool has fewer pieces.

**Correcting a dirty cart**
- Its hotel's housekeepers or a controller can correct its weight and rooms, any number of times,
  whoever entered it. It's estimated as a new cart would be now, even if its figures are the same.
- That estimate replaces its first one for sorts, samples, counts and use. The cart keeps its date,
  so its use stays in the period when it was entered. Past settlements aren't redone.
- The difference moves between the hotel's books and the laundry's, even if the laundry has counted
  since, by rule 4. It then has to count again. Taking the cart back later undoes those moves too,
  by rule 9.
- A correction is refused, in this order, with 400 for figures that no new cart could have, 404 for
  an unknown cart, a delivery or another hotel's cart, `taken_back`, `counted`, `sorted` and
  `no_usage`.

**Sorts**
- The laundry or a controller can sort a dirty cart, sort it again or take its sort back, until it's
  taken back or a count closes it. An item that's left out is 0, and isn't in the sort's `lines`.
- Each of those moves the difference between the hotel's books and the laundry's, even if the
  laundry has counted since. Taking the cart back later undoes those moves too, by rule 9.
- A sort is refused, in this order, with 400 for lines that no delivery could have, 404 for an
  unknown cart or a delivery, `taken_back`, `counted`, `not_sorted` (taking one back), `not_stocked`,
  and `wrong_weight` if its pieces' usual damp weight is under half or over twice the cart's. The
  size of the pool is no limit.

**Samples**
- A hotel's sample is the 20 most recently entered of its sorted carts, open or closed, that were
  entered in the last 90 days. With fewer than 5 it has none. A report's `days` doesn't change that.
- With a sample, an estimate ignores `per_room`. A room's linen weighs the sample's grams divided by
  its rooms, and occupancy is ignored if it has no rooms. An item's estimate is the cart's weight,
  as occupancy has moved it, times the sample's pieces, divided by its grams. Only that is rounded,
  to the nearest piece, and in a tie to an even number.
- A count first multiplies the weight of the carts that it revises by the usual damp weight of the
  sample's pieces, divides by the sample's grams, and rounds up to a gram. Tolerance applies to the
  result.
- An estimate and a count use the sample and the settings of that moment. A change of sample alters
  nothing that's saved.

**Counts**
- A hotel's count covers every item that it stocks. To retire one, set its use and par to 0.
- A hotel gets the benefit of the doubt. A shortfall goes into its dirty carts as far as their
  weight allows, within a tolerance that a controller sets for each hotel, and only the rest is a
  loss. So a hotel that loses less than its tolerance is never charged for it.
- A count revises the unsorted dirty carts since the last one, using the weights and the tolerance
  that are set now. Loss that those carts can't explain is spread over the items that are short, and
  is rounded in the hotel's favor. Pieces are added to the carts by weight, and taken off by estimate.
- A count closes sorted carts too, but their weight earns no tolerance. A count after nothing but
  sorted carts isn't a recount: it has no carts to revise, and nor has a recount of it.
- A count with no dirty cart since the hotel's last one is a recount. It replaces the count that it
  repeats, and any earlier recounts of that, even a first count. The carts, the hotel's books and its
  loss end up as if that count had had the recount's figures, allowing for deliveries since.
- A delivery doesn't end the recounts of a first count. So until a hotel's first dirty cart, a
  shortfall lowers what it brought in, and is a loss only once that's down to nothing.
- A recount goes by the weights, the tolerance, the sample and the unpaid loss that the count did.
  Where the count saved none, because it's from an earlier release or the item is newer, the first
  recount goes by that day's settings and sample, and later ones by the same.
- Every count stays on record as it was. A recount's `correction`, `missing` and `brought_in` say what
  it changed, so each may be negative. Its `on_books` and `already_charged_for` are as they stood just
  before it. The laundry's books move with the carts.
- Settlements stand. Pieces that were paid for, and are no longer lost, are set against future losses.
- Taking a recount back leaves everything as it was just before it. Taking any count back leaves
  sorts in place.
- A surplus at an item's first count lowers the carts as far as their weight allows. The rest is the
  hotel's own linen, which joins the pool and earns nothing. So count a hotel before its first cart.
- A later surplus first cancels loss that hasn't been charged, and then lowers the carts. The rest
  has turned up, and is set against future losses. Money is never refunded.
- The laundry's count covers all that isn't at a hotel, and the pool's total takes up the difference.
  It's most accurate just after the hotels have counted, since their counts move the laundry's books.
  So does taking one of those back. Taking a cart back then undoes its part of those moves, by rule
  17, apart from any that an earlier release made.

**Purchases and discards**
- Correcting or deleting one moves no pieces if the laundry has counted its item since it was first
  entered. Otherwise the laundry's books and the pool move by the difference, and a discard can't be
  raised by more than the pool has. Costs and wear always go by the corrected record.

**Charges**
- The cost being shared is what the pool paid for replacements.
- Use is the pieces that a hotel sent away dirty, as sorted or as corrected by counts, in the last
  365 days.
- Linen that vanishes at the laundry is ordinary wear.
- Each item is settled by itself. Pieces that were bought replace confirmed losses first, at their
  average price, and the rest is wear. Loss beyond the purchase waits for the next one.
- An odd cent goes to the share that lost most by rounding, and in a tie to the oldest hotel.
- A purchase waits, unsettled, while it has wear to pay for and no hotel has used its item.

**Reports**
- A hotel is hoarding an item if its books and its last count are both over 125% of par. If only
  the books are, or they're below zero, it needs a count. It's losing if the period's counts
  confirmed more lost than turned up.
- A recount is in the period if the count that it repeats is. So linen that goes from a hotel which
  has sent no dirty cart for longer than that shows as `unpaid_loss`, and not as `lost` or `losing`.
- An item's life is its washes divided by its discards, with the maker's rating counted as one whole
  pool that has worn out. Wear ahead goes by the last 28 days' washing.
- The order to buy covers the hotels' and the laundry's par, and that wear. Hoarded linen counts as
  stock, and future loss isn't forecast.

**Limits**
- A pool has at most 100 hotels and 100 items. src/units.stet has the range of each number.
- A hotel's count, or taking one back, may take 10 minutes. Any other request gets 30 s.
- A hotel needn't count every so many carts, but every other write in the pool waits while one is
  being counted, or its count is being taken back. That took 2 s for 600 carts of 100 items, 24 s
  for 7,300 and 80 s for 20,000. A write that has waited 30 s gets 503, and has to be sent again. A
  recount, or taking either back, takes about as long as the count.
