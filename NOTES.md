# Notes

## Rules that must always hold
1. The charges of a settlement add up, to the cent, to the purchases that it shares. No purchase is
   shared twice, and a settlement is final.
2. Ordinary wear is divided by use. A hotel that used none of an item pays for none of its wear.
3. A hotel pays for a lost piece only after a physical count has confirmed the loss, and only once.
4. Revising a cart never changes the pool's total, whether that's by a count, a recount, a correction,
   a sort or taking a sort back. Only a count confirms a loss, and correcting a cart changes no other.
5. Every piece in the pool is in one place: at a hotel or at the laundry. After a count, the books
   say what was counted.
6. Correcting or taking back a purchase or a discard never undoes what the laundry has counted since.
7. A cart that's taken back stays on record, and leaves every balance and later charge as if it had
   never been entered, whatever it has moved since. So if the laundry has counted since, it keeps
   what it counted, and the pool's total changes.
8. A sorted cart holds exactly what the laundry counted, whatever counts are made or taken back.
9. The figures that a cart was first entered with stay on record, however often it's corrected.
10. A miscount and then a recount leave a hotel with the same books, use and loss as counting rightly
    the first time, with the same benefit of the doubt.
11. Other people's records can't keep a count from finishing.
12. A housekeeper sees and changes only their own hotel's records. The laundry sees its own, and each
    open dirty cart's hotel, weight, time and sort, but never a hotel's occupancy, estimates, books
    or counts. Controllers see every hotel, and only they see money. The others may work out just
    what's listed at the end.

## Other rules
**Carts**
- A dirty cart is taken to hold the hotel's usual mix of items, or its sample's. Its weight sets the
  amount, and occupancy moves that a quarter of the way to its own figure, but not beyond the
  hotel's tolerance.
- A hotel answers for the deliveries that it or a controller has recorded.
- A cart can be taken back once, and then has `taken_back_by` and `taken_back_at`. A housekeeper gets
  403 for a delivery that another account entered.
- Records take effect in the order that they arrive, and can't be backdated.
- Books can be below zero between counts. A delivery or a discard gets `more_than_pool` only if the
  whole pool has fewer pieces, and a sort never does.

**Correcting and sorting a dirty cart**
- Its hotel's housekeepers or a controller can correct it any number of times, whoever entered it.
  It's estimated as a new cart would be now, even if its figures are the same, and that becomes its
  `first_pieces`.
- It keeps its id, author and date, so its use stays in that period. It gains `corrected_by` and
  `corrected_at`, for the latest correction, and `entered_damp_grams` and `entered_occupied_rooms`.
- A sort replaces any earlier one, and taking it back restores the estimate. An item that's left out
  is 0, and isn't in the sort's `lines`. The cart gains `sorted_by` and `sorted_at`.
- Each of those moves the difference between the hotel's books and the laundry's, even if the laundry
  has counted since.
- They're refused, in this order, with 400 for figures or lines that no new cart could have, 404 for
  an unknown cart, a delivery or another hotel's cart, `taken_back` and `counted`. After those, a
  correction can get `sorted` and then `no_usage`, a sort `not_stocked` and then `wrong_weight`, and
  taking a sort back `not_sorted`.

**Samples**
- A sample is the 20 most recently entered of the hotel's sorted carts, open or closed, that were
  entered in the last 90 days. Estimates and new counts go by the sample and settings of that moment.
- With a sample, an estimate ignores `per_room`. A room's linen weighs the sample's grams divided by
  its rooms, and occupancy is ignored if it has no rooms. An item's estimate is the cart's weight,
  as occupancy has moved it, times the sample's pieces, divided by its grams. Only that is rounded,
  to the nearest piece, and in a tie to an even number.
- A count first multiplies the weight of the carts that it revises by the usual damp weight of the
  sample's pieces, divides by the sample's grams, and rounds up to a gram. Tolerance applies to the
  result.

**Counts**
- A hotel's count needs one line for each item that it stocks, or gets `incomplete_count`. To retire
  an item, set its use and par to 0.
- A count closes all the carts since the last one, and revises the unsorted dirty ones. Loss that
  those can't explain is spread over the items that are short, and is rounded in the hotel's favor.
  Pieces are added to the carts by weight, and taken off by estimate.
- A surplus at an item's first count lowers the carts as far as their weight allows. The rest is the
  hotel's own linen, which joins the pool and earns nothing. So count a hotel before its first cart.
- A later surplus first cancels that item's unpaid loss, and then lowers the carts. The rest has
  turned up. That, and pieces that were paid for and are no longer lost, are set against future
  losses. Money is never refunded.
- Taking a count back leaves everything as it was just before it, apart from later records.
- The laundry's count covers all that isn't at a hotel, and the pool's total takes up the difference.
  It's most accurate just after the hotels have counted, since their counts move the laundry's books,
  and so does taking one back.
- A hotel's count, or taking one back, may take 10 minutes. Any other request gets 30 s.

**Recounts**
- A sorted cart ends the recounts of a count, as any dirty cart does unless it's taken back. A
  delivery doesn't, even for a first count. So until a hotel's first dirty cart, a shortfall lowers
  what it brought in, and is a loss only once that's down to nothing.
- A recount replaces any earlier recounts too, and allows for deliveries since the count. It goes by
  the carts, weights, tolerance, sample and unpaid loss that the count did. For an item that's newer
  than the count, it goes by the first recount that had it.
- Its `correction`, `missing` and `brought_in` say what it changed, so each may be negative. Its
  `on_books` and `already_charged_for` are as they stood just before it. The count stays listed.

**Purchases and discards**
- Correcting one or taking it back moves no pieces if the laundry has counted its item since it was
  first entered. Otherwise the laundry's books and the pool move by the difference, and a discard
  can't be raised by more than the pool has. Costs and wear go by the corrected record.

**Charges**
- Use is the pieces that a hotel sent away dirty, as sorted or as corrected by counts, in the last
  365 days. Linen that vanishes at the laundry is ordinary wear.
- Each item is settled by itself. Pieces that were bought replace confirmed losses first, at their
  average price, and the rest is wear. Loss beyond the purchase waits for the next one.
- An odd cent goes to the share that lost most by rounding, and in a tie to the oldest hotel.
- A purchase waits, unsettled, while it has wear to pay for and no hotel has used its item.

**Reports**
- A hotel is hoarding an item if its books and its last count are both over 125% of par. If only
  the books are, or they're below zero, it needs a count. It's losing if the period's counts
  confirmed more lost than turned up.
- A recount is in the period if the count that it repeats is. So linen that goes from a hotel which
  has sent no dirty cart for longer than that shows as `unpaid_loss`, and not as `lost` or `losing`.
- `sorted` is the part of `used` that was in sorted carts, and `deliveries_taken_back` is the pieces
  in deliveries that were taken back in the period. `sample_carts` is the size of today's sample.
- An item's life is its washes divided by its discards, with the maker's rating counted as one whole
  pool that has worn out. Wear ahead goes by the last 28 days' washing, or the days since the first.
- The order to buy covers the hotels' and the laundry's par, and that wear. Hoarded linen counts as
  stock, and future loss isn't forecast.

**Records from earlier releases**
- A migration goes by saved times to tell which purchases and carts the laundry has counted since. A
  pool that an earlier release's deletion left wrong needs a count at the laundry.
- If a count saved no terms, its first recount goes by that day's settings and sample, and later ones
  by the same. Taking a cart back doesn't undo the moves of a count that an earlier release took back.

**What a housekeeper and the laundry may work out**
- Both can find the pool's total of an item, by trying deliveries or discards until one gets
  `more_than_pool`, and so the size of each change to it. With its own count, the laundry can tell
  what the hotels hold together.
- Gaps in ids tell how many carts and counts other hotels have recorded together, and how many
  accounts came before.
- A count's `already_charged_for` can depend on how many pieces were bought, and what others lost.
- The laundry's list of carts shows when a hotel counts, or corrects or takes back a dirty cart. With
  the pool's total, that gives it a count's net loss, or a cart's estimate.
- `not_stocked` and `wrong_weight` tell it which items a hotel stocks, and how damp they're set to be.
