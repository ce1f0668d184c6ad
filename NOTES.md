# Notes

## Open questions about the spec
- **When does a count confirm a loss, and when does it only correct the carts?** A short count can
  mean either. We give the hotel the benefit of the doubt: a shortfall goes into its dirty carts as
  far as their weight allows, within a tolerance that a controller sets for each hotel. Only the
  rest is a loss. So a hotel that loses less than its tolerance is never charged for it.
- **What is the cost being shared?** We take it to be what the pool paid for replacements.
- **What is use?** We take it to be the pieces that a hotel sent away dirty, as corrected by counts,
  in the last 365 days. That's about a piece's life, and it keeps a bill from depending on who
  happened to send a cart since the last one.
- **Who pays for linen that vanishes at the laundry?** We treat it as ordinary wear.
- **Whom do controllers work for?** We take them to work for the pool, so each sees every hotel.

## Rules that must always hold
1. The charges of a settlement add up, to the cent, to the purchases that it shares, and no
   purchase is shared twice.
2. Ordinary wear is divided by use. A hotel that used none of an item pays for none of its wear.
3. A hotel pays for a lost piece only after a physical count has confirmed the loss, and only once.
4. Revising a cart's estimate never changes the number of pieces in the pool.
5. Every piece in the pool is in one place: at a hotel or at the laundry. After a count, the books
   say what was counted.
6. A housekeeper sees and changes only their own hotel's records, and only controllers see money.
