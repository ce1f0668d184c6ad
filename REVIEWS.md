# Reviews

## 2027-01-09, of 031bc9b
I read all of the code, and tried the built server on Postgres. I found one bug.

These turned up nothing:
- Strangers, each role on others' routes, a withdrawn token, repeated and reused keys, and odd names,
  numbers and pages.
- 4,000 random steps with extreme figures. Each count or sort that was taken back at once left the
  carts' pieces and the reports as they had been.
- 4,000 more from 8 callers on two copies, one of which was killed four times. No reply was a 5xx, no
  record was lost or doubled, and the charges added up to the purchases.
- A year of 100 hotels with 20 items and 11 carts a day each. No report or settlement took over 1.2 s.

I didn't try an upgrade from an earlier release.

### Bug: a long count takes minutes, or never finishes, while others record just one item
**Input.** A pool has 100 items, and hotel A stocks them all. A has 7,300 open dirty carts, which is
20 a day for a year, and a size that NOTES.md gives times for. I loaded them as
slow/long_uncounted_hotel.py does, and A's count is one piece a cart short of each item. Hotel B stocks
only the item that was added last, like a spa with only towels. While A's count is under way, B sends a
dirty cart of 10,000 g from 10 rooms every 10 s.

**Right answer.** 201, in about the 31 s that this count takes with nobody else calling. NOTES.md says
that a hotel needn't count every so many carts, and that every hotel's carts wait while one is being
counted. They do if the other hotel stocks all 100 items: its cart waited, and the count took 30 s.

**What it did.** The count ran for its full 10 minutes, and got 503 `it can't be done now`. None of
B's 59 carts waited. So A can't be counted, or have a loss confirmed, while B keeps that up.

It also happens with 20 items and 7,300 carts, if the laundry discards one piece of the last item
every 3 s. That count took 483 s, against 6 s alone. With a month's 300 carts a count takes only 0.2 s,
so this matters for a hotel that has gone long without one.

### For the owner to decide
I saw each of these, and none breaks a rule as it's written. Unless it says otherwise, the item is a
400 g towel at 2 a room and 25% damp, the tolerance is 5%, and a cart is 100,000 g from 100 rooms,
which is 200 towels.

1. **Correcting a cart after the laundry has counted leaves the pool wrong.** This is NOTES.md's open
   question. The hotel and the laundry have 1,000 each, and par is 2,000. A cart is typed as
   1,000,000 g, the laundry counts 1,200, and the cart is corrected. The pool then has 300, the
   laundry -500, and the advice is to buy 1,700, though all 2,000 are there. No reply or report says
   that the laundry should count again. Taking the cart back and entering it again gave 2,200, and
   nothing to buy. Should a correction keep what the laundry counted?
2. **Five small sorts can charge a hotel for half of its linen.** Five soaked bags of 1,000 g are each
   sorted, rightly, as 1 towel. They become the sample. The hotel then sends 20 ordinary carts, gets
   4,000 towels back and loses none, and its count confirms 1,900 lost. Should a sample need some
   least weight?
3. **A count that's too high, and then a recount, earn credit against later loss.** A hotel with 5,000
   sends 20 carts and gets 4,000 back. Its housekeeper types 50,000, and at once counts again with
   5,000. The pool gains 200 towels that don't exist, and the hotel's `lost` is -200. When it later
   loses 200, it has no unpaid loss and isn't `losing`. README.md has a controller take such a count
   back, but nothing tells one to, and it warns only of a false loss. Should a recount cancel that
   credit before it raises the carts?
4. **A housekeeper can hide a loss by raising a cart.** With 100 towels lost, they correct a cart to
   150,000 g from 150 rooms, and the count finds nothing. The hotel's use rises by 100, and the loss
   becomes everyone's wear. The cart shows the correction, but `GET /reports/hotels` doesn't, as it does
   for deliveries that were taken back. Should it?
5. **A sort that's too low is charged to the hotel,** as README.md warns. A cart of 200 was sorted as
   100, and the next count confirmed 100 lost.
6. **The laundry can work out any new cart's estimate,** which README.md's list doesn't say. It counts,
   finds the pool's total by trying discards, and does both again once the cart is in its list. That
   gave exactly 192, 200 and 206 for carts of one weight from 84, 100 and 112 rooms, so it shows how
   occupancy moves too. Does rule 12 allow that?
7. **Estimates that are already too heavy can hide a loss.** At a tolerance of 20%, a cart from 200
   rooms is estimated at 240. The tolerance is lowered to 5%, so it can have held 210. A count that
   matches the books confirms none of the other 30.
8. **Linen that's found after it was paid for may earn little credit.** A count is 25 short, and the
   hotel pays for 15. A recount finds all 25. The cart is lowered by 20, and the credit is 5.
9. **A new pool's first wash is taken as one day's work.** A week's 2,800 washes in one record
   forecast 832 worn out in 30 days, where that pace would wear out 119. NOTES.md says only that wear
   goes by the last 28 days.
10. **Taking back a hotel's count moves what the laundry has counted since,** as NOTES.md says. The
    count had raised a cart by 10, and the laundry's 1,210 became 1,200.

The owner has already accepted that an unusual cart can turn one item's loss into another's. I saw 40
lost sheets become 46 lost towels.
