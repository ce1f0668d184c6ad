# Reviews

## 2027-01-09, of 031bc9b
I read all of the code, and tried the built server on Postgres. I found one bug.

These turned up nothing:
- Strangers, each role on others' routes, a withdrawn token, repeated and reused keys, and odd names,
  numbers and pages.
- 4,000 random steps with extreme figures. Each count or sort that was taken back at once left the
  carts' pieces and the reports as they had been.
- 4,000 more from 8 callers on two copies, one of which was killed four times. No reply was a 5xx, no
  record was lost or doubled, and the charges added up to the purchases.
- A year of 100 hotels with 20 items and 11 carts a day each. No report or settlement took over 1.2 s.

I didn't try an upgrade from an earlier release.

### Bug: a long count takes minutes, or never finishes, while others record just one item
**Input.** A pool has 100 items, and hotel A stocks them all. A has 7,300 open dirty carts, which is
20 a day for a year, and a size that NOTES.md gives times for. I loaded them as
slow/long_uncounted_hotel.py does, and A's count is one piece a cart short of each item. Hotel B stocks
only the item that was added last, like a spa with only towels. While A's count is under way, B sends a
dirty cart of 10,000 g from 10 rooms every 10 s.

**Right answer.** 201, in about the 31 s that this count takes with nobody else calling. NOTES.md says
that a hotel needn't count every so many carts, and that every hotel's carts wait while one is being
counted. They do if the other hotel stocks all 100 items: its cart waited, and the count took 30 s.

**What it did.** The count ran for its full 10 minutes, and got 503 `it can't be done now`. None of
B's 59 carts waited. So A can't be counted, or have a loss confirmed, while B keeps that up.

It also happens with 20 items and 7,300 carts, if the laundry discards one piece of the last item
every 3 s. That count took 483 s, against 6 s alone. With a month's 300 carts a count takes only 0.2 s,
so this matters for a hotel that has gone long without one.

### For the owner to decide
I saw each of these, and none breaks a rule as it's written. Unless it says otherwise, the item is a
400 g towel at 2 a room and 25% damp, the tolerance is 5%, and a cart is 100,000 g from 100 rooms,
which is 200 towels.

1. **Correcting a cart after the laundry has counted leaves the pool wrong.** This is NOTES.md's open
   question. The hotel and the laundry have 1,000 each, and par is 2,000. A cart is typed as
   1,000,000 g, the laundry counts 1,200, and the cart is corrected. The pool then has 300, the
   laundry -500, and the advice is to buy 1,700, though all 2,000 are there. No reply or report says
   that the laundry should count again. Taking the cart back and entering it again gave 2,200, and
   nothing to buy. Should a correction keep what the laundry counted?
2. **Five small sorts can charge a hotel for half of its linen.** Five soaked bags of 1,000 g are each
   sorted, rightly, as 1 towel. They become the sample. The hotel then sends 20 ordinary carts, gets
   4,000 towels back and loses none, and its count confirms 1,900 lost. Should a sample need some
   least weight?
3. **A count that's too high, and then a recount, earn credit against later loss.** A hotel with 5,000
   sends 20 carts and gets 4,000 back. Its housekeeper types 50,000, and at once counts again with
   5,000. The pool gains 200 towels that don't exist, and the hotel's `lost` is -200. When it later
   loses 200, it has no unpaid loss and isn't `losing`. README.md has a controller take such a count
   back, but nothing tells one to, and it warns only of a false loss. Should a recount cancel that
   credit before it raises the carts?
4. **A housekeeper can hide a loss by raising a cart.** With 100 towels lost, they correct a cart to
   150,000 g from 150 rooms, and the count finds nothing. The hotel's use rises by 100, and the loss
   becomes everyone's wear. The cart shows the correction, but `GET /reports/hotels` doesn't, as it does
   for deliveries that were taken back. Should it?
5. **A sort that's too low is charged to the hotel,** as README.md warns. A cart of 200 was sorted as
   100, and the next count confirmed 100 lost.
6. **The laundry can work out any new cart's estimate,** which README.md's list doesn't say. It counts,
   finds the pool's total by trying discards, and does both again once the cart is in its list. That
   gave exactly 192, 200 and 206 for carts of one weight from 84, 100 and 112 rooms, so it shows how
   occupancy moves too. Does rule 12 allow that?
7. **Estimates that are already too heavy can hide a loss.** At a tolerance of 20%, a cart from 200
   rooms is estimated at 240. The tolerance is lowered to 5%, so it can have held 210. A count that
   matches the books confirms none of the other 30.
8. **Linen that's found after it was paid for may earn little credit.** A count is 25 short, and the
   hotel pays for 15. A recount finds all 25. The cart is lowered by 20, and the credit is 5.
9. **A new pool's first wash is taken as one day's work.** A week's 2,800 washes in one record
   forecast 832 worn out in 30 days, where that pace would wear out 119. NOTES.md says only that wear
   goes by the last 28 days.
10. **Taking back a hotel's count moves what the laundry has counted since,** as NOTES.md says. The
    count had raised a cart by 10, and the laundry's 1,210 became 1,200.

The owner has already accepted that an unusual cart can turn one item's loss into another's. I saw 40
lost sheets become 46 lost towels.

## 2027-01-09, second review, of da6453c
The code is as it was for the review above, so its bug is still open. I looked where that didn't,
on the built server, and found two more bugs.

These turned up nothing:
- Upgrades from 5a52a74, 8c75830, 2e988ea and 975e2a9, directly and through each in turn, after 400
  random steps on each release. Every list and report read the same afterward, old purchases, carts
  and counts could be taken back, and the old release wouldn't start again. With 80,000 carts, an
  upgrade took under 4 s.
- 1,200 writes from 6 callers, retried under their keys, while the database's connections were cut
  370 times. No record was lost or doubled, and the charges added up to the purchases.
- Three years of 99 hotels with 20 items. No report took over 3.1 s, and a settlement took 6 s with a
  cart arriving every 2 s.
- Carts an hour either side of a sample's 90 days, and of the 365 days of use.

### Bug: an overlooked shelf of towels is charged as lost sheets, even after a recount
**Input.** A sheet weighs 800 g and a towel 400 g. Hotel A has a tolerance of 5%, 1 sheet a room at 0%
damp, and 2 towels a room at 25% damp. Its first count is 1,000 sheets and 2,000 towels.
1. A sends ten carts of 180,000 g from 100 rooms, which are estimated at 1,000 and 2,000 in all. They
   really hold 1,050 and 1,920, which weigh exactly the same, and that's what is delivered back. So
   A has 1,000 and 2,000 again, and has lost nothing.
2. A overlooks a shelf of 500 towels, and counts 1,000 and 1,500.
3. It finds the shelf, and at once counts 1,000 and 2,000.
4. The pool buys 100 sheets for 1,000.00, and settles.

**Right answer.** No loss, and no charge for one. README.md says that "an overlooked shelf costs
nothing", and to mend a count by counting again. NOTES.md says that a hotel which loses less than its
tolerance is never charged for it. Without step 2, the count confirms no loss, and nor does it if a
controller takes step 2 back first. README.md's limit, that an unusual cart can turn one item's loss
into another's, doesn't fit: there was no loss, and each item was within 5% of its estimate.

**What it did.** Step 2 confirmed 32 sheets and 268 towels lost. The recount canceled the towels and
left the sheets, though A's sheets were counted rightly both times. A was reported as `losing`, the
pool was 32 sheets short, and the settlement charged A **320.00** for loss. A further recount changed
nothing. The charge was the same when the shelf was only found ten carts later.

### Bug: in a hotel that has just joined, a recount or taking it back takes minutes, and blocks the pool
**Input.** A pool has 10 hotels, 100 items, and a year of 10 dirty carts and a delivery a day for each
hotel, with a count every 30 days. I loaded those carts by SQL and ran `analyze`, and left Postgres at
its default settings. The rest went through the API. A new hotel stocks every item, makes its first
count, and sends 600 carts of 500,000 g from 10 rooms, which is a month at 20 a day. It counts 150 short
of each item, and recounts 75 over. A controller takes the recount back.

**Right answer.** Each takes a second or two. NOTES.md says that a recount takes about as long as the
count before it, and gives 17 s for twelve times as many carts. After another `analyze`, the same three
requests took 2.4 s, 2.2 s and 1.3 s.

**What it did.** The count took 2 s, the recount **70 s**, and taking it back **326 s**. With 300
carts, taking it back took 76 to 87 s, against 0.8 s for one of the older hotels. Meanwhile another
hotel's carts waited 30 s each and got 503. In one such run the count itself took 18 s. With 20
items, taking back took 15 s for 600 carts and 39 s for 1,000.

### For the owner to decide
I saw each of these, and none breaks a rule as it's written. The towel, the settings and the cart are
as in the list above, and the numbers go on from it.

11. **A first count that's too low, and then a recount, excuse later loss.** A housekeeper types 400
    for 4,000, and counts again, as README.md says to. The 3,600 become credit, and not linen brought
    in. A later count confirmed 990 lost, and the draft charged none of it as loss, so another hotel
    paid nearly half. README.md warns only of a first count that's too high. Should a recount of a
    first count be a first count too?
12. **A hotel can't give back hoarded linen without being charged.** The report calls a hotel with
    8,000 and a par of 4,000 `hoarding`, and the buying advice counts on that stock. But only a dirty
    cart takes linen out of a hotel. It sent 4,000 dry towels back as four carts of 400,000 g from 0
    rooms. Its count confirmed 640 lost, and the rest was its use. When it handed 3,000 straight to
    another hotel instead, all 3,000 were confirmed lost. Should there be a clean return, by count?
13. **A new item's whole purchase can fall on a hotel that never had one.** Two hotels are set to 0.1
    robes a room, and 500 robes are bought for 10,000.00. Before any is delivered, A's next cart is
    estimated to hold 9. A settlement takes every purchase that's ready, so it charged A all 10,000.00.
    A's next count put its use of robes at 0, but a settlement is final. Should a purchase wait until
    a count or a sort has confirmed some use, or a controller be able to hold it back?
14. **A housekeeper can pass the wear of their open carts to others.** Two hotels have ten open carts
    each, and the draft charges each 200.00. One corrects its carts to 1 g before the settlement, and
    back afterward. It paid 0.00 and the other 400.00. Its carts say that they were corrected, but
    their present and entered figures are the same, and the 1 g is on no record.
15. **A count that's too high, and then a recount, erase a loss that was confirmed.** A hotel has 150
    confirmed lost and unpaid. Twenty carts later it counts 150 over, and then counts rightly. The
    first cancels the loss, and the second puts the 150 in the carts, so it owes nothing and isn't
    `losing`. This is like 3, but the carts can absorb it, so README.md says that a recount is enough.
16. **A delivery that's entered after the count becomes a loss.** A hotel forgets a delivery of 200,
    and its count takes them off its 20 carts. It then enters the delivery, and sends one more cart.
    The next count confirmed 190 lost, and none were. NOTES.md says to enter carts before the count,
    but README.md doesn't say what to do about one that was forgotten.
17. **Retiring an item has no effect on estimates while the hotel has a sample.** With its use and par
    set to 0, as NOTES.md says, and none left at the hotel, ten carts were still estimated at 2,000 of
    it and none of its replacement. The next count mended that, but a settlement before it would go
    by those estimates.
