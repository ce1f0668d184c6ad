# Sheets Shared Among Hotels

An HTTP service, on Postgres, that follows untagged linen between hotels and their shared laundry.
It estimates the pieces in each dirty cart that the laundry doesn't count by hand, corrects those
estimates at each physical count, and tells controllers who is hoarding or losing linen, what to buy
and who should pay.

## Running it
Build it with `stet release`, which writes the program to out/. It needs these settings:

| Setting | Meaning |
|-|-|
| `DATABASE_URL` | A database on Postgres 14 or later. The server makes its own tables, and several copies may share them |
| `ADMIN_TOKEN` | The token of account 1, the first controller, of at least 16 bytes. No route can replace or withdraw it |
| `HOST`, `PORT`, `HOSTS` | Where it listens, which is 127.0.0.1:8080 by default, and the names that it answers to |

To upgrade from an earlier release, stop its copies first. It goes by older rules for carts and
recounts, and it won't start again once this one has migrated.
The migration goes by saved times to tell which purchases and carts the laundry has counted since. It
redoes no count or settlement, so a pool that an earlier deletion left wrong needs a count at the
laundry.

With the server running on an empty database:

```sh
api() { curl -s -X "$1" "127.0.0.1:8080$2" -H "Authorization: Bearer $ADMIN_TOKEN" ${3:+--json "$3"}; echo; }

# Set up an item and a hotel, and count what the laundry and the hotel start with.
api POST /items '{"name": "Bath towel", "dry_grams": 400, "rated_washes": 100, "laundry_par": 300}'
api POST /hotels '{"name": "Harbor", "tolerance_percent": 5}'
api PUT /hotels/1/items/1 '{"per_room": 2, "damp_percent": 25, "par": 400}'
api POST /laundry/counts '{"item_id": 1, "pieces": 300}'
api POST /hotels/1/counts '{"lines": [{"item_id": 1, "in_closets": 250, "in_use": 150}]}'

# A cart of about 200 towels goes out, and 200 come back.
api POST /hotels/1/dirty-carts '{"damp_grams": 100000, "occupied_rooms": 100}'
api POST /laundry/washes '{"item_id": 1, "pieces": 200}'
api POST /laundry/discards '{"item_id": 1, "pieces": 4}'
api POST /hotels/1/clean-carts '{"lines": [{"item_id": 1, "pieces": 200}]}'

# The next count is 25 short. The cart could have held 10 of those, so 15 are lost.
api POST /hotels/1/counts '{"lines": [{"item_id": 1, "in_closets": 225, "in_use": 150}]}'
api GET /reports/hotels
api GET /reports/buying

# Of the 400.00 that 100 new towels cost, 60.00 is for that loss, and the rest is wear.
api POST /purchases '{"item_id": 1, "pieces": 100, "cost": 400.00}'
api POST /settlements

# Another cart of about 200 goes out. Its weight is mistyped, and then corrected.
api POST /hotels/1/dirty-carts '{"damp_grams": 10000, "occupied_rooms": 100}'
api PUT /hotels/1/dirty-carts/3 '{"damp_grams": 100000, "occupied_rooms": 100}'

# The laundry sorts it and finds 190, so the hotel holds 185.
api GET /laundry/carts
api PUT /laundry/carts/3/sort '{"lines": [{"item_id": 1, "pieces": 190}]}'
api GET /hotels/1/items

# Give the hotel's housekeeper a token of their own.
api POST /accounts '{"name": "Ann", "role": "housekeeper", "hotel_id": 1}'
api POST /accounts/2/token
```

## Routes
A controller may call every route. A write that repeats its `Idempotency-Key` header within a day is
done once, except that each request for a token makes a new one. A list of records takes `limit` and
`after`, and gives the next page's `after` as `next`.

| Who | Route | What it does |
|-|-|-|
| Anyone signed in | `GET /items` | Lists the kinds of linen |
| The hotel's `housekeeper` | `GET /hotels/:hotel`, `GET /hotels/:hotel/items` | Shows the hotel, and what the books say it holds |
| | `POST /hotels/:hotel/dirty-carts` | Records a cart by its linen's weight, and the occupied rooms that it came from |
| | `PUT /hotels/:hotel/dirty-carts/:id` | Corrects those two figures and estimates the cart again, if it came after the last count and isn't sorted |
| | `POST /hotels/:hotel/clean-carts` | Records a delivery by count |
| | `GET /hotels/:hotel/carts`, `DELETE /hotels/:hotel/carts/:id` | Lists carts, or takes back one that came after the last count and isn't sorted |
| | `POST`, `GET /hotels/:hotel/counts` | Records or lists counts. `in_use` is all that isn't in a closet |
| The `laundry` | `POST /laundry/washes`, `/laundry/discards`, `/laundry/counts` | Records pieces of one item |
| | `GET /laundry/records`; `PUT`, `DELETE /laundry/records/:id` | Lists those; corrects the `pieces` of a wash or a discard, or takes it back |
| | `GET /laundry/carts?hotel_id=` | Lists the dirty carts that are neither taken back nor closed by a count, of all hotels or one |
| | `PUT`, `DELETE /laundry/carts/:id/sort` | Records the `lines` that were counted in one, replacing any earlier sort; restores its estimate |
| A `controller` | `POST /items`, `PUT /items/:id` | Adds or changes an item |
| | `POST`, `GET /hotels`, `PUT /hotels/:hotel` | Adds, lists or changes hotels |
| | `PUT /hotels/:hotel/items/:item` | Sets the pieces that a room uses a day, how damp they come, and how many the hotel should hold in all |
| | `POST`, `GET /accounts`; `POST`, `DELETE /accounts/:id/token` | Adds or lists accounts; replaces or withdraws a token |
| | `DELETE /hotels/:hotel/counts/:id` | Takes back a hotel's latest count, unless a charge rests on it |
| | `POST`, `GET /purchases`; `PUT`, `DELETE /purchases/:id` | Records or lists replacements; corrects the `pieces` and `cost` of one that isn't settled, or takes it back |
| | `GET /reports/hotels?days=90` | Says who is `hoarding`, is `losing` or `needs_count`. An item's `deliveries_taken_back` is its pieces in the deliveries that were taken back in those days, and its `sorted` is the part of `used` that was in sorted carts. `sample_carts` is the size of the hotel's sample now, or 0 |
| | `GET /reports/buying?days=30` | Says how many washes each item lasts, and what to buy for the days ahead |
| | `GET /reports/charges` | Shows what a settlement would charge now |
| | `POST`, `GET /settlements`, `GET /settlements/:id` | Shares the unsettled purchases for good, or shows past settlements |

NOTES.md says how the estimates and charges are worked out. That code is in src/rules/.

An overlooked shelf costs nothing if the hotel counts again before its next dirty cart. A later
count's surplus only cancels that item's unpaid loss. An unusual cart can also cancel a real loss, or
turn one item's loss into another's: 40 lost sheets can become 60 lost towels.

## Sorting
A scale can't say which item is gone, so the laundry can count a dirty cart by hand, at any time
before the hotel's next count. The sort replaces the estimate, and no count revises it. A sorted cart
earns no tolerance, so after nothing but sorted carts, every piece that's short is confirmed lost.
In the hotel's list it has `sorted_by`, `sorted_at` and the sort as its `pieces`, and keeps its
`first_pieces`.

A sort gets 409 `wrong_weight` if its pieces would usually weigh under half or over twice what the
cart did. **Smaller miscounts get through,** and a sort that's too low shows up as the hotel's loss.

A hotel that has sent at least 5 sorted carts in the last 90 days has a *sample*, of the latest 20 at
most. Its new carts are then estimated from the sample's mix, and its counts allow for how damp the
sample's linen really was. So linen that's always drier than its setting no longer looks like loss,
and **a sample lets a controller lower the hotel's tolerance,** which brings smaller losses to light.
Raise it again if `sample_carts` falls to 0.

## Correcting a mistake
- **A purchase, a wash or a discard: correct it in place,** with `PUT`. That leaves alone whatever
  the laundry has counted since. Don't delete it and enter it again, because a new entry always
  moves its pieces, even if a count has already included them.
- **A dirty cart's mistyped weight or rooms: correct it in place,** with `PUT`, before the hotel's
  next count. It's estimated as a new cart would be now, and that becomes its `first_pieces` and
  `pieces`. It keeps its id, author and date. It gains `corrected_by` and `corrected_at`, for the
  latest correction, and `entered_damp_grams` and `entered_occupied_rooms`, as it was first entered.
  A correction never changes the pool's total, so the difference always moves to or from the
  laundry's books. If the laundry has counted since the cart was entered, have it count again.
- **A delivery, or a cart that shouldn't be there:** take it back before the hotel's next count, and
  enter the right one if there is one. A housekeeper gets 403 for a delivery that another account
  entered. The cart stays in the hotel's list, with its lines, `taken_back_by` (an account's id) and
  `taken_back_at`, and counts for nothing. If the laundry has counted since, it keeps what it found,
  so have it count again if you enter the cart again.
- **A sort:** sort the cart again, or take the sort back. A sorted cart can't be corrected or taken
  back until its sort is taken back. Once the hotel has counted, a controller has to take that count
  back first.
- **The laundry's count:** count again.
- **A hotel's count:** count again before its next dirty cart. That recount replaces the count,
  whether it was too low or too high, and even a first count. The carts, the hotel's books and its
  loss end up as if it had counted rightly then, and the recount's lines say what it changed. Nothing
  is refunded, but pieces that were paid for and are no longer lost are set against future losses.
  **Once another dirty cart has gone, a new count can't tell what the last one missed,** and may leave
  the hotel with a loss that it never had. So have a controller take the miscount back first, and then
  count again.

## What a housekeeper and the laundry can learn
Both see the list of items. A housekeeper sees their own hotel's records, and the laundry its own.
The laundry also sees each open dirty cart's hotel, weight, time and sort, and so sees a correction
change its weight, but never a hotel's occupancy, estimates, books or counts. Neither is shown any
money, or any other record of another hotel. They can work out these things, though:
- **The pool's total of an item,** by trying deliveries or discards until one gets `more_than_pool`.
  It moves with purchases, discards, every count, and a cart that's taken back after the laundry's.
  So whoever watches it sees the size of each change, though a housekeeper can't see who made it.
  With its own count, the laundry can tell what the hotels hold together.
- **How many carts and counts the other hotels have recorded together,** from the gaps in a hotel's
  ids. An account's id likewise counts the accounts before it.
- **How many of their hotel's lost pieces have been paid for,** from a count's `already_charged_for`.
  If fewer pieces were bought than lost, that depends on how many were bought and what others lost.

Sorting lets the laundry work out two more:
- **When a hotel counts or takes a dirty cart back,** since carts then leave its list. If it's also
  watching the pool's total, it can tell whose change that was: the net loss that the count found,
  or the estimate of a cart from before the laundry's last count.
- **Which items a hotel stocks, and how damp they're set to be,** from `not_stocked` and
  `wrong_weight`.

## What's proved, checked and tested
**Proved,** about the calculations, for every call that returns. The proofs don't cover the code
around them, which reads their inputs, picks the one to use and saves its results.

*Charges and buying*
- An item's charges add up to its cost, to the cent, and none is negative. A hotel's bill is the sum
  of its own charges, and the bills of a draft or a new settlement add up to the cost being shared.
- Each charge reports its hotel's use. Its wear is within a cent of that share of all the use, and
  is nothing without use. An item that anyone has used can always be divided.
- A hotel is charged for no more lost pieces than its unpaid, confirmed loss, and to within a cent
  at the price that they cost. How many pieces that is doesn't depend on the price.
- Loss is charged before wear, as far as the pieces bought go. If they don't cover it all, which
  hotels pay first is only tested.
- The advised order is the smallest that keeps the pool's books at par after the expected wear.

*Counts.* Here "the carts" are the unsorted dirty ones that a count revises. What they could have
held goes by their total weight, give or take the hotel's tolerance. For a recount, these are about
what it finds in place of the count that it repeats, and not about its lines, which are the difference.
- What a count finds explains the whole difference from the books. No more is lost than the hotel
  was short by, and no more turns up than it was over by. Only a first count brings in the hotel's
  own linen, and a later surplus cancels unpaid loss before anything else.
- Nothing is confirmed lost if the carts could have held all that the hotel can't show, counting any
  loss that it hasn't paid for. If it has no such loss and only the estimates were wrong, a count
  finds nothing lost, turned up or brought in.
- A count doesn't raise the carts above what they could have held, or lower them below it. The rest
  of a shortfall is confirmed lost. Estimates that were too heavy already, as after the tolerance is
  lowered, can stay so and hide a loss.
- Nothing is confirmed lost until the carts are as heavy as they could have been. No linen is brought
  in, or credit earned, until they're as light as they could have been, or have none of that item.
- In those two rules, rounding can leave the carts heavier by one piece of each item that differs
  from the books.
- The carts gain or lose exactly the count's correction. When it adds pieces, no cart gains a whole
  piece more than its share by weight.

What a count takes a damp piece to weigh, how it spreads the loss and the correction over the items,
and which carts it takes pieces off are only tested. So is that a recount starts from the books as
they were before the count, and so ends as counting rightly would have.

*Sorts, samples and corrections*
- A sort passes the test of weight exactly when its pieces would usually weigh from half to twice
  what the cart did.
- An estimate from a sample is within the tolerance, and half a piece, of the cart's share of the
  sample's pieces by weight. Which carts are in the sample, and how far occupancy moves the estimate
  within that range, are only tested.
- Scaling the carts' weight by a sample multiplies it by the usual weight of the sample's pieces,
  divides by what they really weighed, and rounds up to a gram. That a count then goes by the scaled
  weight is only tested.
- Revising, correcting or sorting a cart, or taking a sort back, can change the laundry's books or
  the pool's total only through the step that moves pieces between a hotel and the laundry. The
  database checks that this leaves the total alone, and confirms no loss. What's moved when a count
  is taken back isn't proved.

**Checked by the compiler:** only src/stock and src/items can write an item's row. A statement can
reach the tables of money only with a controller in hand, and a hotel's only with a controller or
a caller who was let in to that hotel, apart from the columns that the laundry is shown. Only
src/sorts can let the laundry in to a hotel. No route can take one of the library's signed-in callers
in place of ours, which check the token again in the request's transaction. All but the first rest on
src/access.stet, which is only tested.

**Checked by the database,** at run time before every commit:
- The pool's total is what the hotels and the laundry hold together. It's also the purchases, less
  the discards, plus what the counts found, so revising, correcting or sorting a cart can't move it.
  Correcting a purchase or a discard from before a laundry count, or taking back one of those or a
  cart, changes what that count is taken to have found. That it's the right count, and that the
  laundry's books stay as they were, is only tested.
- A hotel's books are its deliveries, less its dirty carts, plus what its counts found. Its carts
  have gained over their `first_pieces`, apart from sorts, what its counts corrected them by, and a
  new count's correction is what its own unsorted carts gained, or for a recount, what such carts
  gained over the estimates that it saved. These rest on two totals of the carts' lines, which
  triggers keep, so they don't see pieces that are moved from one cart to another.
- A sorted line holds the pieces that were saved as its sort, and a sorted cart can't be taken back.
  That the saved sort is what the laundry sent is only tested.
- A cart can't be deleted. One that's taken back leaves those totals, and no count can close it.
- No update can change or lose the weight and rooms that a cart was first entered with.
- After a count, at a hotel or the laundry, the books say what was counted. What was counted can't
  be updated afterward, nor can any number in a hotel's count, or the date of a laundry record.
- A settlement's charges for each item add up to its purchases, and neither can be updated
  afterward. Nor can a charge be deleted. Wear is within a cent of each charge's share of the use
  that the charges report, and loss is within a cent of what the pieces cost.
- A hotel's confirmed loss is the sum of what its counts found, and the pieces that it has been
  charged for never rise above that. A count can't be deleted if a charge rests on it.

**Only tested:**
- Reading the calculations' inputs, including each hotel's use, that a draft leaves out no hotel and
  no purchase that's ready, which carts a recount revises, correcting records and taking them back,
  what a sort or a cart's correction moves, that a correction changes no other cart, and that fair
  requests are accepted.
  src/ledger.tests compares the server with a plain ledger over random steps and settings.
  src/recounts.tests compares a hotel that miscounts with one that doesn't, and src/cart_moves.tests
  checks that the laundry keeps what it counted, however a cart was revised before it's taken back.
- That a count, or taking one back, does its work once whatever others write (test/busy_count.py), and
  reads about as much whether or not Postgres's statistics are up to date (test/stale_statistics.py).
- Who may call each route, and what they can learn. src/privacy.tests plays one scene with two sets
  of prices and of another hotel's records, and compares every route's replies to a housekeeper and
  the laundry. It keeps the five things above the same in both, and doesn't compare timing.
- The pieces estimated without a sample, the forecast of wear, the report on hoarding and losing, and
  callers who act at once or retry.

One test plays a season in which every piece is known, and another takes the largest pool through
two copies of the built server, with 40 of its hotels sending carts and counting, and one with a full
sample. The gate doesn't run the scripts in slow/:
- busiest_pool.sh has all 100 hotels send and count.
- count_20000_carts.py counts and recounts a hotel after 20,000 carts.
- count_amid_other_writes.py times a count of 7,300 carts while others record one item.
- new_hotel.py times the counts of a hotel that has joined a pool with a year of carts.
