# Sheets Shared Among Hotels

Several hotels share one pool of sheets and towels, and one laundry. The linen has no tags. It leaves
a hotel dirty in carts that are only weighed, and comes back clean by count. This HTTP service
estimates what each dirty cart held, and corrects those estimates when the hotel counts its linen.
It then tells the pool's controllers who is hoarding or losing linen, what to buy and who should pay.
Wear is shared by use, and a hotel pays for a lost piece only after a count has confirmed the loss.

These words come up throughout:
- **The books** are the service's figures for how many pieces each hotel and the laundry hold.
- **Par** is how many pieces of an item a hotel or the laundry should hold.
- A hotel's **tolerance** is how far, in percent, its carts' weight may be from what their linen
  would usually weigh. If a count comes up short, the carts are taken to have held as much of the
  shortfall as that allows, and only the rest is a loss.
- A **recount** is a count with no dirty cart since the hotel's last one, which it replaces.
- A **sort** is the laundry's count of one dirty cart by hand. It replaces the estimate, and earns no
  tolerance.
- A hotel's **sample** is its latest sorted carts, once it has five within 90 days. Its estimates and
  counts then go by what those really held, so a controller can lower its tolerance and see smaller
  losses. Raise it again if the report's `sample_carts` falls to 0.

## Trying it
You need Stet, curl, and Postgres 14 or later. Run this from the project's top. It starts the service
on an empty database, follows some towels, and shares the cost of new ones.

```sh
stet build
export ADMIN_TOKEN=a-token-just-for-trying-it
DATA=$(mktemp -d) kit/bin/with-database tmp/main > try.log 2>&1 &
until curl -fs -o /dev/null 127.0.0.1:8080/healthz; do sleep 1; done

api() {
  curl -s -w '\n' -X "$1" "127.0.0.1:8080$2" -d "$3" \
    -H "Authorization: Bearer $ADMIN_TOKEN" -H 'Content-Type: application/json'
}

# Set up an item and a hotel, and count what the laundry and the hotel start with.
api POST /items '{"name": "Bath towel", "dry_grams": 400, "rated_washes": 100, "laundry_par": 300}'
api POST /hotels '{"name": "Harbor", "tolerance_percent": 5}'
api PUT /hotels/1/items/1 '{"per_room": 2, "damp_percent": 25, "par": 400}'
api POST /laundry/counts '{"item_id": 1, "pieces": 300}'
api POST /hotels/1/counts '{"lines": [{"item_id": 1, "in_closets": 250, "in_use": 150}]}'

# A cart of about 200 towels goes out, and 200 come back.
api POST /hotels/1/dirty-carts '{"damp_grams": 100000, "occupied_rooms": 100}'
api POST /laundry/washes '{"item_id": 1, "pieces": 200}'
api POST /hotels/1/clean-carts '{"lines": [{"item_id": 1, "pieces": 200}]}'

# The next count is 25 short. The cart could have held 10 of those, so 15 are lost.
api POST /hotels/1/counts '{"lines": [{"item_id": 1, "in_closets": 225, "in_use": 150}]}'
api GET /reports/hotels
api GET /reports/buying

# Of the 400.00 that 100 new towels cost, 60.00 is for that loss, and 340.00 is wear.
api POST /purchases '{"item_id": 1, "pieces": 100, "cost": 400.00}'
api POST /settlements

kill $!
```

For real use, `stet release` writes the program to out/. It takes these settings:

| Setting | Meaning |
|-|-|
| `DATABASE_URL` | The database. The service makes its own tables, and several copies may share them |
| `ADMIN_TOKEN` | The token of account 1, the first controller, of at least 16 bytes. No route can replace or withdraw it |
| `HOST`, `PORT`, `HOSTS` | Where it listens, which is 127.0.0.1:8080 by default, and the names that it answers to |

To upgrade, stop the earlier release first. It may not start again once this one has migrated.

## Routes
A controller may call every route. A list takes `limit` and `after`, and gives the next page's
`after` as `next`. A write that repeats its `Idempotency-Key` header within a day is done once,
unless it asks for a token.

| Who | Route | What it does |
|-|-|-|
| Anyone signed in | `GET /items` | Lists the kinds of linen |
| The hotel's `housekeeper` | `GET /hotels/:hotel`, `GET /hotels/:hotel/items` | Shows the hotel and its books |
| | `POST /hotels/:hotel/dirty-carts`, `PUT /hotels/:hotel/dirty-carts/:id` | Records or corrects a cart's weight, and the occupied rooms that it came from |
| | `POST /hotels/:hotel/clean-carts` | Records a delivery |
| | `GET /hotels/:hotel/carts`, `DELETE /hotels/:hotel/carts/:id` | Lists carts, or takes one back |
| | `POST`, `GET /hotels/:hotel/counts` | Records or lists counts. `in_use` is all that isn't in a closet |
| The `laundry` | `POST /laundry/washes`, `/laundry/discards`, `/laundry/counts` | Records pieces of one item |
| | `GET /laundry/records`; `PUT`, `DELETE /laundry/records/:id` | Lists those; corrects the `pieces` of a wash or a discard, or takes it back |
| | `GET /laundry/carts?hotel_id=` | Lists the dirty carts since each hotel's last count, or one hotel's |
| | `PUT`, `DELETE /laundry/carts/:id/sort` | Records a sort's `lines`, or takes it back |
| A `controller` | `POST /items`, `PUT /items/:id` | Adds or changes an item |
| | `POST`, `GET /hotels`, `PUT /hotels/:hotel` | Adds, lists or changes hotels |
| | `PUT /hotels/:hotel/items/:item` | Sets the pieces that a room uses a day, how damp they come, and par |
| | `POST`, `GET /accounts`; `POST`, `DELETE /accounts/:id/token` | Adds an account by its `name`, `role` and any `hotel_id`, or lists them; replaces or withdraws a token |
| | `DELETE /hotels/:hotel/counts/:id` | Takes back a hotel's latest count, unless a charge rests on it |
| | `POST`, `GET /purchases`; `PUT`, `DELETE /purchases/:id` | Records or lists purchases; corrects the `pieces` and `cost` of an unsettled one, or takes it back |
| | `GET /reports/hotels?days=90` | Says who is `hoarding`, is `losing` or `needs_count` |
| | `GET /reports/buying?days=30` | Says how many washes each item lasts, and what to buy for the days ahead |
| | `GET /reports/charges` | Shows what a settlement would charge now |
| | `POST`, `GET /settlements`, `GET /settlements/:id` | Shares the unsettled purchases for good, or shows past settlements |

## Correcting a mistake
- Correct a purchase, a wash, a discard or a dirty cart in place, with `PUT`. A new entry always
  moves its pieces, even if a count has already included them.
- Take back a wrong delivery, or a cart that shouldn't be there. If the laundry has counted since a
  cart that you correct or enter again, have it count again.
- A cart or its sort can only be changed before the hotel's next count, unless a controller takes
  that count back. To change a sorted cart, take its sort back first.
- To mend a count, count again. A hotel has to do that before its next dirty cart. After that, have a
  controller take the miscount back first, or the hotel may be left with a loss that it never had.

NOTES.md has the exact rules, including how estimates and charges are worked out.

## Limits
- A pool can have 100 hotels and 100 items, and src/units.stet has the range of each number.
- Every write waits while a hotel's count is recorded or taken back, even withdrawing a token. That
  took 2 s for 600 carts of 100 items, and 80 s for 20,000. A write that has waited 30 s gets 503, and
  has to be sent again.
- A scale can't tell items apart, so an unusual cart can hide a loss, or turn 40 lost sheets into 60
  lost towels. A loss within the tolerance is never charged, and estimates that are already too heavy,
  as after the tolerance is lowered, can hide more.
- A sort that's too low shows up as the hotel's loss.
- Very small sorted carts make a poor sample, which can confirm a large loss that never happened. A
  retired item stays in a sample, and so in new estimates.
- A housekeeper's corrections can hide a loss by raising a cart, or shift wear to other hotels by
  lowering carts during a settlement.
- The laundry can work out a new cart's estimate, by probing the pool's total with discards. NOTES.md
  lists what else it and a housekeeper can work out.
- A new pool's first wash is taken as one day's work, so a week's washing in one record forecasts too
  much wear.
- Clean linen can't be returned, or passed to another hotel. Linen that leaves in those ways is taken
  for use or loss.
- A new item's purchase can be settled on estimates alone, so a hotel that never had one may pay for
  it all.
- A delivery that was forgotten until after a count needs a recount once it's entered, or else the
  count taken back.

## What's proved, and what's only tested
**These are proved** for every call that returns. They're about the calculations, and not the code
that reads their inputs and saves their results.
- An item's charges add up to its cost, to the cent, and none is negative. The hotels' bills add up
  to the cost being shared.
- Each hotel's wear is within a cent of its share of the use, and is nothing without use.
- A hotel is charged for no more pieces than its confirmed, unpaid loss, at their cost to within a
  cent. Loss is charged before wear, as far as the pieces bought go.
- The advised order is the smallest that keeps the pool's books at par after the expected wear.
- What a count finds explains its whole difference from the books, and no more is lost than the hotel
  was short by. For a recount, that's what it finds in place of the count that it repeats.
- Nothing is confirmed lost until the carts are as heavy as the tolerance allows. A count doesn't
  raise or lower them further than it allows, except that rounding can add one piece of each item.
- The carts' new estimates differ from their first by exactly what the count found they should.
- A sort passes the test of weight exactly when its pieces would usually weigh from half to twice
  what the cart did.
- An estimate from a sample is within the tolerance, and half a piece, of the cart's share of the
  sample by weight.

It's also proved that correcting, sorting or revising a cart, or undoing a sort or a revision, can
change the laundry's books or the pool's total only through the step that moves pieces between a
hotel and the laundry. `stet prove --list-claims` lists every claim.

**The compiler checks** that only a controller's request reaches the tables of money, and that a
hotel's tables need a controller or a caller who was let in to that hotel, apart from what the laundry
is shown. That rests on src/access.stet, which is only tested.

**The database checks,** before every commit, that the books agree with the purchases, discards, carts
and counts, so that revising a cart can't change the pool's total. It also checks that charges add up,
and that only confirmed loss is charged. src/database.md lists all of its rules. They go by totals, so
they don't see pieces that are moved from one cart to another.

**Everything else is only tested,** including these:
- The calculations get the right inputs, corrections and taking back leave the right books, and fair
  requests are accepted. src/ledger.tests compares the service with a plain ledger over random steps.
- A miscount and a recount end as counting rightly would have (src/recounts.tests).
- Each caller reaches only their own routes, and learns no more than NOTES.md allows
  (src/main.tests and src/privacy.tests, which doesn't compare timing).
- Estimates without a sample, the choice of a sample, how a loss is spread over items and hotels, the
  forecast of wear and the report on hotels follow NOTES.md.
- Callers can act at once or retry, and a count finishes whatever others write.

`stet test --scripts` runs the tests, and the scripts in test/ that try large pools on the built
service. Those in slow/ take minutes, and each says how to run it.
