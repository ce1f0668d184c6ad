#!/usr/bin/env python3
"""Counts and recounts a large hotel, and takes both back, while others keep making every kind of
write. Each has to finish without doing its work twice. Postgres's total of updated lines shows that,
since it includes the transactions that were rolled back."""
import itertools
import sys
import time

sys.dont_write_bytecode = True
from pool import ITEMS, add_hotel, add_items, call, count_of, load_carts, meanwhile, record, server, sql, statistic, timed

# A transaction of under 2 s would get the library's help.
CARTS = 1000

# The spa shares one item with the large hotel, and has one to itself.
LARGE_ITEMS, SPA_ITEMS = ITEMS[:-1], ITEMS[-2:]
SHARED = LARGE_ITEMS[-1]
CART = {"damp_grams": 10_000, "occupied_rooms": 10}
BATCH = {"item_id": SHARED, "pieces": 1}
names = (f"New {n}" for n in itertools.count())


def change_cart():
    if cart := record("POST", "/hotels/2/dirty-carts", CART):
        record("PUT", f"/hotels/2/dirty-carts/{cart['id']}", CART)
        if record("PUT", f"/laundry/carts/{cart['id']}/sort", {"lines": [{"item_id": SHARED, "pieces": 20}]}):
            record("DELETE", f"/laundry/carts/{cart['id']}/sort")


def deliver_and_count():
    if cart := record("POST", "/hotels/3/clean-carts", {"lines": [{"item_id": ITEMS[-1], "pieces": 1}]}):
        record("DELETE", f"/hotels/3/carts/{cart['id']}")
    record("POST", "/hotels/3/counts", count_of(10, ITEMS[-1:]))


def wash():
    if washed := record("POST", "/laundry/washes", BATCH):
        record("PUT", f"/laundry/records/{washed['id']}", {"pieces": 2})
        record("DELETE", f"/laundry/records/{washed['id']}")


def discard_and_count():
    record("POST", "/laundry/discards", BATCH)
    record("POST", "/laundry/counts", {"item_id": SHARED, "pieces": 1_000_000})


def buy_and_settle():
    if record("POST", "/purchases", {**BATCH, "cost": 1}):
        record("POST", "/settlements")


def change_settings():
    record("PUT", "/hotels/1", {"name": "Large", "tolerance_percent": 5})
    record("PUT", f"/hotels/1/items/{SHARED}", {"per_room": 1, "damp_percent": 25, "par": 0})
    record("PUT", f"/items/{SHARED}", {"name": f"{SHARED}", "dry_grams": 400, "rated_washes": 100, "laundry_par": 0})


def add_account():
    if account := record("POST", "/accounts", {"name": next(names), "role": "laundry"}):
        record("POST", f"/accounts/{account['id']}/token")


def lines_updated():
    return statistic("select n_tup_upd from pg_stat_user_tables where relname = 'cart_line'")


def amid_others(method, path, body=None):
    time.sleep(0.5)  # This lets those who waited for the last one get going again.
    return timed(method, path, body)[0]


with server():
    add_items()
    for item in SPA_ITEMS:
        call("POST", "/laundry/counts", {"item_id": item, "pieces": 1_000_000})
    for name, items in [("Large", LARGE_ITEMS), ("Spa", SPA_ITEMS), ("Inn", ITEMS[-1:])]:
        add_hotel(name, items)
    call("POST", "/hotels/1/counts", count_of(22 * CARTS, LARGE_ITEMS))
    load_carts(1, CARTS, rooms=20)
    sql("analyze")

before = lines_updated()
others = [change_cart, deliver_and_count, wash, discard_and_count, buy_and_settle, change_settings, add_account]
with server(), meanwhile(0.02, *others):
    counts = [amid_others("POST", "/hotels/1/counts", count_of(n * CARTS, LARGE_ITEMS)) for n in [1, 3]]
    for count in reversed(counts):
        amid_others("DELETE", f"/hotels/1/counts/{count['id']}")

# Each of the four updates every line once, and the spa's sorts update a few more.
times = (lines_updated() - before) / (CARTS * len(LARGE_ITEMS))
assert 4 <= times < 4.5, times
