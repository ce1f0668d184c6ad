#!/usr/bin/env python3
"""Takes the largest pool, of 100 hotels and 100 items, through two copies of the built server that
share one database, with several callers at once."""
import os
import sys
import time
from concurrent.futures import ThreadPoolExecutor
from decimal import Decimal

sys.dont_write_bytecode = True
import pool
from pool import ITEMS, add_hotel, add_items, server, stock

HOTELS = range(1, 101)

# These hotels send carts and count. slow/busiest_pool.sh has all of them do so.
BUSY = HOTELS[: int(os.environ.get("BUSY_HOTELS", 40))]


def call(method, path, body=None, copy=0):
    """Any number picks one of the two copies. No count here is long enough to need minutes."""
    return pool.call(method, path, body, copy % 2, timeout=120)


def step(name, action, inputs=(0,), callers=8):
    began = time.monotonic()
    with ThreadPoolExecutor(callers) as threads:
        results = list(threads.map(action, inputs))
    print(f"{name}: {len(results)} in {time.monotonic() - began:.1f} s", flush=True)
    return results


def count_laundry(item):
    call("POST", "/laundry/counts", {"item_id": item, "pieces": 1_000_000})


def send_carts(hotel):
    clean = {"lines": [{"item_id": item, "pieces": 100} for item in ITEMS]}
    call("POST", f"/hotels/{hotel}/clean-carts", clean, hotel)
    call("POST", f"/hotels/{hotel}/dirty-carts", {"damp_grams": 1_000_000, "occupied_rooms": 20}, hotel)


def count(hotel):
    # Of each item, 4 are short, and the cart could have held 1 of them.
    lines = [{"item_id": item, "in_closets": 70, "in_use": 6} for item in ITEMS]
    reply = call("POST", f"/hotels/{hotel}/counts", {"lines": lines}, hotel)
    assert all((line["correction"], line["missing"]) == (1, 3) for line in reply["lines"]), reply


def buy(item):
    call("POST", "/purchases", {"item_id": item, "pieces": 1_000_000, "cost": 999_999_999.99}, item)


def correct_mistakes(_):
    """Makes the largest mistake of each kind, and undoes it."""
    most = 1_000_000
    cart = call("POST", "/hotels/1/clean-carts", {"lines": [{"item_id": item, "pieces": most} for item in ITEMS]})
    purchase = call("POST", "/purchases", {"item_id": 1, "pieces": 1, "cost": 0.01})
    discard = call("POST", "/laundry/discards", {"item_id": 1, "pieces": 1})
    call("PUT", f"/purchases/{purchase['id']}", {"pieces": most, "cost": 1_000_000_000}, 1)
    call("PUT", f"/laundry/records/{discard['id']}", {"pieces": most}, 1)
    for path in [f"/hotels/1/carts/{cart['id']}", f"/purchases/{purchase['id']}", f"/laundry/records/{discard['id']}"]:
        call("DELETE", path)

    mistyped = call("POST", "/hotels/1/dirty-carts", {"damp_grams": 1, "occupied_rooms": 0})
    corrected = call("PUT", f"/hotels/1/dirty-carts/{mistyped['id']}", {"damp_grams": most, "occupied_rooms": 10_000}, 1)
    assert [line["pieces"] for line in corrected["lines"]] == [21] * 100, corrected
    call("DELETE", f"/hotels/1/carts/{mistyped['id']}")

    recount = call("POST", "/hotels/1/counts", {"lines": [{"item_id": item, "in_closets": most, "in_use": most} for item in ITEMS]})
    assert all(line["correction"] == -2 for line in recount["lines"]), recount
    call("DELETE", f"/hotels/1/counts/{recount['id']}", copy=1)


def send_and_sort(n):
    """Sorts one of the last hotel's carts as twice its weight, takes that back, and sorts it again."""
    cart = call("POST", "/hotels/100/dirty-carts", {"damp_grams": 1_000_000, "occupied_rooms": 10_000}, n)
    path = f"/laundry/carts/{cart['id']}/sort"
    if n == 0:
        call("PUT", path, {"lines": [{"item_id": item, "pieces": 40} for item in ITEMS]})
        call("DELETE", path, copy=1)
    call("PUT", path, {"lines": [{"item_id": item, "pieces": 30} for item in ITEMS]}, n)


def use_sample(_):
    listed = call("GET", "/laundry/carts")["items"]
    assert [len(cart["lines"]) for cart in listed] == [100] * 20
    largest = {"damp_grams": 1_000_000, "occupied_rooms": 10_000}
    cart = call("POST", "/hotels/100/dirty-carts", largest)
    assert [line["pieces"] for line in cart["lines"]] == [30] * 100
    for figures, pieces in [({"damp_grams": 100_000, "occupied_rooms": 1_000}, 3), (largest, 30)]:
        corrected = call("PUT", f"/hotels/100/dirty-carts/{cart['id']}", figures, 1)
        assert [line["pieces"] for line in corrected["lines"]] == [pieces] * 100

    # The cart is scaled to 1,500 kg, so it can have held one more of each item.
    call("POST", "/hotels/100/clean-carts", {"lines": [{"item_id": item, "pieces": 1_000} for item in ITEMS]})
    held = call("GET", "/hotels/100/items")["items"]
    lines = [{"item_id": item["item_id"], "in_closets": item["held"] - 1, "in_use": 0} for item in held]
    counted = call("POST", "/hotels/100/counts", {"lines": lines}, 1)
    assert all((line["correction"], line["missing"]) == (1, 0) for line in counted["lines"]), counted

    hotel = call("GET", "/reports/hotels")["hotels"][-1]
    assert hotel["sample_carts"] == 20 and [item["sorted"] for item in hotel["items"]] == [600] * 100


def run():
    step("items", lambda _: add_items())
    step("laundry counts", count_laundry, ITEMS, callers=1)
    step("hotels", lambda n: add_hotel(f"{n}", items=[]), HOTELS, callers=1)
    step("standards", lambda hotel: stock(hotel, ITEMS, par=80, copy=hotel % 2), HOTELS)
    step("carts", send_carts, BUSY)
    step("counts", count, BUSY)
    step("purchases", buy, ITEMS)
    step("corrections", correct_mistakes)

    [bill] = step("settlement", lambda _: call("POST", "/settlements"))
    assert len(bill["charges"]) == 10_000
    assert all(charge["lost_pieces"] == (3 if charge["hotel_id"] in BUSY else 0) for charge in bill["charges"])
    assert sum(hotel["total"] for hotel in bill["hotels"]) == Decimal("999999999.99") * 100
    assert call("GET", f"/settlements/{bill['id']}", copy=1) == bill

    [standing] = step("hotels report", lambda _: call("GET", "/reports/hotels"))
    assert [hotel["concerns"] for hotel in standing["hotels"]] == [["losing"] if hotel in BUSY else [] for hotel in HOTELS]
    assert [item["deliveries_taken_back"] for item in standing["hotels"][0]["items"]] == [1_000_000] * 100
    [buying] = step("buying report", lambda _: call("GET", "/reports/buying"))
    assert [item["in_pool"] for item in buying["items"]] == [2_000_000 - 3 * len(BUSY)] * 100

    step("sorts", send_and_sort, range(20), callers=2)
    step("sample", use_sample)


with open("server0.log", "w") as log0, open("server1.log", "w") as log1, server(0, log0), server(1, log1):
    run()
