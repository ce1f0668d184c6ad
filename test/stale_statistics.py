#!/usr/bin/env python3
"""Whatever Postgres's statistics say of a hotel, counting it or taking a count back has to read only
a few pages for each of its carts' lines. Pages are counted because they don't depend on the machine."""
import sys

sys.dont_write_bytecode = True
from pool import ITEMS, add_hotel, add_items, call, count_of, freeze_statistics, load_carts, server, sql, statistic, stock

CARTS = 400
SOME_ITEMS, NEWER_ITEMS = ITEMS[:20], ITEMS[20:25]
MOST_PAGES_A_LINE = 80  # twice what a recount reads with fresh statistics


def pages_read():
    pages = "heap_blks_read + heap_blks_hit + coalesce(idx_blks_read + idx_blks_hit, 0)"
    return statistic(f"select sum({pages}) from pg_statio_user_tables")


def measure(name, method, path, body=None):
    before = pages_read()
    with server():
        reply = call(method, path, body)
    pages = (pages_read() - before) // (CARTS * len(SOME_ITEMS))
    print(f"{name}: {pages} pages a line", flush=True)
    if pages > MOST_PAGES_A_LINE:
        too_many.append(name)
    return reply


def send_carts(hotel):
    """Leaves the hotel with 1,000 of each item, and a sample."""
    call("POST", f"/hotels/{hotel}/counts", count_of(1000 + 10 * CARTS, SOME_ITEMS))
    load_carts(hotel, CARTS, rooms=10)
    for cart in call("GET", f"/laundry/carts?hotel_id={hotel}&limit=5")["items"]:
        call("PUT", f"/laundry/carts/{cart['id']}/sort", {"lines": [{"item_id": item, "pieces": 10} for item in SOME_ITEMS]})


def count_and_take_back(name, hotel):
    path = f"/hotels/{hotel}/counts"
    count = measure(f"{name}, count", "POST", path, count_of(900, SOME_ITEMS))

    # The recount has to give the carts lines for these, and taking it back removes them.
    with server():
        stock(hotel, NEWER_ITEMS)
        call("POST", f"/hotels/{hotel}/clean-carts", {"lines": [{"item_id": item, "pieces": 50} for item in NEWER_ITEMS]})
    lines = count_of(1100, SOME_ITEMS)["lines"] + count_of(0, NEWER_ITEMS)["lines"]
    recount = measure(f"{name}, recount", "POST", path, {"lines": lines})
    assert [line["correction"] for line in recount["lines"]] == [-200] * 20 + [50] * 5, recount

    # Taking a count back has more to save if the laundry has counted since.
    with server():
        for item in SOME_ITEMS:
            call("POST", "/laundry/counts", {"item_id": item, "pieces": 1000})
    measure(f"{name}, recount taken back", "DELETE", f"{path}/{recount['id']}")
    measure(f"{name}, count taken back", "DELETE", f"{path}/{count['id']}")


too_many = []
with server():
    freeze_statistics()
    add_items()
    for item in NEWER_ITEMS:
        call("POST", "/laundry/counts", {"item_id": item, "pieces": 1000})
    first = add_hotel("First", SOME_ITEMS)
    send_carts(first)
count_and_take_back("no statistics", first)

with server():
    older = [add_hotel(f"{name}", SOME_ITEMS) for name in range(8)]
    for hotel in older:
        send_carts(hotel)
        sql("analyze")
        call("POST", f"/hotels/{hotel}/counts", count_of(1000, SOME_ITEMS))
    call("POST", f"/hotels/{first}/counts", count_of(1000, ITEMS[:25]))
    sql("analyze")
    new = add_hotel("New", SOME_ITEMS)
    send_carts(new)
count_and_take_back("a hotel that's newer than the statistics", new)

with server():
    send_carts(older[0])
count_and_take_back("carts that are newer than the statistics", older[0])

with server():
    fresh = add_hotel("Fresh", SOME_ITEMS)
    send_carts(fresh)
    sql("analyze")
count_and_take_back("fresh statistics", fresh)
assert not too_many, too_many
