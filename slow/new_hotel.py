#!/usr/bin/env python3
"""Counts and recounts a hotel that has joined a pool with a year of carts, and takes both back,
before and after the database's statistics know of it. Another hotel sends carts meanwhile. It needs
an empty database. After `stet build`, run it from the project's top:

    DATA=$(mktemp -d) kit/bin/with-database slow/new_hotel.py
"""
import sys

sys.dont_write_bytecode = True
sys.path.append("test")
from pool import add_hotel, add_items, call, count_of, freeze_statistics, load_carts, meanwhile, server, sql, timed


def count_and_take_back(hotel):
    path = f"/hotels/{hotel}/counts"
    count, counting = timed("POST", path, count_of(850))
    recount, recounting = timed("POST", path, count_of(1075))
    assert [line["correction"] for line in count["lines"] + recount["lines"]] == [150] * 100 + [-225] * 100
    return [counting, recounting] + [timed("DELETE", f"{path}/{each['id']}")[1] for each in [recount, count]]


with server():
    add_items()
    for name in range(10):
        older = add_hotel(f"{name}")
        call("POST", f"/hotels/{older}/counts", count_of(36_500))
        load_carts(older, 3650, rooms=10)
        sql("analyze")
        call("POST", f"/hotels/{older}/counts", count_of(0))

    freeze_statistics()
    sql("analyze")
    new = add_hotel("New")
    call("POST", f"/hotels/{new}/counts", count_of(7000))
    cart = {"damp_grams": 500_000, "occupied_rooms": 10}
    for _ in range(600):
        call("POST", f"/hotels/{new}/dirty-carts", cart)

    with meanwhile(2, lambda: call("POST", "/hotels/1/dirty-carts", cart)):
        stale = count_and_take_back(new)
        sql("analyze")
        fresh = count_and_take_back(new)

    assert all(before < 2 * after + 2 for before, after in zip(stale, fresh)), (stale, fresh)
