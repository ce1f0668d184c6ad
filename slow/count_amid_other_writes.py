#!/usr/bin/env python3
"""Counts a hotel with 7,300 open carts of 100 items, and takes that back: alone, and while others
record just the last item. It needs an empty database. After `stet build`, run it from the project's
top:

    DATA=$(mktemp -d) kit/bin/with-database slow/count_amid_other_writes.py
"""
import sys

sys.dont_write_bytecode = True
sys.path.append("test")
from pool import ITEMS, add_hotel, add_items, call, count_of, load_carts, meanwhile, record, server, sql, timed

CARTS = 7300


def count_and_take_back():
    sql("vacuum analyze")
    count, counting = timed("POST", "/hotels/1/counts", count_of(0))
    assert all(line["correction"] == CARTS for line in count["lines"]), count
    return [counting, timed("DELETE", f"/hotels/1/counts/{count['id']}")[1]]


with server():
    add_items()
    call("POST", f"/hotels/{add_hotel('Harbor')}/counts", count_of(21 * CARTS))
    add_hotel("Spa", ITEMS[-1:])
    load_carts(1, CARTS, rooms=20)

    alone = count_and_take_back()
    for pause, path, body in [
        (10, "/hotels/2/dirty-carts", {"damp_grams": 10_000, "occupied_rooms": 10}),
        (3, "/laundry/discards", {"item_id": ITEMS[-1], "pieces": 1}),
    ]:
        with meanwhile(pause, lambda: record("POST", path, body)):
            busy = count_and_take_back()
        assert all(now < 1.5 * before for now, before in zip(busy, alone)), (busy, alone)
