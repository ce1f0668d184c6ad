#!/usr/bin/env python3
"""Counts a hotel that has sent 20,000 carts of 100 items since its last count, recounts it, takes
both back, and corrects a cart. It needs psql, and an empty database. After `stet build`, run it from
the project's top:

    DATA=$(mktemp -d) kit/bin/with-database slow/count_20000_carts.py
"""
import sys

sys.dont_write_bytecode = True
sys.path.append("test")
from pool import add_hotel, add_items, call, count_of, load_carts, server, sql, timed

CARTS = 20_000

with server():
    add_items()
    call("POST", f"/hotels/{add_hotel('Harbor')}/counts", count_of(21 * CARTS + 3))
    load_carts(1, CARTS, rooms=20)
    sql("analyze")

    # Each cart could have held one more of each item, and 3 are lost.
    counted, _ = timed("POST", "/hotels/1/counts", count_of(0))
    assert all((line["correction"], line["missing"]) == (CARTS, 3) for line in counted["lines"]), counted

    # The recount finds those 3, and takes two of each item off every cart.
    carts = call("GET", "/hotels/1/carts")
    recounted, _ = timed("POST", "/hotels/1/counts", count_of(2 * CARTS + 3))
    assert all((line["correction"], line["missing"]) == (-2 * CARTS, -3) for line in recounted["lines"]), recounted
    timed("DELETE", f"/hotels/1/counts/{recounted['id']}")
    assert call("GET", "/hotels/1/carts") == carts

    timed("DELETE", f"/hotels/1/counts/{counted['id']}")
    assert all(item["held"] == CARTS + 3 for item in call("GET", "/hotels/1/items")["items"])

    timed("PUT", "/hotels/1/dirty-carts/1", {"damp_grams": 500_000, "occupied_rooms": 10})
    assert all(item["held"] == CARTS + 13 for item in call("GET", "/hotels/1/items")["items"])
