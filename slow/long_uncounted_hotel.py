#!/usr/bin/env python3
"""Counts a hotel that has sent 20,000 carts of 100 items since its last count, recounts it, takes
both back, and corrects a cart. It needs psql, and an empty database. After `stet build`, run it from
the project's top:

    DATA=$(mktemp -d) kit/bin/with-database slow/long_uncounted_hotel.py
"""
import http.client
import json
import os
import subprocess
import time

TOKEN = "the-admin-token-for-this-script"
PORT = os.environ.get("PORT", "8080")
ITEMS = range(1, 101)
CARTS = 20_000


def call(method, path, body=None):
    connection = http.client.HTTPConnection("127.0.0.1", PORT, timeout=660)
    headers = {"Authorization": f"Bearer {TOKEN}", "Content-Type": "application/json"}
    connection.request(method, path, None if body is None else json.dumps(body), headers)
    reply = connection.getresponse()
    text = reply.read()
    connection.close()
    assert reply.status < 300, (method, path, reply.status, text)
    return json.loads(text) if text else None


def wait_until_up():
    for _ in range(600):
        try:
            return call("GET", "/items")
        except OSError:
            time.sleep(0.1)
    raise SystemExit("the server didn't start")


def timed(method, path, body=None):
    began = time.monotonic()
    reply = call(method, path, body)
    print(f"{method} {path}: {time.monotonic() - began:.1f} s", flush=True)
    return reply


# Each cart has 20 pieces of each item. Sending them one by one would take a quarter of an hour.
def load_carts():
    statements = f"""
        insert into cart (hotel_id, kind, damp_grams, occupied_rooms, recorded_by)
        select 1, 'dirty', 1000000, 20, 1 from generate_series(1, {CARTS});
        analyze cart;
        insert into cart_line select 1, cart.id, item.id, 20, 20 from cart, item order by cart.id;
        update holding set held = held - 20 * {CARTS};
        update item set at_laundry = at_laundry + 20 * {CARTS};
        analyze cart_line
        """
    subprocess.run(["psql", os.environ["DATABASE_URL"], "-qc", statements], check=True)


def count(pieces):
    return {"lines": [{"item_id": item, "in_closets": pieces, "in_use": 0} for item in ITEMS]}


def run():
    call("POST", "/hotels", {"name": "Harbor", "tolerance_percent": 5})
    for item in ITEMS:
        call("POST", "/items", {"name": f"{item}", "dry_grams": 400, "rated_washes": 100, "laundry_par": 0})
        call("PUT", f"/hotels/1/items/{item}", {"per_room": 1, "damp_percent": 25, "par": 80})
    call("POST", "/hotels/1/counts", count(21 * CARTS + 3))
    load_carts()

    # Each cart could have held one more of each item, and 3 are lost.
    counted = timed("POST", "/hotels/1/counts", count(0))
    assert all((line["correction"], line["missing"]) == (CARTS, 3) for line in counted["lines"]), counted

    # The recount finds those 3, and takes two of each item off every cart.
    carts = call("GET", "/hotels/1/carts")
    recounted = timed("POST", "/hotels/1/counts", count(2 * CARTS + 3))
    assert all((line["correction"], line["missing"]) == (-2 * CARTS, -3) for line in recounted["lines"]), recounted
    timed("DELETE", f"/hotels/1/counts/{recounted['id']}")
    assert call("GET", "/hotels/1/carts") == carts

    timed("DELETE", f"/hotels/1/counts/{counted['id']}")
    assert all(item["held"] == CARTS + 3 for item in call("GET", "/hotels/1/items")["items"])

    timed("PUT", "/hotels/1/dirty-carts/1", {"damp_grams": 500_000, "occupied_rooms": 10})
    assert all(item["held"] == CARTS + 13 for item in call("GET", "/hotels/1/items")["items"])


settings = {**os.environ, "ADMIN_TOKEN": TOKEN, "PORT": PORT}
server = subprocess.Popen(["tmp/main"], env=settings, stdout=subprocess.DEVNULL, stderr=subprocess.DEVNULL)
try:
    wait_until_up()
    run()
finally:
    server.terminate()
    server.wait()
