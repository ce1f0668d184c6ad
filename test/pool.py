"""Helpers for the scripts in test/ and slow/, which run the built server. Those that send SQL need psql."""
import contextlib
import http.client
import json
import os
import subprocess
import threading
import time
from concurrent.futures import ThreadPoolExecutor
from decimal import Decimal

TOKEN = "the-admin-token-for-this-script"
PORT = int(os.environ.get("PORT", 8080))
ITEMS = range(1, 101)


def request(method, path, body=None, copy=0, timeout=660):
    """Returns the reply's status and its JSON. `copy` says which copy of the server to ask."""
    connection = http.client.HTTPConnection("127.0.0.1", PORT + copy, timeout=timeout)
    headers = {"Authorization": f"Bearer {TOKEN}", "Content-Type": "application/json"}
    connection.request(method, path, None if body is None else json.dumps(body), headers)
    reply = connection.getresponse()
    text = reply.read()
    connection.close()
    return reply.status, json.loads(text, parse_float=Decimal) if text else None


def call(method, path, body=None, copy=0, timeout=660):
    status, reply = request(method, path, body, copy, timeout)
    assert status < 300, (method, path, status, reply)
    return reply


def record(method, path, body=None):
    """Like `call`, but returns None for the 503 of a write that has waited too long for a count."""
    status, reply = request(method, path, body)
    assert status < 300 or status == 503, (method, path, status, reply)
    return reply if status < 300 else None


def timed(method, path, body=None):
    """Returns the reply, and the seconds that it took."""
    began = time.monotonic()
    reply = call(method, path, body)
    seconds = time.monotonic() - began
    print(f"{method} {path}: {seconds:.1f} s", flush=True)
    return reply, seconds


def sql(statements):
    psql = ["psql", os.environ["DATABASE_URL"], "-v", "ON_ERROR_STOP=1", "-Atq", "-c", "set client_min_messages = error", "-c", statements]
    return subprocess.run(psql, check=True, stdout=subprocess.PIPE, text=True).stdout.strip()


def statistic(query):
    """Reads one of Postgres's running totals. Stop the server first."""
    # A connection's figures are only sure to be in once it has ended.
    others = "datname = current_database() and backend_type = 'client backend' and pid <> pg_backend_pid()"
    while sql(f"select count(*) from pg_stat_activity where {others}") != "0":
        time.sleep(0.02)
    return int(sql(query))


def wait_until_up(copy):
    for _ in range(3000):
        try:
            return call("GET", "/items", copy=copy)
        except OSError:
            time.sleep(0.02)
    raise SystemExit("the server didn't start")


@contextlib.contextmanager
def server(copy=0, log=subprocess.DEVNULL):
    settings = {**os.environ, "ADMIN_TOKEN": TOKEN, "PORT": str(PORT + copy)}
    program = os.environ.get("PROGRAM", "tmp/main")
    process = subprocess.Popen([program], env=settings, stdout=log, stderr=log)
    try:
        wait_until_up(copy)
        yield
    finally:
        process.terminate()
        process.wait()


@contextlib.contextmanager
def meanwhile(pause, *actions):
    """Repeats each action in a thread of its own, with a pause of that many seconds, until the block ends."""
    ended = threading.Event()

    def repeat(action):
        while not ended.wait(pause):
            action()

    with ThreadPoolExecutor(len(actions)) as threads:
        repeats = [threads.submit(repeat, action) for action in actions]
        try:
            yield
        finally:
            ended.set()
    for each in repeats:
        each.result()


def add_items():
    for item in ITEMS:
        call("POST", "/items", {"name": f"{item}", "dry_grams": 400, "rated_washes": 100, "laundry_par": 0})


def stock(hotel, items, par=0, copy=0):
    for item in items:
        call("PUT", f"/hotels/{hotel}/items/{item}", {"per_room": 1, "damp_percent": 25, "par": par}, copy)


def add_hotel(name, items=ITEMS):
    hotel = call("POST", "/hotels", {"name": name, "tolerance_percent": 5})["id"]
    stock(hotel, items)
    return hotel


def count_of(pieces, items=ITEMS):
    return {"lines": [{"item_id": item, "in_closets": pieces, "in_use": 0} for item in items]}


def load_carts(hotel, carts, rooms):
    """Adds dirty carts with a piece of each stocked item for each room, much faster than the server would."""
    sql(f"""
        create temporary table loaded (id bigint);
        with added as (
          insert into cart (hotel_id, kind, damp_grams, occupied_rooms, recorded_by)
          select {hotel}, 'dirty', {rooms} * 500 * (select count(*) from holding where hotel_id = {hotel}), {rooms}, 1
          from generate_series(1, {carts}) returning id)
        insert into loaded select id from added;
        insert into cart_line select {hotel}, id, item_id, {rooms}, {rooms}
        from loaded, holding where hotel_id = {hotel} order by id, item_id;
        update holding set held = held - {rooms * carts} where hotel_id = {hotel};
        update item set at_laundry = at_laundry + {rooms * carts}
        where id in (select item_id from holding where hotel_id = {hotel})
        """)


def freeze_statistics():
    """Keeps Postgres from analyzing the carts by itself, as it would after a while."""
    for table in ["cart", "cart_line", "hotel_count", "count_line", "holding"]:
        sql(f"alter table {table} set (autovacuum_enabled = false)")
