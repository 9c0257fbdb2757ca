#!/usr/bin/env python3
"""Runs two copies of the built server on one database, with the largest deposit that's allowed."""
import json
import math
import os
import random
import subprocess
import time
import urllib.error
import urllib.request
from concurrent.futures import ThreadPoolExecutor

TOKEN = "the-admin-token-for-this-script"
PORTS = [int(os.environ["PORT"]), int(os.environ["PORT"]) + 1]
MAX_PITS = 5000
BEARING = math.radians(123.4)
CONTOURS = [15 * i for i in range(100, 0, -1)]


def call(copy, method, path, body=None):
    request = urllib.request.Request(
        f"http://127.0.0.1:{PORTS[copy]}{path}",
        method=method,
        data=None if body is None else json.dumps(body).encode(),
        headers={"authorization": f"Bearer {TOKEN}", "content-type": "application/json"},
    )
    try:
        with urllib.request.urlopen(request, timeout=60) as reply:
            return reply.status, reply.read()
    except urllib.error.HTTPError as refusal:
        return refusal.code, refusal.read()


def ok(copy, method, path, body=None):
    status, reply = call(copy, method, path, body)
    assert status < 300, (method, path, status, reply)
    return json.loads(reply) if reply else None


def wait_until_up(copy):
    for _ in range(300):
        try:
            if call(copy, "GET", "/healthz")[0] == 200:
                return
        except OSError:
            pass
        time.sleep(0.1)
    raise AssertionError("the server didn't start")


def make_pit(number, turns=(0, math.tau)):
    """A pit on an isopach of a known deposit, with the longest label and 20% noise.

    `turns` is the part of the isopach that it may lie on, in radians from the downwind end.
    """
    rng = random.Random(number)
    reach, turn = rng.uniform(500, 20000), rng.uniform(*turns)
    along, across = reach * (0.7 + math.cos(turn)), reach * 0.5 * math.sin(turn)
    return {
        "label": str(number).rjust(100, "\N{VOLCANO}"),
        "position": {
            "easting_m": round(along * math.sin(BEARING) + across * math.cos(BEARING)),
            "northing_m": round(along * math.cos(BEARING) - across * math.sin(BEARING)),
        },
        "thickness_mm": round(2000 * math.exp(rng.gauss(0, 0.2) - reach / 4000), 2),
    }


def add_deposit(name, pits):
    """Returns its path. The pits go straight into the database, which is much quicker."""
    vent = {"easting_m": 0, "northing_m": 0}
    deposit_id = ok(0, "POST", "/deposits", {"name": name, "vent": vent, "contours_mm": CONTOURS})["id"]
    rows = "".join(
        "{}\t{label}\t{position[easting_m]}\t{position[northing_m]}\t{thickness_mm}\n".format(deposit_id, **pit)
        for pit in pits
    )
    load = "copy pit (deposit_id, label, easting_m, northing_m, thickness_mm) from stdin (encoding 'utf8')"
    subprocess.run(["psql", "-qc", load, os.environ["DATABASE_URL"]], input=rows.encode(), check=True)
    return f"/deposits/{deposit_id}"


def check():
    small = add_deposit("small", map(make_pit, range(20)))
    large = add_deposit("large", map(make_pit, range(MAX_PITS - 20)))
    small_fits = ok(0, "GET", f"{small}/fits")

    with ThreadPoolExecutor(12) as pool:
        # Thirty writers race for the last twenty places, through both copies.
        def record(i):
            return call(i % 2, "POST", f"{large}/pits", make_pit(MAX_PITS + i))[0]

        statuses = sorted(pool.map(record, range(30)))
        assert statuses == [201] * 20 + [409] * 10, statuses

        # Readers who ask at once share one fit.
        replies = list(pool.map(lambda _: ok(0, "GET", f"{large}/fits"), range(8)))

    fits = replies[0]
    assert all(reply == fits for reply in replies)
    assert fits["contributing_pits"] == ok(1, "GET", f"{large}/pits")["items"]
    assert len(fits["contributing_pits"]) == MAX_PITS
    assert abs(fits["axis"]["bearing_tenths"] - 1234) <= 3, fits["axis"]
    assert [contour["thickness_mm"] for contour in fits["contours"]] == CONTOURS
    for contour in fits["contours"]:
        true_reach = 4000 * math.log(2000 / contour["thickness_mm"])
        assert abs(contour["ellipse"]["semi_major_m"] / true_reach - 1) < 0.05, contour

    # A correction through one copy ends the other's fit of that deposit, and only that one.
    path = f"{large}/pits/{fits['contributing_pits'][0]['id']}"
    ok(1, "PUT", path, {**make_pit(0), "thickness_mm": 1000000})
    assert ok(0, "GET", f"{large}/fits")["contours"] != fits["contours"]
    ok(1, "DELETE", path)
    assert len(ok(0, "GET", f"{large}/fits")["contributing_pits"]) == MAX_PITS - 1
    assert ok(0, "GET", f"{small}/fits") == small_fits


def check_fan():
    fan = add_deposit("fan", (make_pit(number, turns=(-0.4, 0.4)) for number in range(MAX_PITS)))
    axis = ok(0, "GET", f"{fan}/fits")["axis"]
    assert abs(axis["bearing_tenths"] - 1234) <= 10 and axis["bearing_error_tenths"] >= 1700, axis


servers = [
    subprocess.Popen([os.environ["PROGRAM"]], env={**os.environ, "PORT": str(port), "ADMIN_TOKEN": TOKEN})
    for port in PORTS
]
try:
    wait_until_up(0)
    wait_until_up(1)
    check()
    check_fan()
finally:
    for server in servers:
        server.terminate()
    for server in servers:
        server.wait()
