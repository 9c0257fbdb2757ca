"""Starts the built server, calls it and fills its database, for the scripts in the folder above."""
import json
import math
import os
import random
import subprocess
import time
import urllib.error
import urllib.request
from contextlib import contextmanager

TOKEN = "the-admin-token-for-this-script"
PORTS = [int(os.environ["PORT"]), int(os.environ["PORT"]) + 1]
ORIGIN = {"easting_m": 0, "northing_m": 0}
BEARING = math.radians(123.4)
CONTOURS = [15 * i for i in range(100, 0, -1)]


def call(copy, method, path, body=None):
    request = urllib.request.Request(
        f"http://127.0.0.1:{PORTS[copy]}{path}",
        method=method,
        data=None if body is None else json.dumps(body).encode(),
        headers={"authorization": f"Bearer {TOKEN}", "content-type": "application/json"},
    )
    try:
        with urllib.request.urlopen(request, timeout=60) as reply:
            return reply.status, reply.read()
    except urllib.error.HTTPError as refusal:
        return refusal.code, refusal.read()


def ok(copy, method, path, body=None):
    status, reply = call(copy, method, path, body)
    assert status < 300, (method, path, status, reply)
    return json.loads(reply) if reply else None


def wait_until_up(copy):
    for _ in range(300):
        try:
            if call(copy, "GET", "/healthz")[0] == 200:
                return
        except OSError:
            pass
        time.sleep(0.1)
    raise AssertionError("the server didn't start")


@contextmanager
def serving(copies, **settings):
    """Runs this many copies of the server, with these extra environment variables."""
    env = {**os.environ, "ADMIN_TOKEN": TOKEN, **settings}
    servers = [subprocess.Popen([env["PROGRAM"]], env={**env, "PORT": str(port)}) for port in PORTS[:copies]]
    try:
        for copy in range(copies):
            wait_until_up(copy)
        yield
    finally:
        for server in servers:
            server.terminate()
        for server in servers:
            server.wait()


def make_pit(number, turns=(0, math.tau)):
    """A pit on an isopach of a known deposit, with the longest label and 20% noise.

    `turns` is the part of the isopach that it may lie on, in radians from the downwind end.
    """
    rng = random.Random(number)
    reach, turn = rng.uniform(500, 20000), rng.uniform(*turns)
    along, across = reach * (0.7 + math.cos(turn)), reach * 0.5 * math.sin(turn)
    return {
        "label": str(number).rjust(100, "\N{VOLCANO}"),
        "position": {
            "easting_m": round(along * math.sin(BEARING) + across * math.cos(BEARING)),
            "northing_m": round(along * math.cos(BEARING) - across * math.sin(BEARING)),
        },
        "thickness_mm": round(2000 * math.exp(rng.gauss(0, 0.2) - reach / 4000), 2),
    }


def add_deposit(name, pits, vent=ORIGIN):
    """Returns its path. The pits go straight into the database, which is much quicker."""
    deposit_id = ok(0, "POST", "/deposits", {"name": name, "vent": vent, "contours_mm": CONTOURS})["id"]
    rows = "".join(
        "{}\t{label}\t{position[easting_m]}\t{position[northing_m]}\t{thickness_mm}\n".format(deposit_id, **pit)
        for pit in pits
    )
    load = "copy pit (deposit_id, label, easting_m, northing_m, thickness_mm) from stdin (encoding 'utf8')"
    subprocess.run(["psql", "-qc", load, os.environ["DATABASE_URL"]], input=rows.encode(), check=True)
    return f"/deposits/{deposit_id}"
