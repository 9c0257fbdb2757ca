#!/usr/bin/env python3
"""Runs two copies of the built server on one database, with the largest deposit that's allowed."""
import math
from concurrent.futures import ThreadPoolExecutor

from support.service import CONTOURS, add_deposit, call, make_pit, ok, serving

MAX_PITS = 5000


def check():
    small = add_deposit("small", map(make_pit, range(20)))
    large = add_deposit("large", map(make_pit, range(MAX_PITS - 20)))
    small_fits = ok(0, "GET", f"{small}/fits")

    with ThreadPoolExecutor(12) as pool:
        # Thirty writers race for the last twenty places, through both copies.
        def record(i):
            return call(i % 2, "POST", f"{large}/pits", make_pit(MAX_PITS + i))[0]

        statuses = sorted(pool.map(record, range(30)))
        assert statuses == [201] * 20 + [409] * 10, statuses

        # Readers who ask at once share one fit.
        replies = list(pool.map(lambda _: ok(0, "GET", f"{large}/fits"), range(8)))

    fits = replies[0]
    assert all(reply == fits for reply in replies)
    assert fits["contributing_pits"] == ok(1, "GET", f"{large}/pits")["items"]
    assert len(fits["contributing_pits"]) == MAX_PITS
    assert abs(fits["axis"]["bearing_tenths"] - 1234) <= 3, fits["axis"]
    assert [contour["thickness_mm"] for contour in fits["contours"]] == CONTOURS
    for contour in fits["contours"]:
        true_reach = 4000 * math.log(2000 / contour["thickness_mm"])
        assert abs(contour["ellipse"]["semi_major_m"] / true_reach - 1) < 0.05, contour

    # A correction through one copy ends the other's fit of that deposit, and only that one.
    path = f"{large}/pits/{fits['contributing_pits'][0]['id']}"
    ok(1, "PUT", path, {**make_pit(0), "thickness_mm": 1000000})
    assert ok(0, "GET", f"{large}/fits")["contours"] != fits["contours"]
    ok(1, "DELETE", path)
    assert len(ok(0, "GET", f"{large}/fits")["contributing_pits"]) == MAX_PITS - 1
    assert ok(0, "GET", f"{small}/fits") == small_fits


def check_fan():
    fan = add_deposit("fan", (make_pit(number, turns=(-0.4, 0.4)) for number in range(MAX_PITS)))
    axis = ok(0, "GET", f"{fan}/fits")["axis"]
    assert abs(axis["bearing_tenths"] - 1234) <= 10 and axis["bearing_error_tenths"] >= 1700, axis


with serving(copies=2):
    check()
    check_fan()
