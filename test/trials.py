#!/usr/bin/env python3
"""Tries vents on the largest deposit, and a thousand on a small one, in the built server.

A vent that's far from the pits is the slowest to fit, so an argument says how many pits those get.
"""
import sys
from concurrent.futures import ThreadPoolExecutor

from support.service import add_deposit, make_pit, ok, serving

FAR_PITS = int(sys.argv[1]) if sys.argv[1:] else 500


def trial(deposit, easting_m, northing_m):
    return ok(0, "GET", f"{deposit}/fits?vent_easting_m={easting_m}&vent_northing_m={northing_m}")


def check_vents(name, count, vents):
    pits = [make_pit(number) for number in range(count)]
    deposit = add_deposit(name, pits)
    own = ok(0, "GET", f"{deposit}/fits")

    for easting_m, northing_m in vents:
        # Readers who ask at once share one fit.
        with ThreadPoolExecutor(4) as pool:
            replies = list(pool.map(lambda _: trial(deposit, easting_m, northing_m), range(4)))
        assert all(reply == replies[0] for reply in replies)

        vent = {"easting_m": easting_m, "northing_m": northing_m}
        recorded = ok(0, "GET", f"{add_deposit(str(vent), pits, vent)}/fits")
        for field in ["vent", "axis", "misfit", "contours"]:
            assert replies[0][field] == recorded[field], (vent, field)

    assert ok(0, "GET", f"{deposit}/fits") == own


def check_sweep():
    deposit = add_deposit("small", map(make_pit, range(30)))
    own, first = ok(0, "GET", f"{deposit}/fits"), trial(deposit, 1, 0)
    for easting_m in range(-20000, 20000, 1000):
        for northing_m in range(-25000, 25000, 2000):
            assert len(trial(deposit, easting_m, northing_m)["contours"]) == 100

    # Old trials don't pile up, and the deposit's own fit outlasts them all.
    again = trial(deposit, 1, 0)
    assert again["fitted_at"] != first["fitted_at"] and again["contours"] == first["contours"]
    assert ok(0, "GET", f"{deposit}/fits") == own


with serving(copies=1):
    check_vents("near", 5000, [(0, 2000), (0, -1500), (1000, 0)])
    check_vents("far", FAR_PITS, [(40000, -30000), (20000000, -20000000)])
    check_sweep()
