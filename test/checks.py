#!/usr/bin/env python3
"""Checks the largest deposits in the built server, while their fits are being read.

With an argument, the pits lie within that many radians of the downwind axis, which is slower to fit.
"""
import math
import sys
import time
from concurrent.futures import ThreadPoolExecutor

from support.service import add_deposit, make_pit, ok, serving

SPREAD = float(sys.argv[1]) if sys.argv[1:] else math.pi


def due(pits):
    """The ids of the pits that should be tried. They all contribute, and the vent is the origin."""
    if len(pits) <= 200:
        return {pit["id"] for pit in pits}

    def first(count, measure):
        return {pit["id"] for pit in sorted(pits, key=lambda pit: (-measure(pit), pit["id"]))[:count]}

    worst = first(10, lambda pit: abs(math.log(pit["fitted_mm"] / pit["thickness_mm"])))
    return worst | first(5, lambda pit: sum(meters**2 for meters in pit["position"].values()))


def check(count):
    # The last pit has its thickness typed in micrometers.
    pits = [make_pit(number, turns=(-SPREAD, SPREAD)) for number in range(count)]
    pits[-1]["thickness_mm"] = round(min(pits[-1]["thickness_mm"] * 1000, 1000000))
    deposit = add_deposit(f"{count} pits", pits)
    fits = ok(0, "GET", f"{deposit}/fits")

    with ThreadPoolExecutor(1) as pool:
        began, waits = time.monotonic(), []
        pending = pool.submit(ok, 0, "GET", f"{deposit}/checks")
        while not pending.done():
            asked = time.monotonic()
            assert ok(0, "GET", f"{deposit}/fits") == fits
            waits.append(time.monotonic() - asked)
            time.sleep(0.02)

    # A reader who had waited for the checks would have taken nearly as long as they did.
    assert max(waits) < (time.monotonic() - began) / 2, max(waits)

    checks = pending.result()
    assert ok(0, "GET", f"{deposit}/checks") == checks
    assert len(checks["pits"]) == count
    tried = {pit["id"] for pit in checks["pits"] if pit["score"] is not None}
    assert tried == due(checks["pits"]), tried
    worst = checks["pits"][0]
    assert worst["label"] == pits[-1]["label"] and worst["suspect"], worst

    # The other copy has kept nothing, and still gives exactly these numbers.
    aside = ok(1, "PUT", f"{deposit}/pits/{worst['id']}/aside", {"reason": "\N{VOLCANO}" * 200})
    without = ok(1, "GET", f"{deposit}/fits")
    assert (without["axis"], without["misfit"]) == (worst["without"]["axis"], worst["without"]["misfit"])
    assert without["pits_aside"] == [aside]

    ok(0, "DELETE", f"{deposit}/pits/{worst['id']}/aside")
    assert {**ok(1, "GET", f"{deposit}/fits"), "fitted_at": fits["fitted_at"]} == fits


with serving(copies=2):
    check(5000)
    check(200)
