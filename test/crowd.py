#!/usr/bin/env python3
"""Asks for many of the slowest fits at once, and expects each of them."""
import json
from concurrent.futures import ThreadPoolExecutor

from support.service import add_deposit, call, make_pit, serving

DEPOSITS = 20

with serving(copies=1):
    # Pits in a line settle the least, so the search takes the most steps.
    pits = [make_pit(number, turns=(0, 0)) for number in range(2000)]
    deposits = [add_deposit(f"road {i}", pits) for i in range(DEPOSITS)]
    with ThreadPoolExecutor(DEPOSITS) as pool:
        replies = list(pool.map(lambda deposit: call(0, "GET", f"{deposit}/fits"), deposits))

    refused = [reply for reply in replies if reply[0] != 200]
    assert not refused, (len(refused), refused[0])
    fits = [json.loads(body) for _, body in replies]
    assert all((fit["axis"], fit["contours"]) == (fits[0]["axis"], fits[0]["contours"]) for fit in fits)
