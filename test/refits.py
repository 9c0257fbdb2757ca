#!/usr/bin/env python3
"""Refits one deposit thousands of times, with little memory, and expects another to keep its fit."""
from support.service import add_deposit, make_pit, ok, serving

# A cache that evicts by size, in a 32nd of this much memory, lost the fit within these refits.
MEMORY = "48M"
REFITS = 3000

with serving(copies=1, STET_MEMORY=MEMORY):
    quiet = add_deposit("quiet", map(make_pit, range(20)))
    busy = add_deposit("busy", map(make_pit, range(8)))
    quiet_fits = ok(0, "GET", f"{quiet}/fits")

    pit = f"{busy}/pits/{ok(0, 'GET', f'{busy}/pits')['items'][0]['id']}"
    times = set()
    for refit in range(REFITS):
        ok(0, "PUT", pit, {**make_pit(0), "thickness_mm": (5000 + refit) / 100})
        times.add(ok(0, "GET", f"{busy}/fits")["fitted_at"])

    assert len(times) == REFITS
    assert ok(0, "GET", f"{quiet}/fits") == quiet_fits, "the quiet deposit was fitted again"
