#!/usr/bin/env python3
"""Checks every entry of the tables of 9 to 12 places, since a sample misses those near halfway.

Floating point is good to a thousandth of a unit here, so it settles the entries that are at least a
hundredth from halfway. Decimal arithmetic settles the rest.
"""
from decimal import Decimal

from helpers.curves import RANGES, ROUGH, rounded, true_value
from helpers.pages import rows_on
from helpers.program import read_pages

ENGINE_TOLERANCE = Decimal(1) / 65536


def check_every_entry(function, places):
    """Returns how many entries were too close to halfway for the engine to round by itself."""
    unit = Decimal(10) ** -places
    close, promised = 0, Decimal(0)
    for x, entry, difference, _ in rows_on(read_pages(function, places)):
        assert entry == promised, x
        promised = None if difference is None else entry + difference * unit
        if abs(ROUGH[function](float(x)) - float(entry)) * 10**places < 0.49:
            continue
        truth = true_value(function, x)
        assert entry == rounded(truth, unit), (function, places, x)
        close += abs(truth - entry) / unit > Decimal("0.5") - ENGINE_TOLERANCE
    assert x == RANGES[function][1] and promised is None
    return close


for function in ["log", "sin"]:
    assert sum(check_every_entry(function, places) for places in range(9, 13)) >= 10
