#!/usr/bin/env python3
"""Checks the built program's parts against its whole tables, and reads them in both directions."""
from helpers.backward_checks import check_backward_readings
from helpers.curves import between
from helpers.page_checks import check_every_page, check_sample
from helpers.pages import rows_on
from helpers.program import read_pages


def check_parts(function, places, marks):
    whole = list(rows_on(read_pages(function, places)))
    for start, end in marks:
        first, last = part = between(function, start, end)
        within = [row for row in whole if first <= row.x <= last]
        wanted = [(x, entry, d if x < last else None) for x, entry, d, _ in within]
        printed = rows_on(read_pages(function, places, part=part))
        assert [(x, entry, d) for x, entry, d, _ in printed] == wanted, (function, places, part)
        check_every_page(function, places, backwards=True, part=part)
        check_backward_readings(function, places, part)


for function in ["log", "sin"]:
    # With few places, a last entry's true x can be well past the end, so every end is tried.
    for places in range(1, 5):
        check_parts(function, places, [(max(end - 7, 0), end) for end in range(1, 91)])
    for places in range(5, 9):
        check_parts(function, places, [(0, 1), (1, 11), (6, 32), (88, 89), (89, 90)])
    check_sample(function, 18, interval=100, backwards=True, part=between(function, 88, 89))
