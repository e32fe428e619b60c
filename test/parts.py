#!/usr/bin/env python3
"""Checks the built program's parts against its whole tables, and reads them in both directions."""
from backwards import PIECE, check_table
from reader import RANGES, check_sample, check_whole_table, read_pages, read_rows


def between(function, start, end):
    """Takes the ends as counts of tenths or degrees from the whole table's start."""
    return tuple(RANGES[function][0] + mark * PIECE[function] for mark in (start, end))


def rows_of(function, places, part=None):
    pages = read_pages(function, places, part=part)
    panels = [panel for page in pages for panel in page.split("\nSection ")[1:]]
    return [row for panel in panels for row in read_rows(panel)]


def check_parts(function, places, marks):
    whole = rows_of(function, places)
    for start, end in marks:
        first, last = part = between(function, start, end)
        within = [row for row in whole if first <= row[0] <= last]
        wanted = [(x, entry, d if x < last else None) for x, entry, d in within]
        assert rows_of(function, places, part) == wanted, (function, places, part)
        check_whole_table(function, places, backwards=True, part=part)
        check_table(function, places, part)


if __name__ == "__main__":
    for function in ["log", "sin"]:
        # With few places, a last entry's true x can be well past the end, so every end is tried.
        for places in range(1, 5):
            check_parts(function, places, [(max(end - 7, 0), end) for end in range(1, 91)])
        for places in range(5, 9):
            check_parts(function, places, [(0, 1), (1, 11), (6, 32), (88, 89), (89, 90)])
        check_sample(function, 18, interval=100, backwards=True, part=between(function, 88, 89))
