"""Reads a printed table backwards as instructed, and checks each x against its listed error."""
import bisect
import itertools
import re
from decimal import ROUND_HALF_DOWN, ROUND_HALF_UP, Decimal

from .curves import PIECE, RANGES, ROUGH_INVERSE, is_true_x_within, true_value
from .pages import opening_of, panels_on
from .program import read_pages

# Table.find_x and backwards.py's checks of other values do what these sentences say.
INSTRUCTIONS = """
To read backwards, from a value of {places}{limit} to its x:
  1. Find the last row whose entry is not above your value.
  2. Count the units from that entry to your value.
  3. Divide by the row's d, and round to as many places as d has digits.
  4. Add that fraction of a step to the row's x. If it has no d, add nothing.
{other_values}
If your value is exact, the x that you find has an error of at most:
"""
OTHER_VALUES = {
    "log": "For other logs, add or subtract 1s to reach 0 to 1. Move the point of x, and of\n"
    "its error, one place right for each 1 subtracted, or left for each 1 added.",
    "sin": "For a negative sine, change the sign of x. 180 - x has the same sine as x, and\n"
    "90 - x has that value as its cosine.",
}
ERROR_LINE = re.compile(r"    (\S+) for x from (\S+) to (\S+)")


def numbers(match):
    return tuple(map(Decimal, match.groups()))


def last_not_above(value, items, key):
    return items[bisect.bisect_right(items, value, key=key) - 1]


class Table:
    def __init__(self, function, places, part=None):
        self.function, self.places, self.unit = function, places, Decimal(10) ** -places
        self.first, self.last = map(Decimal, part or RANGES[function])
        pages = read_pages(function, places, backwards=True, part=part)
        self.panels = list(panels_on(pages))
        self.first_entry = self.panels[0].rows[0].entry
        self.last_entry = self.panels[-1].rows[-1].entry
        instructions = INSTRUCTIONS.format(
            places=f"{places} place{'s' * (places > 1)}",
            limit=" (up to the last entry)" * (self.last_entry < 1),
            other_values=OTHER_VALUES[function],
        )
        self.listed = opening_of(pages[0]).split(instructions)[1].splitlines()
        self.errors = [numbers(ERROR_LINE.fullmatch(line)) for line in self.listed]

    def find_x(self, value, halves):
        panel = last_not_above(value, self.panels, key=lambda panel: panel.rows[0].entry)
        x, entry, d, section = last_not_above(value, panel.rows, key=lambda row: row.entry)
        if d is None:
            return x
        fraction = ((value - entry) / self.unit / d).quantize(Decimal(10) ** -len(str(d)), halves)
        return x + fraction * section.step

    def error_at(self, x):
        """Where two lines meet, both errors have to hold."""
        return min(error for error, start, end in self.errors if start <= x <= end)


def modeled_list(table):
    """Works out the list from the rule's words, trying every width for every piece."""
    function, piece = table.function, PIECE[table.function]
    first, last = table.first, table.last
    needed = max(panel.section.error for panel in table.panels) * table.unit
    widths = [Decimal(digit).scaleb(power) for power in range(-20, 2) for digit in (1, 2, 5)]

    def rise(upper, width):
        start = upper if upper + width <= last else last - width
        start = max(start, Decimal(RANGES[function][0]))
        return true_value(function, start + width) - true_value(function, start)

    def error(upper):
        return next(width for width in widths if rise(upper, width) >= needed)

    uppers = [first + k * piece for k in range(1, int((last - first) / piece) + 1)]
    for width, pieces in itertools.groupby(uppers, error):
        pieces = list(pieces)
        start, end = (pieces[0] - piece).normalize(), pieces[-1].normalize()
        yield f"    {width:f} for x from {start:f} to {end:f}"


def values_to_try(table):
    """Every value of a short table. In a longer one, those around each tenth or degree."""
    values = range(int(table.first_entry / table.unit), int(table.last_entry / table.unit) + 1)
    if table.places <= 5:
        return values
    first, piece = RANGES[table.function][0], PIECE[table.function]
    edges = [int(true_value(table.function, first + k * piece) / table.unit) for k in range(91)]
    offsets = {sign * round(1.3**k) for k in range(50) for sign in (1, -1)} | {0}
    return {edge + offset for edge in edges for offset in offsets if edge + offset in values}


def check_backward_readings(function, places, part=None):
    table = Table(function, places, part)
    assert table.listed == list(modeled_list(table)), (function, places, part)
    for units in values_to_try(table):
        value = units * table.unit
        for x in {table.find_x(value, halves) for halves in (ROUND_HALF_UP, ROUND_HALF_DOWN)}:
            error = table.error_at(x)

            # Floating point settles the x that aren't close to their error, in the shorter tables.
            rough_error = abs(ROUGH_INVERSE[function](float(value)) - float(x))
            if places > 10 or rough_error > 0.99 * float(error):
                assert is_true_x_within(function, value, x, error), (function, part, value)
