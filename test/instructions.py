#!/usr/bin/env python3
"""Follows a table's printed instructions to the letter, and checks the answers that they lead to.

The unit, the choice of row, the sign and the identities all come from the page. A sentence that's
reworded has to be taught to this reader too.
"""
import bisect
import math
import re
from decimal import ROUND_HALF_DOWN, ROUND_HALF_UP, Decimal
from typing import NamedTuple

from reader import HEADING, read_pages, read_rows, start, true_value

INSTRUCTIONS = re.compile(
    r"(?P<subject>COMMON LOGARITHMS|SINES OF DEGREES) TO (?P<places>\d+) PLACES? page 1 of \d+ "
    # read_rows does what these sentences say.
    r"Every entry is correctly rounded\. Read down each column\. Where an entry's first digits are "
    r"blank, take them from the nearest full entry above it\. "
    r"Column d is the difference to the next entry, in units of (?P<unit>[\d.]+)\. "
    r"To read between rows: "
    r"1\. Find the (?P<row>.*?) your number\. "
    r"2\. Work out exactly what fraction of a step your number is past that row\. "
    r"3\. Multiply the row's d by that fraction, and round to a whole number\. "
    r"4\. (?P<verb>Add|Subtract) that many units (?:to|from) the row's entry\. "
    r"Your answer is then within the error stated for the section, which counts the bend of the "
    r"curve, the rounding of the entries and your rounding in step 3\. "
    r"For other (?:numbers, move the point:|angles, use) (?P<identities>.*)\."
)
SUBJECTS = {"COMMON LOGARITHMS": "log", "SINES OF DEGREES": "sin"}
FIND_ROW = {
    "last row whose x is not above": lambda xs, x: bisect.bisect_right(xs, x) - 1,
    "last row whose x is below": lambda xs, x: bisect.bisect_left(xs, x) - 1,
    "first row whose x is not below": bisect.bisect_left,
    "first row whose x is above": bisect.bisect_right,
}
FUNCTIONS = {
    "log": math.log10,
    "sin": lambda x: math.sin(math.radians(x)),
    "cos": lambda x: math.cos(math.radians(x)),
}


class Row(NamedTuple):
    x: Decimal
    entry: Decimal
    difference: int
    step: Decimal
    error: Decimal


def rows_on(pages):
    for page in pages:
        for panel in page.split("\nSection ")[1:]:
            _, _, step, error = map(Decimal, HEADING.match(panel).groups())
            yield from (Row(*row, step, error) for row in read_rows(panel))


def evaluate(formula, x):
    """Works out one side of an identity, such as "log 10x" or "sin (90 - x)"."""
    calls = re.sub(r"(log|sin|cos) (\d*)x", lambda call: f"{call[1]}({call[2] or 1} * x)", formula)
    return eval(calls, {"__builtins__": {}, "x": x, **FUNCTIONS})


def follow_instructions(function, places, pages):
    opening = " ".join(pages[0].partition("\nSection ")[0].split())
    said = INSTRUCTIONS.fullmatch(opening)
    assert said, opening
    assert (SUBJECTS[said["subject"]], int(said["places"])) == (function, places)
    unit, sign = Decimal(said["unit"]), 1 if said["verb"] == "Add" else -1

    rows = list(rows_on(pages))
    xs = [row.x for row in rows]
    between = [row.x + row.step * part / 100 for row in rows[:-1] for part in (1, 50, 99)]
    for x in xs + between:
        row = rows[FIND_ROW[said["row"]](xs, x)]
        fraction = (x - row.x) / row.step
        assert 0 <= fraction < 1, f"{x} isn't a fraction of a step past {row.x}"
        product = row.difference * fraction if fraction else fraction
        truth = true_value(function, x)
        for halves in (ROUND_HALF_UP, ROUND_HALF_DOWN):
            answer = row.entry + sign * product.quantize(1, halves) * unit
            assert abs(answer - truth) <= row.error * unit, (function, places, x)

    for identity in said["identities"].split(" and "):
        left, right = identity.split(" = ")
        for x in (0.3, 2, 37, 140):
            assert math.isclose(evaluate(left, x), evaluate(right, x)), identity


def first_page(function, places):
    with start(function, places) as process:
        return process.stdout.read(81 * 60 + 1).decode().partition("\f")[0]


for function in ["log", "sin"]:
    for places in range(1, 7):
        follow_instructions(function, places, read_pages(function, places))
    for places in range(7, 19):
        follow_instructions(function, places, [first_page(function, places)])
