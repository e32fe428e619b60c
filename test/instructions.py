#!/usr/bin/env python3
"""Follows a table's printed instructions to the letter, and checks the answers that they lead to.

The unit, the numbers that may be read, the choice of row, the sign and the identities all come from
the page. A sentence that's reworded has to be taught to this reader too.
"""
import bisect
import itertools
import math
import random
import re
from decimal import ROUND_HALF_DOWN, ROUND_HALF_UP, Decimal
from typing import NamedTuple

from helpers.curves import RANGES, ROUGH, between, true_value
from helpers.pages import opening_of, rows_on
from helpers.program import first_page, read_pages

INSTRUCTIONS = re.compile(
    r"(?P<title>(?P<subject>COMMON LOGARITHMS|SINES OF DEGREES) TO (?P<places>\d+) PLACES?"
    r"(?:, FROM (?P<title_from>[\d.]+) TO (?P<title_to>[\d.]+))?) page 1 of \d+ "
    # Panel.rows does what these sentences say.
    r"Every entry is correctly rounded\. Read down each column\. Where an entry's first digits are "
    r"blank, take them from the nearest full entry above it\. "
    r"Column d is the difference to the next entry, in units of (?P<unit>[\d.]+)\. "
    r"To read between rows(?: \(only for x from (?P<from>[\d.]+) to (?P<to>[\d.]+)\))?: "
    r"1\. Find the (?P<row>.*?) your number\. "
    r"2\. Work out exactly what fraction of a step your number is past that row\. "
    r"3\. Multiply the row's d by that fraction, and round to a whole number\. "
    r"4\. (?P<verb>Add|Subtract) that many units (?:to|from) the row's entry\. "
    r"Your answer is then within the error stated for the section, which counts the bend of the "
    r"curve, the rounding of the entries and your rounding in step 3\. "
    r"(?:For other numbers, move the point|Other angles): (?P<identities>.*)\."
)
SUBJECTS = {"COMMON LOGARITHMS": "log", "SINES OF DEGREES": "sin"}
FIND_ROW = {
    "last row whose x is not above": lambda xs, x: bisect.bisect_right(xs, x) - 1,
    "last row whose x is below": lambda xs, x: bisect.bisect_left(xs, x) - 1,
    "first row whose x is not below": bisect.bisect_left,
    "first row whose x is above": bisect.bisect_right,
}
SIDE = re.compile(r"(-?)(log|sin|cos) (\d*x|\(.*\))(?: \+ (\d+))?")

# What a reader may ask of each table: numbers of any size, and two turns in either direction.
ANY_ARGUMENT = {
    "log": [
        ("log", Decimal(digits).scaleb(power))
        for digits in ("1", "1.0007", "3.14159", "9.9993")
        for power in range(-12, 13)
    ],
    "sin": [
        (function, degrees + Decimal(past))
        for function in ("sin", "cos")
        for degrees in range(-720, 721, 15)
        for past in ("-0.013", "0", "6.283")
    ],
}


class Side(NamedTuple):
    """One side of an identity: sign * function(scale * x + shift) + added."""
    sign: int
    function: str
    scale: int
    shift: int
    added: int

    def value(self, x):
        return self.sign * ROUGH[self.function](self.scale * x + self.shift) + self.added


def read_side(formula):
    """Reads a formula such as "log 10x" or "sin (90 - x)"."""
    minus, function, argument, added = SIDE.fullmatch(formula).groups()
    at_0, at_1 = (eval(re.sub(r"(\d)x", r"\1 * x", argument), {"x": x}) for x in (0, 1))
    return Side(-1 if minus else 1, function, at_1 - at_0, at_0, int(added or 0))


def bring_into_table(table, identities, wanted, argument):
    """Uses the identities, either way round, until the table has what's wanted.

    Returns (x, sign, added), where the answer is sign * the table's value at x + added.
    """
    first, last = RANGES[table]
    forms = [(wanted, argument, 1, 0)]
    for function, at, sign, added in itertools.islice(forms, 1000):
        if function == table and first <= at <= last:
            return at, sign, added
        for left, right in identities + [sides[::-1] for sides in identities]:
            if left.function != function:
                continue
            x = (at - left.shift) / left.scale
            form = (
                right.function,
                right.scale * x + right.shift,
                sign * left.sign * right.sign,
                added + sign * left.sign * (right.added - left.added),
            )
            if form not in forms:
                forms.append(form)
    raise AssertionError(f"the instructions give no way to find {wanted} {argument}")


def numbers_outside(function, part):
    """The whole table's numbers that a part lacks: at each tenth or degree, and just beside it."""
    (first, last), (lowest, highest) = part or RANGES[function], RANGES[function]
    marks = [between(function, mark, mark)[0] for mark in range(91)]
    near = [x + Decimal(past) for x in marks for past in ("-1e-20", "0", "1e-20")]
    return [x for x in near if lowest <= x < first or last < x <= highest]


def read_instructions(page):
    """Returns what the page's title and instructions say, by the names in INSTRUCTIONS."""
    opening = " ".join(opening_of(page).partition("\nTo read backwards")[0].split())
    said = INSTRUCTIONS.fullmatch(opening)
    assert said, opening
    return said


class Reader:
    """Someone who has these pages, and does what their instructions say."""

    def __init__(self, function, pages, part):
        self.function, self.part = function, part
        self.said = read_instructions(pages[0])
        self.unit = Decimal(self.said["unit"])
        self.sign = 1 if self.said["verb"] == "Add" else -1
        self.identities = [
            [read_side(side) for side in identity.split(" = ")]
            for identity in self.said["identities"].split(", ")
        ]
        self.rows = list(rows_on(pages))
        self.xs = [row.x for row in self.rows]

    def look_up(self, x):
        """Yields an answer and its stated error, for each way of rounding a half.

        Yields nothing if the instructions say that they aren't for this x.
        """
        said = self.said
        if said["from"] and not Decimal(said["from"]) <= x <= Decimal(said["to"]):
            first, last = self.part or RANGES[self.function]
            assert not first <= x <= last, f"{x} is turned away, but is from {first} to {last}"
            return
        row = self.rows[FIND_ROW[said["row"]](self.xs, x)]
        fraction = (x - row.x) / row.section.step
        assert 0 <= fraction < 1, f"{x} isn't a fraction of a step past {row.x}"
        assert row.difference is not None or x == row.x, f"{x} is past the closing row, {row.x}"
        product = row.difference * fraction if fraction else fraction
        for halves in (ROUND_HALF_UP, ROUND_HALF_DOWN):
            added = self.sign * product.quantize(1, halves)
            yield row.entry + added * self.unit, row.section.error * self.unit


def check_title(said, function, places):
    assert (SUBJECTS[said["subject"]], int(said["places"])) == (function, places)
    assert (said["from"], said["to"]) == (said["title_from"], said["title_to"]), said.string


def check_between_rows(reader):
    between_rows = [
        row.x + row.section.step * share / 100 for row in reader.rows[:-1] for share in (1, 50, 99)
    ]
    for x in reader.xs + between_rows + numbers_outside(reader.function, reader.part):
        truth = true_value(reader.function, x)
        for answer, error in reader.look_up(x):
            assert abs(answer - truth) <= error, (reader.said["title"], x)


def check_identities(identities):
    for left, right in identities:
        for x in (0.3, 2, 37, 140):
            assert math.isclose(left.value(x), right.value(x)), (left, right)


def check_other_numbers(reader, questions):
    for wanted, argument in questions:
        x, sign, added = bring_into_table(reader.function, reader.identities, wanted, argument)
        truth = Decimal(ROUGH[wanted](float(argument)))
        for answer, error in reader.look_up(x):
            result = sign * answer + added
            assert abs(result - truth) <= error, (reader.said["title"], wanted, argument)


def follow_instructions(function, places, pages, questions, part=None):
    """Each answer is within its error, unless the page rightly says that the number is outside."""
    reader = Reader(function, pages, part)
    check_title(reader.said, function, places)
    check_between_rows(reader)
    check_identities(reader.identities)
    check_other_numbers(reader, questions)


def check_instructions(function, places, backwards=False, part=None):
    if places <= 6:
        pages, questions = read_pages(function, places, backwards, part), ANY_ARGUMENT[function]
    else:
        pages, questions = [first_page(function, places, backwards, part)], []
    follow_instructions(function, places, pages, questions, part)


draw = random.Random(1)
for function in ["log", "sin"]:
    for places in range(1, 19):
        check_instructions(function, places)

    # Each tenth or degree starts a part and ends one, and other parts are drawn at random.
    marks = [(0, end) for end in range(1, 91)] + [(mark, 90) for mark in range(90)]
    marks += [sorted(draw.sample(range(91), 2)) for _ in range(180)]
    for ends in marks:
        places, backwards = draw.randint(1, 18), draw.choice([False, True])
        check_instructions(function, places, backwards, between(function, *ends))

# An obtuse angle's cosine, as in solving a triangle.
follow_instructions("sin", 4, read_pages("sin", 4), [("cos", Decimal(120))])

# This cosine is sin 80, which is past the part's end.
part = (20, 60)
follow_instructions("sin", 5, read_pages("sin", 5, part=part), [("cos", Decimal(10))], part)
