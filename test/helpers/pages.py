"""Reads printed pages as a person would."""
import functools
import re
from decimal import Decimal
from typing import NamedTuple

HEADING = re.compile(r"\d+: x from (\S+) to (\S+) in steps of (\S+)\. Error at most (\S+) units\.")


class Section(NamedTuple):
    start: Decimal
    end: Decimal
    step: Decimal
    error: Decimal


class Row(NamedTuple):
    x: Decimal
    entry: Decimal
    difference: int | None
    section: Section


class Panel:
    """What one page has of one section: its heading, any examples, and some of its rows."""

    def __init__(self, text):
        self.text = text
        self.section = Section(*map(Decimal, HEADING.match(text).groups()))

    @functools.cached_property
    def rows(self):
        """They run down one column and then the next."""
        rule, *lines = self.text[self.text.index("\n---") + 1:].splitlines()
        lines = [line.split("|") for line in lines if line]
        rows = []
        for column in range(rule.count("+") + 1):
            full = None
            for cells in lines:
                if column < len(cells):
                    x, digits, *rest = cells[column].split()
                    full = digits if "." in digits else full
                    entry = full[:-len(digits)] + digits
                    difference = int(rest[0]) if rest else None
                    rows.append(Row(Decimal(x), Decimal(entry), difference, self.section))
        return rows


def split_page(page):
    """Returns the text above the page's first section, and the page's panels."""
    opening, *texts = page.split("\nSection ")
    return opening, [Panel(text) for text in texts]


def opening_of(page):
    return split_page(page)[0]


def panels_on(pages):
    for page in pages:
        yield from split_page(page)[1]


def rows_on(pages):
    for panel in panels_on(pages):
        yield from panel.rows
