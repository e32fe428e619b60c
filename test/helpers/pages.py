"""Reads printed pages as a person would."""
import re
from decimal import Decimal

HEADING = re.compile(r"\d+: x from (\S+) to (\S+) in steps of (\S+)\. Error at most (\S+) units\.")


def read_rows(panel):
    """Yields (x, entry, difference), down one column and then the next."""
    rule, *lines = panel[panel.index("\n---") + 1:].splitlines()
    lines = [line.split("|") for line in lines if line]
    for column in range(rule.count("+") + 1):
        full = None
        for cells in lines:
            if column < len(cells):
                x, digits, *difference = cells[column].split()
                full = digits if "." in digits else full
                entry = full[:-len(digits)] + digits
                yield Decimal(x), Decimal(entry), int(difference[0]) if difference else None
