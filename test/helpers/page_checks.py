"""Checks printed pages as a reader sees them, against Python's decimal arithmetic."""
import re
from decimal import Decimal

from .curves import RANGES, is_true_x_within, rounded, true_value
from .pages import panels_on
from .program import read_pages, start

EXAMPLE = re.compile(
    r"Example: (\S+) is (\S+) of a step past the row for (\S+)\.\n"
    r".* (\S+)\n +(\S+) \* (\d+) = (\S+), rounded +\+(\d+)\n.* (\S+)\n.* (\S+)\n"
)
BACKWARD_EXAMPLE = re.compile(
    r"\n\nBackwards: (\S+) is (\d+) (units?) past the row for (\S+)\.\n"
    r"(    (?:\2 / (\d+), rounded|no d, so add nothing) +)(\S+)\n"
    r"(    \4 \+ \7 \* (\S+) +)(\S+)\n"
    r"(    true x, to 2 more places +)(\S+)\n\n"
)


def check_example(function, unit, panel):
    example = map(Decimal, EXAMPLE.search(panel.text).groups())
    x, fraction, row_x, entry, factor, difference, product, added, answer, truth = example
    assert (row_x, entry, difference, panel.section) in panel.rows
    assert x == row_x + fraction * panel.section.step and factor == fraction
    assert product == fraction * difference and added == rounded(product)
    assert answer == entry + added * unit
    assert truth == rounded(true_value(function, x), unit / 100)


def places_in(number):
    return len(number.partition(".")[2])


def check_backward_example(function, unit, panel):
    step = panel.section.step
    printed = BACKWARD_EXAMPLE.search(panel.text).groups()
    value, units, noun, row_x, label_1, d, fraction, label_2, factor, found, label_3, truth = printed
    assert value == EXAMPLE.search(panel.text)[9]
    x, entry, difference, _ = [row for row in panel.rows if row.entry <= Decimal(value)][-1]
    assert (row_x, d and int(d), factor) == (f"{x:f}", difference, f"{step:f}")
    assert int(units) * unit == Decimal(value) - entry and (noun == "unit") == (units == "1")
    if difference is None:
        assert units == fraction == "0"
    else:
        assert entry + difference * unit > Decimal(value), "the row is on a later page"
        assert fraction == f"{rounded(Decimal(units) / difference, Decimal(10) ** -len(d)):f}"
    assert Decimal(found) == x + Decimal(fraction) * step
    assert places_in(found) == len(d or "") + places_in(factor) == places_in(truth) - 2
    half = Decimal(10) ** -places_in(truth) / 2
    assert is_true_x_within(function, Decimal(value), Decimal(truth), half)
    labels = [label_1, label_2, label_3]
    assert set(map(len, labels)) == {max(34, *(len(label.rstrip()) for label in labels)) + 2}


def check_page(function, places, page, backwards=False, part=None):
    """Checks everything on a page. Returns its first row's x, and the x that should come next."""
    lines = page.splitlines()
    assert len(lines) <= 60 and max(map(len, lines)) <= 80, page
    unit = Decimal(10) ** -places
    first = expected = None
    for panel in panels_on([page]):
        start, end, step, error = panel.section
        assert error <= Decimal("1.5")
        if first is None:
            first = expected = panel.rows[0].x
        opens_section = panel.rows[0].x == start
        if opens_section:
            check_example(function, unit, panel)
            if backwards:
                check_backward_example(function, unit, panel)
        assert ("Backwards" in panel.text) == (backwards and opens_section)
        for x, entry, difference, _ in panel.rows:
            assert x == expected and start <= x <= end, x
            assert entry == rounded(true_value(function, x), unit), x
            if difference is None:
                assert x == (part or RANGES[function])[1]
                return first, None
            expected = x + step
            assert entry + difference * unit == rounded(true_value(function, expected), unit), x

            # A reader does worst near the middle, where the product is halfway between two units.
            product = difference // 2 + Decimal("0.5")
            between = true_value(function, x + step * (product / difference if difference else product))
            for added in {difference // 2, min(difference // 2 + 1, difference)}:
                assert abs(entry + added * unit - between) <= error * unit, x
    return first, expected


def check_every_page(function, places, backwards=False, part=None):
    pages = read_pages(function, places, backwards, part)
    expected = (part or RANGES[function])[0]
    for number, page in enumerate(pages, 1):
        assert f"page {number} of {len(pages)}\n" in page
        first, following = check_page(function, places, page, backwards, part)
        assert first == expected
        expected = following
    assert expected is None


def check_sample(function, places, interval, chunks=None, backwards=False, part=None):
    """Checks the first and last pages, each section's opening, and a page in every `interval` chunks.

    Stops early after that many `chunks` of 1 MB, if it's given.
    """
    with start(function, places, backwards, part) as process:
        rest, pages, count = b"", 1, 0
        while count != chunks and (chunk := process.stdout.read(1 << 20)):
            pages += chunk.count(b"\f")
            text, _, rest = (rest + chunk).rpartition(b"\f")
            marks = [found.start() for found in re.finditer(b"Example", text)]
            if text and count % interval == 0:
                marks.append(len(text) - 1)
            for mark in marks:
                page = text[text.rfind(b"\f", 0, mark) + 1:].partition(b"\f")[0]
                check_page(function, places, page.decode(), backwards, part)
            count += 1
    if count != chunks:
        assert process.returncode == 0
        assert f"page {pages} of {pages}\n" in rest.decode()
        assert check_page(function, places, rest.decode(), backwards, part)[1] is None
