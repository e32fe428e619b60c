"""The scripts' own arithmetic, which shares nothing with the program's."""
import math
from decimal import ROUND_HALF_UP, Decimal, getcontext

getcontext().prec = 50
PI = Decimal("3.14159265358979323846264338327950288419716939937510")
RANGES = {"log": (1, 10), "sin": (0, 90)}
PIECE = {"log": Decimal("0.1"), "sin": Decimal(1)}

# These are in floating point, for where speed matters more than the last digits.
ROUGH = {
    "log": math.log10,
    "sin": lambda x: math.sin(math.radians(x)),
    "cos": lambda x: math.cos(math.radians(x)),
}
ROUGH_INVERSE = {"log": lambda y: 10**y, "sin": lambda y: math.degrees(math.asin(y))}


def true_value(function, x):
    if function == "log":
        return x.log10()
    angle = x * PI / 180
    total, term = Decimal(0), angle
    for n in range(1, 50, 2):
        total += term
        term *= -angle * angle / ((n + 1) * (n + 2))
    return total


def rounded(value, unit=Decimal(1)):
    return value.quantize(unit, ROUND_HALF_UP)


def is_true_x_within(function, value, x, error):
    first, last = RANGES[function]
    return (x - error <= first or true_value(function, x - error) <= value) and (
        x + error >= last or true_value(function, x + error) >= value
    )


def between(function, start, end):
    """Takes the ends as counts of tenths or degrees from the whole table's start."""
    return tuple(RANGES[function][0] + mark * PIECE[function] for mark in (start, end))
