#!/usr/bin/env python3
"""Reads whole tables backwards, then values from outside them, and then README.md's product."""
from decimal import ROUND_HALF_UP, Decimal

from helpers.backward_checks import Table, check_backward_readings
from helpers.curves import rounded, true_value


def check_other_values():
    logs = Table("log", 5)
    for value in map(Decimal, ["-7.5", "-0.00001", "1.00001", "3.17609", "12"]):
        subtracted = int(value // 1) - (value % 1 < 0)
        x = logs.find_x(value - subtracted, ROUND_HALF_UP)
        assert abs(x.scaleb(subtracted) - 10**value) <= logs.error_at(x).scaleb(subtracted), value

    sines = Table("sin", 5)
    for value in map(Decimal, ["-1", "-0.5", "-0.12345", "0.70711"]):
        x = sines.find_x(abs(value), ROUND_HALF_UP).copy_sign(value)
        cosine_of = lambda angle: true_value("sin", 90 + angle)
        for answer in [true_value("sin", x), true_value("sin", 180 - x), cosine_of(90 - x)]:
            assert abs(rounded(answer, sines.unit) - value) <= sines.unit, value


def check_product_in_the_guide():
    logs = Table("log", 5)
    rows = {row.x: (row.entry, row.difference) for panel in logs.panels for row in panel.rows}
    quoted = [("1.59", "0.20140", 272), ("2.34", "0.36922", 369), ("6.75", "0.82930", 321)]
    for x, entry, d in quoted:
        assert rows[Decimal(x)] == (Decimal(entry), d)
    x = logs.find_x(Decimal("0.20194"), ROUND_HALF_UP)
    assert (x, logs.error_at(x)) == (Decimal("1.59199"), Decimal("0.0001"))


for function in ["log", "sin"]:
    for places in range(1, 13):
        check_backward_readings(function, places)
check_other_values()
check_product_in_the_guide()
