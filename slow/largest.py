#!/usr/bin/env python3
"""Runs the longest tables and parts to their ends, and checks pages all the way through.

It takes twenty minutes or more. Set PROGRAM to the built program.
"""
import pathlib
import sys
from decimal import Decimal

sys.path.insert(0, str(pathlib.Path(__file__).resolve().parent.parent / "test"))
from helpers.page_checks import check_sample

for function in ["log", "sin"]:
    for places in range(15, 19):
        for backwards in [False, True]:
            check_sample(function, places, interval=50, backwards=backwards)
        print(f"{function} to {places} places passed", flush=True)

for function, part in [("log", (1, Decimal("9.9"))), ("sin", (1, 90))]:
    check_sample(function, 18, interval=50, backwards=True, part=part)
    print(f"{function} from {part[0]} to {part[1]} passed", flush=True)
