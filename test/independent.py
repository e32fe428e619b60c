#!/usr/bin/env python3
"""Checks the built program's tables against arithmetic that shares nothing with it."""
from helpers.page_checks import check_every_page, check_sample

for function in ["log", "sin"]:
    for backwards in [False, True]:
        for places in range(1, 9):
            check_every_page(function, places, backwards)
        for places in range(9, 15):
            check_sample(function, places, interval=20, backwards=backwards)
        for places in range(15, 19):
            check_sample(function, places, interval=2, chunks=20, backwards=backwards)
