#!/usr/bin/env python3
"""Checks the built program's tables against arithmetic that shares nothing with it."""
from reader import check_sample, check_whole_table

for function in ["log", "sin"]:
    for backwards in [False, True]:
        for places in range(1, 9):
            check_whole_table(function, places, backwards)
        for places in range(9, 15):
            check_sample(function, places, interval=20, backwards=backwards)
        for places in range(15, 19):
            check_sample(function, places, interval=2, chunks=20, backwards=backwards)
