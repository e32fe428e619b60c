#!/usr/bin/env python3
"""Follows the tables of 15 and 16 places to their ends. slow/largest.py does the longer ones."""
from helpers.page_checks import check_sample

for function in ["log", "sin"]:
    for places in [15, 16]:
        check_sample(function, places, interval=200)
