#!/usr/bin/env python3
"""Taps each of the last eight weights of a knot's tails, with three tools, on two phones."""
import os, sys

sys.dont_write_bytecode = True
sys.path.append(os.path.join(os.path.dirname(__file__), "../test"))
from helpers.chromium import open_browser
from helpers.tails import tap_tails

with open_browser() as browser:
    for width, height in [(390, 844), (320, 568)]:
        tap_tails(browser, width, height, weights=range(40, 48))
