#!/usr/bin/env python3
"""Taps the tips of the arms with a wide fingertip, just above the links and the cards."""
import sys

sys.dont_write_bytecode = True
from chromium import open_browser
from tails import tap_tails

with open_browser() as browser:
    tap_tails(browser, 390, 844, weights=[44, 47])
