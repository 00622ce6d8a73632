#!/usr/bin/env python3
"""Listens to each channel of the built page, in which no sample may pass 1."""
import sys

sys.dont_write_bytecode = True
from chromium import open_browser
from loudest import WHITE_KEYS, sweep_at_full_volume

with open_browser() as browser:
    sweep_at_full_volume(browser, WHITE_KEYS, echo=100)
