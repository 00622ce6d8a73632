#!/usr/bin/env python3
"""Sweeps two drones at full volume, with no echo, some and the most. Neither channel may clip."""
import os, sys

sys.dont_write_bytecode = True
sys.path.append(os.path.join(os.path.dirname(__file__), "../test"))
from helpers.chromium import open_browser
from helpers.loudest import WHITE_KEYS, sweep_at_full_volume

with open_browser() as browser:
    for buttons in [WHITE_KEYS, ["Dusk"]]:
        for echo in [0, 40, 100]:
            sweep_at_full_volume(browser, buttons, echo)
