#!/usr/bin/env python3
"""Compares the canvas from one second to the next, in a browser that does or doesn't want motion."""
import sys, time

sys.dont_write_bytecode = True
from helpers.chromium import open_browser
from helpers.page import expect
from helpers.pointers import Mouse

# The top 150 rows have the fins and some specks. Below 400 there are just arms and specks.
PARTS = """
window.parts = () => [[0, 150], [400, 100]].map(([top, height]) => {
  const canvas = document.querySelector("canvas")
  const { data } = canvas.getContext("2d").getImageData(0, top, canvas.width, height)
  return data.reduce((hash, level) => (hash * 31 + level) | 0, 0)
})
"""

with open_browser() as browser:
    for preference, is_scenery_moving in [("reduce", False), ("no-preference", True)]:
        browser.call("Emulation.setEmulatedMedia",
                     features=[{"name": "prefers-reduced-motion", "value": preference}])
        Mouse(browser, 1280, 800, PARTS)
        before = browser.ask("parts()")
        time.sleep(1)
        browser.settle()
        scenery, arms = [was != now for was, now in zip(before, browser.ask("parts()"))]
        expect(scenery, is_scenery_moving, f"with {preference}, the fins and specks move only if they may")
        expect([arms, browser.ask("isRippling()")], [True, True], "the arms ripple")
