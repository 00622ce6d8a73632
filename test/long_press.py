#!/usr/bin/env python3
"""Rests a finger on an arm until Chromium calls that a long press, and then leads the arm away."""
import sys

sys.dont_write_bytecode = True
from chromium import open_browser


def finger(browser, event, x):
    # Chromium never answers these while it's turning the mouse into a finger.
    browser.send("Input.dispatchMouseEvent", type=event, x=x, y=500, button="left", clickCount=1)


with open_browser() as browser:
    browser.call("Emulation.setDeviceMetricsOverride",
                 width=1280, height=800, deviceScaleFactor=1, mobile=False)
    browser.load("addEventListener('contextmenu', () => window.wasLong = true)")
    browser.call("Emulation.setEmitTouchEventsForMouse", enabled=True, configuration="mobile")
    browser.ask("document.querySelector('[aria-label=Pinch]').click()")
    browser.wait_until("document.querySelector('canvas.tool-pinch')?.width == 880", "it's painted")

    # The fourth arm hangs at 794, and the fifth at 886.
    finger(browser, "mousePressed", 794)
    browser.wait_until("window.wasLong", "the press is a long one")
    finger(browser, "mouseMoved", 910)
    browser.wait_until("""!!document.querySelector('[aria-label="Tug apart arms 4 and 5"]')""",
                       "the finger still has hold of its arm")
