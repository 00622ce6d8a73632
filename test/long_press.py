#!/usr/bin/env python3
"""Rests a finger on an arm until Chromium calls that a long press, which must let go of nothing."""
import sys

sys.dont_write_bytecode = True
from helpers.chromium import open_browser
from helpers.page import expect_notes


def finger(browser, event, x):
    # Chromium never answers these while it's turning the mouse into a finger.
    browser.send("Input.dispatchMouseEvent", type=event, x=x, y=500, button="left", clickCount=1)


def call_for_menu(browser, pointer, selector):
    browser.ask(f"""document.querySelector('{selector}').dispatchEvent(new PointerEvent(
        'contextmenu', {{ pointerType: '{pointer}', bubbles: true, cancelable: true }}))""")


with open_browser() as browser:
    browser.call("Emulation.setDeviceMetricsOverride",
                 width=1280, height=800, deviceScaleFactor=1, mobile=False)
    # The page is taller than this window, and a scroll bar would move the arms from the places below.
    browser.call("Emulation.setScrollbarsHidden", hidden=True)
    browser.load("addEventListener('contextmenu', () => window.wasLong = true)")
    browser.call("Emulation.setEmitTouchEventsForMouse", enabled=True, configuration="mobile")
    browser.ask("press('Pinch')")
    browser.wait_until("document.querySelector('canvas.tool-pinch')?.width == 880", "it's painted")
    browser.ask("press('D3')")
    browser.key("keyDown", "a")
    expect_notes(browser, ["C3", "D3"], "a letter holds one note, and another is kept on")

    # The fourth arm hangs at 794, and the fifth at 886.
    finger(browser, "mousePressed", 794)
    browser.wait_until("window.wasLong", "the press is a long one")
    finger(browser, "mouseMoved", 910)
    browser.wait_until("knots().includes('Tug apart arms 4 and 5')", "the finger still has hold of its arm")
    expect_notes(browser, ["C3", "D3"], "both notes stay through the long press")

    # Chromium can't imitate a pen's long press, so these send its event by hand.
    for pointer in ["touch", "pen"]:
        for selector in ["canvas", ".controls"]:
            call_for_menu(browser, pointer, selector)
            expect_notes(browser, ["C3", "D3"], f"both stay when a {pointer} rests on {selector}")
    call_for_menu(browser, "mouse", ".controls")
    expect_notes(browser, ["D3"], "the same event from a mouse lets go of the letter's note")
