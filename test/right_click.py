#!/usr/bin/env python3
"""Right-clicks a disabled button while a letter is down, which the page tests' mouse won't do."""
import sys

sys.dont_write_bytecode = True
from helpers.chromium import open_browser

with open_browser() as browser:
    browser.load()
    browser.key("keyDown", "z")
    browser.key("keyDown", "a")
    browser.wait_until("litKeys().length > 0 && control('Octave down').disabled", "a letter holds a note")
    x, y = browser.ask("pointOn('Octave down', 0.5, 0.5)")
    browser.send("Input.dispatchMouseEvent", type="mousePressed", x=x, y=y, button="right", clickCount=1)
    browser.wait_until("litKeys().length == 0", "the note is let go")
