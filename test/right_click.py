#!/usr/bin/env python3
"""Right-clicks a disabled button while a letter is down, which the page tests' mouse won't do."""
import sys

sys.dont_write_bytecode = True
from helpers.chromium import open_browser

with open_browser() as browser:
    browser.load()
    browser.key("keyDown", "z")
    browser.key("keyDown", "a")
    browser.wait_until("""!!document.querySelector('.piano [aria-pressed=true]')
        && document.querySelector('[aria-label="Octave down"]').disabled""", "a letter holds a note")
    box = "document.querySelector('[aria-label=\"Octave down\"]').getBoundingClientRect()"
    x, y = browser.ask(f"{box}.x + {box}.width / 2"), browser.ask(f"{box}.y + {box}.height / 2")
    browser.send("Input.dispatchMouseEvent", type="mousePressed", x=x, y=y, button="right", clickCount=1)
    browser.wait_until("!document.querySelector('.piano [aria-pressed=true]')", "the note is let go")
