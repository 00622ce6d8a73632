#!/usr/bin/env python3
"""Holds three notes on still arms in Chromium, and hears each one only once its own arm is flicked."""
import sys

sys.dont_write_bytecode = True
from helpers.chromium import open_browser

# These have no low harmonics in common.
NOTES = [("d", "E3", 164.81), ("t", "F♯3", 185.0), ("l", "D4", 293.66)]

with open_browser() as browser:
    browser.load()
    browser.ask("slide('Ripples last', 400), slide('Echo', 0)")
    for letter, _, _ in NOTES:
        browser.key("keyDown", letter)
    browser.wait_until("peak() > 0.003", "a chord sounds")
    browser.wait_until("peak() < 0.001", "it dies away")

    flicked = []
    for _, name, pitch in NOTES:
        browser.ask(f"""[...document.querySelectorAll('.cards .held .face')]
                       .find(card => card.innerText.startsWith('{name}')).click()""")
        flicked.append(pitch)
        browser.wait_until(
            f"peak() > 0.03 && shareAtMultiplesOf({pitch}) > 0.3"
            f" && shareAtMultiplesOf(...{flicked}) > 0.98",
            f"flicking the arm of {name} adds that note, and no other")
