#!/usr/bin/env python3
"""Moves the built page's drone in Chromium, and measures the pitches that its synth really plays."""
import sys

sys.dont_write_bytecode = True
from helpers.chromium import open_browser
from helpers.sound import expect_pitch, expect_silence, fall_silent

# Neither A3 nor A4 has any sound in this band, so only a glide from one to the other fills it.
SHARE_BETWEEN = "shareOfPower(synthEar, hertz => 290 < hertz && hertz < 370)"


def press_key(browser, letter):
    browser.key("keyDown", letter)
    browser.key("keyUp", letter)


with open_browser() as browser:
    browser.load()
    browser.ask("slide('Ripples last', 4000)")
    browser.key("keyDown", "h")
    browser.wait_until("peak() > 0.003", "a note sounds")
    expect_pitch(browser, 220, "A3 starts at 220")
    browser.wait_until(f"{SHARE_BETWEEN} < 0.001", "it has no sound from 290 to 370")
    browser.ask(f"setInterval(() => window.hasGlided ||= {SHARE_BETWEEN} > 0.05, 50)")
    press_key(browser, "v")
    browser.wait_until("window.hasGlided", "V takes it through those pitches")
    expect_pitch(browser, 440, "it ends at 440")

    browser.ask("press('Pure', 'Nudge A4 down')")
    nudged = 440 * 2 ** (-7 / 12) * 3 / 2 * 2 ** (-1 / 1200)
    expect_pitch(browser, nudged, "it's tuned and nudged")
    for factor in [2, 4]:
        browser.ask("press('Drone down')")
        expect_pitch(browser, nudged / factor, "Drone down halves that pitch")

    fall_silent(browser)
    for button in ["Drone up", "Drone up", "Drone down"]:
        expect_silence(browser, button)
