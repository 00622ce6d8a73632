#!/usr/bin/env python3
"""Retunes the built page in Chromium, and measures the pitches that its synth really plays."""
import sys

sys.dont_write_bytecode = True
from helpers.chromium import open_browser
from helpers.sound import expect_pitch, expect_silence, fall_silent

with open_browser() as browser:
    d3 = 440 * 2 ** (-19 / 12)
    browser.load()
    browser.ask("slide('Ripples last', 4000)")
    browser.key("keyDown", "f")
    browser.wait_until("peak() > 0.003", "a note sounds")
    expect_pitch(browser, 440 * 2 ** (-16 / 12), "F3 starts in equal temperament")
    browser.ask("press('Pure'), document.querySelector('.cards .held .cling').click()")
    expect_pitch(browser, d3 * 6 / 5, "Pure makes it 6/5 of D3, on an arm that clings")
    browser.ask("press('Nudge F3 up')")
    expect_pitch(browser, d3 * 6 / 5 * 2 ** (1 / 1200), "a nudge raises it by a cent")
    browser.ask("press('Harmonic', 'A', 'Lower concert A')")
    tuned = 439 / 4 * 13 / 8
    expect_pitch(browser, tuned * 2 ** (1 / 1200), "it keeps its nudge in another tuning")
    browser.ask("press('Let go', 'F3')")
    expect_pitch(browser, tuned, "it has no nudge when it's let go and held again at once")

    fall_silent(browser)
    for button in ["Pure", "C", "Raise concert A", "Nudge F3 down"]:
        expect_silence(browser, button)
