#!/usr/bin/env python3
"""Rests a wavering finger or mouse on a held note's arm, with Stroke, and hears its sound die."""
import os, sys, time

sys.dont_write_bytecode = True
sys.path.append(os.path.join(os.path.dirname(__file__), "../test"))
from helpers.chromium import open_browser
from helpers.pointers import Mouse, Phone
from helpers.sound import fall_silent


def rest_and_slide(browser, screen, wavers):
    browser.key("keyDown", "h")
    browser.wait_until("peak() > 0.003", "A3 sounds")
    fall_silent(browser)
    browser.ask("press('Let go', 'A3', 'Stroke'), slide('Ripples last', 2400)")
    screen.settle()
    x, y = screen.weight_at(1, 24.5)
    screen.put(x, y)

    # This is a minute, at five wavers a second. Its last four seconds aren't hurried, for the echo.
    for step in range(300):
        across, down = wavers[step % len(wavers)]
        screen.put(x + across, y + down)
        if step >= 280:
            time.sleep(0.2)
        elif step % 5 == 0:
            browser.ask("skipSeconds(0.9)")
    if (peak := browser.ask("peak()")) >= 0.01:
        sys.exit(f"FAILED: a resting hand still peaks at {peak:.3f} after a minute")
    print("ok: a resting hand's ripple dies")

    browser.ask("window.loudest = 0, setInterval(() => loudest = Math.max(loudest, peak()), 100)")
    for down in range(1, 61):
        screen.put(x, y + down)
        time.sleep(0.1)
    browser.wait_until("loudest > 0.03", "a slow stroke from there sounds again")
    screen.lift()


with open_browser() as browser:
    rest_and_slide(browser, Phone(browser, 390, 844), [(0, 0.5), (0, -0.5)])
    rest_and_slide(browser, Mouse(browser, 1280, 800), [(2, 2), (-2, -2), (2, -2), (-2, 2)])
