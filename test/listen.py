#!/usr/bin/env python3
"""Plays the built page in Chromium, in real time, and measures what reaches the loudspeakers."""
import sys, time

sys.dont_write_bytecode = True
from helpers.chromium import open_browser


def listen(browser):
    browser.load()
    browser.key("keyDown", "h")
    browser.wait_until("peak() > 0.03", "the first key is heard")
    browser.wait_until("shareAtMultiplesOf(220) > 0.98 && shareAtMultiplesOf(440) < 0.9",
                       "A3 sounds at 220 Hz and its harmonics")
    browser.key("keyUp", "h")
    browser.wait_until("peak() < 1e-5", "it falls silent when the key comes up")

    browser.ask("slide('Volume', 100), slide('Echo', 100)")
    for letter in "asdfghjk":
        browser.key("keyDown", letter)
    browser.wait_until("0.1 < peak() && peak() < 1", "eight notes sound at full volume")
    browser.ask("slide('Volume', 0)")
    browser.wait_until("peak() < 1e-5", "the volume slider silences them")
    for letter in "asdfghjk":
        browser.key("keyUp", letter)

    browser.ask("slide('Volume', 70), slide('Echo', 0), slide('Ripples last', 400)")
    browser.key("keyDown", "h")
    browser.wait_until("peak() > 0.003", "a note sounds again")
    browser.wait_until("peak() < 0.001", "a held note dies with its arm's ripples")
    browser.ask("document.querySelectorAll('.cards li:not(.held) .face')[0].click()")
    time.sleep(1)
    if browser.ask("peak()") > 0.001:
        sys.exit("FAILED: flicking another arm was heard")
    browser.ask("document.querySelector('.cards .held .face').click()")
    browser.wait_until("peak() > 0.03", "flicking its own arm brings it back")


with open_browser() as browser:
    listen(browser)
