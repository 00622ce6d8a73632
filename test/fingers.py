#!/usr/bin/env python3
"""Taps the built page on a phone, in the ways that the page tests' fingers can't."""
import sys

sys.dont_write_bytecode = True
from chromium import open_browser
from phone import Screen, expect

NOTES = "[...document.querySelectorAll('.piano [aria-pressed=true]')].map(key => key.ariaLabel)"


def key(phone, name):
    return phone.point_on(name, down=0.8)


def expect_notes(phone, notes, what):
    phone.settle()
    expect(phone.ask(NOTES), notes, what)


def start_with_chord(phone):
    for finger, name in enumerate(["C3", "E3", "G3"]):
        phone.put(*key(phone, name), finger)
    phone.touch("touchEnd", {})
    phone.fingers.clear()
    expect_notes(phone, ["C3", "E3", "G3"], "three fingers that lift at one instant play a chord")
    phone.browser.wait_until("peak() > 0.03", "that's heard, though it's the page's first touch")


def tap_after_scrolling(phone):
    phone.put(*key(phone, "C3"))
    phone.slide(0, -60)
    phone.stop()
    phone.tap(*key(phone, "G3"), finger=2)
    expect_notes(phone, ["G3"], "a tap counts while a finger that has scrolled is still down")

    before = phone.ask("scrollY")
    phone.put(*key(phone, "B3"), finger=2)
    phone.slide(0, -100)
    phone.stop()
    expect(phone.ask("scrollY") > before + 20, True, "the first finger scrolls on")
    phone.lift(2)
    phone.lift(1)
    expect_notes(phone, ["G3"], "neither it nor a finger that the page moved under presses a key")


def rest_for_long(phone):
    phone.put(*key(phone, "C3"))
    phone.ask("control('C3').dispatchEvent(new PointerEvent("
              "'contextmenu', { pointerType: 'touch', bubbles: true }))")
    phone.tap(*key(phone, "G3"), finger=2)
    phone.lift(1)
    expect_notes(phone, ["G3"], "a long press doesn't become a tap when another finger joins it")


with open_browser() as browser:
    for play in [start_with_chord, tap_after_scrolling, rest_for_long]:
        play(Screen(browser, 390, 844, "history.scrollRestoration = 'manual'"))
