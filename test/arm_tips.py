#!/usr/bin/env python3
"""Taps the tips of the arms with a wide fingertip, just above the links and the cards."""
import random, sys

sys.dont_write_bytecode = True
from helpers.chromium import open_browser
from helpers.page import expect, let_arms_rest
from helpers.pointers import Mouse
from helpers.tails import expect_to_reach_arm, open_still_page, tap_tails


def tap_what_is_painted(browser, draw, width, height):
    """Wherever an arm is seen, a tap reaches it, whichever of them cling."""
    screen = open_still_page(browser, width, height, joined=draw.sample(range(1, 8), 3))
    for x, y in draw.sample(screen.ask("paintedEnds()"), 10):
        expect_to_reach_arm(screen, draw.choice(["Flick", "Stroke"]), x, y)


def tap_round_buttons(browser):
    """A fingertip that's on a link or a card, or just misses one and is on no arm, presses it."""
    screen = open_still_page(browser, 390, 844, joined=[])
    link, card = screen.point_on("Join arms 4 and 5"), screen.point_on("Flick arm 2", down=0)
    for (x, y), name, misses in [
        (link, "arms 4 and 5", [(0, -18), (6, -15), (-6, -15), (0, -10), (10, 0), (-10, 0), (0, 10)]),
        (card, "Flick arm 2", [(0, -7), (0, 2)]),
    ]:
        for across, down in misses:
            screen.tap(x + across, y + down)
            pressed = screen.ask("clicked.splice(0)")
            expect([it.endswith(name) for it in pressed], [True], f"({across}, {down}) presses {name}")
            if screen.ask("knots()"):
                browser.ask("press('Tug apart arms 4 and 5')")
            let_arms_rest(browser)


def go_on_from_tip(browser):
    """Such a touch goes on as any other does, without scrolling, and beside another finger too."""
    screen = open_still_page(browser, 320, 568, joined=[4])
    browser.ask("press('Stroke')")
    screen.put(*screen.weight_at(4, 47, 48 / 74))
    screen.slide(0, -80)
    screen.lift()
    screen.settle()
    expect(screen.ask("[scrollY, isRippling()]"), [0, True], "a stroke up from a tip doesn't scroll")

    let_arms_rest(browser)
    screen.put(5, 150, finger=2)
    expect_to_reach_arm(screen, "Flick", *screen.weight_at(4, 47, 48 / 74))
    screen.lift(2)

    browser.ask("press('Pinch')")
    screen.put(*screen.weight_at(4, 47, 48 / 74))
    screen.settle()
    screen.slide(60, 0, steps=2)
    browser.wait_until("knots().length == 0", "a yank from a tip parts the knot")
    screen.lift()
    screen.settle()
    expect(screen.ask("[knots(), clicked]"), [[], []], "it presses no link")


def tap_after_scrolling(browser):
    screen = open_still_page(browser, 390, 844, joined=[4])
    screen.put(5, 700, finger=2)
    screen.slide(0, -60, finger=2)
    screen.stop()
    for weight in [20, 47]:
        expect_to_reach_arm(screen, "Flick", *screen.weight_at(4, weight, (weight + 1) / 74))
    screen.lift(2)


def click_tip(browser):
    screen = open_still_page(browser, 390, 844, joined=[4], pointer=Mouse)
    expect_to_reach_arm(screen, "Flick", *screen.weight_at(4, 47, 48 / 74))


with open_browser() as browser:
    tap_round_buttons(browser)
    draw = random.Random(1)
    for width, height in [(320, 568), (390, 844), (844, 390), (820, 1180)]:
        tap_what_is_painted(browser, draw, width, height)
    tap_tails(browser, 390, 844, weights=[44, 47])
    go_on_from_tip(browser)
    click_tip(browser)
    tap_after_scrolling(browser)
