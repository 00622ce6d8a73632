"""Checks what the page shows, and brings its arms to rest. page.js is the browser's half of this."""
import sys


def expect(found, wanted, what):
    if found != wanted:
        sys.exit(f"FAILED: {what}: found {found}, and not {wanted}")
    print(f"ok: {what}")


def expect_notes(browser, notes, what):
    """The notes are those that the piano shows, from low to high."""
    browser.settle()
    expect(browser.ask("litKeys()"), notes, what)


def let_arms_rest(browser):
    """Sets Ripples last to its least, and hurries through 42 seconds, which no ripple outlasts."""
    browser.ask("slide('Ripples last', 400)")
    # The page catches up on at most three seconds at a time.
    for _ in range(14):
        browser.ask("skipSeconds(3), waitForFrames(1)")
    browser.settle()
