#!/usr/bin/env python3
"""Breaks the browser's audio in each way that it can refuse, and looks for the page's alert."""
import sys

sys.dont_write_bytecode = True
from helpers.chromium import open_browser

ALERT = """[...document.querySelectorAll("[role=alert]")]
  .some(it => it.checkVisibility() && it.innerText.includes("wouldn’t start the sound"))"""

# This browser's sound stays suspended, and refuses to resume, until `isAllowed` is set.
WONT_RESUME = """
window.AudioContext = class extends AudioContext {
  get state() { return window.isAllowed ? super.state : "suspended" }
  resume() {
    if (window.isAllowed) return super.resume()
    this.suspend()
    return Promise.reject(new DOMException("The device is busy", "InvalidStateError"))
  }
}
"""

REFUSALS = {
    "has no Web Audio": "delete window.AudioContext",
    "can't open its audio device": """window.AudioContext = class {
        constructor() { throw new DOMException("No device", "NotSupportedError") }
    }""",
    "has no audio thread, as without https": "delete BaseAudioContext.prototype.audioWorklet",
    "can't load the audio thread's script": """Worklet.prototype.addModule =
        () => Promise.reject(new DOMException("Not loaded", "AbortError"))""",
    "won't resume its sound": WONT_RESUME,
}


def expect_no_alert(browser, when):
    if browser.ask(ALERT):
        sys.exit(f"FAILED: there's an alert {when}")


with open_browser() as browser:
    browser.load()
    browser.key("keyDown", "h")
    browser.wait_until("peak() > 0.03", "a working browser is heard")
    expect_no_alert(browser, "in a working browser")

    for refusal, setup in REFUSALS.items():
        browser.load(setup)
        expect_no_alert(browser, "before anything is played")
        browser.key("keyDown", "h")
        browser.wait_until(ALERT, f"there's an alert in a browser that {refusal}")
        browser.key("keyDown", "j")
        browser.wait_until("document.querySelectorAll('.cards .held').length == 2",
                           "notes still take arms")

    # A phone refuses for as long as a call lasts.
    browser.load(WONT_RESUME)
    browser.key("keyDown", "h")
    browser.wait_until(ALERT, "there's an alert during a call")
    browser.ask("window.isAllowed = true")
    browser.key("keyDown", "j")
    browser.wait_until(f"peak() > 0.03 && !{ALERT}", "the next key brings the sound back")
