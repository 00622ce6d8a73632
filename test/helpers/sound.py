"""Checks the pitches that the synth plays, and its silence. sound.js is the browser's half of this."""
import sys, time

from .page import let_arms_rest


def expect_pitch(browser, pitch, what):
    """Flicks the one held note's arm, and listens to it."""
    browser.ask("document.querySelector('.cards .held .face').click()")
    browser.wait_until(f"Math.abs(pitchNear({pitch}) - {pitch}) < 0.001", what)


def expect_silence(browser, button):
    browser.ask(f"press('{button}')")
    for _ in range(3):
        time.sleep(0.2)
        if not browser.ask("peak(synthEar) == 0"):
            sys.exit(f"FAILED: a still arm sounded after {button}")
    print(f"ok: a still arm is silent after {button}")


def fall_silent(browser):
    let_arms_rest(browser)
    browser.wait_until("peak(synthEar) == 0", "its arm comes to rest")
