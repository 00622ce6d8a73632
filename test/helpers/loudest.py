"""Plays the page as loudly as a person can, for the scripts that check it doesn't clip."""
import sys, time

from .pointers import Mouse

WHITE_KEYS = ["C3", "D3", "E3", "F3", "G3", "A3", "B3", "C4"]


def sweep_at_full_volume(browser, buttons, echo):
    mouse = Mouse(browser, 1280, 800)
    browser.key("keyDown", "1")
    browser.ask(f"slide('Volume', 100), slide('Echo', {echo}), press(...{buttons})")
    browser.wait_until("peak() > 0.03", "the notes sound")
    path = [mouse.weight_at(1, 24, gaps_aside=gaps - 1) for gaps in range(10)]
    for _ in range(6):
        for x, y in path:
            mouse.put(x, y)
        mouse.lift()
        path.reverse()
        time.sleep(0.7)
    time.sleep(10)
    highest, what = browser.ask("highest"), f"{' '.join(buttons)} with Echo at {echo}"
    if not 0.7 < highest <= 1:
        sys.exit(f"FAILED: {what} reached {highest:.3f}")
    print(f"ok: {what} reached {highest:.3f}")
