#!/usr/bin/env python3
"""Taps the built page on a phone, in the ways that the page tests' fingers can't."""
import random, sys, time

sys.dont_write_bytecode = True
from helpers.chromium import open_browser
from helpers.page import expect, expect_notes, let_arms_rest
from helpers.pointers import Phone
from helpers.sound import expect_pitch


def key(phone, name):
    return phone.point_on(name, down=0.8)


def start_with_chord(phone):
    for finger, name in enumerate(["C3", "E3", "G3"]):
        phone.put(*key(phone, name), finger)
    phone.touch("touchEnd", {})
    phone.fingers.clear()
    expect_notes(phone.browser, ["C3", "E3", "G3"], "three fingers that lift at one instant play a chord")
    phone.browser.wait_until("peak() > 0.03", "that's heard, though it's the page's first touch")


def waver_in_chords(phone):
    """Real fingers land, waver and lift in any order."""
    draw, held = random.Random(1), set()
    for _ in range(12):
        names = draw.sample(["C3", "E3", "G3", "B3", "D4"], draw.randint(2, 4))
        for finger, name in enumerate(names):
            phone.put(*key(phone, name), finger)
        for finger in draw.sample(range(len(names)), len(names)):
            phone.slide(draw.uniform(-2, 2), draw.uniform(-2, 2), draw.choice(list(phone.fingers)), steps=1)
            phone.lift(finger)
        held ^= set(names)
        phone.settle()
        expect(set(phone.ask("litKeys()")), held, f"wavering fingers each press one of {' '.join(names)}")
        phone.stop()


def zoom_from_key(phone):
    phone.put(*key(phone, "C3"))
    phone.put(*key(phone, "G3"), finger=2)
    phone.slide(150, 0, finger=2)
    phone.stop()
    expect(phone.ask("visualViewport.scale > 1.2"), True, "two fingers zoom the page")
    phone.lift(1)
    phone.lift(2)
    expect_notes(phone.browser, [], "neither presses its key, though one kept still")


def tap_after_scrolling(phone):
    phone.put(*key(phone, "C3"))
    phone.slide(0, -60)
    phone.stop()
    phone.tap(*key(phone, "G3"), finger=2)
    expect_notes(phone.browser, ["G3"], "a tap counts while a finger that has scrolled is still down")

    before = phone.ask("scrollY")
    phone.put(*key(phone, "B3"), finger=2)
    phone.slide(0, -100)
    phone.stop()
    expect(phone.ask("scrollY") > before + 20, True, "the first finger scrolls on")
    phone.lift(2)
    phone.lift(1)
    expect_notes(phone.browser, ["G3"], "neither it nor a finger that the page moved under presses a key")


def rest_for_long(phone):
    phone.put(*key(phone, "C3"))
    phone.ask("control('C3').dispatchEvent(new PointerEvent("
              "'contextmenu', { pointerType: 'touch', bubbles: true }))")
    phone.tap(*key(phone, "G3"), finger=2)
    phone.lift(1)
    expect_notes(phone.browser, ["G3"], "a long press doesn't become a tap when another finger joins it")


def bring_to_middle(phone, name):
    phone.ask(f"control('{name}').scrollIntoView({{ block: 'center' }})")
    phone.settle()


def expect_concert_a(phone, hertz, what):
    phone.settle()
    shown = phone.ask("[control('Concert A').value, document.querySelector('.concert-a').innerText]")
    expect(shown, [f"{hertz}", f"{hertz} Hz"], what)


def scroll_from_nudge(phone):
    phone.tap(*key(phone, "F3"))
    bring_to_middle(phone, "Nudge F3")
    phone.put(*phone.point_on("Nudge F3", across=0.97))
    expect_pitch(phone.browser, 174.614, "F3 keeps its pitch under a finger that has just landed")
    phone.slide(0, 200)
    phone.stop()
    phone.lift()
    expect_pitch(phone.browser, 174.614, "and after that has scrolled")


def stop_a_glide(phone):
    """On a busy machine the finger may miss the slider or the glide, and then this tries again."""
    phone.ask("""press('Dusk'), addEventListener('touchstart', event =>
        window.hasStopped = event.target.type == 'range' && !event.cancelable, { passive: false })""")
    for attempt in range(40):
        bring_to_middle(phone, "Nudge A3")
        before = phone.ask("[...document.querySelectorAll('[type=range]')].map(it => it.value)")
        start = time.time()
        for step, event in enumerate(["touchStart", "touchMove", "touchMove", "touchMove", "touchEnd"]):
            points = [{"x": 5, "y": 300 + 20 * step}] if event != "touchEnd" else []
            phone.browser.call("Input.dispatchTouchEvent", type=event, touchPoints=points,
                               timestamp=start + 0.02 * min(step, 3.2))
        phone.tap(40, 560 + 17 * (attempt % 4))
        if phone.ask("hasStopped"):
            after = phone.ask("[...document.querySelectorAll('[type=range]')].map(it => it.value)")
            return expect(after, before, "a finger that stops a gliding page doesn't set a slider")
        time.sleep(0.5)
    sys.exit("FAILED: no finger landed on a slider while the page was gliding")


def set_slider_in_company(phone):
    bring_to_middle(phone, "Concert A")
    phone.put(5, 400, finger=2)
    phone.tap(*phone.point_on("Concert A", across=0.99))
    expect_concert_a(phone, 466, "a tap sets a slider beside another finger")
    phone.lift(2)

    # Chromium makes up its mind at the same moment as the page, so this has to speak for it.
    phone.put(*phone.point_on("Concert A", across=0.5))
    phone.slide(-100, 0)
    expect_concert_a(phone, 415, "a drag sets it before the finger lifts")
    phone.ask("control('Concert A').dispatchEvent(new PointerEvent('pointercancel', { bubbles: true }))")
    phone.slide(0, 100)
    phone.lift()
    expect_concert_a(phone, 466, "a drag that the browser turns into a scroll is taken back")


def drag_beside_pinch(phone):
    let_arms_rest(phone.browser)
    phone.ask("slide('Ripples last', 2400), press('Pinch'), control('Ripples last').scrollIntoView(false)")
    phone.settle()
    phone.put(*phone.weight_at(4, 36))

    # Its thumb is at 2400, on the way from 400 to 4000.
    phone.put(*phone.point_on("Ripples last", across=2000 / 3600), finger=2)
    phone.slide(60, 0, finger=2)
    phone.lift(2)
    phone.settle()
    expect(phone.ask("[control('Ripples last').value > 3000, visualViewport.scale, knots()]"), [True, 1, []],
           "a finger drags a slider while another pinches an arm, and the page doesn't zoom")
    phone.slide(50, 0)
    phone.browser.wait_until("knots().join() == 'Tug apart arms 4 and 5'", "the pinch still has its arm")
    phone.lift()


with open_browser() as browser:
    for play in [start_with_chord, waver_in_chords, tap_after_scrolling, rest_for_long,
                 scroll_from_nudge, stop_a_glide, set_slider_in_company, drag_beside_pinch, zoom_from_key]:
        play(Phone(browser, 390, 844, "history.scrollRestoration = 'manual'"))
