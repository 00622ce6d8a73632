"""Touches the ends of the arms, for the scripts that check what such a touch reaches."""
import sys

from .page import expect, let_arms_rest
from .pointers import Phone

WATCHERS = """
window.clicked = []
addEventListener("click", event => {
  const button = event.target.closest("button")
  if (button && event.isTrusted) clicked.push(button.ariaLabel)
}, { capture: true })

// The middle of each pixel that's firmly painted, in the 20 rows down to the arms' tips.
window.paintedEnds = () => {
  const canvas = document.querySelector("canvas"), box = canvas.getBoundingClientRect()
  const top = canvas.height - 111, { data } = canvas.getContext("2d").getImageData(0, top, canvas.width, 20)
  return [...Array(data.length / 4).keys()].filter(pixel => data[4 * pixel + 3] > 150)
    .map(pixel => [box.x + pixel % canvas.width + 0.5, box.y + top + Math.floor(pixel / canvas.width) + 0.5])
}
"""


def open_still_page(browser, width, height, joined, pointer=Phone):
    screen = pointer(browser, width, height, WATCHERS)
    let_arms_rest(browser)
    for arm in joined:
        browser.ask(f"press('Join arms {arm} and {arm + 1}')")
    let_arms_rest(browser)
    return screen


def expect_to_reach_arm(screen, tool, x, y):
    """Taps a still arm, and leaves it still again."""
    screen.ask(f"press('{tool}')")
    knots, painted = screen.ask("knots()"), screen.ask("paintedEnds().length")
    if screen.ask("isRippling()"):
        sys.exit("FAILED: the arms aren't still")
    screen.tap(x, y)
    is_reached = screen.ask(f"paintedEnds().length > {painted} + 10" if tool == "Stiffen" else "isRippling()")
    expect([is_reached, screen.ask("clicked.splice(0)"), screen.ask("knots()")], [True, [], knots],
           f"{tool} at ({x:.0f}, {y:.0f}) reaches the arm, and nothing else")
    let_arms_rest(screen.browser)


def tap_tails(browser, width, height, weights):
    screen = open_still_page(browser, width, height, joined=[4])
    for tool in ["Flick", "Stroke", "Stiffen"]:
        for weight in weights:
            # They cross at weight 36, half a gap from where each would hang.
            for arm, way in [(4, 1), (5, -1)]:
                expect_to_reach_arm(screen, tool, *screen.weight_at(arm, weight, way * (weight + 1) / 74))

    screen.tap(*screen.point_on("Tug apart arms 4 and 5"))
    expect(screen.ask("[knots(), clicked.splice(0)]"), [[], ["Tug apart arms 4 and 5"]], "their link parts them")
    let_arms_rest(browser)
    expect_to_reach_arm(screen, "Stroke", *screen.weight_at(4, 47))
