"""Touches the ends of the built page's arms, for the scripts that check what such a touch reaches."""
import sys

from .phone import Screen, expect
from .pitches import SETUP

WATCHERS = """
window.clicked = []
addEventListener("click", event => {
  const button = event.target.closest("button")
  if (button && event.isTrusted) clicked.push(button.ariaLabel)
}, { capture: true })
window.isRippling = () => [...document.querySelectorAll("polyline")]
  .some(line => [...line.points].some(point => point.y != 0))
window.knots = () => [...document.querySelectorAll(".clinging")].map(link => link.ariaLabel)

// The middle of each pixel that's firmly painted, in the 20 rows down to the arms' tips.
window.paintedEnds = () => {
  const canvas = document.querySelector("canvas"), box = canvas.getBoundingClientRect()
  const top = canvas.height - 111, { data } = canvas.getContext("2d").getImageData(0, top, canvas.width, 20)
  return [...Array(data.length / 4).keys()].filter(pixel => data[4 * pixel + 3] > 150)
    .map(pixel => [box.x + pixel % canvas.width + 0.5, box.y + top + Math.floor(pixel / canvas.width) + 0.5])
}

window.rest = async () => {
  for (let seconds = 0; seconds < 42; seconds += 3) {
    skipped += 3000
    await new Promise(requestAnimationFrame)
  }
}
"""


def let_rest(screen):
    screen.browser.call("Runtime.evaluate", expression="rest()", awaitPromise=True)
    screen.settle()


def open_still_page(browser, width, height, joined, pointer=Screen):
    screen = pointer(browser, width, height, SETUP + WATCHERS)
    browser.ask("slide('Ripples last', 400)")
    let_rest(screen)
    for arm in joined:
        browser.ask(f"press('Join arms {arm} and {arm + 1}')")
    let_rest(screen)
    return screen


def expect_to_reach_arm(screen, tool, x, y):
    """Taps a still arm, and leaves it still again."""
    screen.browser.ask(f"press('{tool}')")
    knots, painted = screen.ask("knots()"), screen.ask("paintedEnds().length")
    if screen.ask("isRippling()"):
        sys.exit("FAILED: the arms aren't still")
    screen.tap(x, y)
    is_reached = screen.ask(f"paintedEnds().length > {painted} + 10" if tool == "Stiffen" else "isRippling()")
    expect([is_reached, screen.ask("clicked.splice(0)"), screen.ask("knots()")], [True, [], knots],
           f"{tool} at ({x:.0f}, {y:.0f}) reaches the arm, and nothing else")
    let_rest(screen)


def tap_tails(browser, width, height, weights):
    screen = open_still_page(browser, width, height, joined=[4])
    for tool in ["Flick", "Stroke", "Stiffen"]:
        for weight in weights:
            # They cross at weight 36, half a gap from where each would hang.
            for arm, way in [(4, 1), (5, -1)]:
                expect_to_reach_arm(screen, tool, *screen.weight_at(arm, weight, way * (weight + 1) / 74))

    screen.tap(*screen.point_on("Tug apart arms 4 and 5"))
    expect(screen.ask("[knots(), clicked.splice(0)]"), [[], ["Tug apart arms 4 and 5"]], "their link parts them")
    let_rest(screen)
    expect_to_reach_arm(screen, "Stroke", *screen.weight_at(4, 47))
