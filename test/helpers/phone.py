"""Imitates a phone's screen, and fingertips 24 pixels wide."""
import json, sys, time

# This works out where a weight hangs at rest, as stage.stet does. It may be between two weights.
FINDERS = """
window.control = name => [...document.querySelectorAll("button, input, label")]
  .find(it => (it.ariaLabel ?? it.labels?.[0]?.innerText ?? it.innerText).trim() == name
    && (it.localName != "label" || it.control.type != "range"))
window.pointOn = (name, across, down) => {
  const box = control(name).getBoundingClientRect()
  return [box.x + box.width * across, box.y + box.height * down]
}
window.weightAt = (arm, weight, gapsAside) => {
  const box = document.querySelector("canvas").getBoundingClientRect()
  const [width, height, outward] = [Math.round(box.width), Math.round(box.height), arm - 4.5]
  const gap = Math.min(width / 9.5, height / 6.5), elbow = height / 4 * (1.3 - 0.028 * outward ** 2)
  return [box.x + width / 2 + (outward + gapsAside) * gap,
          box.y + elbow + (weight + 1) * (height - 92 - elbow) / 48]
}
"""


def expect(found, wanted, what):
    if found != wanted:
        sys.exit(f"FAILED: {what}: found {found}, and not {wanted}")
    print(f"ok: {what}")


class Screen:
    def __init__(self, browser, width, height, setup="", is_phone=True):
        self.browser, self.fingers = browser, {}
        browser.call("Emulation.setDeviceMetricsOverride",
                     width=width, height=height, deviceScaleFactor=1, mobile=is_phone)
        browser.call("Emulation.setTouchEmulationEnabled", enabled=is_phone, maxTouchPoints=5)
        browser.load(FINDERS + setup)
        self.settle()

    def settle(self):
        """Waits until the page has drawn whatever it was last sent."""
        self.browser.call("Runtime.evaluate", awaitPromise=True, expression="""new Promise(done =>
            requestAnimationFrame(() => requestAnimationFrame(() => requestAnimationFrame(done))))""")

    def ask(self, expression):
        return json.loads(self.browser.ask(f"JSON.stringify({expression})"))

    def point_on(self, name, across=0.5, down=0.5):
        return self.ask(f"pointOn('{name}', {across}, {down})")

    def weight_at(self, arm, weight, gaps_aside=0):
        """Arms count from 1, as the cards count them, and weights from 0."""
        return self.ask(f"weightAt({arm}, {weight}, {gaps_aside})")

    def touch(self, event, fingers):
        self.browser.call("Input.dispatchTouchEvent", type=event, touchPoints=[
            {"id": finger, "x": x, "y": y, "radiusX": 12, "radiusY": 12}
            for finger, (x, y) in fingers.items()])

    def put(self, x, y, finger=1):
        """Puts a finger down, or moves it if it's down already."""
        event = "touchMove" if finger in self.fingers else "touchStart"
        self.fingers[finger] = (x, y)
        self.touch(event, self.fingers)

    def lift(self, finger=1):
        self.touch("touchEnd", {finger: self.fingers.pop(finger)})

    def tap(self, x, y, finger=1):
        self.put(x, y, finger)
        self.lift(finger)
        self.settle()

    def slide(self, across, down, finger=1, steps=8):
        x, y = self.fingers[finger]
        for step in range(1, steps + 1):
            self.put(x + across * step / steps, y + down * step / steps, finger)

    def stop(self):
        """Keeps the fingers still for long enough that lifting them doesn't fling the page."""
        time.sleep(0.3)


class Mouse(Screen):
    def __init__(self, browser, width, height, setup=""):
        super().__init__(browser, width, height, setup, is_phone=False)

    def touch(self, event, fingers):
        kinds = {"touchStart": "mousePressed", "touchMove": "mouseMoved", "touchEnd": "mouseReleased"}
        (x, y), = fingers.values()
        self.browser.call("Input.dispatchMouseEvent", type=kinds[event], x=x, y=y, button="left",
                          buttons=int(event != "touchEnd"), clickCount=1)
