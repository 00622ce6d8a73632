"""Imitates a phone's fingertips, which are 24 pixels wide, or a mouse."""
import time


class Phone:
    """Loads the page afresh on a screen of this size, and runs `setup` before it."""
    has_touch = True

    def __init__(self, browser, width, height, setup=""):
        self.browser, self.fingers = browser, {}
        self.ask, self.settle = browser.ask, browser.settle
        browser.call("Emulation.setDeviceMetricsOverride",
                     width=width, height=height, deviceScaleFactor=1, mobile=self.has_touch)
        browser.call("Emulation.setTouchEmulationEnabled", enabled=self.has_touch, maxTouchPoints=5)
        browser.load(setup)
        browser.settle()

    def point_on(self, name, across=0.5, down=0.5):
        return self.ask(f"pointOn('{name}', {across}, {down})")

    def weight_at(self, arm, weight, gaps_aside=0):
        """Arms count from 1, as the cards count them, and weights from 0."""
        return self.ask(f"weightAt({arm}, {weight}, {gaps_aside})")

    def touch(self, event, fingers):
        self.browser.call("Input.dispatchTouchEvent", type=event, touchPoints=[
            {"id": finger, "x": x, "y": y, "radiusX": 12, "radiusY": 12}
            for finger, (x, y) in fingers.items()])

    def put(self, x, y, finger=1):
        """Puts a finger down, or moves it if it's down already."""
        event = "touchMove" if finger in self.fingers else "touchStart"
        self.fingers[finger] = (x, y)
        self.touch(event, self.fingers)

    def lift(self, finger=1):
        self.touch("touchEnd", {finger: self.fingers.pop(finger)})

    def tap(self, x, y, finger=1):
        self.put(x, y, finger)
        self.lift(finger)
        self.settle()

    def slide(self, across, down, finger=1, steps=8):
        x, y = self.fingers[finger]
        for step in range(1, steps + 1):
            self.put(x + across * step / steps, y + down * step / steps, finger)

    def stop(self):
        """Keeps the fingers still for long enough that lifting them doesn't fling the page."""
        time.sleep(0.3)


class Mouse(Phone):
    """Takes the same steps as one finger, in a desktop's window."""
    has_touch = False

    def touch(self, event, fingers):
        kinds = {"touchStart": "mousePressed", "touchMove": "mouseMoved", "touchEnd": "mouseReleased"}
        (x, y), = fingers.values()
        self.browser.call("Input.dispatchMouseEvent", type=kinds[event], x=x, y=y, button="left",
                          buttons=int(event != "touchEnd"), clickCount=1)
