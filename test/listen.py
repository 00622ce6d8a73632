#!/usr/bin/env python3
"""Plays the built page in Chromium, in real time, and measures what reaches the loudspeakers."""
import functools, http.server, json, os, shutil, subprocess, sys, tempfile, threading, time

# This runs before the page, and copies whatever is sent to the loudspeakers into an analyser.
TAP = """
const connect = AudioNode.prototype.connect
AudioNode.prototype.connect = function (target, ...rest) {
  if (target instanceof AudioDestinationNode) {
    window.ear = new AnalyserNode(this.context, { fftSize: 32768, smoothingTimeConstant: 0 })
    connect.call(this, ear)
  }
  return connect.call(this, target, ...rest)
}
window.slide = (words, value) => {
  const { control } = [...document.querySelectorAll("label")].find(it => it.innerText.includes(words))
  control.value = value
  control.dispatchEvent(new Event("input", { bubbles: true }))
}
window.peak = () => {
  if (!window.ear) return 0
  const samples = new Float32Array(ear.fftSize)
  ear.getFloatTimeDomainData(samples)
  return Math.max(...samples.map(Math.abs))
}
window.shareAtMultiplesOf = pitch => {
  const decibels = new Float32Array(ear.frequencyBinCount)
  ear.getFloatFrequencyData(decibels)
  let near = 0, all = 0
  decibels.forEach((level, bin) => {
    const hertz = bin * ear.context.sampleRate / ear.fftSize, power = 10 ** (level / 10)
    all += power
    if (hertz > pitch / 2 && Math.abs(hertz - Math.round(hertz / pitch) * pitch) < 10) near += power
  })
  return near / all
}
"""


class Browser:
    """Just enough of the DevTools protocol, over a pipe."""

    def __init__(self, program, profile):
        command = 'exec "$@" 3<&0 4>&1 </dev/null >/dev/null 2>&1'
        flags = ["--headless", "--no-sandbox", "--remote-debugging-pipe", "--window-size=900,700"]
        self.process = subprocess.Popen(
            ["sh", "-c", command, "sh", program, f"--user-data-dir={profile}", *flags],
            stdin=subprocess.PIPE, stdout=subprocess.PIPE)
        self.count, self.session = 0, {}
        target = self.call("Target.createTarget", url="about:blank")
        self.session = self.call("Target.attachToTarget", flatten=True, **target)

    def call(self, method, **params):
        self.count += 1
        request = {"id": self.count, "method": method, "params": params, **self.session}
        self.process.stdin.write(json.dumps(request).encode() + b"\0")
        self.process.stdin.flush()
        while True:
            reply = json.loads(b"".join(iter(self.read_byte, b"\0")))
            if reply.get("id") == self.count:
                return reply["result"]

    def read_byte(self):
        return self.process.stdout.read(1) or sys.exit("Chromium has gone")

    def ask(self, expression):
        return self.call("Runtime.evaluate", expression=expression)["result"].get("value")

    def wait_until(self, expression, what):
        deadline = time.monotonic() + 45
        while not self.ask(expression):
            if time.monotonic() > deadline:
                sys.exit(f"FAILED: {what}")
            time.sleep(0.1)
        print(f"ok: {what}")

    def key(self, direction, letter):
        self.call("Input.dispatchKeyEvent", type=direction, key=letter, code=f"Key{letter.upper()}",
                  windowsVirtualKeyCode=ord(letter.upper()))


def listen(browser, address):
    browser.call("Page.enable")
    browser.call("Page.addScriptToEvaluateOnNewDocument", source=TAP)
    browser.call("Page.navigate", url=address)
    browser.wait_until("!!document.querySelector('.piano')", "the page loads")

    browser.key("keyDown", "h")
    browser.wait_until("peak() > 0.03", "the first key is heard")
    browser.wait_until("shareAtMultiplesOf(220) > 0.98 && shareAtMultiplesOf(440) < 0.9",
                       "A3 sounds at 220 Hz and its harmonics")
    browser.key("keyUp", "h")
    browser.wait_until("peak() < 1e-5", "it falls silent when the key comes up")

    browser.ask("slide('Volume', 100), slide('Echo', 100)")
    for letter in "asdfghjk":
        browser.key("keyDown", letter)
    browser.wait_until("0.1 < peak() && peak() < 1", "eight notes sound without clipping")
    browser.ask("slide('Volume', 0)")
    browser.wait_until("peak() < 1e-5", "the volume slider silences them")
    for letter in "asdfghjk":
        browser.key("keyUp", letter)

    browser.ask("slide('Volume', 70), slide('Echo', 0), slide('Ripples last', 400)")
    browser.key("keyDown", "h")
    browser.wait_until("peak() > 0.003", "a note sounds again")
    browser.wait_until("peak() < 0.001", "a held note dies with its arm's ripples")
    browser.ask("document.querySelectorAll('.cards li:not(.held) .face')[0].click()")
    time.sleep(1)
    if browser.ask("peak()") > 0.001:
        sys.exit("FAILED: flicking another arm was heard")
    browser.ask("document.querySelector('.cards .held .face').click()")
    browser.wait_until("peak() > 0.03", "flicking its own arm brings it back")


class QuietHandler(http.server.SimpleHTTPRequestHandler):
    def log_message(self, *_):
        pass


def main():
    program = os.environ.get("CHROME_PATH") or shutil.which("chromium")
    if not program:
        with open(os.environ["SKIP_FILE"], "w") as reason:
            return reason.write("This needs Chromium.")

    handler = functools.partial(QuietHandler, directory=os.environ["SITE"])
    server = http.server.ThreadingHTTPServer(("127.0.0.1", 0), handler)
    threading.Thread(target=server.serve_forever, daemon=True).start()
    with tempfile.TemporaryDirectory(ignore_cleanup_errors=True) as profile:
        browser = Browser(program, profile)
        try:
            listen(browser, f"http://127.0.0.1:{server.server_port}/")
        finally:
            browser.process.terminate()
            browser.process.wait()


if __name__ == "__main__":
    main()
