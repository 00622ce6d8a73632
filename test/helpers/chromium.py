"""Opens the built page in Chromium, with page.js and sound.js running in it."""
import contextlib, functools, http.server, json, os, pathlib, shutil, subprocess, sys, tempfile, threading, time

IN_PAGE = ";".join(pathlib.Path(__file__).with_name(name).read_text() for name in ["page.js", "sound.js"])


class Browser:
    """Just enough of the DevTools protocol, over a pipe."""

    def __init__(self, program, profile, address):
        command = 'exec "$@" 3<&0 4>&1 </dev/null >/dev/null 2>&1'
        flags = ["--headless", "--no-sandbox", "--remote-debugging-pipe", "--window-size=900,700"]
        self.process = subprocess.Popen(
            ["sh", "-c", command, "sh", program, f"--user-data-dir={profile}", *flags],
            stdin=subprocess.PIPE, stdout=subprocess.PIPE)
        self.address, self.count, self.session = address, 0, {}
        target = self.call("Target.createTarget", url="about:blank")
        self.session = self.call("Target.attachToTarget", flatten=True, **target)

    def send(self, method, **params):
        self.count += 1
        request = {"id": self.count, "method": method, "params": params, **self.session}
        self.process.stdin.write(json.dumps(request).encode() + b"\0")
        self.process.stdin.flush()

    def call(self, method, **params):
        self.send(method, **params)
        while True:
            reply = json.loads(b"".join(iter(self.read_byte, b"\0")))
            if reply.get("id") == self.count:
                return reply["result"]

    def read_byte(self):
        return self.process.stdout.read(1) or sys.exit("Chromium has gone")

    def evaluate(self, expression):
        return self.call("Runtime.evaluate", expression=expression, awaitPromise=True, returnByValue=True)

    def ask(self, expression):
        """Runs some JavaScript in the page, waits for it if it's a promise, and returns its value."""
        reply = self.evaluate(expression)
        if "exceptionDetails" in reply:
            sys.exit(f"FAILED: {expression}: {reply['result'].get('description')}")
        return reply["result"].get("value")

    def settle(self):
        """Waits until the page has drawn whatever it was last sent."""
        self.ask("waitForFrames(3)")

    def wait_until(self, expression, what):
        """An exception counts as not yet, since the page may not have made what this asks about."""
        deadline = time.monotonic() + 45
        while not self.evaluate(expression)["result"].get("value"):
            if time.monotonic() > deadline:
                sys.exit(f"FAILED: {what}")
            time.sleep(0.1)
        print(f"ok: {what}")

    def key(self, direction, letter):
        self.call("Input.dispatchKeyEvent", type=direction, key=letter, code=f"Key{letter.upper()}",
                  windowsVirtualKeyCode=ord(letter.upper()))

    def expect_no_clipping(self):
        """Whatever a script does to the page, this has to hold."""
        if self.ask("window.highest > 1"):
            sys.exit(f"FAILED: a sample reached {self.ask('highest'):.3f}")

    def load(self, setup=""):
        """Loads the page afresh, and runs `setup` before it."""
        self.expect_no_clipping()
        self.call("Page.enable")
        script = self.call("Page.addScriptToEvaluateOnNewDocument", source=f"{IN_PAGE};{setup}")
        self.ask("window.isStale = true")
        self.call("Page.navigate", url=self.address)
        self.wait_until("!window.isStale && !!document.querySelector('.piano')", "the page loads")
        self.call("Page.removeScriptToEvaluateOnNewDocument", **script)


class QuietHandler(http.server.SimpleHTTPRequestHandler):
    def log_message(self, *_):
        pass


@contextlib.contextmanager
def open_browser():
    program = os.environ.get("CHROME_PATH") or shutil.which("chromium")
    if not program:
        with open(os.environ["SKIP_FILE"], "w") as reason:
            reason.write("This needs Chromium.")
        sys.exit(0)

    handler = functools.partial(QuietHandler, directory=os.environ["SITE"])
    server = http.server.ThreadingHTTPServer(("127.0.0.1", 0), handler)
    threading.Thread(target=server.serve_forever, daemon=True).start()
    with tempfile.TemporaryDirectory(ignore_cleanup_errors=True) as profile:
        browser = Browser(program, profile, f"http://127.0.0.1:{server.server_port}/")
        try:
            yield browser
            browser.expect_no_clipping()
        finally:
            browser.process.terminate()
            browser.process.wait()
