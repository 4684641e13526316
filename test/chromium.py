"""Opens the built site in Chromium, for the scripts beside this, which check what a page test can't."""
import functools, http.server, json, os, shutil, signal, subprocess, tempfile, threading, time

KEYS = {"L": "ArrowLeft", "R": "ArrowRight", "U": "ArrowUp", ".": " "}

# Waits for some words, and gives how long that took, and the longest that the page was busy for.
AWAIT_WORDS = """async words => {
  const start = performance.now();
  let last = start, longest = 0;
  while (!document.body.innerText.includes(words)) {
    await new Promise(done => setTimeout(done, 10));
    longest = Math.max(longest, performance.now() - last);
    last = performance.now();
  }
  return [last - start, longest];
}"""

# Gives the one button whose label passes a test, in the topmost dialog if one is open.
FIND_BUTTON = """test => {
  const within = [...document.querySelectorAll("dialog[open]")].at(-1) ?? document;
  const found = [...within.querySelectorAll("button")].filter(it => test(it.ariaLabel ?? it.textContent));
  if (found.length != 1) throw new Error(`${found.length} buttons match ${test}`);
  return found[0];
}"""


class Browser:
    """A Chromium with nothing saved, driven over its debugging pipe."""

    def __init__(self, process, address):
        self.process, self.address, self.unread = process, address, b""

    def call(self, method, params, session):
        request = {"id": 1, "method": method, "params": params, **session}
        self.process.stdin.write(json.dumps(request).encode() + b"\0")
        self.process.stdin.flush()
        while True:
            while b"\0" not in self.unread:
                more = self.process.stdout.read1()
                assert more, "Chromium has gone"
                self.unread += more
            message, self.unread = self.unread.split(b"\0", 1)
            reply = json.loads(message)
            if "id" in reply:
                assert "error" not in reply and "exceptionDetails" not in reply["result"], reply
                return reply["result"]


class Tab:
    """A new tab, with the game open in it."""

    def __init__(self, browser):
        self.browser, self.session = browser, {}
        target = self.call("Target.createTarget", url="about:blank")
        self.session = self.call("Target.attachToTarget", flatten=True, **target)
        self.call("Emulation.setDeviceMetricsOverride", width=1000, height=600, deviceScaleFactor=1, mobile=False)
        self.load()

    def call(self, method, **params):
        return self.browser.call(method, params, self.session)

    def load(self):
        self.call("Page.navigate", url=self.browser.address)
        while not self.shows(".stage > svg"):
            time.sleep(0.1)

    def run(self, script):
        reply = self.call("Runtime.evaluate", expression=script, returnByValue=True, awaitPromise=True)
        return reply["result"].get("value")

    def shows(self, selector):
        return self.run(f"document.querySelector({selector!r}) != null")

    def wait_for_drawing(self):
        self.run("new Promise(done => requestAnimationFrame(() => requestAnimationFrame(done)))")

    def wait_for(self, words):
        return self.run(f"({AWAIT_WORDS})({words!r})")

    def click(self, label):
        self.click_where(f"label => label == {label!r}")

    def click_where(self, test):
        self.run(f"({FIND_BUTTON})({test}).click()")
        self.wait_for_drawing()

    def choose_screen(self, number):
        """Goes to this screen's start."""
        self.click("Screens")
        self.click_where(f"label => label.startsWith('{number}. ')")
        self.play("r")

    def play(self, letters):
        """Presses a key for each letter. Those that aren't in KEYS stand for themselves."""
        for letter in letters:
            for kind in "keyDown", "keyUp":
                self.call("Input.dispatchKeyEvent", type=kind, key=KEYS.get(letter, letter))
        self.wait_for_drawing()


class QuietHandler(http.server.SimpleHTTPRequestHandler):
    def log_message(self, *_):
        pass


def run_checks(*checks):
    """Calls each with a tab in a browser of its own, so that none can depend on another."""
    signal.alarm(240)  # Chromium ends with this script, once its pipe closes.
    handler = functools.partial(QuietHandler, directory=os.environ["SITE"])
    server = http.server.ThreadingHTTPServer(("127.0.0.1", 0), handler)
    threading.Thread(target=server.serve_forever, daemon=True).start()
    chromium = os.environ.get("CHROME") or os.environ.get("CHROME_PATH") or shutil.which("chromium")
    assert chromium, "set CHROME_PATH"

    for check in checks:
        with tempfile.TemporaryDirectory(ignore_cleanup_errors=True) as profile:
            flags = ["--headless", "--mute-audio", "--remote-debugging-pipe", f"--user-data-dir={profile}"]
            if os.geteuid() == 0:
                flags.append("--no-sandbox")  # Chromium has no sandbox for root.
            command = ["sh", "-c", 'exec "$@" 3<&0 4>&1 >/dev/null 2>&1', "sh", chromium, *flags]
            with subprocess.Popen(command, stdin=subprocess.PIPE, stdout=subprocess.PIPE) as process:
                check(Tab(Browser(process, f"http://127.0.0.1:{server.server_port}/")))
