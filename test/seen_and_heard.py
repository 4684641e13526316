#!/usr/bin/env python3
"""Checks what a page test can't: the built site's pixels, notes, animations, keyboards, workers and storage."""
import base64, functools, http.server, json, os, shutil, signal, subprocess, tempfile, threading, time
import zlib

KEYS = {"L": "ArrowLeft", "R": "ArrowRight", "U": "ArrowUp", ".": " "}

# What the keys in these places of a US keyboard type in other alphabets. Q has no job.
PLACES = "wasdzyrhq"
ALPHABETS = {
    "Russian": "цфывянкрй",
    "Russian with Caps Lock": "ЦФЫВЯНКРЙ",
    "Greek": "ςασδζυρη;",
    "Arabic": "صشسيئغقاض",
    "Thai": "ไฟหกผ\u0e31พ\u0e49ๆ",  # Here and in Hindi, some letters join the one before.
    "Hindi": "\u0948\u094b\u0947\u094d\u0946ब\u0940प\u094c",
}
ALT, CTRL, SHIFT = 1, 2, 8

# It's caught in 6 moves, but a step left leads to over a million positions and no catch.
STONE_YARD = """
    .@............
    .#..........C.
    .#############
    ..............
    |..o..|...o..|
    |#####|######|
    |.....|......|
    |..o..|...o..|
    ##############
    ##############
"""

# Waits for some words, and gives how long that took, and the longest that the page was busy for.
AWAIT_WORDS = """async words => {
  const start = performance.now();
  let last = start, longest = 0;
  while (!document.body.innerText.includes(words)) {
    await new Promise(done => setTimeout(done, 10));
    longest = Math.max(longest, performance.now() - last);
    last = performance.now();
  }
  return [last - start, longest];
}"""

# Keeps the pitch of each note that's started on a path to the speakers.
LISTEN = """
window.notes = [];
const {connect} = AudioNode.prototype, {start} = OscillatorNode.prototype;
const isHeard = node => node instanceof AudioDestinationNode || node.next && isHeard(node.next);
AudioNode.prototype.connect = function (next) { this.next = next; return connect.call(this, next) };
OscillatorNode.prototype.start = function (time) {
  if (isHeard(this)) notes.push(this.frequency.value);
  start.call(this, time);
};
"""

# Lists the scene's pixels that are outside the palette, or aren't the color of the ledge that's there.
WRONG_PIXELS = """async png => {
  const shot = await createImageBitmap(new Blob([Uint8Array.from(atob(png), c => c.charCodeAt(0))]));
  const pen = new OffscreenCanvas(shot.width, shot.height).getContext("2d");
  pen.drawImage(shot, 0, 0);
  const {data} = pen.getImageData(0, 0, shot.width, shot.height);
  const scene = document.querySelector(".stage > svg"), wrong = [];
  const hex = name => getComputedStyle(scene).getPropertyValue("--" + name);
  const check = (matrix, point, allowed) => {
    const {x, y} = point.matrixTransform(matrix), at = 4 * (Math.floor(y) * shot.width + Math.floor(x));
    const seen = "#" + [...data.slice(at, at + 3)].map(n => n.toString(16).padStart(2, "0")).join("");
    if (!allowed.includes(seen)) wrong.push([x, y, seen]);
  };
  const middles = (width, height) => Array.from({length: width * height},
    (_, i) => new DOMPoint(i % width + 0.5, Math.floor(i / width) + 0.5));

  const palette = "ink night slate mist cream gold ember teal".split(" ").map(hex);
  const {width, height} = scene.viewBox.baseVal, whole = scene.getScreenCTM();
  for (const point of middles(width, height)) check(whole, point, palette);
  for (const path of scene.querySelectorAll(":is(.ledges, .pale_ledge, .black_ledge, .board .watcher) path")) {
    const color = hex(path.classList[0].replace("fill-", ""));
    for (const point of middles(12, 12)) {
      if (path.isPointInFill(point)) check(path.getScreenCTM(), point, [color]);
    }
  }
  return wrong.slice(0, 5);
}"""


class Tab:
    """One tab, driven over Chromium's debugging pipe."""

    unread = b""  # All the tabs share the pipe.

    def __init__(self, browser):
        self.browser, self.session = browser, {}
        target = self.call("Target.createTarget", url="about:blank")
        self.session = self.call("Target.attachToTarget", flatten=True, **target)

    def call(self, method, **params):
        request = {"id": 1, "method": method, "params": params, **self.session}
        self.browser.stdin.write(json.dumps(request).encode() + b"\0")
        self.browser.stdin.flush()
        while True:
            while b"\0" not in Tab.unread:
                more = self.browser.stdout.read1()
                assert more, "Chromium has gone"
                Tab.unread += more
            message, Tab.unread = Tab.unread.split(b"\0", 1)
            reply = json.loads(message)
            if "id" in reply:
                assert "error" not in reply and "exceptionDetails" not in reply["result"], reply
                return reply["result"]

    def run(self, script):
        reply = self.call("Runtime.evaluate", expression=script, returnByValue=True, awaitPromise=True)
        return reply["result"].get("value")

    def shows(self, selector):
        return self.run(f"document.querySelector({selector!r}) != null")

    def wait_for_drawing(self):
        self.run("new Promise(done => requestAnimationFrame(() => requestAnimationFrame(done)))")

    def wait_for(self, words):
        return self.run(f"({AWAIT_WORDS})({words!r})")

    def click(self, selector):
        self.run(f"document.querySelector({selector!r}).click()")
        self.wait_for_drawing()

    def choose_screen(self, number):
        self.click("nav button")
        self.click(f".cliff-map li:nth-child({number}) button")
        self.play("r")

    def play(self, letters):
        """Presses these keys, and returns the notes that they sounded."""
        for letter in letters:
            for kind in "keyDown", "keyUp":
                self.call("Input.dispatchKeyEvent", type=kind, key=KEYS.get(letter, letter))
        self.wait_for_drawing()
        return self.run("notes.splice(0)")

    def press(self, letter, place, modifiers=0):
        """Types a letter by the key where a US keyboard has `place`, and returns what the page says."""
        for kind in "keyDown", "keyUp":
            self.call("Input.dispatchKeyEvent", type=kind, key=letter, code="Key" + place.upper(),
                      modifiers=modifiers)
        self.wait_for_drawing()
        return self.run("""document.querySelector(".stage > svg").ariaLabel
          + document.querySelector(".play").innerText""")


def check_keyboards(tab):
    tab.choose_screen(1)
    assert "You are in column 6, row 4." in tab.press("в", "d")
    assert "You are in column 5, row 4." in tab.press("я", "z")
    tab.play("R")
    assert "You are in column 5, row 4." in tab.press("z", "w"), "a French Z undoes"

    def answer(letter, place, modifiers=0):
        tab.play("rRs.z")  # On the rope, with a move to redo, every key has its own answer.
        return tab.press(letter, place, modifiers)

    tab.choose_screen(4)
    usual = {place: answer(place, place) for place in PLACES}
    assert len(set(usual.values())) == len(PLACES)
    for name, letters in ALPHABETS.items():
        for letter, place in zip(letters, PLACES, strict=True):
            assert answer(letter, place) == usual[place], f"{name}, in {place}'s place"
    for letter, place in zip(PLACES, PLACES[1:] + PLACES[0]):
        assert answer(letter, place) == usual[letter], f"{letter} works wherever it is"
    for other in ["é", "ı", "ß", "ẓ", ",", "№", "Dead"]:
        assert answer(other, "r") == usual["q"], f"{other} isn't a letter of another alphabet"
    for held in ALT, CTRL, SHIFT:
        for letter, place in ("я", "z"), ("ц", "w"):
            assert answer(letter, place, held) == answer(place, place, held)


def check_sound(tab):
    tab.choose_screen(3)
    waning, waxing = tab.play("..."), tab.play("...")
    assert waning[0] > waning[1] > waning[2] < waxing[0] < waxing[1] < waxing[2]
    assert tab.play("Uzyr") == [], "only a move that's made has a note"
    fall = tab.play("L")
    assert len(fall) == 5 and fall == sorted(fall, reverse=True)
    tab.choose_screen(1)
    catch = tab.play("RRRRRR..")[7:]
    assert len(catch) == 5 and catch == sorted(catch)

    tab.click("nav button:last-child")
    assert tab.play("rRRRRRR..") == [] and tab.shows(".end-card"), "Mute silences a catch"
    tab.choose_screen(3)
    assert tab.play("L") == [] and tab.shows(".lost"), "Mute silences a fall"
    tab.click("nav button:last-child")
    assert tab.play("zL") == fall


def check_animation(tab):
    trembling = """[...document.querySelectorAll(".ledges")]
      .filter(ledges => ledges.getAnimations().length).map(ledges => ledges.classList.value)"""
    tab.choose_screen(3)
    assert tab.run(trembling) == []
    tab.play(".")
    assert tab.run(trembling) == ["ledges pale vanishing"]
    reduce_motion(tab)
    tab.play("r.")
    assert tab.run(trembling) == []


def reduce_motion(tab):
    feature = {"name": "prefers-reduced-motion", "value": "reduce"}
    tab.call("Emulation.setEmulatedMedia", features=[feature])


def check_pixels(tab):
    reduce_motion(tab)
    screen_count = int(tab.run("document.querySelector('h2 small').textContent").split("/")[1])
    for number in range(1, screen_count + 1):
        tab.choose_screen(number)
        for waits in range(4):  # That's enough for the light to change.
            png = tab.call("Page.captureScreenshot")["data"]
            wrong = tab.run(f"({WRONG_PIXELS})({png!r})")
            assert wrong == [], f"screen {number}, after {waits} waits: {wrong}"
            tab.play(".")


def check_nights(tab):
    """This screen's sixth night has the most positions of any, and its hints are found on the page."""
    tab.choose_screen(14)
    for win in ["LLLLLRRRRRRRUUUULLLLLLLL..LL", "...LLLRLLLRRRRRRRUUUULLLLLLLL.LLL", "LLLLLLL..LL"]:
        start = time.monotonic()
        tab.play("h")
        tab.wait_for(f"You can catch it in {len(win)} moves.")
        print(f"A hint for a night of par {len(win)} took {(time.monotonic() - start) * 1000:.0f} ms.")
        tab.play(win)
        tab.wait_for(f"{len(win)} moves. There's no shorter way.")
        tab.click(".ways-on button:last-child")
    tab.wait_for("The cheese will keep")


def check_workshop(tab):
    tab.choose_screen(12)
    tab.click("nav button")
    tab.click(".your-screens header button:last-child")
    for phase in "Full", "New moon":
        tab.click(f"[aria-label='{phase}']")
        png = tab.call("Page.captureScreenshot")["data"]
        assert tab.run(f"({WRONG_PIXELS})({png!r})") == [], phase

    undone = tab.run("""(async () => {
      const press = selector => { document.querySelector(selector).click(); return scheduler.yield() };
      for (let i = 0; i < 1100; i++) await press("[aria-label^=Heading][aria-pressed=false]");
      let count = 0;
      for (; !document.querySelector(".finishing button").disabled; count++) await press(".finishing button");
      return count;
    })()""")
    assert undone == 1102, "Undo goes back any distance"
    tab.wait_for("It can be caught in 29 moves.")

    tab.run("navigator.clipboard.writeText = () => Promise.reject(); document.execCommand = () => false")
    tab.click(".finishing button:last-of-type")
    tab.wait_for("Copying failed")


def check_long_searches(tab):
    sketch = {"title": "Yard", "phase": "full", "heading": "left", "squares": "".join(STONE_YARD.split())}
    written = json.dumps(sketch).encode()
    tab.run(f"location.hash = 'screen={base64.urlsafe_b64encode(written).decode()}.{zlib.crc32(written)}'")
    tab.wait_for("Par 6")

    def expect_no_freeze(words):
        taken, longest = tab.wait_for(words)
        print(f"{words} That took {taken:.0f} ms, and the page's longest pause was {longest:.0f} ms.")
        assert longest < taken / 2

    tab.play("Lh")
    expect_no_freeze("The rock is silent.")
    tab.click(".lesson button")
    tab.play("LLLLLUUUUU.")
    expect_no_freeze("Too tangled to check.")


def check_full_storage(tab):
    """The browser's own limit, with 300 screens, and room that a second tab makes by deleting."""
    def saved():
        return json.loads(tab.run("localStorage.screens"))

    def open_with(other):
        other.call("Page.navigate", url=address)
        while not other.shows(".stage > svg"):
            time.sleep(0.1)

    address = tab.run("location.href")
    sketch = {"title": "Old", "phase": "full", "heading": "left", "squares": "." * 112 + "@.C" + "." * 11 + "#" * 14}
    screens = json.dumps({f"old-{i:032}": {"revision": "r" * 36, "sketch": sketch} for i in range(300)},
                         separators=(",", ":"))
    tab.run(f"""localStorage.screens = {screens!r};
      for (let size = 1 << 22; size >= 1; size >>= 1) {{
        try {{ localStorage.filler = (localStorage.filler ?? "") + "x".repeat(size) }} catch {{}}
      }}""")
    open_with(tab)
    tab.click("nav button")
    tab.click(".your-screens header button")
    start = time.monotonic()
    tab.click("[aria-label='New moon']")
    print(f"An edit that couldn't be saved beside 300 screens took {(time.monotonic() - start) * 1000:.0f} ms.")
    assert tab.shows(".unsaved") and len(saved()) == 300

    other = Tab(tab.browser)
    open_with(other)
    other.click("nav button")
    for _ in range(2):
        other.click(".shelf article button:last-child")
        other.run("[...document.querySelectorAll('.confirm button')].find(b => b.innerText == 'Delete').click()")
        other.wait_for_drawing()
    while len(saved()) != 298:
        time.sleep(0.1)
    other.call("Page.close")
    tab.call("Page.bringToFront")

    tab.click("[aria-label='Heading right']")
    newest = list(saved().values())[-1]["sketch"]
    assert not tab.shows(".unsaved") and len(saved()) == 299
    assert (newest["phase"], newest["heading"]) == ("new_moon", "right")
    tab.run("localStorage.clear()")
    open_with(tab)


def check_notice(tab):
    tab.run("""Storage.prototype.setItem = () => { throw new DOMException("", "QuotaExceededError") }""")
    tab.click("nav button:last-child")

    def colors(selector):
        return tab.run(f"""["color", "backgroundColor"]
          .map(name => getComputedStyle(document.querySelector({selector!r}))[name])""")

    assert colors("#notices") == colors("main"), "the notice has the game's colors"
    assert colors("#notices button") == colors("nav button")


class QuietHandler(http.server.SimpleHTTPRequestHandler):
    def log_message(self, *_):
        pass


def main():
    signal.alarm(240)  # Chromium ends with this script, once its pipe closes.
    handler = functools.partial(QuietHandler, directory=os.environ["SITE"])
    server = http.server.ThreadingHTTPServer(("127.0.0.1", 0), handler)
    threading.Thread(target=server.serve_forever, daemon=True).start()
    chromium = os.environ.get("CHROME") or os.environ.get("CHROME_PATH") or shutil.which("chromium")
    assert chromium, "set CHROME_PATH"

    with tempfile.TemporaryDirectory(ignore_cleanup_errors=True) as profile:
        flags = ["--headless", "--mute-audio", "--remote-debugging-pipe", f"--user-data-dir={profile}"]
        if os.geteuid() == 0:
            flags.append("--no-sandbox")  # Chromium has no sandbox for root.
        command = ["sh", "-c", 'exec "$@" 3<&0 4>&1 >/dev/null 2>&1', "sh", chromium, *flags]
        with subprocess.Popen(command, stdin=subprocess.PIPE, stdout=subprocess.PIPE) as browser:
            tab = Tab(browser)
            size = {"width": 1000, "height": 600, "deviceScaleFactor": 1, "mobile": False}
            tab.call("Emulation.setDeviceMetricsOverride", **size)
            tab.call("Page.navigate", url=f"http://127.0.0.1:{server.server_port}/")
            while not tab.shows(".stage"):
                time.sleep(0.1)
            tab.run(LISTEN)
            check_sound(tab)
            check_keyboards(tab)
            check_animation(tab)
            check_pixels(tab)
            check_nights(tab)
            check_workshop(tab)
            check_long_searches(tab)
            check_full_storage(tab)
            check_notice(tab)


main()
