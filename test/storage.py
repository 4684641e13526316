#!/usr/bin/env python3
"""Fills the browser's real storage under the built site."""
import json, time
from chromium import Tab, run_checks


def check_full_storage(tab):
    """The browser's own limit, with 300 screens, and room that a second tab makes by deleting."""
    def saved():
        return json.loads(tab.run("localStorage.screens"))

    def old_screen(number):
        squares = "." * 112 + "@.C" + "." * 11 + "#" * 14
        sketch = {"title": f"Old {number}", "phase": "full", "heading": "left", "squares": squares}
        return {"revision": "r" * 36, "sketch": sketch}

    screens = json.dumps({f"old-{i:032}": old_screen(i) for i in range(300)}, separators=(",", ":"))
    tab.run(f"""localStorage.screens = {screens!r};
      for (let size = 1 << 22; size >= 1; size >>= 1) {{
        try {{ localStorage.filler = (localStorage.filler ?? "") + "x".repeat(size) }} catch {{}}
      }}""")
    tab.load()
    tab.click("Screens")
    tab.click("New screen")
    start = time.monotonic()
    tab.click("New moon")
    print(f"An edit that couldn't be saved beside 300 screens took {(time.monotonic() - start) * 1000:.0f} ms.")
    assert tab.shows(".unsaved") and len(saved()) == 300

    other = Tab(tab.browser)
    other.click("Screens")
    for title in "Old 0", "Old 1":
        other.click(f"Delete {title}")
        other.click("Delete")
    while len(saved()) != 298:
        time.sleep(0.1)
    other.call("Page.close")
    tab.call("Page.bringToFront")

    tab.click("Heading right")
    newest = list(saved().values())[-1]["sketch"]
    assert not tab.shows(".unsaved") and len(saved()) == 299
    assert (newest["phase"], newest["heading"]) == ("new_moon", "right")


run_checks(check_full_storage)
