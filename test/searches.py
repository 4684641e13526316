#!/usr/bin/env python3
"""Times the built site's longest searches, on the page and in a worker."""
import base64, json, time, zlib
from chromium import run_checks

# It's caught in 6 moves, but a step left leads to over a million positions and no catch.
STONE_YARD = """
    .@............
    .#..........C.
    .#############
    ..............
    |..o..|...o..|
    |#####|######|
    |.....|......|
    |..o..|...o..|
    ##############
    ##############
"""


def check_night_hints(tab):
    """This screen's sixth night has the most positions of any, and its hints are found on the page."""
    tab.choose_screen(14)
    for win in ["LLLLLRRRRRRRUUUULLLLLLLL..LL", "...LLLRLLLRRRRRRRUUUULLLLLLLL.LLL", "LLLLLLL..LL"]:
        start = time.monotonic()
        tab.play("h")
        tab.wait_for(f"You can catch it in {len(win)} moves.")
        print(f"A hint for a night of par {len(win)} took {(time.monotonic() - start) * 1000:.0f} ms.")
        tab.play(win)
        tab.wait_for(f"{len(win)} moves. There's no shorter way.")
        tab.click("Another night")
    tab.wait_for("The cheese will keep")


def check_long_searches(tab):
    sketch = {"title": "Yard", "phase": "full", "heading": "left", "squares": "".join(STONE_YARD.split())}
    written = json.dumps(sketch).encode()
    tab.run(f"location.hash = 'screen={base64.urlsafe_b64encode(written).decode()}.{zlib.crc32(written)}'")
    tab.wait_for("Par 6")

    def expect_no_freeze(words):
        taken, longest = tab.wait_for(words)
        print(f"{words} That took {taken:.0f} ms, and the page's longest pause was {longest:.0f} ms.")
        assert longest < taken / 2

    tab.play("Lh")
    expect_no_freeze("The rock is silent.")
    tab.click("Edit")
    tab.play("LLLLLUUUUU.")
    expect_no_freeze("Too tangled to check.")


run_checks(check_night_hints, check_long_searches)
