#!/usr/bin/env python3
"""Looks at the built site's real pixels, colors and animations."""
from chromium import run_checks

# Lists the scene's pixels that are outside the palette, or aren't the color of the ledge that's there.
WRONG_PIXELS = """async png => {
  const shot = await createImageBitmap(new Blob([Uint8Array.from(atob(png), c => c.charCodeAt(0))]));
  const pen = new OffscreenCanvas(shot.width, shot.height).getContext("2d");
  pen.drawImage(shot, 0, 0);
  const {data} = pen.getImageData(0, 0, shot.width, shot.height);
  const scene = document.querySelector(".stage > svg"), wrong = [];
  const hex = name => getComputedStyle(scene).getPropertyValue("--" + name);
  const check = (matrix, point, allowed) => {
    const {x, y} = point.matrixTransform(matrix), at = 4 * (Math.floor(y) * shot.width + Math.floor(x));
    const seen = "#" + [...data.slice(at, at + 3)].map(n => n.toString(16).padStart(2, "0")).join("");
    if (!allowed.includes(seen)) wrong.push([x, y, seen]);
  };
  const middles = (width, height) => Array.from({length: width * height},
    (_, i) => new DOMPoint(i % width + 0.5, Math.floor(i / width) + 0.5));

  const palette = "ink night slate mist cream gold ember teal".split(" ").map(hex);
  const {width, height} = scene.viewBox.baseVal, whole = scene.getScreenCTM();
  for (const point of middles(width, height)) check(whole, point, palette);
  for (const path of scene.querySelectorAll(":is(.ledges, .pale_ledge, .black_ledge, .board .watcher) path")) {
    const color = hex(path.classList[0].replace("fill-", ""));
    for (const point of middles(12, 12)) {
      if (path.isPointInFill(point)) check(path.getScreenCTM(), point, [color]);
    }
  }
  return wrong.slice(0, 5);
}"""


def wrong_pixels(tab):
    png = tab.call("Page.captureScreenshot")["data"]
    return tab.run(f"({WRONG_PIXELS})({png!r})")


def reduce_motion(tab):
    feature = {"name": "prefers-reduced-motion", "value": "reduce"}
    tab.call("Emulation.setEmulatedMedia", features=[feature])


def check_scene_pixels(tab):
    reduce_motion(tab)
    screen_count = int(tab.run("document.querySelector('h2 small').textContent").split("/")[1])
    for number in range(1, screen_count + 1):
        tab.choose_screen(number)
        for waits in range(4):  # That's enough for the light to change.
            wrong = wrong_pixels(tab)
            assert wrong == [], f"screen {number}, after {waits} waits: {wrong}"
            tab.play(".")


def check_workshop_pixels(tab):
    reduce_motion(tab)
    tab.choose_screen(12)
    tab.click("Screens")
    tab.click("Remix")
    for phase in "Full", "New moon":
        tab.click(phase)
        assert wrong_pixels(tab) == [], phase


def check_animation(tab):
    trembling = """[...document.querySelectorAll(".ledges")]
      .filter(ledges => ledges.getAnimations().length).map(ledges => ledges.classList.value)"""
    tab.choose_screen(3)
    assert tab.run(trembling) == []
    tab.play(".")
    assert tab.run(trembling) == ["ledges pale vanishing"]
    reduce_motion(tab)
    tab.play("r.")
    assert tab.run(trembling) == []


def check_notice_colors(tab):
    tab.run("""Storage.prototype.setItem = () => { throw new DOMException("", "QuotaExceededError") }""")
    tab.click("Mute")

    def colors(selector):
        return tab.run(f"""["color", "backgroundColor"]
          .map(name => getComputedStyle(document.querySelector({selector!r}))[name])""")

    assert colors("#notices") == colors("main"), "the notice has the game's colors"
    assert colors("#notices button") == colors("nav button")


run_checks(check_scene_pixels, check_workshop_pixels, check_animation, check_notice_colors)
