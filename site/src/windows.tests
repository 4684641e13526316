// Helpers for the page tests of the layout. A window is its width and its height.
import test_tabs { BoundingBox, BrowserTab, css }

const short_sides: List<Int> = [320, 375, 480, 680, 1024]
const long_sides: List<Int> = [480, 553, 640, 667, 700, 844, 1366]

pub const chase_windows: List<(Int, Int)> =
  short_sides.flat_map(short => long_sides.flat_map(long => [(short, long), (long, short)]))

pub const workshop_windows = [
  (320, 480), (375, 667), (390, 844), (680, 700), (768, 1024), (480, 320), (553, 375), (667, 375),
  (640, 480), (844, 320), (1366, 680),
]

pub fn is_in_window(box: BoundingBox, width: Int, height: Int) -> Bool {
  box.x >= 0.0
    and box.y >= 0.0
    and box.x + box.width <= F64(width)
    and box.y + box.height <= F64(height)
}

pub fn is_inside(inner: BoundingBox, outer: BoundingBox) -> Bool {
  inner.x >= outer.x
    and inner.y >= outer.y
    and inner.x + inner.width <= outer.x + outer.width
    and inner.y + inner.height <= outer.y + outer.height
}

pub fn scroll_to_foot_of(tab: BrowserTab, target: Str, height: Int) {
  lowest = tab.bounding_box(target)
  tab.scroll_by(css("body"), 0.0, (lowest.y + lowest.height).ceil() - F64(height))
}
