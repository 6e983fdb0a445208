// Helpers for the tests that measure what a screen repaints.

import ../repaint { Screen, default_max_rects }
import ../src/grid { ltrb }
import ../src/rect { Rect }

pub const width_4k = 3840
pub const height_4k = 2160
pub const screen_4k = ltrb(0, 0, width_4k, height_4k)

pub fn rect_at(x: Int, y: Int, width: Int, height: Int) -> Rect {
  ltrb(i32(x), i32(y), i32(x + width), i32(y + height))
}

// The rectangles mustn't overlap.
pub fn area(rects: [Rect]) -> Int {
  rects.sum(rect => Int(rect.right - rect.left) * (rect.bottom - rect.top))
}

// Returns a screen that's up to date, since some frames have been taken. Each window is a place and
// whether it's opaque. They go from the bottom up, and their ids count up from 1.
pub fn screen_with(
  bounds: Rect,
  windows: [(Rect, Bool)],
  max_rects: Int = default_max_rects,
  frames: Int = 1,
) -> Screen {
  var screen = Screen.new(bounds, max_rects)
  for at, (rect, is_opaque) in windows { screen.open(u64(1 + at), rect, is_opaque) }
  for _ in 0..frames { _ = screen.take_frame() }
  screen
}
