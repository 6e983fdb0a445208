// What merging costs on a 4K screen, in whichever order the changes are reported.

import ../repaint { Screen, default_max_rects }
import ../src/grid { ltrb }
import ../src/rect { Rect }

const width = 3840
const height = 2160
const whole = ltrb(0, 0, width, height)

fn rect_at(x: Int, y: Int, wide: Int, tall: Int) -> Rect {
  ltrb(i32(x), i32(y), i32(x + wide), i32(y + tall))
}

fn area(rects: [Rect]) -> Int {
  rects.sum(rect => Int(rect.right - rect.left) * (rect.bottom - rect.top))
}

fn percent_of_screen(percent: Int) -> Int { width * height * percent / 100 }

// How many of a rectangle's pixels are in `rects`, which don't overlap.
fn area_in(rect: Rect, rects: [Rect]) -> Int {
  rects.sum(other => if other.overlaps(rect) { area([other.intersection(rect)]) } else { 0 })
}

// Returns a screen that's up to date, with opaque windows whose ids count up from 1.
fn screen_with(windows: [Rect], max_rects: Int = default_max_rects) -> Screen {
  var screen = Screen.new(whole, max_rects)
  for at, rect in windows { screen.open(u64(1 + at), rect, true) }
  _ = screen.take_frame()
  screen
}

// Changes a bare desktop, and returns what it has to paint.
fn painted_on_desktop(changes: [Rect], max_rects: Int = default_max_rects) -> List<Rect> {
  var screen = screen_with([], max_rects)
  for rect in changes { screen.damage_desktop(rect) }
  painted = screen.take_frame().desktop
  expect painted.size <= max_rects and changes.all(rect => area_in(rect, painted) == area([rect]))
  painted
}

// The same, for a window that fills the screen.
fn painted_in_window(changes: [Rect], max_rects: Int = default_max_rects) -> List<Rect> {
  var screen = screen_with([whole], max_rects)
  for rect in changes { screen.damage_window(1, rect) }
  frame = screen.take_frame()
  painted = frame.windows[0].rects
  expect frame.desktop == []
  expect painted.size <= max_rects and changes.all(rect => area_in(rect, painted) == area([rect]))
  painted
}

const diagonal: List<Rect> = List.filled_by(height, i => rect_at(16 * i / 9, i, 2, 1))

test "a diagonal line that's reported row by row repaints at most 5%" {
  changes = if each(true, false) { diagonal } else { diagonal.reversed() }
  expect area(painted_on_desktop(changes)) <= percent_of_screen(5)
  expect area(painted_in_window(changes)) <= percent_of_screen(5)
}

test "200 specks that are reported row by row repaint at most 35%" {
  var specks = List.filled_by(200, i => rect_at(1237 * i % 3838, 54 * i / 5, 2, 2))
  if each(true, false) { specks.reverse() }
  expect area(painted_on_desktop(specks)) <= percent_of_screen(35)
}

test "an X that's reported row by row repaints at most 10%" {
  var changes = List<Rect>()
  for piece in diagonal {
    changes.extend([piece, rect_at(3838 - piece.left, piece.top, 2, 1)])
  }

  expect area(painted_on_desktop(changes)) <= percent_of_screen(10)
}

test "at a limit of 32, the diagonal line repaints at most 20%" {
  expect area(painted_on_desktop(diagonal, 32)) <= percent_of_screen(20)
}

test "the diagonal line costs no more for passing behind an idle window" {
  window = ltrb(1800, 1000, 2000, 1200)
  var screen = screen_with([window])
  for piece in diagonal { screen.damage_desktop(piece) }
  frame = screen.take_frame()
  expect frame.windows[0].rects == [] and area_in(window, frame.desktop) == 0
  expect diagonal.all(piece => area_in(piece, frame.desktop) + area_in(piece, [window]) == 2)
  expect area(frame.desktop) <= percent_of_screen(5)
}

test "the diagonal line is exact at a high limit, and merged as usual once that's lowered" {
  var screen = screen_with([], 4096)
  for piece in diagonal { screen.damage_desktop(piece) }
  expect screen.take_frame().desktop == diagonal
  screen.set_max_rects(128)
  for piece in diagonal { screen.damage_desktop(piece) }
  expect screen.take_frame().update == painted_on_desktop(diagonal)
}
