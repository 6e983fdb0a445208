import ./src/grid { ltrb }

const whole = ltrb(0, 0, 100, 100)
const cursor = ltrb(5, 5, 7, 15)
const editor: WindowId = 1
const cover: WindowId = 2

// Returns a screen that's up to date, with an opaque editor whose corner is beneath another window.
fn editor_and_cover(is_cover_opaque: Bool) -> Screen {
  var screen = Screen.new(whole)
  screen.open(editor, ltrb(10, 10, 60, 60), true)
  screen.open(cover, ltrb(40, 40, 90, 90), is_cover_opaque)
  _ = screen.take_frame()
  screen
}

// Takes a frame, and lists the layers that have something to paint. The desktop is 0.
fn Screen.painted(edit self) -> List<(WindowId, List<Rect>)> {
  frame = @take_frame()
  var layers: List<(WindowId, List<Rect>)> = [(0, frame.desktop)]
  for redraw in frame.windows { layers.push((redraw.id, redraw.rects)) }
  layers.filter(((_, rects)) => not rects.is_empty())
}

test "the first frame paints the whole screen, and the next paints nothing" {
  var screen = Screen.new(whole)
  screen.open(editor, ltrb(-10, -10, 200, 30), true)
  expect screen.painted() == [(0, [ltrb(0, 30, 100, 100)]), (editor, [ltrb(0, 0, 100, 30)])]
  expect screen.painted() == []
}

test "a blinking cursor repaints only the cursor" {
  var screen = editor_and_cover(each(true, false))
  screen.damage_window(editor, cursor)
  expect screen.painted() == [(editor, [ltrb(15, 15, 17, 25)])]
}

test "a change under an opaque window paints nothing" {
  var screen = editor_and_cover(true)
  screen.damage_window(editor, ltrb(30, 30, 50, 50))
  screen.damage_desktop(ltrb(20, 40, 80, 60))
  expect screen.painted() == []
}

test "a change beneath a translucent window redraws both" {
  var screen = editor_and_cover(false)
  screen.damage_window(editor, ltrb(20, 30, 40, 40))
  expect screen.painted() == [(editor, [ltrb(30, 40, 50, 50)]), (cover, [ltrb(40, 40, 50, 50)])]
}

test "a change in a translucent window redraws what's beneath it" {
  var screen = editor_and_cover(false)
  screen.damage_window(cover, ltrb(10, 0, 30, 10))
  expect screen.painted() == [
    (0, [ltrb(60, 40, 70, 50)]),
    (editor, [ltrb(50, 40, 60, 50)]),
    (cover, [ltrb(50, 40, 70, 50)]),
  ]
}

test "damage stays inside its window, however far it reaches" {
  var screen = editor_and_cover(true)
  screen.damage_window(cover, ltrb(i32.min_value(), i32.min_value(), i32.max_value(), 10))
  expect screen.painted() == [(cover, [ltrb(40, 40, 90, 50)])]
}

test "a bad call is refused, and paints nothing" {
  inside_out = each(ltrb(20, 0, 10, 10), ltrb(0, 20, 10, 10))
  var screen = editor_and_cover(true)
  expect Screen.new(inside_out) fails :inside_out_rect
  expect screen.open(3, inside_out, true) fails :inside_out_rect
  expect screen.open(editor, whole, true) fails :id_in_use
  expect screen.damage_window(3, cursor) fails :unknown_window
  expect screen.damage_window(editor, inside_out) fails :inside_out_rect
  expect screen.damage_desktop(inside_out) fails :inside_out_rect
  expect screen.painted() == []
}
