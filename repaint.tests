import ./src/grid { ltrb }
import ./tests/screens { area, rect_at, screen_4k, screen_with, width_4k }

const whole = ltrb(0, 0, 100, 100)
const cursor = ltrb(5, 5, 7, 15)
const editor: WindowId = 1
const cover: WindowId = 2

// Returns a screen that's up to date, with an opaque editor whose corner is beneath another window.
fn editor_and_cover(is_cover_opaque: Bool) -> Screen {
  screen_with(whole, [(ltrb(10, 10, 60, 60), true), (ltrb(40, 40, 90, 90), is_cover_opaque)])
}

// Takes a frame, and lists the layers that have something to paint. The desktop is 0.
fn Screen.painted(edit self) -> List<(WindowId, List<Rect>)> { layers_of(@take_frame()) }

fn Screen.painted_at(edit self, age: Int) -> List<(WindowId, List<Rect>)> {
  layers_of(@take_frame_at_age(age))
}

fn Screen.expect_frame(edit self, age: Int, layers: [(WindowId, List<Rect>)], update: [Rect]) {
  frame = @take_frame_at_age(age)
  expect layers_of(frame) == layers and frame.update == update
}

fn layers_of(frame: Frame) -> List<(WindowId, List<Rect>)> {
  var layers: List<(WindowId, List<Rect>)> = [(0, frame.desktop)]
  for redraw in frame.windows { layers.push((redraw.id, redraw.rects)) }
  layers.filter(((_, rects)) => not rects.is_empty())
}

test "the first frame paints the whole screen, and the next paints nothing" {
  var screen = Screen.new(whole, default_max_rects)
  screen.open(editor, ltrb(-10, -10, 200, 30), true)
  expect screen.painted() == [(0, [ltrb(0, 30, 100, 100)]), (editor, [ltrb(0, 0, 100, 30)])]
  expect screen.painted() == []
}

test "a blinking cursor repaints only the cursor" {
  var screen = editor_and_cover(each(true, false))
  screen.damage_window(editor, cursor)
  expect screen.painted() == [(editor, [ltrb(15, 15, 17, 25)])]
}

test "a change under an opaque window paints nothing" {
  var screen = editor_and_cover(true)
  screen.damage_window(editor, ltrb(30, 30, 50, 50))
  screen.damage_desktop(ltrb(20, 40, 80, 60))
  expect screen.painted() == []
}

test "a change beneath a translucent window redraws both" {
  var screen = editor_and_cover(false)
  screen.damage_window(editor, ltrb(20, 30, 40, 40))
  expect screen.painted() == [(editor, [ltrb(30, 40, 50, 50)]), (cover, [ltrb(40, 40, 50, 50)])]
}

test "a change in a translucent window redraws what's beneath it" {
  var screen = editor_and_cover(false)
  screen.damage_window(cover, ltrb(10, 0, 30, 10))
  expect screen.painted() == [
    (0, [ltrb(60, 40, 70, 50)]),
    (editor, [ltrb(50, 40, 60, 50)]),
    (cover, [ltrb(50, 40, 70, 50)]),
  ]
}

test "damage stays inside its window, however far it reaches" {
  var screen = editor_and_cover(true)
  screen.damage_window(cover, ltrb(i32.min_value(), i32.min_value(), i32.max_value(), 10))
  expect screen.painted() == [(cover, [ltrb(40, 40, 90, 50)])]
}

test "a screen can have negative coordinates, and a window the id 0" {
  var screen = Screen.new(ltrb(-100, -50, 100, 50), default_max_rects)
  screen.open(0, ltrb(-120, -60, -60, 0), true)
  _ = screen.take_frame()
  screen.damage_window(0, ltrb(10, 0, 30, 20))
  frame = screen.take_frame()
  expect frame.desktop == []
  expect frame.windows == [stack.Redraw { id: 0, rects: [ltrb(-100, -50, -90, -40)] }]
}

test "a move repaints the window and what it uncovers" {
  var screen = editor_and_cover(true)
  screen.place(cover, ltrb(50, 40, 100, 90))
  expect screen.painted() == [
    (0, [ltrb(40, 60, 50, 90)]),
    (editor, [ltrb(40, 40, 50, 60)]),
    (cover, [ltrb(50, 40, 100, 90)]),
  ]
}

test "a move there and back repaints both places" {
  var screen = editor_and_cover(true)
  screen.place(cover, ltrb(50, 40, 100, 90))
  screen.place(cover, ltrb(40, 40, 90, 90))
  expect screen.needs_frame()
  screen.expect_frame(
    1,
    [(0, [ltrb(90, 40, 100, 90)]), (cover, [ltrb(40, 40, 90, 90)])],
    [ltrb(40, 40, 100, 90)],
  )
}

test "moving only a hidden edge repaints all that shows of the window" {
  var screen = screen_with(whole, [(ltrb(0, 0, 60, 100), true), (ltrb(50, 0, 100, 100), true)])
  screen.place(editor, ltrb(0, 0, 61, 100))
  expect screen.painted() == [(editor, [ltrb(0, 0, 50, 100)])]
}

test "changing whether a window is opaque repaints it, and whatever then shows through it" {
  place = ltrb(40, 40, 90, 90)
  var screen = editor_and_cover(true)
  screen.set_opaque(cover, false)
  layers: List<(WindowId, List<Rect>)> = [
    (0, [ltrb(60, 40, 90, 60), ltrb(40, 60, 90, 90)]),
    (editor, [ltrb(40, 40, 60, 60)]),
    (cover, [place]),
  ]

  screen.expect_frame(1, layers, [place])
  screen.set_opaque(cover, true)
  screen.expect_frame(1, [(cover, [place])], [place])
}

test "a second move in one frame repaints what was uncovered since the first" {
  var screen = editor_and_cover(true)
  screen.place(editor, ltrb(30, 40, 60, 60))
  screen.place(cover, ltrb(0, 0, 0, 0))
  screen.place(editor, ltrb(0, 0, 0, 0))
  expect screen.painted()
    == [(0, [ltrb(10, 10, 60, 40), ltrb(10, 40, 90, 60), ltrb(40, 60, 90, 90)])]
}

test "closing a window shows a change that it was hiding" {
  var screen = editor_and_cover(true)
  screen.damage_window(editor, ltrb(30, 30, 50, 50))
  expect screen.painted() == []
  screen.close(cover)
  expect screen.painted()
    == [(0, [ltrb(60, 40, 90, 60), ltrb(40, 60, 90, 90)]), (editor, [ltrb(40, 40, 60, 60)])]
}

test "a window that's opened again with the same id is on top, and is found there" {
  var screen = editor_and_cover(true)
  screen.close(editor)
  screen.open(editor, ltrb(10, 10, 60, 60), true)
  frame = screen.take_frame()
  expect frame.windows.map(redraw => redraw.id) == [cover, editor]
  expect layers_of(frame) == [(editor, [ltrb(10, 10, 60, 60)])]
  screen.damage_window(editor, ltrb(40, 40, 42, 42))
  expect screen.painted() == [(editor, [ltrb(50, 50, 52, 52)])]
}

test "a window that's opened and then lowered repaints what now covers it" {
  var screen = editor_and_cover(true)
  screen.open(3, ltrb(45, 45, 55, 55), true)
  screen.lower(3)
  frame = screen.take_frame()
  expect frame.windows.map(redraw => redraw.id) == [3, editor, cover]
  expect layers_of(frame) == [(cover, [ltrb(45, 45, 55, 55)])]
}

test "restacking repaints only where the windows overlap" {
  var screen = editor_and_cover(true)
  match each(0..3) {
    0 => screen.raise(editor)
    1 => screen.lower(cover)
    else => screen.put_below(cover, editor)
  }

  expect screen.painted() == [(editor, [ltrb(40, 40, 60, 60)])]
}

test "a call that leaves things as they were paints nothing" {
  var screen = editor_and_cover(false)
  screen.raise(cover)
  screen.lower(editor)
  screen.put_below(editor, cover)
  screen.put_below(cover, cover)
  screen.set_opaque(cover, false)
  screen.place(editor, ltrb(10, 10, 60, 60))
  expect screen.painted() == []
}

test "a window can come, move and go unseen beneath an opaque one" {
  var screen = editor_and_cover(true)
  screen.open(3, ltrb(0, 0, 0, 0), false)
  screen.put_below(3, cover)
  screen.place(3, ltrb(40, 40, 50, 50))
  screen.place(3, ltrb(55, 55, 90, 90))
  screen.lower(3)
  screen.close(3)
  expect screen.painted() == []
}

test "an opaque window with an empty rectangle neither hides a change nor cuts it up" {
  var screen = Screen.new(whole, default_max_rects)
  screen.open(editor, ltrb(0, 0, 10, 10), true)
  empty = each(ltrb(50, 20, 50, 80), ltrb(20, 50, 80, 50), ltrb(50, 50, 50, 50))
  screen.open(cover, each(empty, whole), true)
  screen.place(cover, empty)

  // With enough other windows over it, a change is cut up in another way.
  for id in 0..each(0, 20) {
    screen.open(u64(10 + id), ltrb(i32(10 + id), 0, i32(11 + id), 10), true)
  }

  _ = screen.take_frame()
  screen.damage_desktop(whole)
  desktop = screen.take_frame().desktop
  expect desktop.last() == ltrb(0, 10, 100, 100) and desktop.size == 2
}

test "a smaller screen drops the damage that's now outside it" {
  var screen = editor_and_cover(true)
  screen.damage_window(cover, cursor)
  screen.reset(ltrb(10, 10, 30, 30))
  expect screen.painted() == [(editor, [ltrb(10, 10, 30, 30)])]
}

test "hidden changes don't make the visible ones any coarser" {
  var screen = editor_and_cover(true)
  screen.damage_window(editor, cursor)
  for y in 40..90 by 2 {
    for x in 40..90 by 2 {
      screen.damage_desktop(ltrb(i32(x), i32(y), i32(x + 1), i32(y + 1)))
    }
  }

  expect screen.painted() == [(editor, [ltrb(15, 15, 17, 25)])]
}

test "a bad call is refused, and paints nothing" {
  inside_out = each(ltrb(20, 0, 10, 10), ltrb(0, 20, 10, 10))
  var screen = editor_and_cover(true)
  expect Screen.new(inside_out, 1) fails :inside_out_rect
  expect Screen.new(whole, each(0, -1)) fails :bad_max_rects
  expect screen.open(3, inside_out, true) fails :inside_out_rect
  expect screen.open(editor, whole, true) fails :id_in_use
  expect screen.reset(inside_out) fails :inside_out_rect
  expect screen.close(3) fails :unknown_window
  expect screen.place(3, whole) fails :unknown_window
  expect screen.place(editor, inside_out) fails :inside_out_rect
  expect screen.set_opaque(3, true) fails :unknown_window
  expect screen.raise(3) fails :unknown_window
  expect screen.lower(3) fails :unknown_window
  expect screen.put_below(3, editor) fails :unknown_window
  expect screen.put_below(cover, 3) fails :unknown_window
  expect screen.damage_window(3, cursor) fails :unknown_window
  expect screen.damage_window(editor, inside_out) fails :inside_out_rect
  expect screen.damage_desktop(inside_out) fails :inside_out_rect
  expect screen.take_frame_at_age(each(-1, Int.min_value())) fails :negative_age
  expect screen.painted() == []
}

test "a call with a bad id and an inside-out rectangle is refused for its rectangle" {
  inside_out = ltrb(20, 0, 10, 10)
  var screen = editor_and_cover(true)
  expect screen.place(3, inside_out) fails :inside_out_rect
  expect screen.damage_window(3, inside_out) fails :inside_out_rect
  expect screen.open(editor, inside_out, true) fails :inside_out_rect
  expect not screen.needs_frame()
}

// ---- Idle windows ----

const window_a: WindowId = 1
const window_b: WindowId = 2
const narrow = ltrb(0, 0, 30, 10)
const middle = ltrb(10, 0, 20, 10)
const sides: List<Rect> = [ltrb(0, 0, 10, 10), ltrb(20, 0, 30, 10)]
const inset = ltrb(12, 2, 16, 6)

// Window A is opaque, and is the lowest.
const a = (middle, true)

test "a new wallpaper leaves 30 idle windows alone" {
  windows = List.filled_by(30, at => {
    (column, row) = (at / 5, at % 5)
    (rect_at(40 + 620 * column, 40 + 400 * row + 13 * column, 400, 300), true)
  })

  var screen = screen_with(screen_4k, windows)
  screen.damage_desktop(screen_4k)
  expect screen.painted().map(((id, rects)) => (id, area(rects))) == [(0, 4_694_400)]
}

test "merged damage leaves an idle window alone" {
  var screen = screen_with(narrow, [a], max_rects: 1)
  screen.damage_desktop(narrow)
  expect screen.painted() == [(0, sides)]
}

test "a translucent window isn't painted where an idle one shows through it" {
  var screen = screen_with(narrow, [a, (ltrb(5, 0, 25, 10), false)], max_rects: 1)
  screen.damage_desktop(narrow)
  expect screen.painted() == [(0, sides), (window_b, [ltrb(5, 0, 10, 10), ltrb(20, 0, 25, 10)])]
}

test "an idle window is left alone between two that change" {
  var screen = screen_with(narrow, [a, (sides[0], true), (sides[1], true)], max_rects: 1)
  for id in [2, 3] { screen.damage_window(u64(id), ltrb(0, 0, 2, 2)) }
  expect screen.painted() == [(2, [ltrb(0, 0, 10, 2)]), (3, [ltrb(20, 0, 22, 2)])]
}

test "a window that changed is repainted, and is idle again in the next frame" {
  var screen = screen_with(narrow, [a], max_rects: 1)
  screen.damage_desktop(narrow)
  screen.damage_window(window_a, ltrb(0, 0, 2, 2))
  expect screen.painted() == [(0, sides), (window_a, [middle])]
  screen.damage_desktop(narrow)
  expect screen.painted() == [(0, sides)]
}

test "closing a window reaches the one that it uncovers" {
  var screen = screen_with(narrow, [a, (inset, true)], max_rects: 1)
  is_closed_first = each(true, false)
  if is_closed_first { screen.close(window_b) }
  screen.damage_desktop(narrow)
  if not is_closed_first { screen.close(window_b) }
  expect screen.painted() == [(0, sides), (window_a, [middle])]
}

test "a hidden change reaches no window" {
  var screen = screen_with(narrow, [a, (inset, true)], max_rects: 1)
  screen.damage_desktop(narrow)
  screen.damage_window(window_a, ltrb(3, 3, 5, 5))
  expect screen.painted() == [(0, sides)]
}

test "a reset reaches every window that shows" {
  var screen = screen_with(narrow, [a], max_rects: 1)
  screen.reset(narrow)
  expect screen.painted() == [(0, sides), (window_a, [middle])]
}

// ---- Updates ----

test "the update is one list in bands, whichever layers are painted" {
  var screen = editor_and_cover(each(true, false))
  screen.place(cover, ltrb(50, 50, 100, 100))
  expect screen.take_frame().update
    == [ltrb(40, 40, 90, 50), ltrb(40, 50, 100, 90), ltrb(50, 90, 100, 100)]
  expect screen.take_frame().update == []
}

test "the update has what merging adds, except where an idle window shows" {
  var screen = screen_with(narrow, [a], max_rects: 1)
  screen.damage_desktop(ltrb(0, 0, 1, 1))
  screen.damage_desktop(ltrb(29, 9, 30, 10))
  expect screen.take_frame().update == sides
}

// ---- Ages ----

const corner = ltrb(0, 0, 2, 2)
const corner_of_a = ltrb(10, 0, 12, 2)
const far_corner = ltrb(28, 8, 30, 10)

// After this many frames, no buffer of age 1 to 4 has missed the first, which paints everything.
const settled = 5

test "with two buffers, a change is painted twice and is in one update" {
  var screen = screen_with(narrow, [a], frames: settled)
  screen.damage_desktop(corner)
  screen.expect_frame(2, [(0, [corner])], [corner])
  screen.damage_window(window_a, corner)
  screen.expect_frame(2, [(0, [corner]), (window_a, [corner_of_a])], [corner_of_a])
  screen.expect_frame(2, [(window_a, [corner_of_a])], [])
  screen.expect_frame(2, [], [])
}

test "an old buffer is repainted in each place that a window has been" {
  (first, second, third) = (ltrb(0, 0, 4, 4), ltrb(22, 0, 26, 4), ltrb(26, 6, 30, 10))
  var screen = screen_with(narrow, [a, (first, true)], frames: settled)
  screen.place(window_b, second)
  _ = screen.take_frame()
  screen.place(window_b, third)
  screen.expect_frame(2, [(0, [first, second]), (window_b, [third])], [second, third])
}

test "an update from three frames ago is painted in every layer at age 4, and not at age 3" {
  var screen = screen_with(narrow, [a, (ltrb(5, 0, 25, 10), false)], frames: settled)
  screen.damage_window(window_a, corner)
  for _ in 0..3 { _ = screen.take_frame() }
  var other = copy screen
  expect screen.painted_at(4) == [(window_a, [corner_of_a]), (window_b, [corner_of_a])]
  expect other.painted_at(3) == []
}

test "an old update is painted in the layers that show there now" {
  place = ltrb(0, 0, 4, 4)
  var screen = screen_with(narrow, [a], frames: settled)
  screen.damage_desktop(corner)
  _ = screen.take_frame()
  screen.open(window_b, place, true)
  expect screen.painted_at(2) == [(window_b, [place])]
  screen.close(window_b)
  _ = screen.take_frame()
  frame = screen.take_frame_at_age(2)
  expect frame.desktop == [place] and frame.windows == [stack.Redraw { id: window_a, rects: [] }]
}

test "an unknown or very old buffer is painted in full, and that's no change" {
  var screen = screen_with(narrow, [a], frames: settled)
  screen.expect_frame(each(0, 5, Int.max_value()), [(0, sides), (window_a, [middle])], [])
  screen.expect_frame(2, [], [])
}

test "old updates spare idle windows, and aren't merged with each other" {
  var screen = screen_with(narrow, [a], max_rects: 1, frames: settled)
  screen.damage_desktop(narrow)
  expect screen.take_frame().update == sides
  expect screen.painted_at(2) == [(0, sides)]
  screen.damage_desktop(corner)
  _ = screen.take_frame()
  screen.damage_desktop(far_corner)
  expect screen.painted_at(2) == [(0, [corner, far_corner])]
}

test "a buffer from before a reset is painted in full, and only on the new screen" {
  half = ltrb(0, 0, 15, 10)
  all: List<(WindowId, List<Rect>)> = [(0, [sides[0]]), (window_a, [ltrb(10, 0, 15, 10)])]
  var screen = screen_with(narrow, [a], frames: settled)
  screen.damage_desktop(far_corner)
  _ = screen.take_frame()
  screen.reset(half)
  screen.expect_frame(2, all, [half])
  screen.expect_frame(2, all, [])
  screen.expect_frame(2, [], [])
}

test "a buffer from before the first frame is painted in full" {
  age = each(1..=4)
  var screen = Screen.new(narrow, default_max_rects)
  for _ in 0..age { expect screen.painted_at(age) == [(0, [narrow])] }
  expect screen.painted_at(age) == []
}

test "painting an old buffer doesn't reach a window" {
  var screen = screen_with(narrow, [a], max_rects: 1, frames: settled)
  screen.damage_window(window_a, corner)
  _ = screen.take_frame()
  screen.damage_desktop(narrow)
  screen.expect_frame(2, [(0, sides), (window_a, [corner_of_a])], sides)
  screen.damage_desktop(narrow)
  screen.expect_frame(2, [(0, sides)], sides)
}

test "a screen with no pixels needs no frame, and paints nothing at any age" {
  var screen = screen_with(narrow, [a], frames: settled)
  screen.reset(ltrb(12, 0, 12, 10))
  expect not screen.needs_frame()
  screen.expect_frame(each(0..=5), [], [])
}

// ---- Whether a frame is needed ----

test "a frame is needed from when a change shows until one is taken" {
  var screen = screen_with(narrow, [a], frames: settled)
  screen.damage_desktop(ltrb(12, 2, 14, 4))
  expect not screen.needs_frame()
  screen.damage_desktop(corner)
  for _ in 0..3 { expect screen.needs_frame() }
  expect screen.take_frame_at_age(-1) fails :negative_age
  expect screen.needs_frame()
  expect screen.painted_at(1) == [(0, [corner])]
  expect not screen.needs_frame()

  // The refused frame didn't count, and an old buffer made none needed.
  expect screen.painted_at(2) == [(0, [corner])]
}

test "no frame is needed for a change that's off the screen, or that two windows hide together" {
  var screen = screen_with(narrow, [a, (sides[0], true)], frames: settled)
  screen.damage_desktop(each(ltrb(5, 0, 15, 10), ltrb(25, 10, 40, 20), ltrb(25, 0, 25, 10)))
  expect not screen.needs_frame()
}

test "asking after every change doesn't alter how they're merged" {
  var asked = screen_with(narrow, [a], max_rects: each(1..=8), frames: settled)
  var other = copy asked
  for at in 0..50 {
    (x, y) = (i32(at * 7 % 30), i32(at * 3 % 10))
    asked.damage_desktop(ltrb(x, y, x + 1, y + 1))
    other.damage_desktop(ltrb(x, y, x + 1, y + 1))
    expect asked.needs_frame()
  }

  expect asked.take_frame() == other.take_frame()
}

// ---- Changing the limit ----

const dots: List<Rect> = [corner, far_corner]

fn Screen.change_dots(edit self) {
  for dot in dots { @damage_desktop(dot) }
}

test "raising the limit needs no frame, and keeps later changes apart" {
  var screen = screen_with(narrow, [], max_rects: 1, frames: settled)
  screen.set_max_rects(each(128, Int.max_value()))
  expect not screen.needs_frame()
  screen.change_dots()
  expect screen.painted() == [(0, dots)]
}

test "a limit holds from frame to frame, until another is set" {
  var screen = screen_with(narrow, [], max_rects: 128, frames: settled)
  screen.set_max_rects(1)
  for _ in 0..2 {
    screen.change_dots()
    expect screen.painted() == [(0, [narrow])]
  }

  screen.set_max_rects(2)
  screen.change_dots()
  expect screen.painted() == [(0, dots)]
}

test "a lower limit leaves an idle window alone, whether it's set before the changes or after" {
  var screen = screen_with(narrow, [a], max_rects: 128, frames: settled)
  is_set_first = each(true, false)
  if is_set_first { screen.set_max_rects(1) }
  screen.change_dots()
  if not is_set_first { screen.set_max_rects(1) }
  expect screen.painted() == [(0, sides)]
}

test "a lower limit leaves the buffers' ages and the past updates as they were" {
  var screen = screen_with(narrow, [], max_rects: 128, frames: settled)
  screen.change_dots()
  _ = screen.take_frame()
  screen.set_max_rects(1)
  expect not screen.needs_frame()
  screen.expect_frame(2, [(0, dots)], [])
}

test "a limit below 1 is refused, and the old one stays" {
  var screen = screen_with(narrow, [], max_rects: 2, frames: settled)
  for max_rects in [0, -1, Int.min_value()] {
    expect screen.set_max_rects(max_rects) fails :bad_max_rects
  }

  screen.change_dots()
  expect screen.painted() == [(0, dots)]
}

test "a reset keeps the new limit" {
  var screen = screen_with(narrow, [], max_rects: 128, frames: settled)
  screen.set_max_rects(1)
  screen.reset(narrow)
  _ = screen.take_frame()
  screen.change_dots()
  expect screen.painted() == [(0, [narrow])]
}

test "a limit that's raised between two changes makes room for the second" {
  var screen = screen_with(narrow, [], max_rects: 1, frames: settled)
  screen.damage_desktop(corner)
  screen.set_max_rects(2)
  expect screen.needs_frame()
  screen.damage_desktop(far_corner)
  expect screen.painted() == [(0, dots)]
}

test "a lower limit merges the damage at once, unless it fits" {
  max_rects = each(1, 2)
  var screen = screen_with(narrow, [], max_rects: 128, frames: settled)
  screen.change_dots()
  screen.set_max_rects(max_rects)
  screen.set_max_rects(each(max_rects, 128))
  expect screen.needs_frame()
  expect screen.take_frame().update == if max_rects == 2 { dots } else { [narrow] }
}

test "changes count against the limit that they were reported under, with or without asking" {
  var screen = screen_with(narrow, [], max_rects: 1, frames: settled)
  screen.change_dots()
  if each(true, false) { expect screen.needs_frame() }
  screen.set_max_rects(128)
  expect screen.painted() == [(0, [narrow])]
}

test "after a merge, later changes are only stretched if the limit hasn't been raised" {
  (speck, stretched) = (ltrb(20, 1, 21, 2), ltrb(20, 0, 21, 2))
  (max_rects, painted) = each((5, speck), (4, stretched), (3, stretched))
  var screen = screen_with(narrow, [], max_rects: 4, frames: settled)
  for y in 0..10 by 2 { screen.damage_desktop(ltrb(0, i32(y), 1, i32(y + 1))) }
  screen.set_max_rects(max_rects)
  screen.damage_desktop(speck)
  expect screen.take_frame().update.filter(rect => rect.left > 0) == [painted]
}

// ---- What a low limit can cost ----

test "one evenly spaced line more than the limit fills every gap between them" {
  lines = List.filled_by(each(128, 129), i => rect_at(0, 16 * i, width_4k, 1))
  var screen = screen_with(screen_4k, [], max_rects: 128)
  for line in lines { screen.damage_desktop(line) }
  expect screen.painted()
    == [(0, if lines.size == 128 { lines } else { [ltrb(0, 0, width_4k, 2049)] })]
}

test "among idle icons, a lower limit can give more rectangles as well as more pixels" {
  (max_rects, count, pixels) = each((2, 2, 8), (1, 121, 7_884_800))
  changes = [ltrb(0, 0, 2, 2), ltrb(3838, 2158, 3840, 2160)]
  icons = List.filled_by(100, at => rect_at(100 + 360 * (at % 10), 100 + 200 * (at / 10), 64, 64))
  var screen = screen_with(screen_4k, icons.map(icon => (icon, true)), max_rects)
  for rect in changes { screen.damage_desktop(rect) }
  [(0, desktop)] = screen.painted() else panic("only the desktop should be painted")
  expect desktop.size == count and area(desktop) == pixels
  expect changes.all(rect => desktop.any(painted => painted.contains(rect)))
}

test "at a low limit, a cursor that blinks while the wallpaper changes can repaint its window" {
  window = ltrb(200, 200, 3640, 1960)
  (max_rects, is_blinking, pixels) =
    each((4, false, 0), (4, true, area([window])), (default_max_rects, true, 32))
  var screen = screen_with(screen_4k, [(window, true)], max_rects)
  screen.damage_desktop(screen_4k)
  if is_blinking { screen.damage_window(editor, ltrb(1000, 800, 1002, 816)) }
  expect area(screen.take_frame().windows[0].rects) == pixels
}
