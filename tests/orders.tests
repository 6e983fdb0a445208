// What merging costs on a 4K screen, in whichever order the changes are reported.

import math { tau }
import random { Rng }
import ../repaint { default_max_rects }
import ../src/grid { ltrb }
import ../src/rect { Rect }
import ../src/stack { Frame }
import ./screens { area, height_4k, rect_at, screen_4k, screen_with, width_4k }

fn percent_of_screen(percent: Int) -> Int { area([screen_4k]) * percent / 100 }

// How many of a rectangle's pixels are in `rects`, which don't overlap.
fn area_in(rect: Rect, rects: [Rect]) -> Int {
  rects.sum(other => if other.overlaps(rect) { area([other.intersection(rect)]) } else { 0 })
}

// Changes a window, or the desktop if there's none, beneath some icons. Those are all opaque.
fn frame_after(changes: [Rect], window: Rect?, icons: [Rect], max_rects: Int) -> Frame {
  places = if window is some(rect) { [rect] + icons } else { icons }
  var screen = screen_with(screen_4k, places.map(rect => (rect, true)), max_rects)
  for rect in changes {
    if window is none { screen.damage_desktop(rect) } else { screen.damage_window(1, rect) }
  }

  screen.take_frame()
}

// Returns what a bare desktop has to paint, or a window that fills the screen. That has to keep to
// the limit, and hold every change.
fn painted(
  changes: [Rect],
  max_rects: Int = default_max_rects,
  in_window: Bool = false,
) -> List<Rect> {
  frame = frame_after(changes, if in_window { screen_4k } else { none }, [], max_rects)
  rects = if in_window { frame.windows[0].rects } else { frame.desktop }
  expect not in_window or frame.desktop == []
  expect rects.size <= max_rects and changes.all(rect => area_in(rect, rects) == area([rect]))
  rects
}

const diagonal: List<Rect> = List.filled_by(height_4k, i => rect_at(16 * i / 9, i, 2, 1))

test "a diagonal line that's reported row by row repaints at most 5%" {
  changes = if each(true, false) { diagonal } else { diagonal.reversed() }
  expect area(painted(changes)) <= percent_of_screen(5)
  expect area(painted(changes, in_window: true)) <= percent_of_screen(5)
}

test "200 specks that are reported row by row repaint at most 35%" {
  var specks = List.filled_by(200, i => rect_at(1237 * i % 3838, 54 * i / 5, 2, 2))
  if each(true, false) { specks.reverse() }
  expect area(painted(specks)) <= percent_of_screen(35)
}

test "an X that's reported row by row repaints at most 10%" {
  var changes = List<Rect>()
  for piece in diagonal {
    changes.extend([piece, rect_at(width_4k - 2 - piece.left, piece.top, 2, 1)])
  }

  expect area(painted(changes)) <= percent_of_screen(10)
}

test "at a limit of 32, the diagonal line repaints at most 20%" {
  expect area(painted(diagonal, 32)) <= percent_of_screen(20)
}

test "the diagonal line costs no more for passing behind an idle window" {
  window = ltrb(1800, 1000, 2000, 1200)
  frame = frame_after(diagonal, none, [window], default_max_rects)
  expect frame.windows[0].rects == [] and area_in(window, frame.desktop) == 0
  expect diagonal.all(piece => area_in(piece, frame.desktop) + area_in(piece, [window]) == 2)
  expect area(frame.desktop) <= percent_of_screen(5)
}

test "the diagonal line is exact at a high limit, and merged as usual once that's lowered" {
  var screen = screen_with(screen_4k, [], max_rects: 4096)
  for piece in diagonal { screen.damage_desktop(piece) }
  expect screen.take_frame().desktop == diagonal
  screen.set_max_rects(128)
  for piece in diagonal { screen.damage_desktop(piece) }
  expect screen.take_frame().update == painted(diagonal)
}

// ---- Any shape, in any order ----

type Order = shuffled | from_top | from_bottom | from_left | from_right

// Changes that tie are left in a random order.
fn Order.arranged(self, changes: [Rect], edit rng: Rng) -> List<Rect> {
  var shuffled = copy changes
  rng.shuffle(edit shuffled)
  shuffled.sorted_by(rect => match self {
    :shuffled => 0
    :from_top => rect.top
    :from_bottom => -rect.top
    :from_left => rect.left
    :from_right => -rect.left
  })
}

// A thin line with a rectangle for each row. Its ends are often on the edges of the screen.
fn any_line(edit rng: Rng) -> List<Rect> {
  (from, to) = (any_place(edit rng, width_4k), any_place(edit rng, width_4k))
  (one_end, other_end) = (any_place(edit rng, height_4k), any_place(edit rng, height_4k))
  rows = (one_end - other_end).abs() + 1
  List.filled_by(rows, row => {
    (start, end) = (from + (to - from) * row / rows, from + (to - from) * (row + 1) / rows)
    rect_at(min(start, end), min(one_end, other_end) + row, max((end - start).abs(), 1), 1)
  })
}

fn any_place(edit rng: Rng, size: Int) -> Int {
  if rng.chance(0.5) { rng.below(size) } else { rng.below(2) * (size - 1) }
}

fn any_specks(edit rng: Rng) -> List<Rect> {
  List.filled_by(200, _ => rect_at(rng.below(width_4k - 1), rng.below(height_4k - 1), 2, 2))
}

// A circle's outline, with two rectangles for each row.
fn any_circle(edit rng: Rng) -> List<Rect> {
  radius = rng.between(100, height_4k / 2)
  (x, y) = (rng.between(radius + 1, width_4k - radius - 1), rng.between(radius, height_4k - radius))
  var outline = List<Rect>()
  for row in -radius..radius {
    (upper, lower) =
      ((radius.pow(2) - row.pow(2)).isqrt(), (radius.pow(2) - (row + 1).pow(2)).isqrt())
    (inner, wide) = (min(upper, lower), (upper - lower).abs() + 1)
    outline.extend([
      rect_at(x - inner - wide, y + row, wide, 1),
      rect_at(x + inner, y + row, wide, 1),
    ])
  }

  outline
}

// A plot of a wave, with a rectangle for every four columns.
fn any_curve(edit rng: Rng) -> List<Rect> {
  (swing, waves) = (F64(rng.between(100, 1000)), 6.0 * rng.float())
  steps = width_4k / 4
  ys = List.filled_by(steps + 1, at => {
    y = F64(height_4k / 2) + swing * (tau * waves * F64(at) / F64(steps)).sin()
    y.to_int() else panic("it's on the screen")
  })

  List.filled_by(steps, at => {
    rect_at(4 * at, min(ys[at], ys[at + 1]), 4, (ys[at] - ys[at + 1]).abs() + 1)
  })
}

fn any_text_cells(edit rng: Rng) -> List<Rect> {
  top = rng.below(16)
  List.filled_by(300, _ => rect_at(16 * rng.below(240), top + 32 * rng.below(67), 16, 32))
}

type Shape = line | two_lines | specks | circle | curve | text_cells

fn Shape.any_changes(self, edit rng: Rng) -> List<Rect> {
  match self {
    :line => any_line(edit rng)
    :two_lines => any_line(edit rng) + any_line(edit rng)
    :specks => any_specks(edit rng)
    :circle => any_circle(edit rng)
    :curve => any_curve(edit rng)
    :text_cells => any_text_cells(edit rng)
  }
}

test "a thin line at any slope repaints at most 5%, in any order" (seed: u64, order: Order) {
  var rng = random.new(seed)
  changes = order.arranged(any_line(edit rng), edit rng)
  expect area(painted(changes)) <= percent_of_screen(5)
}

test "200 specks at random places repaint at most 35%, in any order" (seed: u64, order: Order) {
  var rng = random.new(seed)
  changes = order.arranged(any_specks(edit rng), edit rng)
  expect area(painted(changes)) <= percent_of_screen(35)
}

// By luck, one order may just fit where another doesn't, and is merged twice as far both ways.
test "sorting the changes never turns a small repaint into a large one" (
  seed: u64,
  shape: Shape,
  order: Order,
) {
  var rng = random.new(seed)
  max_rects = 1 + rng.below(8 << rng.below(8))
  window: Rect? = if rng.chance(0.5) {
    rect_at(rng.below(200), rng.below(200), width_4k, height_4k)
  } else {
    none
  }

  icons =
    List.filled_by(rng.below(4), _ => rect_at(rng.below(width_4k), rng.below(height_4k), 200, 200))
  shuffled = Order.shuffled.arranged(shape.any_changes(edit rng), edit rng)
  sorted = order.arranged(shuffled, edit rng)
  expect area(frame_after(sorted, window, icons, max_rects).update)
    <= 4 * area(frame_after(shuffled, window, icons, max_rects).update) + percent_of_screen(5)
}

// Sorted changes mustn't be made cheap at the cost of these, so each limit has a ceiling on the
// mean. Each ceiling is the mean, rounded up, that these very changes had at commit a09086c, just
// before merging learned to fill ragged lines. If the shapes or the seed change, measure it again
// there.
test "shuffled changes of all shapes repaint no more than a set number of pixels, on average" {
  (max_rects, most) = each((8, 4_239_616), (32, 2_663_113), (128, 894_347), (512, 53_733))
  var rng = random.new(1), total = 0
  for shape in Shape.all {
    for _ in 0..50 {
      changes = Order.shuffled.arranged(shape.any_changes(edit rng), edit rng)
      total += area(frame_after(changes, none, [], max_rects).update)
    }
  }

  expect total <= most * 50 * Shape.all.size
}
