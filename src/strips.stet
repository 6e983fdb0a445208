// Sets of pixels, kept as banded rectangles that are edited in place.
//
// The plane is cut into strips from top to bottom, and each has one row of columns. A strip that
// isn't empty is a band, with a rectangle for each span of its row. Neighbors never have the same
// columns, so a set has the same rectangles however it was made.

part strips/coarse

import hint
import ./lanes { lane_count }
import ./rect { Rect }
import ./rows { Pool, Row, empty_row }

// A search looks at this many strips at once.
const search_width = 2 * lane_count

// Old rows are dropped from the pool once it has this many edges, plus twice those in use.
const pool_allowance = 1024

pub type Strips {
  // Strip `at` goes from `tops[at]` to `tops[at + 1]`. Both lists have spare items at their ends.
  tops: List<i32>,
  rows: List<Row>,
  strip_count: Size,
  pool: Pool,
  // The sum of the rows' sizes.
  edge_count: Size,
}
  tested claim 0 < @strip_count and @strip_count + search_width < @tops.size == @rows.size
  tested claim @tops[0] == i32.min_value() and @tops[@strip_count] == i32.max_value()
  tested claim every at in 0..@strip_count { @tops[at] < @tops[at + 1] and @pool.has(@rows[at]) }
  tested claim @edge_count == @rows[..@strip_count].sum(row => row.size)

pub fn Strips.empty() -> Strips {
  var tops = List.filled(2 * search_width, i32.max_value())
  tops[0] = i32.min_value()
  rows = List.filled(tops.size, empty_row)
  Strips { tops, rows, strip_count: 1, pool: Pool.new(0), edge_count: 0 }
}

pub fn Strips.clear(edit self) {
  @tops[1] = i32.max_value()
  @rows[0] = empty_row
  @strip_count = 1
  @edge_count = 0
  @pool.clear()
}

pub fn Strips.rect_count(self) -> Size { @edge_count / 2 }

pub fn Strips.is_empty(self) -> Bool { @edge_count == 0 }

// Returns the rectangles, band by band and from left to right.
pub fn Strips.rects(self) -> List<Rect> {
  var rects = List<Rect>()
  rects.reserve_exact(@rect_count())
  for at in 0..@strip_count {
    edges = @pool.edges_of(@rows[at])
    for edge in 0..edges.size by 2 {
      rects.push(Rect {
        left: edges[edge],
        top: @tops[at],
        right: edges[edge + 1],
        bottom: @tops[at + 1],
      })
    }
  }

  rects
}

// Fills `found` with the pixels that are inside `rect`, which isn't empty, as a banded set.
pub inline fn Strips.list_inside(self, rect: Rect, edit found: List<Rect>) {
  found.clear()
  var at = @strip_at(rect.top), last_band: Size = 0
  loop {
    row = @rows[at]
    stretch = @pool.between(row, rect.left, rect.right)
    if not stretch.is_in_gap() {
      (top, bottom) = (max(@tops[at], rect.top), min(@tops[at + 1], rect.bottom))
      band = found.size
      edges = @pool.edges_of(row)
      for span in stretch.from / 2..(stretch.to + 1) / 2 {
        (left, right) = (max(edges[2 * span], rect.left), min(edges[2 * span + 1], rect.right))
        found.push(Rect { left, top, right, bottom })
      }

      if is_continued_by(found[last_band..band], found[band..]) {
        found.truncate(band)
        for edit above in found[last_band..] { above.bottom = bottom }
      } else {
        last_band = band
      }
    }

    at += 1
    if @tops[at] >= rect.bottom { return }
  }
}

// Returns whether `lower` begins where `upper` ends, and has the same columns.
inline fn is_continued_by(upper: [Rect], lower: [Rect]) -> Bool {
  if upper.size != lower.size { return false }
  for at, above in upper {
    below = lower[at]
    if (above.bottom != below.top) | (above.left != below.left) | (above.right != below.right) {
      return false
    }
  }

  true
}

// Returns the strip that holds `y`, which can't be the greatest i32.
inline fn Strips.strip_at(self, y: i32) -> Size {
  var low: Size = 0, count = @strip_count
  while count > search_width {
    half = count / 2
    low += half * Int(@tops[low + half] <= y)
    count -= half
  }

  near = lanes.passing(@tops, low + 1, top => top > y)
  far = lanes.passing(@tops, low + 1 + lane_count, top => top > y)
  low + (near | (far << lane_count)).trailing_zeros()
}

// Returns whether one of the set's rectangles holds all of `rect`, which isn't empty.
pub inline fn Strips.holds(self, rect: Rect) -> Bool {
  at = @strip_at(rect.top)
  (rect.bottom <= @tops[at + 1]) & @pool.between(@rows[at], rect.left, rect.right).is_in_span()
}

// Adds a rectangle that isn't empty.
pub inline fn Strips.add(edit self, rect: Rect) {
  @rewrite(@strip_at(rect.top), rect.top, rect.bottom, (edit pool, row) => {
    if pool.between(row, rect.left, rect.right).is_in_span() { return none }
    pool.add(row, rect.left, rect.right)
  })
}

// Takes away a rectangle that isn't empty.
pub inline fn Strips.subtract(edit self, rect: Rect) {
  @rewrite(@strip_at(rect.top), rect.top, rect.bottom, (edit pool, row) => {
    if pool.between(row, rect.left, rect.right).is_in_gap() { return none }
    pool.cut(row, rect.left, rect.right)
  })
}

// Changes each row from `top`, which is in the strip `first`, to `bottom`. `change` returns none to
// leave a row as it is.
inline fn Strips.rewrite(
  edit self,
  first: Size,
  top: i32,
  bottom: i32,
  change: fn(edit Pool, Row) -> Row?,
) {
  @tidy()
  var at = first, may_join = false
  loop {
    if change(edit @pool, @rows[at]) is some(row) {
      if (@tops[at] < top) | (@tops[at + 1] > bottom) { at = @split(at, top, bottom) }
      @edge_count = @edge_count + row.size - @rows[at].size
      @rows[at] = row
      may_join |= @pool.are_alike(row, @rows[max(at - 1, 0)])
      may_join |= @pool.are_alike(row, @rows[min(at + 1, @strip_count - 1)])
    }

    at += 1
    if @tops[at] >= bottom { break }
  }

  if may_join { @join_same(max(first - 1, 0), min(at + 1, @strip_count)) }
}

// Splits a strip at `top` and at `bottom`, where they're inside it. Returns the part between them.
inline fn Strips.split(edit self, at: Size, top: i32, bottom: i32) -> Size {
  if @strip_count + 3 + search_width > @tops.size { @grow() }

  (row, old_top) = (@rows[at], @tops[at])
  middle = at + Int(old_top < top)
  added = middle - at + Int(@tops[at + 1] > bottom)
  for vector in reverse 0..(@strip_count - at) / lane_count + 1 {
    from = at + vector * lane_count
    lanes.copy_vector(edit @tops, from + 1, from + 1 + added)
    lanes.copy_vector(edit @rows, from, from + added)
  }

  @tops[middle + 1] = min(bottom, @tops[at + added + 1])
  @tops[middle] = max(top, old_top)
  @rows[middle] = row
  @strip_count += added
  @edge_count += added * row.size
  middle
}

// Joins the neighbors that have the same columns, among the strips from `start` to `end`.
simd fn Strips.join_same(edit self, start: Size, end: Size) {
  var kept = start + 1
  for at in start + 1..end {
    row = @rows[at]
    is_same = @pool.are_same(@rows[kept - 1], row)
    @tops[kept] = @tops[at]
    @rows[kept] = row
    kept += Int(not is_same)
    @edge_count -= row.size * Int(is_same)
  }

  @tops.copy_items(end, kept, @strip_count + 1 - end)
  @rows.copy_items(end, kept, @strip_count - end)
  @strip_count -= end - kept
}

fn Strips.grow(edit self) {
  hint.no_inline()
  size = 2 * @tops.size
  @tops.grow_to(size, 0)
  @rows.grow_to(size, empty_row)
}

inline fn Strips.tidy(edit self) {
  if @pool.used > pool_allowance + 2 * @edge_count { @drop_old_rows() }
}

fn Strips.drop_old_rows(edit self) {
  hint.no_inline()
  old_pool = replace(edit @pool, Pool.new(@pool.edges.size))
  for edit row in @rows[..@strip_count] { row = @pool.adopt(old_pool, row) }
}
