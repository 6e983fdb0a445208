// Sets of pixels, kept as banded rectangles that are edited in place.
//
// The plane is cut into strips from top to bottom, and each has one row of columns. A strip that
// isn't empty is a band, with a rectangle for each span of its row. An edit may leave neighbors
// with the same columns. Once `join` has merged those, a set has the same rectangles however it was
// made.

part strips/carving, strips/coarse

import masks
import ./bands { Bands }
import ./lanes { lane_count }
import ./rect { Rect }
import ./edges { is_rising }
import ./rows { Pool, Row, empty_row }

// An edit of fewer strips than this is never followed by a `join`.
const min_tall_edit = 24

const strips_per_move = 16

// Old rows are dropped from the pool once it has this many edges, plus twice those in use.
const pool_allowance = 768

// A set that's reused keeps its memory, unless it grew past these sizes.
const max_kept_strips = 1024
const max_kept_edges = 8192

pub type Strips {
  // Strip `at` goes from `tops[at]` to `tops[at + 1]`. Both lists have spare items at their ends.
  tops: List<i32>,
  rows: List<Row>,
  strip_count: Size,
  pool: Pool,
  // The sum of the rows' sizes.
  edge_count: Size,
}

// Whether the fields agree with each other, as every method needs and leaves them.
pub spec fn Strips.is_sound(self) -> Bool {
  0 < @strip_count
    and @strip_count + lane_count < @tops.size == @rows.size
    and @tops[0] == i32.min_value()
    and @tops[@strip_count] == i32.max_value()
    and is_rising(@tops[..=@strip_count])
    and (every row in @rows[..@strip_count] { @pool.has(row) })
    and @edge_count == @rows[..@strip_count].sum(row => row.size)
}

pub fn Strips.empty() -> Strips {
  var tops = List.filled(2 * lane_count, i32.max_value())
  tops[0] = i32.min_value()
  rows = List.filled(tops.size, empty_row)
  Strips { tops, rows, strip_count: 1, pool: Pool.empty(), edge_count: 0 }
}

// Makes the set one rectangle, which may be empty.
pub fn Strips.set_to(edit self, rect: Rect) {
  if @tops.size > max_kept_strips or @pool.room() > max_kept_edges { self = Strips.empty() }
  @tops[1] = i32.max_value()
  @rows[0] = empty_row
  @strip_count = 1
  @edge_count = 0
  @pool.clear()
  if not rect.is_empty() { _ = @replace_row(0, rect, @pool.row_of([rect])) }
}

// Until the set is joined, this may be more than it needs.
pub fn Strips.rect_count(self) -> Size { @edge_count / 2 }

pub fn Strips.is_empty(self) -> Bool { @edge_count == 0 }

// Returns the rectangles, band by band and from left to right.
pub fn Strips.rects(self) -> List<Rect> {
  var rects = List<Rect>()
  rects.reserve_exact(@rect_count())
  for at in 0..@strip_count {
    edges = @pool.edges_of(@rows[at])
    for edge in 0..edges.size by 2 {
      rects.push(Rect {
        left: edges[edge],
        top: @tops[at],
        right: edges[edge + 1],
        bottom: @tops[at + 1],
      })
    }
  }

  rects
}

// Returns the strip that holds `y`, which can't be the greatest i32.
inline fn Strips.strip_at(self, y: i32) -> Int {
  var low = 0, count: Int = @strip_count
  while count > lane_count {
    half = count >> 1
    low = if @tops[low + half] <= y { low + half } else { low }
    count -= half
  }

  tops = lanes.load(@tops, low + 1)
  low + lanes.first_where(lane => tops[lane] > y)
}

// Returns whether one of the set's rectangles would hold all of `rect` if the set were joined.
pub inline fn Strips.holds(self, rect: Rect) -> Bool {
  var at = @strip_at(rect.top)
  row = @rows[at]
  if not @pool.between(row, rect.left, rect.right).is_in_span() { return false }
  loop {
    at += 1
    if @tops[at] >= rect.bottom { return true }
    if not @pool.are_same(row, @rows[at]) { return false }
  }
}

// Adds a rectangle that isn't empty.
pub inline fn Strips.add(edit self, rect: Rect) { @fill(rect, true) }

// Takes away a rectangle that isn't empty.
pub inline fn Strips.subtract(edit self, rect: Rect) { @fill(rect, false) }

// Puts all of a rectangle in the set, or out of it.
inline fn Strips.fill(edit self, rect: Rect, is_in: Bool) {
  @tidy()
  (first, used) = (@strip_at(rect.top), @pool.used)
  var at = first
  loop {
    row = @rows[at]
    inner = @pool.between(row, rect.left, rect.right)
    if not (if is_in { inner.is_in_span() } else { inner.is_in_gap() }) {
      at = @replace_row(at, rect, @pool.splice(row, inner, rect.left, rect.right, is_in))
    }

    at += 1
    if @tops[at] >= rect.bottom { break }
  }

  // A tall edit may leave many strips the same, and each would slow down the next one.
  if at - first > max(@strip_count / 4, min_tall_edit) and @pool.used > used { @join() }
}

// Adds a band's columns from `top` to `bottom`, in one pass. That's quicker than adding each of its
// rectangles if there are many.
pub simd fn Strips.add_band(edit self, band: [Rect], top: i32, bottom: i32) {
  @tidy()
  (row, rect) = (@pool.row_of(band), Rect { ..band[0], top, bottom })
  var at = @strip_at(top)
  loop {
    at = @replace_row(at, rect, @pool.union(@rows[at], row)) + 1
    if @tops[at] >= bottom { break }
  }

  @join()
}

// Gives a new row to the part of a strip that's level with `rect`, and returns where that part is.
inline fn Strips.replace_row(edit self, at: Int, rect: Rect, row: Row) -> Int {
  is_whole = (@tops[at] >= rect.top) & (@tops[at + 1] <= rect.bottom)
  part = if is_whole { at } else { @split(at, rect.top, rect.bottom) }
  @edge_count += row.size - replace(edit @rows[part], row).size
  part
}

// Splits a strip at `top` and at `bottom`, where they're inside it. Returns the part between them.
simd fn Strips.split(edit self, at: Size, top: i32, bottom: i32) -> Int {
  @reserve(@strip_count + 2)

  (row, old_top, old_bottom) = (@rows[at], @tops[at], @tops[at + 1])
  middle = at + Int(old_top < top)
  added = middle - at + Int(old_bottom > bottom)

  // Moving a fixed number at a time is quicker than a call that has to look at the size.
  var from = at + ((@strip_count - at - 1) & -strips_per_move)
  loop {
    @tops.copy_items(from + 1, from + 1 + added, strips_per_move)
    @rows.copy_items(from, from + added, strips_per_move)
    if from == at { break }
    from -= strips_per_move
  }

  @tops[middle + 1] = min(bottom, old_bottom)
  @tops[middle] = max(top, old_top)
  @rows[middle] = row
  @strip_count += added
  @edge_count += added * row.size
  middle
}

// Merges the neighbors that have the same columns.
pub simd fn Strips.join(edit self) {
  edit tops = @tops[..=@strip_count]
  edit rows = @rows[..@strip_count]
  var kept = 1, above = rows[0], edge_count: Int = above.size
  for at in 1..rows.size {
    row = rows[at]
    is_new = not @pool.are_same(above, row)
    tops[kept] = tops[at]
    rows[kept] = row
    kept += Int(is_new)
    edge_count += row.size * Int(is_new)
    above = row
  }

  tops[kept] = i32.max_value()
  @strip_count = kept
  @edge_count = edge_count
}

// Makes room for `count` strips, and the spare ones after them.
inline fn Strips.reserve(edit self, count: Size) {
  if count + lane_count >= @tops.size { @grow(count + lane_count + 1) }
}

fn Strips.grow(edit self, size: Size) {
  lanes.grow(edit @tops, size, 0)
  lanes.grow(edit @rows, size, empty_row)
}

inline fn Strips.tidy(edit self) {
  if @pool.used > pool_allowance + 2 * @edge_count { @drop_old_rows() }
}

simd fn Strips.drop_old_rows(edit self) { @pool.keep_only(edit @rows[..@strip_count]) }
