// Sets of pixels, kept as banded rectangles that are edited in place.
//
// The plane is cut into strips from top to bottom, and each has one row of columns. A strip that
// isn't empty is a band, with a rectangle for each span of its row. An edit may leave neighbors
// with the same columns. Once `join` has merged those, a set has the same rectangles however it was
// made.

part strips/carving, strips/coarse, proofs/strips, proofs/carving, proofs/coarse, proofs/fewest

import masks
import ./bands { Bands, touches_all }
import ./bits { bits_between }
import ./lanes { lane_count }
import ./lines
import ./rect { Pixel, Rect, covers, is_banded, is_spaced, spans }
import ./proofs/bitwise
import ./edges {
  band_has_columns, band_of, edge_is_added, has_column, is_filled, is_rising, is_row, rank,
  rising_is_short,
}
import ./rows { EdgeRange, Pool, Row, empty_row }

// An edit of fewer strips than this is never followed by a `join`.
const min_tall_edit = 24

const strips_per_move = 16

// Old rows are dropped from the pool once it has this many edges, plus twice those in use.
const pool_allowance = 768

// A set that's reused keeps its memory, unless it grew past these sizes.
const max_kept_strips = 1024
const max_kept_edges = 8192

pub type Strips {
  // Strip `at` goes from `tops[at]` to `tops[at + 1]`. Both lists have spare items at their ends.
  tops: List<i32>,
  rows: List<Row>,
  strip_count: Size,
  pool: Pool,
  // Until the set is joined, this may be more than it needs. Strips share rows, so it isn't limited
  // by memory, as a Size is.
  pub readonly rect_count: Int,
}
  claim 0 < @strip_count and @strip_count + lane_count < @tops.size == @rows.size
  claim @tops[0] == i32.min_value() and @tops[@strip_count] == i32.max_value()
  claim is_rising(@tops[..=@strip_count])
  claim every at in 0..@strip_count { @pool.has(@rows[at]) }
  claim 0 <= @rect_count == span_total(@rows[..@strip_count])

spec fn span_total(rows: [Row]) -> Int { rows.sum(row => row.size / 2) }

// The edges of one strip's columns.
spec fn Strips.edges_in(self, at: Int) -> [i32] {
  if 0 <= at < @strip_count { @pool.view(@rows[at]) } else { [] }
}

spec fn Strips.strip_of(self, y: Int) -> Int { rank(@tops[..=@strip_count], y) - 1 }

pub spec fn Strips.has(self, pixel: Pixel) -> Bool {
  has_column(@edges_in(@strip_of(pixel.y)), pixel.x)
}

pub spec fn Strips.is_within(self, box: Rect) -> Bool {
  every pixel: Pixel {
    if @has(pixel) { box.has(pixel) }
  }
}

pub spec fn Strips.has_pixels_of(self, other: Strips) -> Bool {
  every pixel: Pixel { @has(pixel) == other.has(pixel) }
}

// Whether this has all the pixels of `before`, and stays in the box around those.
pub spec fn Strips.is_coarser_than(self, before: Strips) -> Bool {
  (every pixel: Pixel {
    if before.has(pixel) { @has(pixel) }
  })
    and every box: Rect {
      if before.is_within(box) { @is_within(box) }
    }
}

pub spec fn Strips.is_listed_by(self, rects: [Rect]) -> Bool {
  is_banded(rects) and every pixel: Pixel { covers(rects, pixel) == @has(pixel) }
}

// Whether no two neighbors have the same columns.
pub spec fn Strips.is_joined(self) -> Bool {
  every at in 1..@strip_count { @edges_in(at - 1) != @edges_in(at) }
}

// The rectangles, band by band and from left to right.
pub spec fn Strips.listed(self) -> [Rect] {
  opaque

  claim is_banded(result) and result.size == @rect_count by {
    strips_are_listed(self, @strip_count)
  }

  claim every pixel: Pixel { covers(result, pixel) == @has(pixel) } by {
    strips_are_listed(self, @strip_count)
  }

  @listed_to(@strip_count)
}

spec fn Strips.listed_to(self, end: Int) -> [Rect] {
  require end <= @strip_count

  if end <= 0 { return [] }
  @listed_to(end - 1) + band_of(@edges_in(end - 1), @tops[end - 1], @tops[end])
}

pub fn Strips.empty() -> Strips {
  claim result.rect_count == 0

  var tops = List.filled(2 * lane_count, i32.max_value())
  tops[0] = i32.min_value()
  rows = List.filled(tops.size, empty_row)
  Strips { tops, rows, strip_count: 1, pool: Pool.empty(), rect_count: 0 }
}

// Makes the set one rectangle, which may be empty.
pub inline fn Strips.set_to(edit self, rect: Rect) {
  claim every pixel: Pixel { @has(pixel) == rect.has(pixel) }
  claim @rect_count == Int(not rect.is_empty())

  if @tops.size > max_kept_strips or @pool.room() > max_kept_edges { self = Strips.empty() }
  @tops[1] = i32.max_value()
  @rows[0] = empty_row
  @strip_count = 1
  @rect_count = 0
  @pool.clear()
  if not rect.is_empty() { _ = @replace_row(0, rect, @pool.row_of([rect])) }
}

pub fn Strips.is_empty(self) -> Bool {
  claim if result {
    every pixel: Pixel { not @has(pixel) }
  }

  @rect_count == 0
}

pub fn Strips.rects(self) -> List<Rect> {
  claim result == @listed()

  var rects = List<Rect>()
  rects.reserve_exact(@rect_count)
  for at in 0..@strip_count {
    invariant rects == @listed_to(at)

    edges = @pool.edges_of(@rows[at])
    for span in 0..edges.size / 2 {
      invariant rects == @listed_to(at) + band_of(edges, @tops[at], @tops[at + 1])[..span]

      rects.push(Rect {
        left: edges[2 * span],
        top: @tops[at],
        right: edges[2 * span + 1],
        bottom: @tops[at + 1],
      })
    }
  }

  rects
}

// Returns the strip that holds `y`.
inline fn Strips.strip_at(self, y: i32) -> Int {
  proved require y < i32.max_value()
  claim 0 <= result < @strip_count and @tops[result] <= y < @tops[result + 1]

  var low = 0, count: Int = @strip_count
  while count > lane_count {
    invariant 0 <= low and 0 < count and low + count <= @strip_count
    invariant @tops[low] <= y < @tops[low + count]

    half = count >> 1
    low = if @tops[low + half] <= y { low + half } else { low }
    count -= half
  }

  tops = lanes.load(@tops, low + 1)
  low + lanes.first_where(lane => tops[lane] > y)
}

// Returns whether one of the set's rectangles would hold all of `rect` if the set were joined.
pub inline fn Strips.holds(self, rect: Rect) -> Bool {
  proved require not rect.is_empty()
  claim if result {
    every pixel: Pixel {
      if rect.has(pixel) { @has(pixel) }
    }
  }

  var at = @strip_at(rect.top)
  row = @rows[at]
  if not @pool.between(row, rect.left, rect.right).is_in_span() { return false }
  loop {
    invariant 0 <= at < @strip_count
    invariant every y in rect.top..@tops[at + 1] { @edges_in(@strip_of(y)) == @pool.view(row) }
    decreases @strip_count - at

    at += 1
    if @tops[at] >= rect.bottom { return true }
    if not @pool.are_same(row, @rows[at]) { return false }
  }
}

pub inline fn Strips.add(edit self, rect: Rect) {
  proved require not rect.is_empty()
  claim every pixel: Pixel { @has(pixel) == ((old self).has(pixel) or rect.has(pixel)) }

  @fill(rect, true)
}

pub inline fn Strips.subtract(edit self, rect: Rect) {
  proved require not rect.is_empty()
  claim every pixel: Pixel {
    @has(pixel) == ((old self).has(pixel) and not rect.has(pixel))
  }

  @fill(rect, false)
}

// Puts all of a rectangle in the set, or out of it.
inline fn Strips.fill(edit self, rect: Rect, is_in: Bool) {
  proved require not rect.is_empty()
  claim every pixel: Pixel {
    @has(pixel) == if rect.has(pixel) { is_in } else { (old self).has(pixel) }
  }

  @tidy()
  (first, used) = (@strip_at(rect.top), @pool.used)
  var at = first
  loop {
    invariant @crosses(at, rect)
    invariant every pixel: Pixel {
      @has(pixel)
        == if rect.has(pixel) and pixel.y < @tops[at] { is_in } else { (old self).has(pixel) }
    }

    decreases i32.max_value() - @tops[at]

    row = @rows[at]
    inner = @pool.between(row, rect.left, rect.right)
    if not (if is_in { inner.is_in_span() } else { inner.is_in_gap() }) {
      at = @fill_strip(at, rect, inner, is_in)
    } else {
      proof strip_is_even(self, at, rect, inner)
    }

    at += 1
    if @tops[at] >= rect.bottom { break }
  }

  // A tall edit may leave many strips the same, and each would slow down the next one.
  if at - first > max(@strip_count / 4, min_tall_edit) and @pool.used > used { @join() }
}

// Does the same for the part of `rect` that's in one strip, and returns where that part is.
inline fn Strips.fill_strip(edit self, at: Int, rect: Rect, inner: EdgeRange, is_in: Bool) -> Int {
  proved require @crosses(at, rect), rect.left < rect.right
  proved require inner.is_between(@edges_in(at), rect.left, rect.right)
  claim @is_split_from(old self, at, rect, result)
  claim every pixel: Pixel {
    @has(pixel)
      == if rect.has(pixel) and (old self).strip_has(at, pixel.y) {
        is_in
      } else {
        (old self).has(pixel)
      }
  }

  row = @pool.splice(@rows[at], inner, rect.left, rect.right, is_in)
  @replace_row(at, rect, row)
}

// Adds a band's columns from `top` to `bottom`, in one pass. That's quicker than adding each of its
// rectangles if there are many.
pub simd fn Strips.add_band(edit self, band: [Rect], top: i32, bottom: i32) {
  proved require is_spaced(band), band.size > 0, top < bottom
  claim every pixel: Pixel {
    @has(pixel) == ((old self).has(pixel) or (top <= pixel.y < bottom and spans(band, pixel.x)))
  }

  @tidy()
  (row, rect) = (@pool.row_of(band), Rect { ..band[0], top, bottom })
  var at = @strip_at(top)
  loop {
    invariant @crosses(at, rect) and @pool.has(row)
    invariant every x: Int { has_column(@pool.view(row), x) == spans(band, x) }
    invariant every pixel: Pixel {
      @has(pixel)
        == ((old self).has(pixel) or (top <= pixel.y < @tops[at] and spans(band, pixel.x)))
    }

    decreases i32.max_value() - @tops[at]

    spec before = self
    union = @pool.union(@rows[at], row)
    proof new_rows_are_unseen(before, self)
    proof strip_has_its_row(before, at)
    at = @replace_row(at, rect, union) + 1
    if @tops[at] >= bottom { break }
  }
}

// Adds a banded set, one band at a time.
pub fn Strips.add_bands(edit self, rects: [Rect]) {
  proved require is_banded(rects)
  claim every pixel: Pixel {
    @has(pixel) == ((old self).has(pixel) or covers(rects, pixel))
  }

  var at = 0
  while at < rects.size {
    invariant every pixel: Pixel {
      @has(pixel) == ((old self).has(pixel) or covers(rects[..at], pixel))
    }

    decreases rects.size - at

    first = rects[at]
    end = rects.partition_point(other => other.top <= first.top)

    @add_band(rects[at..end], first.top, first.bottom)
    at = end
  }
}

// Gives a new row to the part of a strip that's level with `rect`, and returns where that part is.
inline fn Strips.replace_row(edit self, at: Int, rect: Rect, row: Row) -> Int {
  proved require @crosses(at, rect), @pool.has(row)
  claim @is_split_from(old self, at, rect, result) and @rows[result] == row
  claim identical(@pool, old @pool)
  claim @rect_count >= row.size / 2
  claim if old @rect_count == 0 { @rect_count == row.size / 2 }
  claim every pixel: Pixel {
    @has(pixel)
      == if rect.top <= pixel.y < rect.bottom and (old self).strip_has(at, pixel.y) {
        has_column(@pool.view(row), pixel.x)
      } else {
        (old self).has(pixel)
      }
  }

  is_whole = (@tops[at] >= rect.top) & (@tops[at + 1] <= rect.bottom)
  part = if is_whole { at } else { @split(at, rect.top, rect.bottom) }
  proof total_is_bounded(
    @rows[..@strip_count].with_item_at(part, row),
    @tops[..=@strip_count],
    part,
  )
  @rect_count += row.span_count() - replace(edit @rows[part], row).span_count()
  part
}

// Splits a strip at `rect`'s top and bottom, where they're inside it. Returns the part between
// them.
simd fn Strips.split(edit self, at: Size, top: i32, bottom: i32) -> Int {
  spec rect = Rect { left: 0, top, right: 0, bottom }
  proved require @crosses(at, rect)
  claim @is_split_from(old self, at, rect, result) and @rows[result] == (old @rows)[at]
  claim identical(@pool, old @pool) and @has_pixels_of(old self)
  claim @rect_count
    == old @rect_count + (@strip_count - old @strip_count) * ((old @rows)[at].size / 2)

  @reserve(@strip_count + 2)

  (row, old_top, old_bottom) = (@rows[at], @tops[at], @tops[at + 1])
  middle = at + Int(old_top < top)
  added = middle - at + Int(old_bottom > bottom)
  make_room(edit @tops, edit @rows, at, @strip_count, added)
  @tops[middle + 1] = min(bottom, old_bottom)
  @tops[middle] = max(top, old_top)
  @rows[middle] = row
  @strip_count += added
  proof total_after_split((old @rows)[..old @strip_count], @rows[..@strip_count], at, added)
  proof total_is_bounded(@rows[..@strip_count], @tops[..=@strip_count], at)
  @rect_count += added * row.span_count()
  middle
}

// Moves the rows from `at` on, and the tops after it, `added` places later.
inline fn make_room(edit tops: [i32], edit rows: [Row], at: Size, count: Size, added: Int) {
  proved require at < count, 0 <= added <= 2, count + lane_count < tops.size == rows.size
  claim every i in 0..=at + added { tops[i] == (old tops)[i] }
  claim every i in 0..at + added { rows[i] == (old rows)[i] }
  claim every i in at + added + 1..=count + added { tops[i] == (old tops)[i - added] }
  claim every i in at + added..count + added { rows[i] == (old rows)[i - added] }

  // Moving a fixed number at a time is quicker than a call that has to look at the size.
  var from = at + ((count - at - 1) & -strips_per_move)
  loop {
    spec end = from + strips_per_move + added

    invariant at <= from < count and (from - at) % strips_per_move == 0
    invariant every i in 0..=end { tops[i] == (old tops)[i] }
    invariant every i in 0..end { rows[i] == (old rows)[i] }
    invariant every i in end + 1..=count + added { tops[i] == (old tops)[i - added] }
    invariant every i in end..count + added { rows[i] == (old rows)[i - added] }
    decreases from

    tops.copy_items(from + 1, from + 1 + added, strips_per_move)
    rows.copy_items(from, from + added, strips_per_move)
    if from == at { break }
    from -= strips_per_move
  }
}

// Merges the neighbors that have the same columns.
pub simd fn Strips.join(edit self) {
  claim @has_pixels_of(old self) and @is_joined() and @rect_count <= old @rect_count

  proof total_is_bounded(@rows[..@strip_count], @tops[..=@strip_count], 0)
  edit tops = @tops[..=@strip_count]
  edit rows = @rows[..@strip_count]
  var kept = 1, above = rows[0], rect_count: Int = above.span_count()
  for at in 1..rows.size {
    // No top is overwritten before it's read.
    invariant every i in at..tops.size { tops[i] == (old @tops)[i] }
    invariant tops[0] == i32.min_value()
      and is_rising(tops[..kept])
      and tops[kept - 1] < (old @tops)[at]
    invariant @pool.view(rows[kept - 1]) == @pool.view(above)
    invariant rect_count == span_total(rows[..kept]) and 0 <= rect_count <= at * (1 << 31)
    invariant rect_count <= span_total((old @rows)[..at])
    invariant every y in i32.min_value()..(old @tops)[at] {
      rank(tops[..kept], y) > 0
        and @pool.view(rows[rank(tops[..kept], y) - 1])
          == (old self).edges_in((old self).strip_of(y))
    }

    row = rows[at]
    is_new = not @pool.are_same(above, row)
    tops[kept] = tops[at]
    rows[kept] = row
    kept += Int(is_new)
    rect_count += row.span_count() * Int(is_new)
    above = row
  }

  tops[kept] = i32.max_value()
  @strip_count = kept
  @rect_count = rect_count
}

// Makes room for `count` strips, and the spare ones after them.
inline fn Strips.reserve(edit self, count: Size) {
  proved require count <= 1 << 50
  claim count + lane_count < @tops.size and @only_grew_from(old self)

  if count + lane_count >= @tops.size { @grow(count + lane_count + 1) }
}

fn Strips.grow(edit self, size: Size) {
  proved require @tops.size <= size
  claim size <= @tops.size and @only_grew_from(old self)

  lanes.grow(edit @tops, size, 0)
  lanes.grow(edit @rows, size, empty_row)
}

inline fn Strips.tidy(edit self) {
  claim @has_strips_of(old self) and @has_pixels_of(old self)

  if (@pool.used - pool_allowance) >> 2 > @rect_count { @drop_old_rows() }
}

simd fn Strips.drop_old_rows(edit self) {
  claim @has_strips_of(old self) and @has_pixels_of(old self)

  @pool.keep_only(edit @rows[..@strip_count])
}
