// Sets of columns, kept side by side in one pool.
//
// A row is its edges, in rising order: a left edge, a right edge, a left edge and so on. It never
// changes, so strips can share one. An edit writes a new row at the end of the pool.

part proofs/rows

import ./edges { edge_is_added, has_column, is_filled, is_rising, is_row, rank, rising_is_short }
import ./lanes { lane_count }
import ./rect { Rect, is_spaced, spans }

// This is before and after each row, so that a search needn't look at the row's size.
const fence = i32.max_value()

// A pool always has this many spare edges, which is enough to edit a short row with whole vectors.
const margin = 2 * lane_count + 4

// Where a row's edges are in its pool.
pub data Row { start: Size, size: Size }

pub const empty_row = Row { start: 1, size: 0 }

pub fn Row.span_count(self) -> Size { @size / 2 }

// A short row fits in a vector, with its fence.
fn Row.is_short(self) -> Bool { @size < lane_count }

// A row's edges from the index `from`, up to `to`. An odd index is inside a span of columns.
pub data EdgeRange { from: Int, to: Int }

pub spec fn EdgeRange.is_between(self, edges: [i32], left: i32, right: i32) -> Bool {
  @from == rank(edges, left) and @to == rank(edges, right - 1) and @from <= @to
}

pub fn EdgeRange.is_in_span(self) -> Bool {
  proved require 0 <= @from <= @to < Int.max_value()
  claim result == (@from == @to and @from % 2 == 1)

  (@from & 1) == 1 + (@to - @from)
}

pub fn EdgeRange.is_in_gap(self) -> Bool {
  proved require 0 <= @from <= @to
  claim result == (@from == @to and @from % 2 == 0)

  (@from & -2) == @to
}

pub type Pool {
  edges: List<i32>,
  // The edges from here on are spare.
  pub readonly used: Size = empty_row.start + 1,
}
  claim 2 <= @used <= @edges.size - margin
  claim @edges[0] == fence and @edges[1] == fence and @edges[@used - 1] == fence

pub fn Pool.empty() -> Pool { Pool { edges: List.filled(2 * margin, fence) } }

pub fn Pool.room(self) -> Size { @edges.size }

pub fn Pool.edges_of(self, row: Row) -> [i32] {
  proved require @has(row)
  claim result == @view(row)

  @edges[row.start..row.start + row.size]
}

// Returns the edges of the spans that a range of edges is in or around.
pub fn Pool.spans_at(self, row: Row, range: EdgeRange) -> [i32] {
  proved require @has(row), 0 <= range.from <= range.to <= row.size
  claim result == @view(row)[range.from - range.from % 2..range.to + range.to % 2]

  @edges[row.start + (range.from & -2)..row.start + ((range.to + 1) & -2)]
}

// Whether a row is one of the pool's.
pub spec fn Pool.has(self, row: Row) -> Bool {
  opaque

  claim if result {
    is_row(@view(row)) and @view(row).size == row.size <= 1 << 32
  } by {
    if is_rising(@view(row)) { rising_is_short(@view(row)) }
  }

  claim if row == empty_row { result }

  0 < row.start
    and row.start + row.size < @used
    and @edges[row.start - 1] == fence
    and @edges[row.start + row.size] == fence
    and is_row(@view(row))
}

// A row's edges.
pub spec fn Pool.view(self, row: Row) -> [i32] {
  opaque
  if row.start + row.size < @used { @edges[row.start..row.start + row.size] } else { [] }
}

// Whether all the rows of `before` are still here, unchanged.
pub spec fn Pool.extends(self, before: Pool) -> Bool {
  every row: Row {
    if before.has(row) { @has(row) and @view(row) == before.view(row) }
  }
}

// Whether only the spare edges differ from those of `before`.
spec fn Pool.starts_with(self, before: Pool) -> Bool {
  before.used <= @used and every at in 0..before.used { @edges[at] == before.edges[at] }
}

pub fn Pool.clear(edit self) { @used = empty_row.start + 1 }

// Makes room for a row of up to `size` edges, and the margin after it.
inline fn Pool.reserve(edit self, size: Size) {
  proved require size <= 1 << 50
  claim @starts_with(old self) and @used == old @used and @used + size + margin < @edges.size

  if @used + size + margin >= @edges.size { @grow(size) }
}

fn Pool.grow(edit self, size: Size) {
  proved require size <= 1 << 50, @used + size + margin >= @edges.size

  lanes.grow(edit @edges, @used + size + margin + 1, 0)
}

// Takes the next `size` edges as a row. Its fence has to follow them.
inline fn Pool.finish_row(edit self, size: Size) -> Row {
  proved require @used + size + margin < @edges.size, @edges[@used + size] == fence
  proved require is_row(@edges[@used..@used + size])
  claim result == Row { start: old @used, size } and @used == old @used + size + 1
  claim @edges == old @edges
  claim @has(result) and @view(result) == @edges[old @used..old @used + size]

  row = Row { start: @used, size }
  @used += size + 1
  row
}

// Returns the columns of a band's rectangles.
pub fn Pool.row_of(edit self, band: [Rect]) -> Row {
  proved require is_spaced(band)
  claim @extends(old self) and @has(result) and result.size == 2 * band.size
  claim every x: Int { has_column(@view(result), x) == spans(band, x) }

  @reserve(2 * band.size)
  for at, rect in band {
    invariant @starts_with(old self) and @used + 2 * band.size + margin < @edges.size
    invariant every i in 0..2 * at { @edges[@used + i] == edge_of(band, i) }

    @edges[@used + 2 * at] = rect.left
    @edges[@used + 2 * at + 1] = rect.right
  }

  @edges[@used + 2 * band.size] = fence
  proof edges_of_band(band, @edges[@used..@used + 2 * band.size])
  @finish_row(2 * band.size)
}

// Drops all the rows but these, which are moved.
pub inline fn Pool.keep_only(edit self, edit rows: [Row]) {
  proved require every row in rows { @has(row) }
  claim every at, row in rows { @has(row) and @view(row) == (old self).view((old rows)[at]) }

  // They're copied to the end in order, and then to the start together.
  (first, old_end) = (empty_row.start + 1, @used)
  for at in 0..rows.size {
    invariant @starts_with(old self)
    invariant every i in 0..at {
      @has_moved(rows[i], old_end - first, (old self).view((old rows)[i]))
    }

    proof rows_stay(old self, self)
    spec before = self
    moved = @copy_row(rows[at])
    rows[at].start = moved.start - old_end + first
    proof rows_stay(before, self)
  }

  spec before = self
  @edges.copy_items(old_end, first, @used - old_end)
  @used -= old_end - first
  prove every at, row in rows { @has(row) and @view(row) == (old self).view((old rows)[at]) } by {
    row_is_moved(before, self, row, old_end - first, (old self).view((old rows)[at]))
  }
}

inline fn Pool.copy_row(edit self, row: Row) -> Row {
  proved require @has(row)
  claim @starts_with(old self) and result == Row { start: old @used, size: row.size }
  claim @has(result) and @view(result) == (old self).view(row)

  @reserve(row.size)
  if row.is_short() {
    lanes.store(edit @edges, @used, lanes.load(@edges, row.start))
  } else {
    @edges.copy_items(row.start, @used, row.size + 1)
  }

  @finish_row(row.size)
}

// Returns the edges that are strictly between `left` and `right`.
pub inline fn Pool.between(self, row: Row, left: i32, right: i32) -> EdgeRange {
  proved require @has(row), left < right
  claim result.is_between(@view(row), left, right)

  if not row.is_short() { return between_in_long(@edges_of(row), left, right) }

  edges = lanes.load(@edges, row.start)
  EdgeRange {
    from: lanes.first_where(lane => edges[lane] > left),
    to: lanes.first_where(lane => edges[lane] >= right),
  }
}

fn between_in_long(edges: [i32], left: i32, right: i32) -> EdgeRange {
  proved require is_rising(edges), left < right
  claim result.is_between(edges, left, right)

  EdgeRange {
    from: edges.partition_point(edge => edge <= left),
    to: edges.partition_point(edge => edge < right),
  }
}

// Returns the row with the columns from `left` to `right` all in, or all out. `inner` is its edges
// between those two.
pub inline fn Pool.splice(
  edit self,
  row: Row,
  inner: EdgeRange,
  left: i32,
  right: i32,
  is_in: Bool,
) -> Row {
  proved require @has(row), left < right, inner.is_between(@view(row), left, right)
  claim @extends(old self) and @has(result)
  claim every x: Int {
    has_column(@view(result), x)
      == if left <= x < right { is_in } else { has_column((old self).view(row), x) }
  }

  spec source = @view(row)
  proof row_is_laid_out(self, row)
  @reserve(row.size + 2)
  from = inner.from - Int(@edges[row.start + inner.from - 1] == left)
  to = min(inner.to + Int(@edges[row.start + inner.to] == right), row.size)
  prove is_cut(source, from, to, left, right)

  // Both edges are written whether or not they're needed, which saves a branch.
  right_at = from + ((from + Int(is_in)) & 1)
  rest_at = right_at + ((to + Int(is_in)) & 1)
  write_spliced(edit @edges, row, @used, EdgeRange { from, to }, left, right_at, right, rest_at)
  size = rest_at + row.size - to
  proof splice_is_right(source, @edges[@used..@used + size], from, to, left, right, is_in)
  @finish_row(size)
}

// Writes a row at `start`, with `left` and `right` in place of the edges that are `cut`. Each is
// overwritten, unless there's room for it before `right_at` or `rest_at`.
inline fn write_spliced(
  edit edges: [i32],
  row: Row,
  start: Size,
  cut: EdgeRange,
  left: i32,
  right_at: Int,
  right: i32,
  rest_at: Int,
) {
  proved require row.start + row.size < start, start + row.size + margin < edges.size
  proved require 0 <= cut.from <= cut.to <= row.size
  proved require cut.from <= right_at <= cut.from + 1, right_at <= rest_at <= right_at + 1
  claim every at in 0..start { edges[at] == (old edges)[at] }
  claim every at in 0..=rest_at + row.size - cut.to {
    edges[start + at]
      == if at < cut.from {
        (old edges)[row.start + at]
      } else if at < right_at {
        left
      } else if at < rest_at {
        right
      } else {
        (old edges)[row.start + cut.to + at - rest_at]
      }
  }

  if row.is_short() {
    (head, rest) = (lanes.load(edges, row.start), lanes.load(edges, row.start + cut.to))
    edit new = edges[start..start + margin]
    lanes.store(edit new, 0, head)
    new[cut.from] = left
    new[right_at] = right
    lanes.store(edit new, rest_at, rest)
  } else {
    edges.copy_items(row.start, start, cut.from)
    edges[start + cut.from] = left
    edges[start + right_at] = right
    edges.copy_items(row.start + cut.to, start + rest_at, row.size + 1 - cut.to)
  }
}

pub inline fn Pool.are_same(self, a: Row, b: Row) -> Bool {
  proved require @has(a), @has(b)
  claim result == (@view(a) == @view(b))

  (first, second) = (lanes.load(@edges, a.start), lanes.load(@edges, b.start))
  matching = lanes.first_where(lane => first[lane] != second[lane])
  if not a.is_short() {
    return matching == lane_count and @edges_of(a) == @edges_of(b)
  }

  // Their fences have to match too.
  matching > a.size
}

// Returns the columns that are in either row.
pub inline fn Pool.union(edit self, a: Row, b: Row) -> Row {
  proved require @has(a), @has(b)
  claim @extends(old self) and @has(result)
  claim every x: Int {
    has_column(@view(result), x)
      == (has_column((old self).view(a), x) or has_column((old self).view(b), x))
  }

  if (a.size == 0) | (b.size == 0) {
    return if a.size == 0 { b } else { a }
  }

  @reserve(a.size + b.size)
  @finish_row(write_union(edit @edges, a, b, @used))
}

// Writes the union of two rows at `start`, with its fence, and returns its size.
inline fn write_union(edit edges: [i32], a: Row, b: Row, start: Size) -> Size {
  proved require a.start + a.size < start, b.start + b.size < start, a.size > 0
  proved require start + a.size + b.size + margin < edges.size

  spec first = (old edges)[a.start..a.start + a.size]
  spec second = (old edges)[b.start..b.start + b.size]
  proved require is_row(first), edges[a.start + a.size] == fence
  proved require is_row(second), edges[b.start + b.size] == fence
  claim every at in 0..start { edges[at] == (old edges)[at] }
  claim result <= a.size + b.size and edges[start + result] == fence
  claim is_row(edges[start..start + result])
  claim every x: Int {
    has_column(edges[start..start + result], x) == (has_column(first, x) or has_column(second, x))
  }

  var in_a: Int = a.start, in_b: Int = b.start, last: Int = start
  var right = min(edges[in_a], edges[in_b])
  edges[last] = right

  // How many edges of each row have been taken.
  spec var i = 0
  spec var j = 0

  // At first, nothing is merged but the leftmost edge.
  proof merge_begins(first, second, edges[start..=last], right)
  for pass in 0..(a.size + b.size) / 2 {
    invariant every at in 0..start { edges[at] == (old edges)[at] }
    invariant 0 <= i <= a.size and 0 <= j <= b.size and i % 2 == 0 and i + j == 2 * pass
    invariant (in_a == a.start + i and in_b == b.start + j)
      or (in_a == b.start + j and in_b == a.start + i)
    invariant start <= last <= start + max(2 * pass - 2, 0)
    invariant is_merged(first, i, second, j, edges[start..=last], right)

    // A row that has run out is at its fence, which is right of any left edge.
    spec done = edges[start..=last]
    prove edges[a.start + i] == next_left(first, i) and edges[b.start + j] == next_left(second, j)
    next = if edges[in_a] <= edges[in_b] { in_a } else { in_b }
    (in_a, in_b) = (next + 2, in_a + in_b - next)
    spec from_first = next == a.start + i and i < a.size
    prove if from_first {
      next_left(first, i) <= next_left(second, j)
    } else {
      next == b.start + j and j < b.size and next_left(second, j) <= next_left(first, i)
    }

    // These two edges are overwritten, unless there's a gap between them.
    (span_left, span_right) = (edges[next], edges[next + 1])
    edges[last + 1] = right
    edges[last + 2] = span_left
    last += 2 * Int(span_left > right)

    // Whichever row the span came from, the merge has now taken one more of that row's.
    proof if from_first {
      merge_goes_on(first, i, second, j, done, right)
    } else {
      merge_goes_on(second, j, first, i, done, right)
    }

    right = max(right, span_right)
    spec i += if from_first { 2 } else { 0 }
    spec j += if from_first { 0 } else { 2 }
  }

  spec done = edges[start..=last]

  // Both rows are used up, so ending the last span makes their union.
  proof merge_ends(first, second, done, right)
  edges[last + 1] = right
  edges[last + 2] = fence
  last + 2 - start
}

// Writes the widths of the row's gaps at the start of `gaps`, and up to a vector of others.
pub inline fn Pool.list_gaps(self, row: Row, edit gaps: [u32]) {
  proved require @has(row), row.size / 2 + lane_count / 2 <= gaps.size

  proof row_is_laid_out(self, row)
  var done = 0
  loop {
    decreases row.size - done

    edges = lanes.load(@edges, row.start + 1 + 2 * done)
    edit widths = gaps[done..done + lane_count / 2]
    for gap in 0..lane_count / 2 {
      // A width can be too much for an i32, but the difference of the bits is still right.
      widths[gap] = u32.wrap(edges[2 * gap + 1]) -% u32.wrap(edges[2 * gap])
    }

    done += lane_count / 2
    if 2 * done + 2 >= row.size { return }
  }
}

// Returns the row with each gap filled that's no wider than `max_gap`.
pub inline fn Pool.fill_gaps(edit self, row: Row, max_gap: u32) -> Row {
  proved require @has(row)
  claim @extends(old self) and @has(result) and is_filled((old self).view(row), @view(result))

  if row.size <= 2 { return row }

  @reserve(row.size)
  size = @edges.edit_split(@used, (edit earlier, edit new) => {
    write_filled(earlier[row.start..row.start + row.size], max_gap, edit new)
  })

  @finish_row(size)
}

// Writes what `fill_gaps` returns, with its fence, and returns its size.
inline fn write_filled(edges: [i32], max_gap: u32, edit new: [i32]) -> Size {
  proved require is_row(edges), 0 < edges.size < new.size
  claim result <= edges.size and new[result] == fence
  claim is_row(new[..result]) and is_filled(edges, new[..result])

  var last = 0
  new[0] = edges[0]
  for gap in 1..edges.size / 2 {
    invariant is_rising(new[..=last]) and new[0] == edges[0] and new[last] <= edges[2 * gap - 2]

    // No column is lost left of the span that's still open.
    invariant every x: Int {
      if x < new[last] and has_column(edges, x) { has_column(new[..=last], x) }
    }

    (gap_left, gap_right) = (edges[2 * gap - 1], edges[2 * gap])
    new[last + 1] = gap_left
    new[last + 2] = gap_right
    last += 2 * Int(Int(gap_right) - gap_left > max_gap)
  }

  new[last + 1] = edges[edges.size - 1]
  new[last + 2] = fence
  last + 2
}
