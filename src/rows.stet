// Sets of columns, kept side by side in one pool.
//
// A row is its edges, in rising order: a left edge, a right edge, a left edge and so on. It never
// changes, so strips can share one. An edit writes a new row at the end of the pool.

import ./lanes { lane_count }
import ./rect { Rect }

// This is before and after each row, so that a search needn't look at the row's size.
const fence = i32.max_value()

// A pool always has this many spare edges, which is enough to edit a short row with whole vectors.
const margin = 2 * lane_count + 4

// Where a row's edges are in its pool.
pub data Row { start: Size, size: Size }

pub const empty_row = Row { start: 1, size: 0 }

// A short row fits in a vector, with its fence.
fn Row.is_short(self) -> Bool { @size < lane_count }

// A row's edges from the index `from`, up to `to`. An odd index is inside a span of columns.
pub data Stretch { from: Int, to: Int }

pub fn Stretch.is_in_span(self) -> Bool { (@from & 1) == 1 + @to - @from }

pub fn Stretch.is_in_gap(self) -> Bool { (@from & -2) == @to }

pub type Pool {
  edges: List<i32>,
  // The edges from here on are spare.
  pub readonly used: Size = empty_row.start + 1,
}

pub fn Pool.empty() -> Pool { Pool { edges: List.filled(2 * margin, fence) } }

pub fn Pool.room(self) -> Size { @edges.size }

pub fn Pool.edges_of(self, row: Row) -> [i32] { @edges[row.start..row.start + row.size] }

// Returns the edges of the spans that a stretch is in or around.
pub fn Pool.spans_at(self, row: Row, stretch: Stretch) -> [i32] {
  @edges[row.start + (stretch.from & -2)..row.start + ((stretch.to + 1) & -2)]
}

pub fn Pool.has(self, row: Row) -> Bool {
  row.size % 2 == 0
    and 0 < row.start
    and row.start + row.size < @used <= @edges.size - margin
    and @edges[row.start - 1] == fence
    and @edges[row.start + row.size] == fence
    and is_rising(@edges_of(row))
}

pub fn is_rising(edges: [i32]) -> Bool {
  for at in 1..edges.size {
    if edges[at - 1] >= edges[at] { return false }
  }

  true
}

pub fn Pool.clear(edit self) { @used = empty_row.start + 1 }

// Makes room for a row of up to `size` edges, and the margin after it.
inline fn Pool.reserve(edit self, size: Size) {
  if @used + size + margin >= @edges.size { @grow(size) }
}

fn Pool.grow(edit self, size: Size) { lanes.grow(edit @edges, @used + size + margin + 1, 0) }

// Takes the next `size` edges as a row. Its fence has to follow them.
inline fn Pool.finish_row(edit self, size: Size) -> Row {
  row = Row { start: @used, size }
  @used += size + 1
  row
}

// Returns the columns of a band's rectangles.
pub fn Pool.row_of(edit self, band: [Rect]) -> Row {
  @reserve(2 * band.size)
  for at, rect in band {
    @edges[@used + 2 * at] = rect.left
    @edges[@used + 2 * at + 1] = rect.right
  }

  @edges[@used + 2 * band.size] = fence
  @finish_row(2 * band.size)
}

// Drops all the rows but these, which are moved.
pub inline fn Pool.keep_only(edit self, edit rows: [Row]) {
  // They're copied to the end in order, and then to the start together.
  (first, old_end) = (empty_row.start + 1, @used)
  for edit row in rows {
    @reserve(row.size)
    if row.is_short() {
      lanes.store(edit @edges, @used, lanes.load(@edges, row.start))
    } else {
      @edges.copy_items(row.start, @used, row.size + 1)
    }

    row.start = @finish_row(row.size).start - old_end + first
  }

  @edges.copy_items(old_end, first, @used - old_end)
  @used -= old_end - first
}

// Returns the edges that are strictly between `left` and `right`.
pub inline fn Pool.between(self, row: Row, left: i32, right: i32) -> Stretch {
  if not row.is_short() { return between_in_long(@edges_of(row), left, right) }

  edges = lanes.load(@edges, row.start)
  Stretch {
    from: lanes.first_where(lane => edges[lane] > left),
    to: lanes.first_where(lane => edges[lane] >= right),
  }
}

fn between_in_long(edges: [i32], left: i32, right: i32) -> Stretch {
  Stretch {
    from: edges.partition_point(edge => edge <= left),
    to: edges.partition_point(edge => edge < right),
  }
}

// Returns the row with the columns from `left` to `right` all in, or all out. `inner` is its edges
// between those two.
pub inline fn Pool.splice(
  edit self,
  row: Row,
  inner: Stretch,
  left: i32,
  right: i32,
  is_in: Bool,
) -> Row {
  @reserve(row.size + 2)
  edit edges = @edges[..]
  from = inner.from - Int(edges[row.start + inner.from - 1] == left)
  to = min(inner.to + Int(edges[row.start + inner.to] == right), row.size)

  // Both edges are written whether or not they're needed, which saves a branch.
  right_at = from + ((from + Int(is_in)) & 1)
  rest_at = right_at + ((to + Int(is_in)) & 1)
  if row.is_short() {
    (head, rest) = (lanes.load(edges, row.start), lanes.load(edges, row.start + to))
    edit new = edges[@used..@used + margin]
    lanes.store(edit new, 0, head)
    new[from] = left
    new[right_at] = right
    lanes.store(edit new, rest_at, rest)
  } else {
    edges.copy_items(row.start, @used, from)
    edges[@used + from] = left
    edges[@used + right_at] = right
    edges.copy_items(row.start + to, @used + rest_at, row.size + 1 - to)
  }

  @finish_row(rest_at + row.size - to)
}

pub inline fn Pool.are_same(self, a: Row, b: Row) -> Bool {
  (first, second) = (lanes.load(@edges, a.start), lanes.load(@edges, b.start))
  matching = lanes.first_where(lane => first[lane] != second[lane])
  if not a.is_short() {
    return matching == lane_count and @edges_of(a) == @edges_of(b)
  }

  // Their fences have to match too.
  matching > a.size
}

// Returns the columns that are in either row.
pub inline fn Pool.union(edit self, a: Row, b: Row) -> Row {
  if (a.size == 0) | (b.size == 0) {
    return if a.size == 0 { b } else { a }
  }

  @reserve(a.size + b.size)
  edit edges = @edges[..]
  var in_a: Int = a.start, in_b: Int = b.start, last: Int = @used
  var right = min(edges[in_a], edges[in_b])
  edges[last] = right
  for _ in 0..(a.size + b.size) / 2 {
    // A row that has run out is at its fence, which is right of any left edge.
    next = if edges[in_a] <= edges[in_b] { in_a } else { in_b }
    (in_a, in_b) = (next + 2, in_a + in_b - next)

    // These two edges are overwritten, unless there's a gap between them.
    (next_left, next_right) = (edges[next], edges[next + 1])
    edges[last + 1] = right
    edges[last + 2] = next_left
    last += 2 * Int(next_left > right)
    right = max(right, next_right)
  }

  edges[last + 1] = right
  edges[last + 2] = fence
  @finish_row(last + 2 - @used)
}

// Writes the widths of the row's gaps at the start of `gaps`, and up to a vector of others.
pub inline fn Pool.list_gaps(self, row: Row, edit gaps: [u32]) {
  var done = 0
  loop {
    edges = lanes.load(@edges, row.start + 1 + 2 * done)
    edit widths = gaps[done..done + lane_count / 2]
    for gap in 0..lane_count / 2 {
      // A width can be too much for an i32, but the difference of the bits is still right.
      widths[gap] = u32.wrap(edges[2 * gap + 1]) -% u32.wrap(edges[2 * gap])
    }

    done += lane_count / 2
    if 2 * done + 2 >= row.size { return }
  }
}

// Returns the row with each gap filled that's no wider than `max_gap`.
pub inline fn Pool.fill_gaps(edit self, row: Row, max_gap: u32) -> Row {
  if row.size <= 2 { return row }

  @reserve(row.size)
  size = @edges.edit_split(@used, (edit earlier, edit new) => {
    edges = earlier[row.start..row.start + row.size]
    var last = 0
    new[0] = edges[0]
    for gap in 1..row.size / 2 {
      (gap_left, gap_right) = (edges[2 * gap - 1], edges[2 * gap])
      new[last + 1] = gap_left
      new[last + 2] = gap_right
      last += 2 * Int(Int(gap_right) - gap_left > max_gap)
    }

    new[last + 1] = edges[row.size - 1]
    new[last + 2] = fence
    last + 2
  })

  @finish_row(size)
}
