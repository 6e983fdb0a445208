// Sets of columns, kept side by side in one pool.
//
// A row is its edges, in rising order: a left edge, a right edge, a left edge and so on. It never
// changes, so strips can share one. An edit writes a new row at the end of the pool.

import hint
import ./lanes { lane_count }

// Where a row's edges are in its pool.
pub data Row { start: Size, size: Size }

pub const empty_row = Row { start: 0, size: 0 }

// A row's edges from the index `from`, up to `to`. An odd index is inside a span of columns.
pub data Stretch { from: Size, to: Size }

pub fn Stretch.is_in_span(self) -> Bool { (@from == @to) & (@from % 2 == 1) }

pub fn Stretch.is_in_gap(self) -> Bool { (@from == @to) & (@from % 2 == 0) }

pub type Pool {
  pub readonly edges: List<i32>,
  // The edges from here on are spare.
  pub readonly used: Size,
}

pub fn Pool.new(room: Size) -> Pool {
  Pool { edges: List.filled(max(room, lane_count), 0), used: 0 }
}

pub fn Pool.edges_of(self, row: Row) -> [i32] { @edges[row.start..row.start + row.size] }

pub spec fn Pool.has(self, row: Row) -> Bool {
  row.size % 2 == 0
    and row.start + row.size <= @used <= @edges.size - lane_count
    and every at in row.start + 1..row.start + row.size { @edges[at - 1] < @edges[at] }
}

pub fn Pool.clear(edit self) { @used = 0 }

// Makes room for a row of up to `size` edges.
inline fn Pool.reserve(edit self, size: Size) {
  if @used + size + lane_count > @edges.size { @grow(size) }
}

fn Pool.grow(edit self, size: Size) {
  hint.no_inline()
  @edges.grow_to(max(2 * @edges.size, @used + size + lane_count), 0)
}

inline fn Pool.finish_row(edit self, size: Size) -> Row {
  row = Row { start: @used, size }
  @used += size
  row
}

// Copies in a row from another pool.
pub inline fn Pool.adopt(edit self, other: Pool, row: Row) -> Row {
  @reserve(row.size)
  @edges[@used..@used + row.size].copy_from(other.edges_of(row))
  @finish_row(row.size)
}

// Returns the edges that are strictly between `left` and `right`.
pub inline fn Pool.between(self, row: Row, left: i32, right: i32) -> Stretch {
  @stretch(row, edge => edge <= left, edge => edge < right)
}

// Counts the edges that pass each test.
inline fn Pool.stretch(
  self,
  row: Row,
  is_before: fn(i32) -> Bool,
  is_before_end: fn(i32) -> Bool,
) -> Stretch {
  var from: Size = 0, to: Size = 0, done: Size = 0
  loop {
    own = lanes.first(row.size - done)
    from += (lanes.passing(@edges, row.start + done, is_before) & own).count_ones()
    to += (lanes.passing(@edges, row.start + done, is_before_end) & own).count_ones()
    done += lane_count
    if done >= row.size { return Stretch { from, to } }
  }
}

// Returns the row with the columns from `left` to `right` added.
pub inline fn Pool.add(edit self, row: Row, left: i32, right: i32) -> Row {
  @splice(row, left, right, true)
}

// Returns the row without the columns from `left` to `right`.
pub inline fn Pool.cut(edit self, row: Row, left: i32, right: i32) -> Row {
  @splice(row, left, right, false)
}

// Returns the row with the columns from `left` to `right` all in, or all out.
inline fn Pool.splice(edit self, row: Row, left: i32, right: i32, is_in: Bool) -> Row {
  stretch = @stretch(row, edge => edge < left, edge => edge <= right)
  @reserve(row.size + 2)
  edit edges = @edges[..]
  var end = @used
  lanes.copy_roughly(edit edges, row.start, end, stretch.from)
  end += stretch.from

  // Each edge is written whether or not it's needed, which saves a branch.
  edges[end] = left
  end += (stretch.from + Int(is_in)) % 2
  edges[end] = right
  end += (stretch.to + Int(is_in)) % 2

  rest = row.size - stretch.to
  lanes.copy_roughly(edit edges, row.start + stretch.to, end, rest)
  @finish_row(end + rest - @used)
}

// Returns true for rows that are the same, and for long ones that only begin the same.
pub inline fn Pool.are_alike(self, a: Row, b: Row) -> Bool {
  (a.size == b.size) & ((lanes.differing(@edges, a.start, b.start) & lanes.first(a.size)) == 0)
}

pub inline fn Pool.are_same(self, a: Row, b: Row) -> Bool {
  @are_alike(a, b) and (a.size <= lane_count or @edges_of(a) == @edges_of(b))
}

// Returns the columns that are in either row.
pub inline fn Pool.union(edit self, a: Row, b: Row) -> Row {
  if (a.size == 0) | (b.size == 0) {
    return if a.size == 0 { b } else { a }
  }

  @reserve(a.size + b.size)
  edit edges = @edges[..]
  var in_a = a.start, in_b = b.start, last = @used
  (a_end, b_end) = (a.start + a.size, b.start + b.size)
  var right = min(edges[in_a], edges[in_b])
  edges[last] = right
  for _ in 0..(a.size + b.size) / 2 {
    is_from_a = (in_b == b_end) | ((in_a < a_end) & (edges[in_a] <= edges[in_b]))
    next = if is_from_a { in_a } else { in_b }
    in_a += 2 * Int(is_from_a)
    in_b += 2 * Int(not is_from_a)

    // These two edges are overwritten, unless there's a gap between them.
    edges[last + 1] = right
    edges[last + 2] = edges[next]
    last += 2 * Int(edges[next] > right)
    right = max(right, edges[next + 1])
  }

  edges[last + 1] = right
  @finish_row(last + 2 - @used)
}

// Returns the row with each gap filled that's no wider than `max_gap`.
pub inline fn Pool.fill_gaps(edit self, row: Row, max_gap: Int) -> Row {
  if row.size <= 2 { return row }

  @reserve(row.size)
  edit edges = @edges[..]
  var last = @used
  edges[last] = edges[row.start]
  for gap in 0..row.size / 2 - 1 {
    (start, end) = (edges[row.start + 2 * gap + 1], edges[row.start + 2 * gap + 2])
    edges[last + 1] = start
    edges[last + 2] = end
    last += 2 * Int(Int(end) - start > max_gap)
  }

  edges[last + 1] = edges[row.start + row.size - 1]
  @finish_row(last + 2 - @used)
}
