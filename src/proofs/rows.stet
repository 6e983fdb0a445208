// Lemmas on the rows that a pool's edits write.

part of rows

proof fn rows_stay(before: Pool, after: Pool) {
  require after.starts_with(before)
  claim after.extends(before)
}

proof fn row_is_laid_out(pool: Pool, row: Row) {
  require pool.has(row)
  claim 0 < row.start and row.start + row.size < pool.used
  claim pool.edges[row.start - 1] == fence and pool.edges[row.start + row.size] == fence
  claim pool.view(row) == pool.edges[row.start..row.start + row.size]
}

// Whether the pool has these edges, `offset` after where `row` says.
spec fn Pool.has_moved(self, row: Row, offset: Int, edges: [i32]) -> Bool {
  start = row.start + offset
  2 <= row.start
    and 0 <= start < @used
    and @has(Row { ..row, start })
    and @view(Row { ..row, start }) == edges
}

proof fn row_is_moved(before: Pool, after: Pool, row: Row, offset: Int, edges: [i32]) {
  require offset >= 0, before.has_moved(row, offset, edges), after.used == before.used - offset
  require every at in 2..after.used { after.edges[at] == before.edges[at + offset] }
  claim after.has(row) and after.view(row) == edges
}

spec fn edge_of(band: [Rect], at: Int) -> i32 {
  require 0 <= at < 2 * band.size

  if at % 2 == 0 { band[at / 2].left } else { band[at / 2].right }
}

proof fn edges_of_band(band: [Rect], edges: [i32]) {
  require is_spaced(band), edges.size == 2 * band.size
  require every at in 0..edges.size { edges[at] == edge_of(band, at) }
  claim is_row(edges)
  claim every x: Int { has_column(edges, x) == spans(band, x) }
}

// Whether the edges from the index `from` up to `to` are those from `left` to `right`, inclusive.
spec fn is_cut(edges: [i32], from: Int, to: Int, left: i32, right: i32) -> Bool {
  0 <= from <= to <= edges.size
    and (from == 0 or edges[from - 1] < left)
    and (from == edges.size or left <= edges[from])
    and (to == 0 or edges[to - 1] <= right)
    and (to == edges.size or right < edges[to])
}

proof fn splice_is_right(
  before: [i32],
  after: [i32],
  from: Int,
  to: Int,
  left: i32,
  right: i32,
  is_in: Bool,
) {
  spec right_at = from + (from + Int(is_in)) % 2
  spec rest_at = right_at + (to + Int(is_in)) % 2

  require is_row(before), left < right, is_cut(before, from, to, left, right)
  require after.size == rest_at + before.size - to
  require every at in 0..after.size {
    after[at]
      == if at < from {
        before[at]
      } else if at < right_at {
        left
      } else if at < rest_at {
        right
      } else {
        before[to + at - rest_at]
      }
  }

  claim is_row(after)
  claim every x: Int {
    has_column(after, x) == if left <= x < right { is_in } else { has_column(before, x) }
  }

  // Right of the cut, every rank moves by the same even number.
  prove every x: Int {
    if right <= x { rank(after, x) == rank(before, x) - to + rest_at }
  }
}

spec fn next_left(edges: [i32], at: Int) -> i32 { edges.get(at) else fence }

spec fn has_column_before(edges: [i32], end: Int, x: Int) -> Bool {
  has_column(edges, x) and rank(edges, x) < end
}

// Whether `done`, closed by `right`, is the union of `a[..i]` and `b[..j]`.
spec fn is_merged(a: [i32], i: Int, b: [i32], j: Int, done: [i32], right: i32) -> Bool {
  opaque
  done.size % 2 == 1
    and is_rising(done)
    and done[done.size - 1] <= min(next_left(a, i), next_left(b, j))
    and (done[done.size - 1] < right or (i + j == 0 and right == done[done.size - 1]))
    and (i + j > 0 or right == min(next_left(a, 0), next_left(b, 0)))
    and every x: Int {
      (has_column(done, x) and x < right)
        == (has_column_before(a, i, x) or has_column_before(b, j, x))
    }
}

proof fn merge_begins(a: [i32], b: [i32], done: [i32], right: i32) {
  require done == [right], right == min(next_left(a, 0), next_left(b, 0))
  claim is_merged(a, 0, b, 0, done, right)
}

proof fn merge_goes_on(a: [i32], i: Int, b: [i32], j: Int, done: [i32], right: i32) {
  require is_row(a), 0 <= i < a.size, i % 2 == 0, j >= 0, a[i] <= next_left(b, j)
  require is_merged(a, i, b, j, done, right)

  spec more = if a[i] > right { done + [right, a[i]] } else { done }
  claim is_merged(a, i + 2, b, j, more, max(right, a[i + 1]))
}

proof fn merge_ends(a: [i32], b: [i32], done: [i32], right: i32) {
  require is_row(a), is_row(b), a.size > 0, is_merged(a, a.size, b, b.size, done, right)
  claim is_row(done + [right])
  claim every x: Int {
    has_column(done + [right], x) == (has_column(a, x) or has_column(b, x))
  }
}
