// Why stretching a set to fill lines loses none of it, and stays in the box around it.

part of strips

spec fn Strips.has_any_in_column(self, x: Int) -> Bool {
  any at in 0..@strip_count { has_column(@edges_in(at), x) }
}

// Whether the row is one of `pool`'s, and the set has a pixel in each of its columns.
spec fn Strips.has_columns_of(self, pool: Pool, row: Row) -> Bool {
  pool.has(row) and every x: Int {
    if has_column(pool.view(row), x) { @has_any_in_column(x) }
  }
}

// Whether these strips end at `end`, and have all of the set's pixels above that. They have none in
// other columns, or above `top`.
spec fn Strips.is_stretched_to(
  self,
  end: Int,
  pool: Pool,
  tops: [i32],
  rows: [Row],
  top: i32,
) -> Bool {
  opaque
  tops.size == rows.size
    and top <= end
    and is_rising(tops)
    and (if tops.size == 0 {
      end == i32.min_value()
    } else {
      tops[0] == i32.min_value() and tops[tops.size - 1] < end
    })
    and (every at, row in rows {
      @has_columns_of(pool, row) and (row.size == 0 or top <= tops[at])
    })
    and every pixel: Pixel {
      at = rank(tops, pixel.y) - 1
      if @has(pixel) and pixel.y < end { at >= 0 and has_column(pool.view(rows[at]), pixel.x) }
    }
}

// Only the first and last strips of a joined set can be outside the box around it.
proof fn ends_have_pixels(strips: Strips, first: Int, end: Int) {
  spec count = strips.strip_count

  require strips.is_joined(), strips.rect_count > 0
  require first == Int(strips.rows[0].size == 0)
  require end == count - Int(strips.rows[count - 1].size == 0)

  claim first < end
  claim every pixel: Pixel {
    if strips.has(pixel) { strips.tops[first] <= pixel.y < strips.tops[end] }
  }

  claim every box: Rect {
    if strips.is_within(box) {
      box.top <= strips.tops[first] and strips.tops[end] <= box.bottom
    }
  } by {
    edges_are_within(strips, first, box)
    edges_are_within(strips, end - 1, box)
  }
}

proof fn stretched_rows_stay(
  strips: Strips,
  end: Int,
  before: Pool,
  after: Pool,
  tops: [i32],
  rows: [Row],
  top: i32,
) {
  require strips.is_stretched_to(end, before, tops, rows, top), after.extends(before)
  claim strips.is_stretched_to(end, after, tops, rows, top)
}

proof fn strip_is_stretched(
  strips: Strips,
  start: Int,
  end: Int,
  pool: Pool,
  tops: [i32],
  rows: [Row],
  top: i32,
  row: Row,
) {
  require strips.is_stretched_to(start, pool, tops, rows, top), strips.has_columns_of(pool, row)
  require i32.min_value() <= start < end <= i32.max_value()
  require every pixel: Pixel {
    if strips.has(pixel) and start <= pixel.y < end { has_column(pool.view(row), pixel.x) }
  }

  claim strips.is_stretched_to(end, pool, tops + [i32(start)], rows + [row], top)
}

proof fn stretched_is_laid_out(
  strips: Strips,
  end: Int,
  pool: Pool,
  tops: [i32],
  rows: [Row],
  top: i32,
) {
  require strips.is_stretched_to(end, pool, tops, rows, top), top < end
  claim tops.size > 0 and tops[0] == i32.min_value() and tops[tops.size - 1] < end
  claim is_rising(tops) and every row in rows { pool.has(row) }
}

// The first `count` strips of `after` are the stretched ones, and an empty one may follow.
proof fn stretched_is_coarser(before: Strips, after: Strips, count: Int, top: i32, bottom: i32) {
  require 0 < count <= after.strip_count <= count + 1, after.tops[count] == bottom
  require after.rows[count].size == 0
  require before.is_stretched_to(bottom, after.pool, after.tops[..count], after.rows[..count], top)
  require every pixel: Pixel {
    if before.has(pixel) { pixel.y < bottom }
  }

  require every box: Rect {
    if before.is_within(box) { box.top <= top and bottom <= box.bottom }
  }

  claim after.is_coarser_than(before)

  prove every pixel: Pixel {
    if before.has(pixel) { after.has(pixel) }
  }

  prove every pixel: Pixel {
    if after.has(pixel) {
      top <= pixel.y < bottom and before.has_any_in_column(pixel.x)
    }
  }

  prove every box: Rect {
    if before.is_within(box) {
      every at in 0..before.strip_count {
        every edge in before.edges_in(at) { box.left <= edge <= box.right }
      }
    }
  } by {
    prove every at in 0..before.strip_count {
      every edge in before.edges_in(at) { box.left <= edge <= box.right }
    } by {
      edges_are_within(before, at, box)
    }
  }
}
