// Words for how a set's strips are laid out, and lemmas on the edits that keep its pixels.

part of strips

spec fn Strips.strip_has(self, at: Int, y: Int) -> Bool {
  0 <= at < @strip_count and @tops[at] <= y < @tops[at + 1]
}

// Whether a strip is level with some of `rect`.
spec fn Strips.crosses(self, at: Int, rect: Rect) -> Bool {
  0 <= at < @strip_count
    and rect.top < rect.bottom
    and @tops[at] < rect.bottom
    and rect.top < @tops[at + 1]
}

// Whether the strips are the same, though their rows may have moved.
spec fn Strips.has_strips_of(self, before: Strips) -> Bool {
  @strip_count == before.strip_count
    and @rect_count == before.rect_count
    and @tops == before.tops
    and every at in 0..@strip_count { @edges_in(at) == before.edges_in(at) }
}

spec fn Strips.only_grew_from(self, before: Strips) -> Bool {
  @strip_count == before.strip_count
    and @rect_count == before.rect_count
    and identical(@pool, before.pool)
    and (every at in 0..=@strip_count { @tops[at] == before.tops[at] })
    and every at in 0..@strip_count { @rows[at] == before.rows[at] }
}

// Whether the strip `at` of `before` was split at `rect`'s top and bottom, and `part` is the piece
// between them. Only that piece may have new columns.
spec fn Strips.is_split_from(self, before: Strips, at: Int, rect: Rect, part: Int) -> Bool {
  added = @strip_count - before.strip_count
  0 <= at < before.strip_count
    and part == at + Int(before.tops[at] < rect.top)
    and added == part - at + Int(before.tops[at + 1] > rect.bottom)
    and @pool.extends(before.pool)
    and @tops[part] == max(before.tops[at], rect.top)
    and @tops[part + 1] == min(before.tops[at + 1], rect.bottom)
    and (every i in 0..=at { @tops[i] == before.tops[i] })
    and (every i in at + added + 1..=@strip_count { @tops[i] == before.tops[i - added] })
    and every i in 0..@strip_count {
      i == part or @rows[i] == before.rows[if i < at { i } else { max(at, i - added) }]
    }
}

proof fn strip_has_its_row(strips: Strips, at: Int) {
  require 0 <= at < strips.strip_count
  claim every pixel: Pixel {
    if strips.strip_has(at, pixel.y) {
      strips.has(pixel) == has_column(strips.edges_in(at), pixel.x)
    }
  }
}

proof fn edges_are_within(strips: Strips, at: Int, box: Rect) {
  require 0 <= at < strips.strip_count, strips.is_within(box)

  spec edges = strips.edges_in(at)
  claim every edge in edges { box.left <= edge <= box.right }
  claim edges.size == 0 or (box.top <= strips.tops[at] and strips.tops[at + 1] <= box.bottom)

  if edges.size > 0 {
    prove strips.has(Pixel { x: edges[0], y: strips.tops[at] })
    prove strips.has(Pixel { x: edges[edges.size - 1] - 1, y: strips.tops[at + 1] - 1 })
  }
}

// With no edge inside `rect`, a strip has all of its columns or none.
proof fn strip_is_even(strips: Strips, at: Int, rect: Rect, inner: EdgeRange) {
  require 0 <= at < strips.strip_count, inner.from == inner.to
  require inner.is_between(strips.edges_in(at), rect.left, rect.right)
  claim every pixel: Pixel {
    if rect.has(pixel) and strips.strip_has(at, pixel.y) {
      strips.has(pixel) == (inner.from % 2 == 1)
    }
  }
}

proof fn new_rows_are_unseen(before: Strips, after: Strips) {
  require after.strip_count == before.strip_count, after.pool.extends(before.pool)
  require after.tops == before.tops, after.rows == before.rows
  claim after.has_pixels_of(before)
}

// Even with a strip for every line of the plane, the count of rectangles fits in an Int.
proof fn total_is_bounded(rows: [Row], tops: [i32], at: Int) {
  require is_rising(tops), rows.size < tops.size, 0 <= at < rows.size
  require every row in rows { row.size <= 1 << 32 }
  claim rows.size < 1 << 32 and rows[at].size / 2 <= span_total(rows) <= rows.size * (1 << 31)

  rising_is_short(tops)
}

proof fn total_after_split(before: [Row], after: [Row], at: Int, added: Int) {
  require 0 <= at < before.size, 0 <= added <= 2, after.size == before.size + added
  require every i, row in after {
    row == before[if i < at { i } else { max(at, i - added) }]
  }

  claim span_total(after) == span_total(before) + added * (before[at].size / 2)

  if added == 1 { prove after.without(at) == before }
  if added == 2 { prove after.without(at).without(at) == before }
}

proof fn strips_are_listed(strips: Strips, end: Int) {
  require 0 <= end <= strips.strip_count

  spec rects = strips.listed_to(end)
  claim is_banded(rects) and rects.size == span_total(strips.rows[..end])
  claim every rect in rects { rect.bottom <= strips.tops[end] }
  claim every pixel: Pixel {
    covers(rects, pixel) == (strips.has(pixel) and pixel.y < strips.tops[end])
  }

  if end > 0 {
    strips_are_listed(strips, end - 1)
    band_has_columns(strips.edges_in(end - 1), strips.tops[end - 1], strips.tops[end])
  }
}
