// How far a set has been carved, and why the strips that its outline rules out can be skipped.

part of strips

pub spec fn Outline.has_columns_of(self, other: Outline) -> Bool {
  @left == other.left and @shift == other.shift
}

// Whether `kept` has the bit of each column that has a pixel beside `rect`.
spec fn Outline.keeps_sides(self, kept: u32, rect: Rect) -> Bool {
  every x: Int {
    if 0 <= @column(x) < 32 and not (rect.left <= x < rect.right) { has_bit32(kept, @column(x)) }
  }
}

// Whether `found` is what `before` had in `rect` above the line `y`, and this is what's left.
pub spec fn Strips.is_carved_to(
  self,
  y: Int,
  before: Strips,
  rect: Rect,
  is_taken: Bool,
  found: Bands,
) -> Bool {
  every pixel: Pixel {
    is_found = before.has(pixel) and rect.has(pixel) and pixel.y < y
    covers(found.listed(), pixel) == is_found
      and @has(pixel) == (before.has(pixel) and not (is_found and is_taken))
  }
}

// Whether `count` of a vector of strips from `first` begin above `bottom`, and `hits` has those
// that are wanted, apart from the first `done`.
spec fn Strips.has_hits(
  self,
  first: Int,
  done: Int,
  count: Int,
  hits: u64,
  outline: Outline,
  bottom: i32,
  wanted: u32,
) -> Bool {
  0 <= first
    and 0 <= done <= count <= lane_count
    and first + count <= @strip_count < outline.bits.size
    and (count == lane_count or @tops[first + count] >= bottom)
    and (every k in 0..64 {
      if has_bit(hits, k) { done <= k < count }
    })
    and every at in first + done..first + count {
      @tops[at] < bottom and (has_bit(hits, at - first) or outline.bits[at] & wanted == 0)
    }
}

proof fn columns_are_ordered(outline: Outline, x: Int, later: Int) {
  require x <= later
  claim outline.column(x) <= outline.column(later)
  claim if outline.left <= x { 0 <= outline.column(x) }
}

proof fn sides_are_kept(outline: Outline, rect: Rect, wanted: u32, kept: u32) {
  require kept == ~(wanted & (wanted <<% 1) & (wanted >> 1))
  require every k in 0..32 {
    has_bit32(wanted, k) == (outline.column(rect.left) <= k <= outline.column(rect.right - 1))
  }

  claim outline.keeps_sides(kept, rect)
}

proof fn misses_are_empty(
  strips: Strips,
  outline: Outline,
  rect: Rect,
  wanted: u32,
  from: Int,
  to: Int,
) {
  require outline.maps(strips), 0 <= from <= to <= strips.strip_count
  require every x in rect.left..rect.right { has_bit32(wanted, outline.column(x)) }
  require every at in from..to { outline.bits[at] & wanted == 0 }
  claim every pixel: Pixel {
    not (rect.has(pixel) and strips.tops[from] <= pixel.y < strips.tops[to] and strips.has(pixel))
  }
}

// The spans that a range of edges is in or around have all of a row's columns that `band` has.
proof fn spans_are_inner(edges: [i32], inner: EdgeRange, band: Rect) {
  require is_row(edges), not band.is_empty(), inner.is_between(edges, band.left, band.right)
  require inner.from < inner.to or inner.from % 2 == 1

  spec start = inner.from - inner.from % 2
  spec near = edges[start..inner.to + inner.to % 2]
  claim touches_all(band, near)
  claim every x in band.left..band.right { has_column(near, x) == has_column(edges, x) }
}
