// What a rising list of edges means: they cut a line into pieces, and every second piece is a span.
// Only claims use this.

import ./rect { Pixel, Rect, covers, is_banded }

pub spec fn is_rising(edges: [i32]) -> Bool {
  every j in 0..edges.size {
    every i in 0..j { edges[i] < edges[j] }
  }
}

// How many of some rising edges are at or before `x`.
pub spec fn rank(edges: [i32], x: Int) -> Int {
  opaque

  claim 0 <= result <= edges.size
  claim result == 0 or edges[result - 1] <= x
  claim result == edges.size or x < edges[result]

  edges.find_where(edge => edge > x) else edges.size
}

pub spec fn has_column(edges: [i32], x: Int) -> Bool { rank(edges, x) % 2 == 1 }

pub spec fn is_row(edges: [i32]) -> Bool { edges.size % 2 == 0 and is_rising(edges) }

// Whether `after` is `before` with some gaps filled.
pub spec fn is_filled(before: [i32], after: [i32]) -> Bool {
  after.size <= before.size and every x: Int {
    (not has_column(before, x) or has_column(after, x))
      and (not has_column(after, x) or before[0] <= x < before[before.size - 1])
  }
}

// A rectangle from `top` to `bottom` for each span.
pub spec fn band_of(edges: [i32], top: i32, bottom: i32) -> [Rect] {
  claim result.size == edges.size / 2
  claim every at, rect in result {
    rect == Rect { left: edges[2 * at], top, right: edges[2 * at + 1], bottom }
  }

  range_list(0, edges.size / 2).map(at => {
    Rect { left: edges[2 * at], top, right: edges[2 * at + 1], bottom }
  })
}

pub proof fn band_has_columns(edges: [i32], top: i32, bottom: i32) {
  require is_row(edges), top < bottom

  spec band = band_of(edges, top, bottom)
  claim is_banded(band)
  claim every pixel: Pixel {
    covers(band, pixel) == (top <= pixel.y < bottom and has_column(edges, pixel.x))
  }
}

pub proof fn edge_is_added(edges: [i32], edge: i32) {
  require is_rising(edges), edges.size == 0 or edges[edges.size - 1] < edge
  claim is_rising(edges + [edge])
  claim every x: Int { rank(edges + [edge], x) == rank(edges, x) + Int(edge <= x) }
}

// There are only so many i32s.
pub proof fn rising_is_short(edges: [i32]) {
  require is_rising(edges)
  claim edges.size <= 1 << 32

  prove every at in 0..edges.size { edges[at] >= i32.min_value() + at }
}
