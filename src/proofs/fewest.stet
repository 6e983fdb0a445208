// No banded set has the same pixels as a joined one in fewer rectangles, since any has to begin a
// rectangle at the top left corner of each of the joined one's.

part of strips

pub proof fn joined_has_fewest(strips: Strips, rects: [Rect]) {
  require strips.is_joined(), strips.is_listed_by(rects)
  claim strips.rect_count <= rects.size

  corners_are_needed(strips, rects, strips.strip_count)
  more_corners_take_more(strips.listed(), rects)
}

spec fn has_corner(rects: [Rect], x: Int, y: Int) -> Bool {
  any rect in rects { rect.left == x and rect.top == y }
}

proof fn more_corners_take_more(fewer: [Rect], more: [Rect]) {
  require is_banded(fewer), is_banded(more)
  require every rect in fewer { has_corner(more, rect.left, rect.top) }
  claim fewer.size <= more.size

  if fewer.last() is some(last) {
    at = more.find_where(rect => rect.left == last.left and rect.top == last.top) else 0
    more_corners_take_more(fewer[..fewer.size - 1], more[..at])
  }
}

proof fn corners_are_needed(strips: Strips, rects: [Rect], end: Int) {
  require strips.is_joined(), strips.is_listed_by(rects), 0 <= end <= strips.strip_count
  claim every rect in strips.listed_to(end) { has_corner(rects, rect.left, rect.top) }

  if end > 0 {
    corners_are_needed(strips, rects, end - 1)
    edges = strips.edges_in(end - 1)
    prove every span in 0..edges.size / 2 {
      has_corner(rects, edges[2 * span], strips.tops[end - 1])
    } by {
      corner_is_needed(strips, rects, end - 1, span)
    }
  }
}

proof fn corner_is_needed(strips: Strips, rects: [Rect], at: Int, span: Int) {
  require strips.is_joined(), strips.is_listed_by(rects), 0 <= at < strips.strip_count
  require 0 <= span < strips.edges_in(at).size / 2

  spec edges = strips.edges_in(at)
  spec (left, top) = (edges[2 * span], strips.tops[at])
  claim has_corner(rects, left, top)

  prove covers(rects, Pixel { x: left, y: top })
    and not covers(rects, Pixel { x: left - 1, y: top })
  own = rects[rects.find_where(rect => rect.has(Pixel { x: left, y: top })) else 0]

  // The rectangle that has the corner can't reach further left, where the set has a gap.
  prove own.left == left

  // Otherwise the strip above would have the same columns, and the two would have been joined.
  if own.top < top {
    strip_has_its_row(strips, at - 1)
    prove every rect in rects {
      (rect.top <= top < rect.bottom) == (rect.top < top <= rect.bottom)
    }

    prove every x: Int {
      (pixel, above) = (Pixel { x, y: top }, Pixel { x, y: top - 1 })
      covers(rects, pixel) == covers(rects, above)
        and has_column(edges, x) == strips.has(pixel)
        and has_column(strips.edges_in(at - 1), x) == strips.has(above)
    }

    columns_decide_edges(edges, strips.edges_in(at - 1), edges.size + 1)
  }
}

proof fn columns_decide_edges(a: [i32], b: [i32], end: Int) {
  require is_rising(a), is_rising(b), every x: Int { has_column(a, x) == has_column(b, x) }
  claim every at in 0..end { a.get(at) == b.get(at) }
  claim if end > a.size { a == b }
  decreases max(end, 0)

  if end > 0 {
    at = end - 1
    columns_decide_edges(a, b, at)
  }
}
