// Cuts holes in a rectangle.

import masks
import ./rect { Rect }
import ./strips { Strips }

// The most edges on one axis that a grid has room for. The rectangle and each hole have two.
const max_edges = 32

type Edges = [i32; max_edges]

// Replaces `rects`, which are holes inside `whole`, with the rest of `whole`, as a banded set.
// None of them may be empty.
pub inline fn invert(edit rects: List<Rect>, whole: Rect) {
  if 2 * (rects.size + 1) <= max_edges {
    invert_on_grid(edit rects, whole)
  } else {
    invert_in_strips(edit rects, whole)
  }
}

// The edges cut `whole` into a grid, and each line of that is a word with a bit for each cell. So
// cutting a hole takes no branches.
inline fn invert_on_grid(edit rects: List<Rect>, whole: Rect) {
  var xs: Edges = [whole.right; max_edges], ys: Edges = [whole.bottom; max_edges]
  xs[0] = whole.left
  ys[0] = whole.top
  for at, hole in rects {
    (xs[2 * at + 1], xs[2 * at + 2]) = (hole.left, hole.right)
    (ys[2 * at + 1], ys[2 * at + 2]) = (hole.top, hole.bottom)
  }

  var sorted_xs: Edges = [whole.left; max_edges], sorted_ys: Edges = [whole.top; max_edges]
  all_columns = (u32(1) << sort_in(whole.right, xs, edit sorted_xs)) - 1
  line_count = i32(sort_in(whole.bottom, ys, edit sorted_ys))
  var lines = [u32(0); max_edges]
  for line in 0..max_edges {
    lines[line] = if i32(line) < line_count { all_columns } else { 0 }
  }

  for hole in rects {
    (left, right) =
      (sort_in(hole.left, xs, edit sorted_xs), sort_in(hole.right, xs, edit sorted_xs))
    top = i32(sort_in(hole.top, ys, edit sorted_ys))
    bottom = i32(sort_in(hole.bottom, ys, edit sorted_ys))
    kept = ~((u32(1) << right) - (u32(1) << left))
    for line in 0..max_edges {
      lines[line] = if (top <= i32(line)) & (i32(line) < bottom) {
        lines[line] & kept
      } else {
        lines[line]
      }
    }
  }

  // The last line is always empty, so it can stand for the one above the first.
  var starts =
    u64(masks.bitmask_x32(line => lines[line] != lines[(line + max_edges - 1) % max_edges]))
  rects.clear()
  while starts != 0 {
    line = masks.first_set_bit(starts)
    starts = masks.clear_first_set_bit(starts)
    var edges = u64(lines[line] ^ (lines[line] << 1))
    while edges != 0 {
      left = sorted_xs[masks.first_set_bit(edges)]
      edges = masks.clear_first_set_bit(edges)
      right = sorted_xs[masks.first_set_bit(edges)]
      edges = masks.clear_first_set_bit(edges)
      rects.push(Rect {
        left,
        top: sorted_ys[line],
        right,
        bottom: sorted_ys[masks.first_set_bit(starts)],
      })
    }
  }
}

// Puts one of `edges` in its place in `sorted`, and returns that. Equal edges share their first.
inline fn sort_in(edge: i32, edges: Edges, edit sorted: Edges) -> Size {
  place = masks.bitmask_x32(at => edges[at] < edge).count_ones()
  sorted[place] = edge
  place
}

simd fn invert_in_strips(edit rects: List<Rect>, whole: Rect) {
  var rest = Strips.empty()
  rest.set_to(whole)
  for hole in rects {
    rest.subtract(hole)
    if rest.is_empty() { break }
  }

  rest.join()
  rects = rest.rects()
}
