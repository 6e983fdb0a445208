// Cuts holes in a rectangle.

part proofs/holes

import masks
import ./bits { bits_between }
import ./proofs/bitwise
import ./rect { Pixel, Rect, comes_before, covers, is_banded }
import ./strips { Strips }

// The most edges on one axis that a grid has room for. The rectangle and each hole have two.
const max_edges = 32

type Edges = [i32; max_edges]

// One axis of a grid. `sorted` has the edges that have been put in their places so far.
type Axis { edges: Edges, sorted: Edges }

// Each line of a grid, with a bit for each of its cells.
type Lines = [u32; max_edges]

pub spec fn are_inside(holes: [Rect], whole: Rect) -> Bool {
  every hole in holes { not hole.is_empty() and whole.contains(hole) }
}

pub spec fn is_rest(rest: [Rect], whole: Rect, holes: [Rect]) -> Bool {
  is_banded(rest) and every pixel: Pixel {
    covers(rest, pixel) == (whole.has(pixel) and not covers(holes, pixel))
  }
}

// Replaces `rects`, which are holes inside `whole`, with the rest of `whole`, as a banded set.
pub inline fn invert(edit rects: List<Rect>, whole: Rect) {
  proved require not whole.is_empty(), are_inside(rects, whole)
  claim is_rest(rects, whole, old rects)

  if 2 * (rects.size + 1) <= max_edges {
    invert_on_grid(edit rects, whole)
  } else {
    invert_in_strips(edit rects, whole)
  }
}

// The edges cut `whole` into a grid, and each line of that is a word with a bit for each cell. So
// cutting a hole takes no branches.
inline fn invert_on_grid(edit rects: List<Rect>, whole: Rect) {
  proved require not whole.is_empty(), are_inside(rects, whole), 2 * (rects.size + 1) <= max_edges
  claim is_rest(rects, whole, old rects)

  var xs = Axis.new(whole.left, whole.right), ys = Axis.new(whole.top, whole.bottom)
  for at, hole in rects {
    invariant every i in 0..at {
      xs.edges[2 * i + 1] == rects[i].left
        and xs.edges[2 * i + 2] == rects[i].right
        and ys.edges[2 * i + 1] == rects[i].top
        and ys.edges[2 * i + 2] == rects[i].bottom
    }

    (xs.edges[2 * at + 1], xs.edges[2 * at + 2]) = (hole.left, hole.right)
    (ys.edges[2 * at + 1], ys.edges[2 * at + 2]) = (hole.top, hole.bottom)
  }

  var lines = whole_grid(edit xs, edit ys, whole)
  for at, hole in rects {
    invariant every pixel: Pixel {
      grid_has(lines, xs, ys, pixel) == (whole.has(pixel) and not covers(rects[..at], pixel))
    }

    cut(edit lines, edit xs, edit ys, hole)
  }

  list_grid(lines, xs, ys, edit rects)
}

inline fn whole_grid(edit xs: Axis, edit ys: Axis, whole: Rect) -> Lines {
  proved require xs.goes_from(whole.left, whole.right), ys.goes_from(whole.top, whole.bottom)
  claim is_grid(result, xs, ys) and xs.edges == old xs.edges and ys.edges == old ys.edges
  claim every pixel: Pixel { grid_has(result, xs, ys, pixel) == whole.has(pixel) }

  proof start_is_placed(xs, whole.left, whole.right)
  proof start_is_placed(ys, whole.top, whole.bottom)
  all_columns = bits_between(0, xs.sort_in(whole.right))
  line_count = i32(ys.sort_in(whole.bottom))
  var lines = [u32(0); max_edges]
  for line in 0..max_edges {
    invariant every i in 0..line {
      lines[i] == if i < line_count { all_columns } else { 0 }
    }

    lines[line] = if i32(line) < line_count { all_columns } else { 0 }
  }

  lines
}

inline fn cut(edit lines: Lines, edit xs: Axis, edit ys: Axis, hole: Rect) {
  proved require is_grid(lines, xs, ys), has_edges(xs, ys, hole), not hole.is_empty()
  claim is_grid(lines, xs, ys) and xs.edges == old xs.edges and ys.edges == old ys.edges
  claim every pixel: Pixel {
    grid_has(lines, xs, ys, pixel) == (grid_has(old lines, xs, ys, pixel) and not hole.has(pixel))
  }

  (left, right) = (xs.sort_in(hole.left), xs.sort_in(hole.right))
  (top, bottom) = (i32(ys.sort_in(hole.top)), i32(ys.sort_in(hole.bottom)))
  columns = bits_between(left, right)
  for line in 0..max_edges {
    invariant every i in 0..max_edges {
      lines[i]
        == if top <= i < min(bottom, line) { (old lines)[i] & ~columns } else { (old lines)[i] }
    }

    lines[line] = if (top <= i32(line)) & (i32(line) < bottom) {
      lines[line] & ~columns
    } else {
      lines[line]
    }
  }

  prove every line in 0..max_edges {
    every k in -1..max_edges {
      has_bit32(lines[line], k)
        == (has_bit32((old lines)[line], k) and not (top <= line < bottom and left <= k < right))
    }
  }
}

// Replaces `rects` with the grid's cells, as a banded set.
inline fn list_grid(lines: Lines, xs: Axis, ys: Axis, edit rects: List<Rect>) {
  proved require is_grid(lines, xs, ys)
  claim is_banded(rects)
  claim every pixel: Pixel { covers(rects, pixel) == grid_has(lines, xs, ys, pixel) }

  // The last line is always empty, so it can stand for the one above the first.
  var starts =
    u64(masks.bitmask_x32(line => lines[line] != lines[(line + max_edges - 1) % max_edges]))
  rects.clear()
  proof lines_are_alike(lines, 0, min(masks.first_set_bit(starts), max_edges))
  while starts != 0 {
    spec next = masks.first_set_bit(starts)

    invariant every k in 0..64 { has_bit(starts, k) == (k >= next and begins_band(lines, k)) }
    invariant starts == 0
      or (ys.is_placed(next) and every rect in rects { rect.bottom <= ys.sorted[next] })
    invariant every pixel: Pixel {
      covers(rects, pixel) == (grid_has(lines, xs, ys, pixel) and cell(ys.edges, pixel.y) < next)
    }

    decreases starts

    line = masks.first_set_bit(starts)
    starts = masks.clear_first_set_bit(starts)
    end = masks.first_set_bit(starts)
    proof lines_are_alike(lines, line + 1, min(end, max_edges))
    proof edge_divides(ys, line)
    proof if starts != 0 { edge_divides(ys, end) }
    if lines[line] != 0 {
      list_line(lines[line], xs, ys.sorted[line], ys.sorted[end], edit rects)
    }
  }
}

// Adds a band that has a line's cells.
inline fn list_line(line: u32, xs: Axis, top: i32, bottom: i32, edit rects: List<Rect>) {
  proved require is_line(line, xs), top < bottom
  proved require is_banded(rects), every rect in rects { rect.bottom <= top }
  claim is_banded(rects) and every rect in rects { rect.bottom <= bottom }
  claim every pixel: Pixel {
    is_new = top <= pixel.y < bottom and has_bit32(line, cell(xs.edges, pixel.x))
    covers(rects, pixel) == (covers(old rects, pixel) or is_new)
  }

  var edges = edges_of(line)
  spec var from = 0
  while edges != 0 {
    invariant 0 <= from <= max_edges and not has_bit32(line, from - 1)
    invariant every k in 0..64 { has_bit(edges, k) == (k >= from and is_edge(line, k)) }
    invariant every rect in rects {
      rect.bottom <= top
        or (rect.top == top and rect.bottom == bottom and cell(xs.edges, rect.right - 1) < from - 1)
    }

    invariant every pixel: Pixel {
      column = cell(xs.edges, pixel.x)
      is_new = top <= pixel.y < bottom and has_bit32(line, column) and column < from
      covers(rects, pixel) == (covers(old rects, pixel) or is_new)
    }

    decreases edges

    left = masks.first_set_bit(edges)
    edges = masks.clear_first_set_bit(edges)
    right = masks.first_set_bit(edges)
    edges = masks.clear_first_set_bit(edges)
    proof cells_are_alike(line, from, left)
    proof cells_are_alike(line, left + 1, min(right, max_edges))
    prove from <= left < right < max_edges and not has_bit32(line, right)
    proof edge_divides(xs, left)
    proof edge_divides(xs, right)
    rect = Rect { left: xs.sorted[left], top, right: xs.sorted[right], bottom }

    rects.push(rect)
    spec from = right + 1
  }

  proof cells_are_alike(line, from, max_edges)
}

inline fn edges_of(line: u32) -> u64 {
  proved require not has_bit32(line, 31)
  claim every k in 0..64 { has_bit(result, k) == is_edge(line, k) } by bits

  u64(line ^ (line <<% 1))
}

inline fn Axis.new(start: i32, end: i32) -> Axis {
  proved require start < end
  claim result.goes_from(start, end)

  var edges: Edges = [end; max_edges]
  edges[0] = start
  Axis { edges, sorted: [start; max_edges] }
}

// Puts one of the edges in its place in `sorted`, and returns that. Equal edges share their first.
inline fn Axis.sort_in(edit self, edge: i32) -> Size {
  proved require @edges.has(edge)
  claim @edges == old @edges and @is_placed(result) and result == place_of(@edges, edge)
  claim every place in 0..max_edges {
    if (old self).is_placed(place) { @is_placed(place) }
  }

  claim every x: Int { (edge <= x) == (result <= cell(@edges, x)) }

  is_less = masks.bitmask_x32(at => @edges[at] < edge)
  proof ones_are_counted(is_less, @edges, edge, max_edges)
  proof edge_has_a_cell(@edges, edge)
  place = is_less.count_ones()
  @sorted[place] = edge
  proof edge_divides(self, place)
  place
}

simd fn invert_in_strips(edit rects: List<Rect>, whole: Rect) {
  proved require not whole.is_empty(), are_inside(rects, whole)
  claim is_rest(rects, whole, old rects)

  var rest = Strips.empty()
  rest.set_to(whole)
  for at, hole in rects {
    invariant every pixel: Pixel {
      rest.has(pixel) == (whole.has(pixel) and not covers(rects[..at], pixel))
    }

    rest.subtract(hole)
    if rest.is_empty() { break }
  }

  rest.join()
  rects = rest.rects()
}
