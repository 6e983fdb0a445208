// How a grid's cells stand for pixels.
//
// An edge's place is the number of edges that are less than it. A pixel is in the cell before the
// place that the next pixel would have, so an edge's place divides cells as the edge does pixels.

part of holes

spec fn place_of(edges: Edges, x: Int) -> Int {
  opaque

  claim 0 <= result <= max_edges

  edges.count(edge => edge < x)
}

spec fn cell(edges: Edges, x: Int) -> Int { place_of(edges, x + 1) - 1 }

// Whether an edge has been put in this place.
spec fn Axis.is_placed(self, place: Int) -> Bool {
  0 <= place < max_edges
    and place_of(@edges, @sorted[place]) == place
    and place <= cell(@edges, @sorted[place])
}

spec fn Axis.goes_from(self, start: i32, end: i32) -> Bool {
  @edges[0] == start
    and @sorted[0] == start
    and @edges[max_edges - 1] == end
    and every edge in @edges { start <= edge }
}

spec fn has_edges(xs: Axis, ys: Axis, hole: Rect) -> Bool {
  xs.edges.has(hole.left)
    and xs.edges.has(hole.right)
    and ys.edges.has(hole.top)
    and ys.edges.has(hole.bottom)
}

spec fn is_edge(line: u32, k: Int) -> Bool { has_bit32(line, k) != has_bit32(line, k - 1) }

spec fn line_above(lines: Lines, at: Int) -> u32 { lines.get(at - 1) else 0 }

spec fn begins_band(lines: Lines, at: Int) -> Bool {
  0 <= at < max_edges and lines[at] != line_above(lines, at)
}

spec fn is_line(line: u32, xs: Axis) -> Bool {
  not has_bit32(line, max_edges - 1) and every k in 0..max_edges {
    if is_edge(line, k) { xs.is_placed(k) }
  }
}

// Whether the cells only change at the places of edges, and those at the far sides are empty.
spec fn is_grid(lines: Lines, xs: Axis, ys: Axis) -> Bool {
  lines[max_edges - 1] == 0 and every at in 0..max_edges {
    is_line(lines[at], xs) and (ys.is_placed(at) or not begins_band(lines, at))
  }
}

spec fn grid_has(lines: Lines, xs: Axis, ys: Axis, pixel: Pixel) -> Bool {
  at = cell(ys.edges, pixel.y)
  at >= 0 and has_bit32(lines[at], cell(xs.edges, pixel.x))
}

proof fn edge_has_a_cell(edges: Edges, edge: i32) {
  require edges.has(edge)
  claim place_of(edges, edge) <= cell(edges, edge)
}

proof fn edge_divides(axis: Axis, place: Int) {
  require axis.is_placed(place)

  spec edge = axis.sorted[place]
  claim every x: Int { (edge <= x) == (place <= cell(axis.edges, x)) }
}

proof fn start_is_placed(axis: Axis, start: i32, end: i32) {
  require axis.goes_from(start, end)
  claim axis.is_placed(0) and every x: Int { (start <= x) == (0 <= cell(axis.edges, x)) }
}

proof fn ones_are_counted(mask: u32, edges: Edges, x: i32, end: Int) {
  require 0 <= end <= max_edges
  require every k in 0..max_edges { has_bit32(mask, k) == (k < end and edges[k] < x) }
  claim mask.count_ones() == edges[..end].count(edge => edge < x)
  claim if end == max_edges { mask.count_ones() == place_of(edges, x) }
  decreases end

  if end > 0 {
    if has_bit32(mask, end - 1) {
      bitwise.bit_is_cleared(mask, end - 1)
      ones_are_counted(mask ^ (u32(1) << (end - 1)), edges, x, end - 1)
    } else {
      ones_are_counted(mask, edges, x, end - 1)
    }
  }
}

proof fn lines_are_alike(lines: Lines, start: Int, end: Int) {
  require 0 <= start <= end <= max_edges, every at in start..end { not begins_band(lines, at) }
  claim every at in start..end { lines[at] == line_above(lines, start) }
  decreases end

  if start < end { lines_are_alike(lines, start, end - 1) }
}

proof fn cells_are_alike(line: u32, start: Int, end: Int) {
  require 0 <= start <= end <= max_edges, every k in start..end { not is_edge(line, k) }
  claim every k in start..end { has_bit32(line, k) == has_bit32(line, start - 1) }
  decreases end

  if start < end { cells_are_alike(line, start, end - 1) }
}
