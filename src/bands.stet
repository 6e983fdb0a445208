// Lists a banded set from the top down, and merges each band that continues the one above.

import ./rect { Rect }

// The set is the first `size` of `rects`, and its last
// band begins at `last_band`.
pub type Bands { rects: List<Rect> = [], size: Size = 0, last_band: Size = 0 }

pub fn Bands.empty() -> Bands { Bands {} }

pub fn Bands.is_empty(self) -> Bool { @size == 0 }

// Returns the rectangles, and begins again with none.
pub fn Bands.take_rects(edit self) -> List<Rect> {
  @last_band = 0
  copy @rects[..replace(edit @size, 0)]
}

// Adds the part of `band` that's in the spans whose edges these are. They all have to touch it.
pub inline fn Bands.add(edit self, edges: [i32], band: Rect) {
  count = edges.size / 2
  if @size + count > @rects.size { @rects.grow_to(max(2 * (@size + count), 32), band) }

  edit rects = @rects[@last_band..@size + count]
  above = @size - @last_band
  var differences = Int(above != count) | Int(rects[0].bottom != band.top)
  for span in 0..count {
    (left, right) = (max(edges[2 * span], band.left), min(edges[2 * span + 1], band.right))
    differences |= Int((rects[span].left ^ left) | (rects[span].right ^ right))
    rects[above + span] = Rect { ..band, left, right }
  }

  if differences == 0 {
    for span in 0..count { rects[span].bottom = band.bottom }
  } else {
    @last_band = @size
    @size += count
  }
}
