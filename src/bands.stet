// Lists a banded set from the top down, and merges each band that continues the one above.

import ./edges { band_has_columns, band_of, has_column, is_row }
import ./rect { Pixel, Rect, bands_are_stacked, covers, is_banded }

// The set is the first `size` of `rects`, and its last band begins at `last_band`.
pub type Bands { rects: List<Rect> = [], size: Size = 0, last_band: Size = 0 }
  claim @last_band <= @size <= @rects.size and is_banded(@rects[..@size])
  claim every j in @last_band..@size {
    @rects[j].bottom == @rects[@last_band].bottom
      and every i in 0..@last_band { @rects[i].bottom <= @rects[j].top }
  }

pub spec fn Bands.listed(self) -> [Rect] {
  claim is_banded(result)

  @rects[..@size]
}

pub spec fn Bands.ends_by(self, y: Int) -> Bool {
  every rect in @listed() { rect.bottom <= y }
}

pub fn Bands.empty() -> Bands { Bands {} }

pub fn Bands.is_empty(self) -> Bool { @size == 0 }

// Returns the rectangles, and begins again with none.
pub fn Bands.take_rects(edit self) -> List<Rect> {
  claim result == (old self).listed() and @is_empty()

  @last_band = 0
  copy @rects[..replace(edit @size, 0)]
}

// Adds the part of `band` that's in the spans whose edges these are, which all touch it.
pub inline fn Bands.add(edit self, edges: [i32], band: Rect) {
  proved require touches_all(band, edges), @ends_by(band.top)
  claim @ends_by(band.bottom)
  claim every pixel: Pixel {
    covers(@listed(), pixel)
      == (covers((old self).listed(), pixel) or (band.has(pixel) and has_column(edges, pixel.x)))
  }

  count = edges.size / 2
  if @size + count > @rects.size { @rects.grow_to(max(2 * (@size + count), 32), band) }

  spec new = clipped(edges, band)
  edit rects = @rects[@last_band..@size + count]
  above = @size - @last_band
  var differences = Int(above != count) | Int(rects[0].bottom != band.top)
  for span in 0..count {
    invariant every i in 0..above { rects[i] == (old @rects)[@last_band + i] }
    invariant every i in 0..span { rects[above + i] == new[i] }
    invariant if differences == 0 {
      above == count and rects[0].bottom == band.top and every i in 0..span {
        rects[i].left == new[i].left and rects[i].right == new[i].right
      }
    }

    (left, right) = (max(edges[2 * span], band.left), min(edges[2 * span + 1], band.right))
    differences = with_differences(differences, rects[span], left, right)
    rects[above + span] = Rect { ..band, left, right }
  }

  proof clipped_has_columns(edges, band)
  if differences == 0 {
    for span in 0..count {
      invariant every i in 0..count {
        before = (old @rects)[@last_band + i]
        rects[i] == if i < span { Rect { ..before, bottom: band.bottom } } else { before }
      }

      rects[span].bottom = band.bottom
    }

    proof band_is_continued((old self).listed(), @rects[..@size], new, band)
  } else {
    @last_band = @size
    @size += count
    prove @rects[..@size] == (old self).listed() + new
    proof bands_are_stacked((old self).listed(), new, band.top)
  }
}

// Comparing by bits takes no branch.
inline fn with_differences(differences: Int, rect: Rect, left: i32, right: i32) -> Int {
  claim (result == 0) == (differences == 0 and rect.left == left and rect.right == right) by bits

  differences | Int((rect.left ^ left) | (rect.right ^ right))
}

// Whether there are some spans, and each has a column of `band`.
pub spec fn touches_all(band: Rect, edges: [i32]) -> Bool {
  not band.is_empty()
    and is_row(edges)
    and edges.size > 0
    and band.left < edges[1]
    and edges[edges.size - 2] < band.right
}

spec fn clipped(edges: [i32], band: Rect) -> [Rect] {
  band_of(edges, band.top, band.bottom).map(rect => rect.intersection(band))
}

proof fn clipped_has_columns(edges: [i32], band: Rect) {
  require touches_all(band, edges)
  claim is_banded(clipped(edges, band))
  claim every pixel: Pixel {
    covers(clipped(edges, band), pixel) == (band.has(pixel) and has_column(edges, pixel.x))
  }
}

// Stretching the last band down is the same as adding `new` beneath it.
proof fn band_is_continued(before: [Rect], after: [Rect], new: [Rect], band: Rect) {
  spec start = before.size - new.size

  require is_banded(before), after.size == before.size, start >= 0, band.top < band.bottom
  require every i in 0..start { after[i] == before[i] }
  require every j in start..before.size {
    before[j].bottom == band.top
      and after[j] == Rect { ..before[j], bottom: band.bottom }
      and new[j - start] == Rect { ..before[j], top: band.top, bottom: band.bottom }
      and every i in 0..start { before[i].bottom <= before[j].top }
  }

  claim is_banded(after)
  claim every pixel: Pixel {
    covers(after, pixel) == (covers(before, pixel) or covers(new, pixel))
  }
}
