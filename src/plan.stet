// Works out what each window has to redraw.

import ./bands { Bands }
import ./rect { Area, Pixel, Rect, covers, is_banded }
import ./stack { Frame, Redraw, Window, bands_never_overlap, is_hidden }
import ./strips { Strips }

pub spec fn any_covers(sets: [List<Rect>], pixel: Pixel) -> Bool {
  any rects in sets { covers(rects, pixel) }
}

// Returns a frame whose update is `damaged` outside `spared`. It paints that, and each of the
// `missed` sets too. `extent` is a box around `damaged`, which is left empty.
pub inline fn plan_frame(
  windows: [Window],
  edit damaged: Strips,
  extent: Rect,
  spared: [Rect],
  missed: [List<Rect>],
) -> Frame {
  proved require damaged.is_within(extent), every rect in spared { not rect.is_empty() }
  proved require every rects in missed { is_banded(rects) }
  claim is_banded(result.update) and every pixel: Pixel {
    covers(result.update, pixel) == ((old damaged).has(pixel) and not covers(spared, pixel))
  }

  claim any due: Area {
    result.repaints(windows, due.rects) and every pixel: Pixel {
      covers(due.rects, pixel) == (covers(result.update, pixel) or any_covers(missed, pixel))
    }
  }

  claim damaged.rect_count == 0

  if not spared.is_empty() { subtract_all(edit damaged, spared) }

  damaged.join()
  update = damaged.rects()
  due_box = if missed.is_empty() { extent } else { add_exactly(edit damaged, extent, missed) }
  frame = hand_out(windows, edit damaged, due_box, update)
  damaged.set_to(Rect.empty())
  frame
}

simd fn subtract_all(edit region: Strips, rects: [Rect]) {
  proved require every rect in rects { not rect.is_empty() }
  claim every pixel: Pixel {
    region.has(pixel) == ((old region).has(pixel) and not covers(rects, pixel))
  }

  for rect in rects { region.subtract(rect) }
}

// Adds banded sets with nothing merged, however many rectangles that takes. `extent` is a box
// around the region as it was, and this returns one around all of it.
simd fn add_exactly(edit region: Strips, extent: Rect, sets: [List<Rect>]) -> Rect {
  proved require region.is_within(extent), every rects in sets { is_banded(rects) }
  claim region.is_within(result) and every pixel: Pixel {
    region.has(pixel) == ((old region).has(pixel) or any_covers(sets, pixel))
  }

  var box = extent
  for at, rects in sets {
    invariant region.is_within(box) and every pixel: Pixel {
      region.has(pixel) == ((old region).has(pixel) or any_covers(sets[..at], pixel))
    }

    for done, rect in rects {
      invariant region.is_within(box) and every i in 0..done { box.contains(rects[i]) }

      box = box.hull(rect)
    }

    region.add_bands(rects)
  }

  region.join()
  box
}

// Gives each damaged pixel to the windows over it, from the top down to the first that's opaque.
// `extent` is a box around the damage, which is used up. This is quickest if the damage is joined.
simd fn hand_out(
  windows: [Window],
  edit damaged: Strips,
  extent: Rect,
  take update: List<Rect>,
) -> Frame {
  proved require damaged.is_within(extent)
  claim result.repaints(windows, (old damaged).listed()) and result.update == old update

  var redraws = windows.map(window => Redraw { id: window.id, rects: [] })
  if damaged.is_empty() { return Frame { desktop: [], windows: redraws, update } }

  var outline = damaged.outline(extent), found = Bands.empty()
  for level, window in reverse windows {
    invariant every at in 0..level { redraws[at] == Redraw { id: windows[at].id, rects: [] } }
    invariant every at in level..windows.size {
      redraws[at].repaints(windows, at, (old damaged).listed())
    }

    invariant every pixel: Pixel {
      damaged.has(pixel) == ((old damaged).has(pixel) and not is_hidden(pixel, windows[level..]))
    }

    rect = window.rect.intersection(extent)
    if (rect.left >= rect.right) | (rect.top >= rect.bottom) { continue }

    damaged.carve(edit outline, rect, window.is_opaque, edit found)
    if found.is_empty() { continue }

    // This is why no pixel is painted twice.
    proof bands_never_overlap(found.listed())
    redraws[level].rects = found.take_rects()
    if damaged.is_empty() { return Frame { desktop: [], windows: redraws, update } }
  }

  damaged.join()
  proof bands_never_overlap(damaged.listed())
  Frame { desktop: damaged.rects(), windows: redraws, update }
}
