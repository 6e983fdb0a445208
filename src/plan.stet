// Works out what each window has to redraw.

import ./bands { Bands }
import ./rect { Pixel, Rect }
import ./stack { Frame, Redraw, Window, bands_never_overlap, is_hidden }
import ./strips { Strips }

// Gives each damaged pixel to the windows over it, from the top down to the first that's opaque.
// `extent` is a box around the damage, which is used up. This is quickest if the damage is joined.
pub simd fn plan_frame(
  windows: [Window],
  edit damaged: Strips,
  extent: Rect,
  take update: List<Rect>,
) -> Frame {
  proved require damaged.is_within(extent)
  claim result.repaints(windows, (old damaged).listed()) and result.update == old update

  var redraws = windows.map(window => Redraw { id: window.id, rects: [] })
  if damaged.is_empty() { return Frame { desktop: [], windows: redraws, update } }

  var outline = damaged.outline(extent), found = Bands.empty()
  for level, window in reverse windows {
    invariant every at in 0..level { redraws[at] == Redraw { id: windows[at].id, rects: [] } }
    invariant every at in level..windows.size {
      redraws[at].repaints(windows, at, (old damaged).listed())
    }

    invariant every pixel: Pixel {
      damaged.has(pixel) == ((old damaged).has(pixel) and not is_hidden(pixel, windows[level..]))
    }

    rect = window.rect.intersection(extent)
    if (rect.left >= rect.right) | (rect.top >= rect.bottom) { continue }

    damaged.carve(edit outline, rect, window.is_opaque, edit found)
    if found.is_empty() { continue }

    proof bands_never_overlap(found.listed())
    redraws[level].rects = found.take_rects()
    if damaged.is_empty() { return Frame { desktop: [], windows: redraws, update } }
  }

  damaged.join()
  proof bands_never_overlap(damaged.listed())
  Frame { desktop: damaged.rects(), windows: redraws, update }
}
