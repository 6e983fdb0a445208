// Works out what each window has to redraw.

import ./bands { Bands }
import ./rect { Rect }
import ./stack { Frame, Redraw, Window }
import ./strips { Strips }

// Gives each damaged pixel to the windows over it, from the top down to the first that's opaque.
// `extent` is a box around the damage, which is used up.
pub simd fn plan_frame(windows: [Window], edit damaged: Strips, extent: Rect) -> Frame {
  tested claim if (old damaged).rects().all(rect => extent.contains(rect)) {
    result.repaints(windows, (old damaged).rects())
  }

  var redraws = windows.map(window => Redraw { id: window.id, rects: [] })
  if damaged.is_empty() { return Frame { desktop: [], windows: redraws } }

  damaged.join()
  var outline = damaged.outline(extent), found = Bands.empty()
  for level, window in reverse windows {
    rect = window.rect.intersection(extent)
    if (rect.left >= rect.right) | (rect.top >= rect.bottom) { continue }

    damaged.carve(edit outline, rect, window.is_opaque, edit found)
    if found.is_empty() { continue }

    redraws[level].rects = found.take_rects()
    if damaged.is_empty() { return Frame { desktop: [], windows: redraws } }
  }

  damaged.join()
  Frame { desktop: damaged.rects(), windows: redraws }
}
