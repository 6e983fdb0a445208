// Works out what each window has to redraw.

import ./rect { Rect }
import ./stack { Frame, Redraw, Window }
import ./strips { Strips }

// Gives each damaged pixel to the windows over it, from the top down to the first that's opaque.
// `extent` is a box around the damage, which is used up.
pub simd fn plan_frame(windows: [Window], edit damaged: Strips, extent: Rect) -> Frame {
  tested claim if every rect in (old damaged).rects() { extent.contains(rect) } {
    result.repaints(windows, (old damaged).rects())
  }

  var redraws = windows.map(window => Redraw { id: window.id, rects: [] })
  var found = List<Rect>()
  for level, window in reverse windows {
    rect = window.rect.intersection(extent)
    if rect.is_empty() { continue }

    damaged.list_inside(rect, edit found)
    if found.is_empty() { continue }

    redraws[level].rects = copy found
    if window.is_opaque { damaged.subtract(rect) }
    if damaged.is_empty() { break }
  }

  Frame { desktop: damaged.rects(), windows: redraws }
}
