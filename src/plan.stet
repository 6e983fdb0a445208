// Works out what shows in a stack of windows, and what each has to redraw.

import ./rect { Pixel, Rect, covers }
import ./stack { Frame, Redraw, Window, is_hidden }
import ./strips { Strips }

// Returns the pixels of `rect` that no opaque window in `above` hides, as a banded set.
pub simd fn visible_part(rect: Rect, above: [Window], edit scratch: Strips) -> List<Rect> {
  tested claim every pixel: Pixel {
    covers(result, pixel) == (rect.has(pixel) and not is_hidden(pixel, above))
  }

  if rect.is_empty() { return [] }

  scratch.clear()
  scratch.add(rect)
  for window in above {
    if window.is_opaque and window.rect.overlaps(rect) { scratch.subtract(window.rect) }
    if scratch.is_empty() { break }
  }

  scratch.rects()
}

// Gives each damaged pixel to the windows over it, from the top down to the first that's opaque.
// `extent` is a box around the damage, which is used up.
pub simd fn plan_frame(windows: [Window], edit damaged: Strips, extent: Rect) -> Frame {
  tested claim if every rect in (old damaged).rects() { extent.contains(rect) } {
    result.repaints(windows, (old damaged).rects())
  }

  var redraws = windows.map(window => Redraw { id: window.id, rects: [] })
  var found = List<Rect>()
  for level, window in reverse windows {
    rect = window.rect.intersection(extent)
    if rect.is_empty() { continue }

    damaged.list_inside(rect, edit found)
    if found.is_empty() { continue }

    redraws[level].rects = copy found
    if window.is_opaque { damaged.subtract(rect) }
    if damaged.is_empty() { break }
  }

  Frame { desktop: damaged.rects(), windows: redraws }
}
