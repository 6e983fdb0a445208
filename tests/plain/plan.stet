// Works out what shows in a stack of windows, and what each has to redraw.

import /src/rect { Pixel, Rect }
import ./region { Region }
import /src/stack { Frame, Redraw, Window, WindowId, is_hidden }

// Returns the pixels of `rect` that no opaque window in `above` hides.
pub fn visible_part(rect: Rect, above: [Window]) -> Region {
  claim every pixel: Pixel {
    result.has(pixel) == (rect.has(pixel) and not is_hidden(pixel, above))
  }

  var visible = Region.of(rect)
  for window in above {
    if visible.rects.is_empty() { break }
    if window.is_opaque { visible.subtract(window.rect) }
  }

  visible
}

// Gives each damaged pixel to the windows over it, from the top down to the first that's opaque.
pub fn plan_frame(windows: [Window], take damaged: Region) -> Frame {
  claim result.repaints(windows, old damaged.rects)

  var redraws = windows.map(window => Redraw { id: window.id, rects: [] })
  for level, window in reverse windows {
    invariant every at in level..windows.size {
      redraws[at].repaints(windows, at, old damaged.rects)
    }

    invariant every pixel: Pixel {
      damaged.has(pixel) == ((old damaged).has(pixel) and not is_hidden(pixel, windows[level..]))
    }

    redraws[level].rects = damaged.inside(window.rect).rects
    if window.is_opaque { damaged.subtract(window.rect) }
  }

  Frame { desktop: damaged.rects, windows: redraws }
}

// Adds to `reached` each opaque window that shows in `changed`.
pub fn add_reached(edit reached: List<WindowId>, windows: [Window], changed: Region) {
  for level, redraw in plan_frame(windows, changed).windows {
    if windows[level].is_opaque and not redraw.rects.is_empty() { reached.push_unique(redraw.id) }
  }
}

// Takes out of `damaged` all that shows of each opaque window that isn't in `reached`.
pub fn spare_idle(edit damaged: Region, windows: [Window], reached: [WindowId]) {
  for level, window in windows {
    if not window.is_opaque or reached.has(window.id) { continue }
    for rect in visible_part(window.rect, windows[level + 1..]).rects { damaged.subtract(rect) }
  }
}
