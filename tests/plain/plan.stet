// Works out what shows in a stack of windows, and what each has to redraw.

import /src/rect { Pixel, Rect }
import ./region { Region }
import /src/stack { Frame, Redraw, Window, WindowId, is_backdrop, is_hidden, layers_at }

// Returns the pixels of `rect` that no opaque window in `above` hides.
pub fn visible_part(rect: Rect, above: [Window]) -> Region {
  claim every pixel: Pixel {
    result.has(pixel) == (rect.has(pixel) and not is_hidden(pixel, above))
  }

  var visible = Region.of(rect)
  for window in above {
    if visible.rects.is_empty() { break }
    if window.is_opaque { visible.subtract(window.rect) }
  }

  visible
}

// Gives each damaged pixel to the windows over it, from the top down to the first that's opaque.
pub fn plan_frame(windows: [Window], take damaged: Region, update: Region) -> Frame {
  claim result.repaints(windows, old damaged.rects) and result.update == update.rects

  var redraws = windows.map(window => Redraw { id: window.id, rects: [] })
  for level, window in reverse windows {
    invariant every at in level..windows.size {
      redraws[at].repaints(windows, at, old damaged.rects)
    }

    invariant every pixel: Pixel {
      damaged.has(pixel) == ((old damaged).has(pixel) and not is_hidden(pixel, windows[level..]))
    }

    redraws[level].rects = damaged.inside(window.rect).rects
    if window.is_opaque { damaged.subtract(window.rect) }
  }

  Frame { desktop: damaged.rects, windows: redraws, update: update.rects }
}

pub spec fn shows_idle(pixel: Pixel, windows: [Window], reached: [WindowId]) -> Bool {
  any window in layers_at(pixel, windows) { window.is_opaque and not reached.has(window.id) }
}

proof fn idle_is_at_a_level(pixel: Pixel, windows: [Window], reached: [WindowId]) {
  claim shows_idle(pixel, windows, reached) == any level, window in windows {
    is_backdrop(level, pixel, windows) and not reached.has(window.id)
  }

  if not windows.is_empty() {
    idle_is_at_a_level(pixel, windows[..windows.size - 1], reached)
  }
}

// Adds to `reached` each opaque window that shows in `changed`.
pub fn add_reached(edit reached: List<WindowId>, windows: [Window], changed: Region) {
  claim every id in old reached { reached.has(id) }
  claim every pixel: Pixel {
    not (changed.has(pixel) and shows_idle(pixel, windows, reached))
  } by {
    idle_is_at_a_level(pixel, windows, reached)
  }

  claim if changed.rects.is_empty() { reached == old reached }

  if changed.rects.is_empty() { return }
  redraws = plan_frame(windows, changed, changed).windows
  for level, redraw in redraws {
    invariant every at in 0..level {
      if windows[at].is_opaque and not redraws[at].rects.is_empty() { reached.has(windows[at].id) }
    }

    if windows[level].is_opaque and not redraw.rects.is_empty() { reached.push_unique(redraw.id) }
  }
}

// Takes out of `damaged` all that shows of each opaque window that isn't in `reached`.
pub fn spare_idle(edit damaged: Region, windows: [Window], reached: [WindowId]) {
  claim every pixel: Pixel {
    damaged.has(pixel) == ((old damaged).has(pixel) and not shows_idle(pixel, windows, reached))
  } by {
    idle_is_at_a_level(pixel, windows, reached)
  }

  for level, window in windows {
    invariant every pixel: Pixel {
      is_spared = any at in 0..level {
        is_backdrop(at, pixel, windows) and not reached.has(windows[at].id)
      }

      damaged.has(pixel) == ((old damaged).has(pixel) and not is_spared)
    }

    if window.is_opaque and not reached.has(window.id) {
      damaged = damaged.without(visible_part(window.rect, windows[level + 1..]))
    }
  }
}
