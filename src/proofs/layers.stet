// Lemmas on which changes to a stack of windows leave a pixel looking the same.

part of stack

pub proof fn layers_of_join(pixel: Pixel, below: [Window], above: [Window]) {
  claim layers_at(pixel, below + above)
    == if is_hidden(pixel, above) {
      layers_at(pixel, above)
    } else {
      layers_at(pixel, below) + layers_at(pixel, above)
    }

  if not above.is_empty() { layers_of_join(pixel, below, above[..above.size - 1]) }
}

proof fn no_layers(pixel: Pixel, windows: [Window]) {
  claim if every window in windows { not window.rect.has(pixel) } {
    layers_at(pixel, windows).is_empty()
  }
}

pub proof fn showing_is_at_a_level(id: WindowId, pixel: Pixel, windows: [Window]) {
  claim is_showing(id, pixel, windows) == any level, window in windows {
    window.id == id and window.rect.has(pixel) and not is_hidden(pixel, windows[level + 1..])
  }

  if not windows.is_empty() {
    showing_is_at_a_level(id, pixel, windows[..windows.size - 1])
  }
}

// Taking a window out makes no difference where it doesn't show.
pub proof fn removal_is_unseen(pixel: Pixel, windows: [Window], level: Int) {
  require 0 <= level < windows.size
  claim if not windows[level].rect.has(pixel) or is_hidden(pixel, windows[level + 1..]) {
    layers_at(pixel, windows.without(level)) == layers_at(pixel, windows)
  }
}

// Nor does moving one in the stack, unless it passes another that's there, and they aren't hidden.
pub proof fn restack_is_unseen(
  pixel: Pixel,
  before: [Window],
  after: [Window],
  from: Int,
  to: Int,
) {
  require is_restacked(before, after, from, to)

  spec low = min(from, to)
  spec high = max(from, to) + 1
  claim if is_hidden(pixel, before[high..])
      or not before[from].rect.has(pixel)
      or every level in low..high { level == from or not before[level].rect.has(pixel) } {
    layers_at(pixel, after) == layers_at(pixel, before)
  }

  removal_is_unseen(pixel, before, from)
  removal_is_unseen(pixel, after, to)
  if from < to {
    passed = before[from + 1..to + 1]
    no_layers(pixel, passed)
    layers_of_join(pixel, before[..from + 1], passed)
    layers_of_join(pixel, before[..from], passed)
  }

  if to < from {
    passed = before[to..from]
    no_layers(pixel, passed)
    layers_of_join(pixel, after[..to + 1], passed)
    layers_of_join(pixel, after[..to], passed)
  }

  layers_of_join(pixel, before[..high], before[high..])
  layers_of_join(pixel, after[..high], after[high..])
}

pub proof fn bands_never_overlap(rects: [Rect]) {
  require is_banded(rects)
  claim never_overlap(rects)
}

// Some layer shows at every pixel, so a frame paints all that's due.
pub proof fn due_is_painted(frame: Frame, windows: [Window]) {
  claim every due: Area {
    if frame.repaints(windows, due.rects) {
      every pixel: Pixel { frame.paints(pixel) == covers(due.rects, pixel) }
    }
  }
}

pub proof fn backdrop_is_a_layer(id: WindowId, pixel: Pixel, windows: [Window]) {
  claim (any window in layers_at(pixel, windows) { window.id == id and window.is_opaque })
    == shows_opaque(id, pixel, windows)

  if not windows.is_empty() { backdrop_is_a_layer(id, pixel, windows[..windows.size - 1]) }
}

// Where the window that's now at `level` was, before one went from `from` to `to`.
pub spec fn level_before(level: Int, from: Int, to: Int) -> Int {
  if level == to { from } else { level + Int(from <= level < to) - Int(to < level <= from) }
}

// Restacking a translucent window doesn't change which opaque ones show.
pub proof fn restack_moves_levels(before: [Window], after: [Window], from: Int, to: Int) {
  require is_restacked(before, after, from, to), to < before.size
  claim after.size == before.size
  claim every level, window in after { window == before[level_before(level, from, to)] }
  claim every pixel: Pixel {
    every level in 0..after.size {
      if not before[from].is_opaque and is_backdrop(level, pixel, after) {
        is_backdrop(level_before(level, from, to), pixel, before)
      }
    }
  }
}
