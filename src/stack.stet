// A stack of windows, which is listed from the bottom up, and the rules for what shows in it.

part proofs/layers

import ./rect { Area, Pixel, Rect, covers, is_banded }

// Any number that you choose for a window, such as its address.
pub type WindowId = u64

// An opaque window hides everything beneath its rectangle. Any other is blended over it.
pub data Window { id: WindowId, rect: Rect, is_opaque: Bool }

// The rectangles to paint one window in. They're in the screen's coordinates, are never empty and
// never overlap. They're listed in bands from top to bottom, and from left to right in each.
pub data Redraw { id: WindowId, rects: List<Rect> }

// What to paint: first the desktop, and then each window in this order, which is from the bottom
// up. Every open window is listed, and one that has nothing to redraw has no rectangles.
//
// `update` is the part of the picture that's new since the last frame, to hand to the display. Its
// rectangles are listed as a window's are.
pub data Frame { desktop: List<Rect>, windows: List<Redraw>, update: List<Rect> }

pub spec fn has_unique_ids(windows: [Window]) -> Bool {
  every j in 0..windows.size {
    every i in 0..j { windows[i].id != windows[j].id }
  }
}

// Whether an opaque window in `above` is over the pixel.
pub spec fn is_hidden(pixel: Pixel, above: [Window]) -> Bool {
  any window in above { window.is_opaque and window.rect.has(pixel) }
}

pub spec fn Window.hides_any_of(self, rect: Rect) -> Bool { @is_opaque and @rect.overlaps(rect) }

// Whether the window at `level` is opaque, and shows at the pixel. At most one window is so.
pub spec fn is_backdrop(level: Int, pixel: Pixel, windows: [Window]) -> Bool {
  0 <= level < windows.size
    and windows[level].is_opaque
    and windows[level].rect.has(pixel)
    and not is_hidden(pixel, windows[level + 1..])
}

pub spec fn shows_opaque(id: WindowId, pixel: Pixel, windows: [Window]) -> Bool {
  any level, window in windows { window.id == id and is_backdrop(level, pixel, windows) }
}

// The windows that a complete repaint would show at a pixel, from the bottom up.
pub spec fn layers_at(pixel: Pixel, windows: [Window]) -> [Window] {
  top = windows.last() else return []
  beneath = layers_at(pixel, windows[..windows.size - 1])
  if not top.rect.has(pixel) { beneath } else if top.is_opaque { [top] } else { beneath + [top] }
}

pub spec fn is_showing(id: WindowId, pixel: Pixel, windows: [Window]) -> Bool {
  any window in layers_at(pixel, windows) { window.id == id }
}

// Where the window at level `from` overlaps each that it passes on its way to level `to`.
pub spec fn crossings(windows: [Window], from: Int, to: Int) -> [Rect] {
  require 0 <= from < windows.size, 0 <= to < windows.size

  passed = if from < to { windows[from + 1..=to] } else { windows[to..from] }
  passed.map(window => window.rect.intersection(windows[from].rect))
}

// Whether one window went from level `from` to level `to`, and the others kept their order.
pub spec fn is_restacked(before: [Window], after: [Window], from: Int, to: Int) -> Bool {
  0 <= from < before.size
    and 0 <= to < after.size
    and after[to] == before[from]
    and after.without(to) == before.without(from)
}

pub spec fn never_overlap(rects: [Rect]) -> Bool {
  every pixel: Pixel {
    every j in 0..rects.size {
      every i in 0..j { not (rects[i].has(pixel) and rects[j].has(pixel)) }
    }
  }
}

pub spec fn Frame.paints(self, pixel: Pixel) -> Bool {
  covers(@desktop, pixel) or any redraw in @windows { covers(redraw.rects, pixel) }
}

// Whether a frame paints each damaged pixel once in every layer that shows there, and nothing else.
// An empty or inside-out rectangle has no pixels, so only `is_banded` rules one out.
pub spec fn Frame.repaints(self, windows: [Window], damaged: [Rect]) -> Bool {
  @windows.size == windows.size
    and is_banded(@desktop)
    and never_overlap(@desktop)
    and (every pixel: Pixel {
      covers(@desktop, pixel) == (covers(damaged, pixel) and not is_hidden(pixel, windows))
    })
    and every level, redraw in @windows { redraw.repaints(windows, level, damaged) }
}

pub spec fn Redraw.repaints(self, windows: [Window], level: Int, damaged: [Rect]) -> Bool {
  0 <= level < windows.size
    and @id == windows[level].id
    and is_banded(@rects)
    and never_overlap(@rects)
    and every pixel: Pixel {
      is_showing = windows[level].rect.has(pixel) and not is_hidden(pixel, windows[level + 1..])
      covers(@rects, pixel) == (covers(damaged, pixel) and is_showing)
    }
}
