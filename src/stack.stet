// Works out what shows in a stack of windows, which is listed from the bottom up.

import ./rect { Rect }
import ./region { Region }

// Any number that you choose for a window, such as its address.
pub type WindowId = u64

// An opaque window hides everything beneath its rectangle. Any other is blended over it.
pub data Window { id: WindowId, rect: Rect, is_opaque: Bool }

// The rectangles to paint one window in. They're in the screen's coordinates, and never overlap.
pub data Redraw { id: WindowId, rects: List<Rect> }

// What to paint: first the desktop, and then each window in this order, which is from the bottom
// up. Every open window is listed, and one that has nothing to redraw has no rectangles.
pub data Frame { desktop: List<Rect>, windows: List<Redraw> }

// Returns the pixels of `rect` that no opaque window in `above` hides.
pub fn visible_part(rect: Rect, above: [Window]) -> Region {
  var visible = Region.of(rect)
  for window in above {
    if visible.rects.is_empty() { break }
    if window.is_opaque { visible.subtract(window.rect) }
  }

  visible
}

// Gives each damaged pixel to the windows over it, from the top down to the first that's opaque.
pub fn plan_frame(windows: [Window], take damaged: Region) -> Frame {
  var redraws = windows.map(window => Redraw { id: window.id, rects: [] })
  for level, window in reverse windows {
    redraws[level].rects = damaged.inside(window.rect).rects
    if window.is_opaque { damaged.subtract(window.rect) }
  }

  Frame { desktop: damaged.rects, windows: redraws }
}
