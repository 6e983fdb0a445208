// Why the patches that a change overlaps are of just the windows that show in it.

part of reach

// Whether a patch of the window at `at` overlaps any of `rects`.
spec fn meets(at: Int, patches: [Patch], rects: [Rect]) -> Bool {
  any patch in patches {
    patch.level == at and any rect in rects { rect.overlaps(patch.rect) }
  }
}

proof fn patches_are_met(
  patches: [Patch],
  box: Rect,
  rects: [Rect],
  bounds: Rect,
  windows: [Window],
) {
  require are_all_in(patches, box.intersection(bounds), windows)
  require every rect in rects { rect.is_within(box) }
  claim every at in 0..windows.size {
    meets(at, patches, rects) == shows_in(at, rects, bounds, windows)
  }

  prove every patch in patches {
    every rect in rects {
      if rect.overlaps(patch.rect) { shows_in(patch.level, rects, bounds, windows) }
    }
  } by {
    spec corner = Pixel { x: max(rect.left, patch.rect.left), y: max(rect.top, patch.rect.top) }
    prove rect.has(corner) and patch.rect.has(corner)
    prove box.intersection(bounds).has(corner) and is_backdrop(patch.level, corner, windows)
    prove covers(rects, corner) and bounds.has(corner)
  }
}
