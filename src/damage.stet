// Collects a frame's damage, which is exact until it passes a limited number of rectangles. Then
// it's merged, as merging.stet says.

import ./merging { Merging, RectLimit }
import ./plan
import ./rect { Area, Pixel, Rect, covers, is_banded }
import ./stack { Frame, Window }
import ./strips { Strips }

// A band with this many rectangles is added whole.
const long_band = 8

pub type Damage {
  pub readonly region: Strips,
  pub readonly max_rects: RectLimit,
  // The box around what really changed. The region never grows beyond it.
  pub readonly extent: Rect,
  merging: Merging = Merging.not_begun(),
}
  claim @region.rect_count <= @max_rects and @region.is_within(@extent)
  claim every method except [set_max_rects] { @max_rects == old @max_rects }

pub spec fn Damage.has(self, pixel: Pixel) -> Bool { @region.has(pixel) }

// Whether this is just `rect`, as it is when a frame begins.
pub spec fn Damage.is_only(self, rect: Rect) -> Bool {
  @is_exact() and @extent == rect and every pixel: Pixel { @has(pixel) == rect.has(pixel) }
}

// Whether this is the damage `before`, with a change added.
pub spec fn Damage.adds(self, before: Damage, changed: [Rect]) -> Bool {
  // No damage is lost.
  (every pixel: Pixel {
    if before.has(pixel) or covers(changed, pixel) { @has(pixel) }
  })
    // It only spreads within the box around the changes.
    and (every box: Rect {
      if before.extent.is_within(box) and (every rect in changed { box.contains(rect) }) {
        @extent.is_within(box)
      }
    })
    // While it's exact, it has nothing else.
    and (every pixel: Pixel {
      if @is_exact() and @has(pixel) { before.has(pixel) or covers(changed, pixel) }
    })
    and (before.is_exact() or not @is_exact())
    // It stays exact for as long as any banded set could hold it within the limit.
    and every exact: List<Rect> {
      is_exact = every pixel: Pixel {
        covers(exact, pixel) == (before.has(pixel) or covers(changed, pixel))
      }

      if before.is_exact() and is_exact and is_banded(exact) and exact.size <= @max_rects {
        @is_exact() and every pixel: Pixel { @has(pixel) == covers(exact, pixel) }
      }
    }
}

pub fn Damage.new(changed: Rect, max_rects: RectLimit) -> Damage {
  claim result.is_only(changed) and result.max_rects == max_rects

  var damage = Damage { region: Strips.empty(), max_rects, extent: Rect.empty() }
  damage.restart(changed)
  damage
}

// Forgets all of the damage, and begins again with `changed`, which may be empty.
pub inline fn Damage.restart(edit self, changed: Rect) {
  claim @is_only(changed)

  @region.set_to(changed)
  @extent = changed
  @merging = Merging.not_begun()
}

// Changes the limit, and merges the damage if it no longer fits.
pub fn Damage.set_max_rects(edit self, max_rects: RectLimit) {
  claim @max_rects == max_rects and @adds(old self, [])
  claim every rects: List<Rect> {
    if (old @region).is_listed_by(rects) and rects.size <= max_rects {
      @region.has_pixels_of(old @region)
    }
  }

  // Otherwise, later changes would be stretched as much as the lower limit called for.
  if max_rects > @max_rects { @merging.stop_stretching() }

  @max_rects = max_rects
  if @region.rect_count > max_rects { @merging.coarsen(edit @region, @extent, max_rects) }
}

// Whether it's just the pixels that changed.
pub fn Damage.is_exact(self) -> Bool { not @merging.has_begun }

// Adds one change.
pub simd fn Damage.add(edit self, changed: [Rect]) {
  proved require is_banded(changed)
  claim @adds(old self, changed)
  claim if changed.is_empty() { identical(self, old self) }

  // Stretching could add to a change that's already damaged, if the lines are ragged. If they're
  // whole it couldn't, but this still saves the pass over the damage that a long band would take.
  if @merging.line_height > 1 and changed.all(rect => @region.holds(rect)) { return }

  for at, rect in changed {
    invariant @only_extended(old self, changed[..at])

    @extend_to(rect)
  }

  add_stretched(edit @region, changed, @merging, @extent)
  if @region.rect_count > @max_rects { @merging.coarsen(edit @region, @extent, @max_rects) }
}

inline fn add_stretched(edit region: Strips, changed: [Rect], merging: Merging, extent: Rect) {
  proved require is_banded(changed), every rect in changed { extent.contains(rect) }
  proved require region.is_within(extent)
  claim has_stretched(region, old region, changed, merging.line_height) and region.is_within(extent)
  claim if changed.is_empty() { identical(region, old region) }

  var at = 0
  while at < changed.size {
    invariant 0 <= at <= changed.size and region.is_within(extent)

    // The rectangles before `at` have been added.
    invariant has_stretched(region, old region, changed[..at], merging.line_height)
    decreases changed.size - at

    rect = merging.stretched(changed[at], extent)
    top = changed[at].top
    if at + long_band <= changed.size and changed[at + long_band - 1].top == top {
      end = changed.partition_point(other => other.top <= top)
      prove at < end and every i in at..end {
        changed[i].top == top and changed[i].bottom == changed[at].bottom
      }

      region.add_band(changed[at..end], rect.top, rect.bottom)
      region.join()
      at = end
    } else {
      region.add(rect)
      at += 1
    }
  }
}

// Whether `after` has the pixels of `before` and `changed`, and no others if lines are one high.
spec fn has_stretched(after: Strips, before: Strips, changed: [Rect], line_height: Int) -> Bool {
  every pixel: Pixel {
    if before.has(pixel) or covers(changed, pixel) {
      after.has(pixel)
    } else {
      line_height > 1 or not after.has(pixel)
    }
  }
}

// Gives the same damage as `add` for a change that's one rectangle, as most are.
pub inline fn Damage.add_rect(edit self, rect: Rect) {
  proved require not rect.is_empty()
  claim @adds(old self, [rect])

  // Unlike `add`, this only looks if the answer depends on it. One rectangle has no long band, and
  // `region.add` would just make the same search again.
  if @merging.is_ragged and @region.holds(rect) { return }

  @extend_to(rect)
  @region.add(@merging.stretched(rect, @extent))
  if @region.rect_count > @max_rects { @merging.coarsen(edit @region, @extent, @max_rects) }
}

// Whether this is `before`, with its extent grown just enough to hold `changed`.
spec fn Damage.only_extended(self, before: Damage, changed: [Rect]) -> Bool {
  identical(@region, before.region)
    and @merging.has_begun == before.merging.has_begun
    and @merging.line_height == before.merging.line_height
    and @max_rects == before.max_rects
    and (changed.size > 0 or identical(self, before))
    and every box: Rect {
      @extent.is_within(box)
        == (before.extent.is_within(box) and every rect in changed { box.contains(rect) })
    }
}

inline fn Damage.extend_to(edit self, rect: Rect) {
  proved require not rect.is_empty()
  claim @only_extended(old self, [rect]) and @extent.contains(rect)

  if @extent.contains(rect) { return }
  @merging.note_growth(@extent, rect)
  @extent = @extent.hull(rect)
}

// Returns a frame whose update is the damage outside `spared`, and begins again with no damage. The
// frame paints that, and each of the `missed` sets too.
pub fn Damage.take_frame(
  edit self,
  windows: [Window],
  spared: [Rect],
  missed: [List<Rect>],
) -> Frame {
  proved require every rect in spared { not rect.is_empty() }
  proved require every rects in missed { is_banded(rects) }
  claim is_banded(result.update) and every pixel: Pixel {
    covers(result.update, pixel) == ((old self).has(pixel) and not covers(spared, pixel))
  }

  claim any due: Area {
    result.repaints(windows, due.rects) and every pixel: Pixel {
      covers(due.rects, pixel) == (covers(result.update, pixel) or plan.any_covers(missed, pixel))
    }
  }

  claim @is_only(Rect.empty())

  frame = plan.plan_frame(windows, edit @region, @extent, spared, missed)
  @restart(Rect.empty())
  frame
}
