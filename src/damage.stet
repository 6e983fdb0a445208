// Collects a frame's damage, and keeps it to a limited number of rectangles.
//
// Damage is exact until it passes the limit. Then it's made coarser: rectangles grow up and down to
// fill lines of the same height, so that they share bands, and the narrowest gaps are filled.
// The lines double in height until that's enough. A rectangle that's far from the others keeps its
// width, which a grid of tiles or one bounding box wouldn't allow.

import ./lines
import ./plan
import ./rect { Area, Pixel, Rect, covers, is_banded }
import ./stack { Frame, Window }
import ./strips { Strips }

pub type RectLimit = Int where it >= 1

type LineHeight = Int where 1 <= it <= lines.max_height

// Gaps of up to this many times the height of a line are filled.
const gap_per_line_height = 4

// A band with this many rectangles is added whole.
const long_band = 8

pub type Damage {
  pub readonly region: Strips,
  pub readonly max_rects: RectLimit,
  // The box around what really changed. The region never grows beyond it.
  pub readonly extent: Rect,
  // Whether it has passed the limit, and so may have pixels that didn't change.
  is_merged: Bool = false,
  // This is 1 until the damage has to be coarser, and again once the limit is raised.
  line_height: LineHeight = 1,
  // Whether the extent has grown taller since the lines were last filled. If so, some rectangles
  // may stop partway through a line. Otherwise, stretching one that's already damaged adds nothing.
  is_ragged: Bool = false,
}
  claim @region.rect_count <= @max_rects and @region.is_within(@extent)
  claim lines.is_height(@line_height) and (@is_merged or @line_height == 1)
  claim every method except [set_max_rects] { @max_rects == old @max_rects }

pub spec fn Damage.has(self, pixel: Pixel) -> Bool { @region.has(pixel) }

// Whether this is just `rect`, as it is when a frame begins.
pub spec fn Damage.is_only(self, rect: Rect) -> Bool {
  @is_exact() and @extent == rect and every pixel: Pixel { @has(pixel) == rect.has(pixel) }
}

// Whether this is the damage `before`, with a change added.
pub spec fn Damage.adds(self, before: Damage, changed: [Rect]) -> Bool {
  // No damage is lost.
  (every pixel: Pixel {
    if before.has(pixel) or covers(changed, pixel) { @has(pixel) }
  })
    // It only spreads within the box around the changes.
    and (every box: Rect {
      if before.extent.is_within(box) and (every rect in changed { box.contains(rect) }) {
        @extent.is_within(box)
      }
    })
    // While it's exact, it has nothing else.
    and (every pixel: Pixel {
      if @is_exact() and @has(pixel) { before.has(pixel) or covers(changed, pixel) }
    })
    and (before.is_exact() or not @is_exact())
    // It stays exact for as long as any banded set could hold it within the limit.
    and every exact: List<Rect> {
      is_exact = every pixel: Pixel {
        covers(exact, pixel) == (before.has(pixel) or covers(changed, pixel))
      }

      if before.is_exact() and is_exact and is_banded(exact) and exact.size <= @max_rects {
        @is_exact() and every pixel: Pixel { @has(pixel) == covers(exact, pixel) }
      }
    }
}

pub fn Damage.new(changed: Rect, max_rects: RectLimit) -> Damage {
  claim result.is_only(changed) and result.max_rects == max_rects

  var damage = Damage { region: Strips.empty(), max_rects, extent: Rect.empty() }
  damage.restart(changed)
  damage
}

// Forgets all of the damage, and begins again with `changed`, which may be empty.
pub fn Damage.restart(edit self, changed: Rect) {
  claim @is_only(changed)

  @region.set_to(changed)
  @extent = changed
  @is_merged = false
  @line_height = 1
  @is_ragged = false
}

// Changes the limit, and merges the damage if it no longer fits.
pub fn Damage.set_max_rects(edit self, max_rects: RectLimit) {
  claim @max_rects == max_rects and @adds(old self, [])
  claim every rects: List<Rect> {
    if (old @region).is_listed_by(rects) and rects.size <= max_rects {
      @region.has_pixels_of(old @region)
    }
  }

  // Otherwise, later changes would be stretched as much as the lower limit called for.
  if max_rects > @max_rects { (@line_height, @is_ragged) = (1, false) }

  @max_rects = max_rects
  if @region.rect_count > max_rects {
    coarsen(edit @region, edit @is_merged, edit @line_height, edit @is_ragged, @extent, max_rects)
  }
}

// Whether it's just the pixels that changed.
pub fn Damage.is_exact(self) -> Bool { not @is_merged }

// Adds one change.
pub simd fn Damage.add(edit self, changed: [Rect]) {
  proved require is_banded(changed)
  claim @adds(old self, changed)
  claim if changed.is_empty() { identical(self, old self) }

  // Stretching could add to a change that's already damaged.
  if @line_height > 1 and changed.all(rect => @region.holds(rect)) { return }

  for at, rect in changed {
    invariant @only_extended(old self, changed[..at])

    @extend_to(rect)
  }

  add_stretched(edit @region, changed, @line_height, @extent)
  if @region.rect_count > @max_rects {
    coarsen(edit @region, edit @is_merged, edit @line_height, edit @is_ragged, @extent, @max_rects)
  }
}

inline fn add_stretched(
  edit region: Strips,
  changed: [Rect],
  line_height: LineHeight,
  extent: Rect,
) {
  proved require is_banded(changed), every rect in changed { extent.contains(rect) }
  proved require lines.is_height(line_height), region.is_within(extent)
  claim has_stretched(region, old region, changed, line_height) and region.is_within(extent)
  claim if changed.is_empty() { identical(region, old region) }

  var at = 0
  while at < changed.size {
    invariant 0 <= at <= changed.size and region.is_within(extent)

    // The rectangles before `at` have been added.
    invariant has_stretched(region, old region, changed[..at], line_height)
    decreases changed.size - at

    rect = stretched(changed[at], line_height, extent)
    top = changed[at].top
    if at + long_band <= changed.size and changed[at + long_band - 1].top == top {
      end = changed.partition_point(other => other.top <= top)
      prove at < end and every i in at..end {
        changed[i].top == top and changed[i].bottom == changed[at].bottom
      }

      region.add_band(changed[at..end], rect.top, rect.bottom)
      region.join()
      at = end
    } else {
      region.add(rect)
      at += 1
    }
  }
}

// Whether `after` has the pixels of `before` and `changed`, and no others if lines are one high.
spec fn has_stretched(after: Strips, before: Strips, changed: [Rect], line_height: Int) -> Bool {
  every pixel: Pixel {
    if before.has(pixel) or covers(changed, pixel) {
      after.has(pixel)
    } else {
      line_height > 1 or not after.has(pixel)
    }
  }
}

// Does what `add` would for a change that's one rectangle, as most are.
pub inline fn Damage.add_rect(edit self, rect: Rect) {
  proved require not rect.is_empty()
  claim @adds(old self, [rect])

  if @is_ragged and @region.holds(rect) { return }

  @extend_to(rect)
  @region.add(stretched(rect, @line_height, @extent))
  if @region.rect_count > @max_rects {
    coarsen(edit @region, edit @is_merged, edit @line_height, edit @is_ragged, @extent, @max_rects)
  }
}

// Whether this is `before`, with its extent grown just enough to hold `changed`.
spec fn Damage.only_extended(self, before: Damage, changed: [Rect]) -> Bool {
  identical(@region, before.region)
    and @is_merged == before.is_merged
    and @line_height == before.line_height
    and @max_rects == before.max_rects
    and (changed.size > 0 or identical(self, before))
    and every box: Rect {
      @extent.is_within(box)
        == (before.extent.is_within(box) and every rect in changed { box.contains(rect) })
    }
}

inline fn Damage.extend_to(edit self, rect: Rect) {
  proved require not rect.is_empty()
  claim @only_extended(old self, [rect]) and @extent.contains(rect)

  if @extent.contains(rect) { return }
  if @line_height > 1 and (rect.top < @extent.top or rect.bottom > @extent.bottom) {
    @is_ragged = true
  }

  @extent = @extent.hull(rect)
}

// Returns a frame whose update is the damage outside `spared`, and begins again with no damage. The
// frame paints that, and each of the `missed` sets too.
pub fn Damage.take_frame(
  edit self,
  windows: [Window],
  spared: [Rect],
  missed: [List<Rect>],
) -> Frame {
  proved require every rect in spared { not rect.is_empty() }
  proved require every rects in missed { is_banded(rects) }
  claim is_banded(result.update) and every pixel: Pixel {
    covers(result.update, pixel) == ((old self).has(pixel) and not covers(spared, pixel))
  }

  claim any due: Area {
    result.repaints(windows, due.rects) and every pixel: Pixel {
      covers(due.rects, pixel) == (covers(result.update, pixel) or any_covers(missed, pixel))
    }
  }

  claim @is_only(Rect.empty())

  if not spared.is_empty() { subtract_all(edit @region, spared) }

  @region.join()
  update = @region.rects()
  if not missed.is_empty() { add_exactly(edit @region, edit @extent, missed) }

  frame = plan.plan_frame(windows, edit @region, @extent, update)
  @region.set_to(Rect.empty())
  (@extent, @is_merged, @line_height, @is_ragged) = (Rect.empty(), false, 1, false)
  frame
}

simd fn subtract_all(edit region: Strips, rects: [Rect]) {
  proved require every rect in rects { not rect.is_empty() }
  claim every pixel: Pixel {
    region.has(pixel) == ((old region).has(pixel) and not covers(rects, pixel))
  }

  for rect in rects { region.subtract(rect) }
}

pub spec fn any_covers(sets: [List<Rect>], pixel: Pixel) -> Bool {
  any rects in sets { covers(rects, pixel) }
}

// Adds banded sets with nothing merged, however many rectangles that takes.
simd fn add_exactly(edit region: Strips, edit extent: Rect, sets: [List<Rect>]) {
  proved require region.is_within(extent), every rects in sets { is_banded(rects) }
  claim region.is_within(extent) and every pixel: Pixel {
    region.has(pixel) == ((old region).has(pixel) or any_covers(sets, pixel))
  }

  for at, rects in sets {
    invariant region.is_within(extent) and every pixel: Pixel {
      region.has(pixel) == ((old region).has(pixel) or any_covers(sets[..at], pixel))
    }

    for done, rect in rects {
      invariant region.is_within(extent) and every i in 0..done { extent.contains(rects[i]) }

      extent = extent.hull(rect)
    }

    region.add_bands(rects)
  }

  region.join()
}

// Stretches a rectangle to the top and bottom of the lines that it touches, within the extent.
fn stretched(rect: Rect, line_height: LineHeight, extent: Rect) -> Rect {
  proved require not rect.is_empty(), extent.contains(rect), lines.is_height(line_height)
  claim result.contains(rect) and extent.contains(result)
  claim result.left == rect.left and result.right == rect.right
  claim if line_height == 1 { result == rect }

  Rect {
    ..rect,
    top: i32(max(lines.top_of(rect.top, line_height), extent.top)),
    bottom: i32(min(lines.bottom_of(rect.bottom, line_height), extent.bottom)),
  }
}

// Grows `region` within `extent`, until it's well inside the limit, unless joining it or filling
// its ragged lines is enough.
fn coarsen(
  edit region: Strips,
  edit is_merged: Bool,
  edit line_height: LineHeight,
  edit is_ragged: Bool,
  extent: Rect,
  max_rects: RectLimit,
) {
  proved require region.is_within(extent), lines.is_height(line_height)
  claim region.rect_count <= max_rects and region.is_within(extent) and lines.is_height(line_height)
  claim every pixel: Pixel {
    if (old region).has(pixel) { region.has(pixel) }
  }

  claim is_merged
    or (not old is_merged and region.has_pixels_of(old region) and line_height == old line_height)
  claim every exact: List<Rect> {
    if (old region).is_listed_by(exact) and exact.size <= max_rects {
      is_merged == old is_merged and region.has_pixels_of(old region)
    }
  }

  region.join()
  prove every exact: List<Rect> {
    if (old region).is_listed_by(exact) { region.rect_count <= exact.size }
  } by {
    strips.joined_has_fewest(region, exact)
  }

  if region.rect_count <= max_rects { return }

  is_merged = true

  // Changes that come row by row each end the extent at a new place in its last line, and so each
  // takes a band. That would go on however tall the lines were, so it's no reason to double them.
  if replace(edit is_ragged, false) {
    region.fill_lines(line_height)
    if region.rect_count <= max_rects { return }
  }

  // This leaves some room, or else each change that followed would set it off again.
  target = max_rects - max_rects / 4
  loop {
    invariant region.is_joined() and region.is_within(extent) and lines.is_height(line_height)

    decreases lines.max_height - line_height

    region.fill_gaps(target, line_height * gap_per_line_height)
    if region.rect_count <= target { return }
    if line_height > lines.max_height / 2 { break }
    line_height *= 2
    region.fill_lines(line_height)
  }

  region.set_to(extent)
}
