// Collects a frame's damage, and keeps it to a limited number of rectangles.
//
// Damage is exact until it passes the limit. Then it's made coarser: rectangles grow up and down to
// fill lines of the same height, so that they share bands, and the narrowest gaps are filled.
// The lines double in height until that's enough. A rectangle that's far from the others keeps its
// width, which a grid of tiles or one bounding box wouldn't allow.

import ./plan
import ./rect { Pixel, Rect, covers }
import ./stack { Frame, Window }
import ./strips { Strips }

pub type RectLimit = Int where it >= 1

// Lines of this height are as coarse as damage gets, short of being one rectangle.
const max_line_height = 1 << 32

// This is always a power of two.
type LineHeight = Int where 1 <= it <= max_line_height

// Gaps of up to this many times the height of a line are filled.
const gap_per_line_height = 4

// A band with this many rectangles is added whole.
const long_band = 8

pub type Damage {
  pub readonly region: Strips,
  pub readonly max_rects: RectLimit,
  // The box around what really changed. The region never grows beyond it.
  pub readonly extent: Rect,
  // This is 1 until the damage has to be coarser.
  line_height: LineHeight = 1,
  // The line height at which the extent last grew taller. While it's still that, some rectangles
  // may stop partway through a line. Otherwise, stretching one that's already damaged adds nothing.
  ragged_height: Int = 0,
}
  tested claim @region.rects().size <= @max_rects
  tested claim every rect in @region.rects() { @extent.contains(rect) }

pub spec fn Damage.has(self, pixel: Pixel) -> Bool { covers(@region.rects(), pixel) }

pub fn Damage.new(changed: Rect, max_rects: RectLimit) -> Damage {
  var damage = Damage { region: Strips.empty(), max_rects, extent: Rect.empty() }
  damage.restart(changed)
  damage
}

// Forgets all of the damage, and begins again with `changed`, which may be empty.
pub fn Damage.restart(edit self, changed: Rect) {
  @region.set_to(changed)
  @extent = changed
  @line_height = 1
  @ragged_height = 0
}

// Whether a change would be added as it is, and not stretched.
pub fn Damage.is_exact(self) -> Bool { @line_height == 1 }

// Adds one change, which is the rectangles of a banded set.
pub simd fn Damage.add(edit self, changed: [Rect]) {
  // No damage is lost.
  tested claim every pixel: Pixel {
    if (old self).has(pixel) or covers(changed, pixel) { @has(pixel) }
  }

  // It only spreads within the box around the changes, and not at all if nothing changed.
  claim every box: Rect {
    if (old @extent).is_within(box) and changed.all(rect => box.contains(rect)) {
      @extent.is_within(box)
    }
  }

  tested claim if changed.is_empty() { identical(self, old self) }
  claim @max_rects == old @max_rects

  // Stretching could add to a change that's already damaged.
  if @line_height > 1 and changed.all(rect => @region.holds(rect)) { return }

  for rect in changed { @extend_to(rect) }
  var at = 0
  while at < changed.size {
    rect = stretched(changed[at], @line_height, @extent)
    top = changed[at].top
    if at + long_band <= changed.size and changed[at + long_band - 1].top == top {
      end = changed.partition_point(other => other.top <= top)
      @region.add_band(changed[at..end], rect.top, rect.bottom)
      at = end
    } else {
      @region.add(rect)
      at += 1
    }
  }

  if @region.rect_count > @max_rects {
    coarsen(edit @region, edit @line_height, @extent, @max_rects)
  }
}

// Does what `add` would for a change that's one rectangle, as most are.
pub inline fn Damage.add_rect(edit self, rect: Rect) {
  if @ragged_height == @line_height and @region.holds(rect) { return }

  @extend_to(rect)
  @region.add(stretched(rect, @line_height, @extent))
  if @region.rect_count > @max_rects {
    coarsen(edit @region, edit @line_height, @extent, @max_rects)
  }
}

inline fn Damage.extend_to(edit self, rect: Rect) {
  if @extent.contains(rect) { return }
  if @line_height > 1 and (rect.top < @extent.top or rect.bottom > @extent.bottom) {
    @ragged_height = @line_height
  }

  @extent = @extent.hull(rect)
}

// Returns what the windows have to redraw, and begins again with no damage.
pub fn Damage.take_frame(edit self, windows: [Window]) -> Frame {
  frame = plan.plan_frame(windows, edit @region, @extent)
  @region.set_to(Rect.empty())
  (@extent, @line_height, @ragged_height) = (Rect.empty(), 1, 0)
  frame
}

// Stretches a rectangle to the top and bottom of the lines that it touches, within the extent.
fn stretched(rect: Rect, line_height: LineHeight, extent: Rect) -> Rect {
  Rect {
    ..rect,
    top: i32(max(Int(rect.top) & -line_height, extent.top)),
    bottom: i32(min((rect.bottom + line_height - 1) & -line_height, extent.bottom)),
  }
}

// Grows `region` within `extent`, until it's well inside the limit, unless joining it is enough.
fn coarsen(edit region: Strips, edit line_height: LineHeight, extent: Rect, max_rects: RectLimit) {
  region.join()
  if region.rect_count <= max_rects { return }

  // This leaves some room, or else each change that followed would set it off again.
  target = max_rects - max_rects / 4
  loop {
    region.fill_gaps(target, line_height * gap_per_line_height)
    if region.rect_count <= target { return }
    if line_height > max_line_height / 2 { break }
    line_height *= 2
    region.fill_lines(line_height)
  }

  region.set_to(extent)
}
