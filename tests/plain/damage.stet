// Collects a frame's damage, and keeps it to a limited number of rectangles.
//
// Damage is exact until it passes the limit. Then it's made coarser: rectangles grow up and down to
// fill lines of the same height, so that they share bands, and the narrowest gaps are filled.
// The lines double in height until that's enough. A rectangle that's far from the others keeps its
// width, which a grid of tiles or one bounding box wouldn't allow.

import /src/rect { Pixel, Rect }
import ./region { Region }

pub type RectLimit = Int where it >= 1

// Lines of this height are as coarse as damage gets, short of being one rectangle.
const max_line_height = 1 << 32

type LineHeight = Int where 1 <= it <= max_line_height

// Gaps of up to this many times the height of a line are filled.
const gap_per_line_height = 4

pub type Damage {
  pub readonly region: Region,
  pub readonly max_rects: RectLimit,
  // The box around what really changed. The region never grows beyond it.
  pub readonly extent: Rect,
  // This is 1 until the damage has to be coarser, and again once the limit is raised.
  line_height: LineHeight = 1,
}
  claim @region.rects.size <= @max_rects
  claim @region.is_within(@extent)

pub spec fn Damage.has(self, pixel: Pixel) -> Bool { @region.has(pixel) }

pub fn Damage.new(changed: Rect, max_rects: RectLimit) -> Damage {
  Damage { region: Region.of(changed), max_rects, extent: changed }
}

pub fn Damage.add(edit self, changed: Region) {
  // No damage is lost.
  claim every pixel: Pixel {
    if (old self).has(pixel) or changed.has(pixel) { @has(pixel) }
  }

  // It only spreads within the box around the changes, and not at all if nothing changed.
  claim every box: Rect {
    if (old @extent).is_within(box) and changed.is_within(box) { @extent.is_within(box) }
  }

  claim if changed.rects.is_empty() { identical(self, old self) }
  claim @max_rects == old @max_rects

  // Once damage is coarse, most changes fall inside it.
  if changed.rects.all(rect => @region.rects.any(own => own.contains(rect))) { return }

  @extent = @extent.hull(changed.extent())
  @region = @region.union(fill_lines(changed, @line_height, @extent))
  if @region.rects.size > @max_rects {
    coarsen(edit @region, edit @line_height, @extent, @max_rects)
  }
}

pub fn Damage.set_max_rects(edit self, max_rects: RectLimit) {
  claim grows_within(old @region, @region, @extent) and @extent == old @extent
  claim @max_rects == max_rects

  if max_rects > @max_rects { @line_height = 1 }
  @max_rects = max_rects
  if @region.rects.size > max_rects { coarsen(edit @region, edit @line_height, @extent, max_rects) }
}

// Returns the damage, and begins again with none.
pub fn Damage.take_region(edit self) -> Region {
  taken = replace(edit self, Damage.new(Rect.empty(), @max_rects))
  taken.region
}

// Grows `region` within `extent` until it has at most `max_rects` rectangles.
fn coarsen(edit region: Region, edit line_height: LineHeight, extent: Rect, max_rects: RectLimit) {
  proved require region.is_within(extent)
  claim grows_within(old region, region, extent) and region.rects.size <= max_rects

  // A rectangle that was stretched when the extent was shorter may not fill its lines.
  region = fill_lines(region, line_height, extent)
  if region.rects.size <= max_rects { return }

  // This leaves some room, or else each change that followed would set it off again.
  target = max_rects - max_rects / 4
  loop {
    decreases max_line_height - line_height

    if gap_to_fit(region.rects, target) is some(gap) and gap <= line_height * gap_per_line_height {
      region = fill_gaps(region, gap)
    }

    if region.rects.size <= target { return }
    if line_height > max_line_height / 2 { break }
    line_height *= 2
    region = fill_lines(region, line_height, extent)
  }

  region = Region.of(extent)
}

spec fn grows_within(before: Region, after: Region, extent: Rect) -> Bool {
  after.is_within(extent) and every pixel: Pixel {
    if before.has(pixel) { after.has(pixel) }
  }
}

// Stretches each rectangle to the top and bottom of the lines that it touches, within `extent`.
fn fill_lines(region: Region, height: LineHeight, extent: Rect) -> Region {
  claim if region.is_within(extent) { grows_within(region, result, extent) }

  Region.of_all(region.rects.map(rect => Rect {
    ..rect,
    top: i32(max(Int(rect.top) - Int(rect.top).floor_mod(height), Int(extent.top))),
    bottom: i32(min(Int(rect.bottom) + (-Int(rect.bottom)).floor_mod(height), Int(extent.bottom))),
  }))
}

// Returns the widest gap that has to be filled to leave `target` rectangles. Returns none if
// filling them all wouldn't be enough, or if there are few enough already.
fn gap_to_fit(rects: [Rect], target: RectLimit) -> Int? {
  var gaps = List<Int>()
  for at in 1..rects.size {
    if gap_between(rects[at - 1], rects[at]) is some(gap) { gaps.push(gap) }
  }

  gaps.sort()
  gaps.get(rects.size - target - 1)
}

// Returns none if they're in different bands.
fn gap_between(rect: Rect, next: Rect) -> Int? {
  if next.top == rect.top { Int(next.left) - rect.right } else { none }
}

// Stretches each rectangle to meet the next in its band, if that's near enough.
fn fill_gaps(region: Region, max_gap: Int) -> Region {
  claim every extent: Rect {
    if region.is_within(extent) { grows_within(region, result, extent) }
  }

  var rects = copy region.rects
  for at in 1..rects.size {
    next = rects[at]
    edit rect = rects[at - 1]
    if gap_between(rect, next) is some(gap) and gap <= max_gap { rect.right = next.left }
  }

  Region.of_all(rects)
}
