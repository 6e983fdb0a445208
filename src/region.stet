// Sets of pixels, kept as banded rectangles.
//
// A band is a run of rectangles with the same top and bottom, from left to right, with gaps between
// them. Bands go from top to bottom, and two that touch are merged if they have the same columns.
// So rectangles never overlap, and two sets can be combined in one pass over both.

import ./rect { Rect }

pub type Region { pub readonly rects: List<Rect> }

pub fn Region.empty() -> Region { Region { rects: [] } }

pub fn Region.of(rect: Rect) -> Region {
  if rect.is_empty() { Region.empty() } else { Region { rects: [rect] } }
}

// Returns the union of any rectangles. Halving them keeps it from taking quadratic time.
pub fn Region.of_all(rects: [Rect]) -> Region {
  if rects.is_empty() { return Region.empty() }
  if rects.size == 1 { return Region.of(rects[0]) }

  half = rects.size / 2
  Region.of_all(rects[..half]).union(Region.of_all(rects[half..]))
}

pub fn Region.union(self, other: Region) -> Region { combine(self, other, :union) }

pub fn Region.inside(self, rect: Rect) -> Region {
  if @overlaps(rect) { combine(self, Region.of(rect), :intersection) } else { Region.empty() }
}

pub fn Region.subtract(edit self, rect: Rect) {
  if @overlaps(rect) { self = combine(self, Region.of(rect), :difference) }
}

// Most windows miss most damage, and finding that out is much cheaper than a sweep.
fn Region.overlaps(self, rect: Rect) -> Bool { @rects.any(own => own.overlaps(rect)) }

type Operation = union | intersection | difference

fn Operation.keeps(self, is_in_a: Bool, is_in_b: Bool) -> Bool {
  match self {
    :union => is_in_a or is_in_b
    :intersection => is_in_a and is_in_b
    :difference => is_in_a and not is_in_b
  }
}

// Sweeps down the plane, in strips that end wherever a band of either set begins or ends.
fn combine(a: Region, b: Region, operation: Operation) -> Region {
  var bands = Bands {}, band = List<Rect>()
  var a_at: Size = 0, b_at: Size = 0, top = i32.min_value()
  while a_at < a.rects.size or b_at < b.rects.size {
    a_strip = strip_at(a.rects, a_at, top)
    b_strip = strip_at(b.rects, b_at, top)
    bottom = min(a_strip.bottom, b_strip.bottom)
    a_band = a.rects[a_at..a_strip.end]
    b_band = b.rects[b_at..b_strip.end]
    combine_strip(a_band, b_band, operation, top, bottom, edit band)
    bands.add(band)

    if bottom == a_strip.bottom { a_at = a_strip.end }
    if bottom == b_strip.bottom { b_at = b_strip.end }
    top = bottom
  }

  Region { rects: take bands.rects }
}

// Some rows that are all alike, down to `bottom`. The rectangles that cross them stop before the
// index `end`.
type Strip { end: Size, bottom: i32 }

// Returns the strip that begins at row `top`, given that `rects[..at]` is all that's above it.
fn strip_at(rects: [Rect], at: Size, top: i32) -> Strip {
  first = rects.get(at) else return Strip { end: at, bottom: i32.max_value() }
  if top < first.top { return Strip { end: at, bottom: first.top } }

  var end = at + 1
  while end < rects.size and rects[end].top == first.top { end += 1 }
  Strip { end, bottom: first.bottom }
}

// Sweeps across one strip in the same way, and fills `band` with the columns that are kept.
fn combine_strip(
  a: [Rect],
  b: [Rect],
  operation: Operation,
  top: i32,
  bottom: i32,
  edit band: List<Rect>,
) {
  band.clear()
  var a_at: Size = 0, b_at: Size = 0, left = i32.min_value()
  while a_at < a.size or b_at < b.size {
    a_run = run_at(a, a_at, left)
    b_run = run_at(b, b_at, left)
    right = min(a_run.right, b_run.right)
    if operation.keeps(a_run.is_inside, b_run.is_inside) {
      add_to_band(edit band, Rect { left, top, right, bottom })
    }

    if a_run.is_inside and right == a_run.right { a_at += 1 }
    if b_run.is_inside and right == b_run.right { b_at += 1 }
    left = right
  }
}

// Some columns, up to `right`, that are all inside a band or all outside it.
type Run { is_inside: Bool, right: i32 }

// Returns the run that begins at column `left`, given that `band[..at]` is all that's before it.
fn run_at(band: [Rect], at: Size, left: i32) -> Run {
  next = band.get(at) else return Run { is_inside: false, right: i32.max_value() }
  is_inside = next.left <= left
  Run { is_inside, right: if is_inside { next.right } else { next.left } }
}

fn add_to_band(edit band: List<Rect>, rect: Rect) {
  if not band.is_empty() and band[band.size - 1].right == rect.left {
    band[band.size - 1].right = rect.right
  } else {
    band.push(rect)
  }
}

// A region that's being built from the top down. Its last band begins at the index `last_start`.
type Bands { rects: List<Rect> = [], last_start: Size = 0 }

fn Bands.add(edit self, band: [Rect]) {
  first = band.first() else return
  if is_continued_by(@rects[@last_start..], band) {
    for at in @last_start..@rects.size { @rects[at].bottom = first.bottom }
  } else {
    @last_start = @rects.size
    @rects.extend(band)
  }
}

// Returns whether `lower` begins where `upper` ends, and has the same columns.
fn is_continued_by(upper: [Rect], lower: [Rect]) -> Bool {
  if upper.size != lower.size { return false }
  for at, above in upper {
    below = lower[at]
    if above.bottom != below.top or above.left != below.left or above.right != below.right {
      return false
    }
  }

  true
}
