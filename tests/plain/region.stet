// Sets of pixels, kept as banded rectangles.
//
// A band is a run of rectangles with the same top and bottom, from left to right, with gaps between
// them. Bands go from top to bottom, and two that touch are merged if they have the same columns.
// So rectangles never overlap, and two sets can be combined in one pass over both.

import /src/rect { Pixel, Rect, covers }

pub spec fn is_banded(rects: [Rect]) -> Bool {
  (every rect in rects { not rect.is_empty() }) and every j in 0..rects.size {
    every i in 0..j { comes_before(rects[i], rects[j]) }
  }
}

spec fn comes_before(a: Rect, b: Rect) -> Bool {
  a.bottom <= b.top or (a.top == b.top and a.bottom == b.bottom and a.right < b.left)
}

pub type Region { pub readonly rects: List<Rect> }
  claim is_banded(@rects)

pub spec fn Region.has(self, pixel: Pixel) -> Bool { covers(@rects, pixel) }

pub spec fn Region.is_within(self, box: Rect) -> Bool {
  every rect in @rects { box.contains(rect) }
}

// A rectangle is inside a box if its corners are, so it makes no difference whether a claim speaks
// of a region's rectangles or its pixels.
pub proof fn within_by_pixels(region: Region, box: Rect) {
  about region.is_within(box)
  claim region.is_within(box) == every pixel: Pixel {
    if region.has(pixel) { box.has(pixel) }
  }

  prove every rect in region.rects {
    region.has(Pixel { x: rect.left, y: rect.top })
      and region.has(Pixel { x: rect.right - 1, y: rect.bottom - 1 })
  }
}

pub fn Region.empty() -> Region { Region { rects: [] } }

pub fn Region.of(rect: Rect) -> Region {
  claim every pixel: Pixel { result.has(pixel) == rect.has(pixel) }
  claim result.rects.size <= 1

  if rect.is_empty() { Region.empty() } else { Region { rects: [rect] } }
}

// Returns the union of any rectangles. Joining them in pairs is faster than adding each in turn.
pub fn Region.of_all(rects: [Rect]) -> Region {
  claim every pixel: Pixel { result.has(pixel) == covers(rects, pixel) }

  var queue = Deque<Region>()
  for at, rect in rects {
    invariant every pixel: Pixel {
      (any part in queue { part.has(pixel) }) == covers(rects[..at], pixel)
    }

    queue.push_back(Region.of(rect))
  }

  loop {
    invariant every pixel: Pixel {
      (any part in queue { part.has(pixel) }) == covers(rects, pixel)
    }

    first = queue.pop_front() else return Region.empty()
    second = queue.pop_front() else return first
    queue.push_back(first.union(second))
  }
}

// Returns the smallest rectangle that holds the region.
pub fn Region.extent(self) -> Rect {
  claim every box: Rect { result.is_within(box) == @is_within(box) }
  claim @is_within(result)

  var extent = Rect.empty()
  for rect in @rects { extent = extent.hull(rect) }
  extent
}

pub fn Region.union(self, other: Region) -> Region {
  claim every pixel: Pixel { result.has(pixel) == (@has(pixel) or other.has(pixel)) }

  combine(@rects, other.rects, :union)
}

pub fn Region.without(self, other: Region) -> Region {
  claim every pixel: Pixel { result.has(pixel) == (@has(pixel) and not other.has(pixel)) }

  combine(@rects, other.rects, :difference)
}

pub fn Region.inside(self, rect: Rect) -> Region {
  claim every pixel: Pixel { result.has(pixel) == (@has(pixel) and rect.has(pixel)) }

  (start, end) = @bands_near(rect)
  near = @rects[start..end]
  if not near.any(own => own.overlaps(rect)) { return Region.empty() }

  combine(near, [rect], :intersection)
}

pub fn Region.subtract(edit self, rect: Rect) {
  claim every pixel: Pixel {
    @has(pixel) == ((old self).has(pixel) and not rect.has(pixel))
  }

  (start, end) = @bands_near(rect)
  near = @rects[start..end]
  if not near.any(own => own.overlaps(rect)) { return }

  rest = combine(near, [rect], :difference)
  prove every own in rest.rects {
    covers(near, Pixel { x: own.left, y: own.top })
      and covers(near, Pixel { x: own.left, y: own.bottom - 1 })
  }

  below = @rects.split_off(end)
  @rects.truncate(start)
  @rects.extend(rest.rects)
  @rects.extend(below)
}

// Returns the range of rectangles in the bands that are level with `rect`, so that a small window
// doesn't cost a sweep of a large set. It includes those just above and below, which an edit may
// have to merge with.
fn Region.bands_near(self, rect: Rect) -> (Size, Size) {
  start = @rects.partition_point(own => own.bottom < rect.top)
  (start, max(start, @rects.partition_point(own => own.top <= rect.bottom)))
}

type Operation = union | intersection | difference

fn Operation.keeps(self, is_in_a: Bool, is_in_b: Bool) -> Bool {
  match self {
    :union => is_in_a or is_in_b
    :intersection => is_in_a and is_in_b
    :difference => is_in_a and not is_in_b
  }
}

// Sweeps down the plane, in strips that end wherever a band of either set begins or ends.
fn combine(a: [Rect], b: [Rect], operation: Operation) -> Region {
  proved require is_banded(a), is_banded(b)
  claim every pixel: Pixel {
    result.has(pixel) == operation.keeps(covers(a, pixel), covers(b, pixel))
  }

  var bands = Bands {}, band = List<Rect>()
  var a_at: Size = 0, b_at: Size = 0, top = i32.min_value()
  while a_at < a.size or b_at < b.size {
    // Everything above `top` is finished, and nothing below it has been begun.
    invariant is_swept_to(a, a_at, top) and is_swept_to(b, b_at, top)
    invariant every pixel: Pixel {
      covers(bands.rects, pixel)
        == (pixel.y < top and operation.keeps(covers(a, pixel), covers(b, pixel)))
    }

    a_strip = strip_at(a, a_at, top)
    b_strip = strip_at(b, b_at, top)
    bottom = min(a_strip.bottom, b_strip.bottom)
    a_band = a[a_at..a_strip.end]
    b_band = b[b_at..b_strip.end]
    combine_strip(a_band, b_band, operation, top, bottom, edit band)
    bands.add(band, top, bottom)

    if bottom == a_strip.bottom { a_at = a_strip.end }
    if bottom == b_strip.bottom { b_at = b_strip.end }
    top = bottom
  }

  Region { rects: take bands.rects }
}

// A sweep that has come down to `top` is done with `rects[..at]`, and with no others.
spec fn is_swept_to(rects: [Rect], at: Int, top: Int) -> Bool {
  0 <= at <= rects.size and every i in 0..rects.size { (i < at) == (rects[i].bottom <= top) }
}

// Whether the rectangles go from left to right, with gaps between them.
spec fn is_spaced(band: [Rect]) -> Bool {
  (every rect in band { rect.left < rect.right }) and every j in 0..band.size {
    every i in 0..j { band[i].right < band[j].left }
  }
}

spec fn is_band(band: [Rect], top: Int, bottom: Int) -> Bool {
  is_spaced(band) and every rect in band { rect.top == top and rect.bottom == bottom }
}

spec fn has_column(band: [Rect], x: Int) -> Bool {
  any rect in band { rect.left <= x < rect.right }
}

// A part of the plane that has the same columns down to `bottom`. Its rectangles stop before the
// index `end`.
type Strip { end: Size, bottom: i32 }

// Returns the strip that begins at `top`, given that `rects[..at]` is all that's above it.
fn strip_at(rects: [Rect], at: Size, top: i32) -> Strip {
  proved require is_banded(rects), is_swept_to(rects, at, top)
  claim at <= result.end <= rects.size and is_spaced(rects[at..result.end])
  claim top < result.bottom or (at == rects.size and result.bottom == i32.max_value())
  claim every pixel: Pixel {
    if top <= pixel.y < result.bottom {
      covers(rects, pixel) == has_column(rects[at..result.end], pixel.x)
    }
  }

  claim every i in at..rects.size {
    if i < result.end { rects[i].bottom == result.bottom } else { rects[i].bottom > result.bottom }
  }

  first = rects.get(at) else return Strip { end: at, bottom: i32.max_value() }
  if top < first.top { return Strip { end: at, bottom: first.top } }

  var end = at + 1
  while end < rects.size and rects[end].top == first.top { end += 1 }

  Strip { end, bottom: first.bottom }
}

// Sweeps across one strip in the same way, and fills `band` with the columns that are kept.
fn combine_strip(
  a: [Rect],
  b: [Rect],
  operation: Operation,
  top: i32,
  bottom: i32,
  edit band: List<Rect>,
) {
  proved require is_spaced(a), is_spaced(b)
  claim is_band(band, top, bottom)
  claim every x: Int {
    has_column(band, x) == operation.keeps(has_column(a, x), has_column(b, x))
  }

  band.clear()
  var a_at: Size = 0, b_at: Size = 0, left = i32.min_value()
  while a_at < a.size or b_at < b.size {
    invariant is_swept_across(a, a_at, left) and is_swept_across(b, b_at, left)
    invariant every x: Int {
      has_column(band, x) == (x < left and operation.keeps(has_column(a, x), has_column(b, x)))
    }

    a_run = run_at(a, a_at, left)
    b_run = run_at(b, b_at, left)
    right = min(a_run.right, b_run.right)
    if operation.keeps(a_run.is_inside, b_run.is_inside) {
      add_to_band(edit band, Rect { left, top, right, bottom })
    }

    if a_run.is_inside and right == a_run.right { a_at += 1 }
    if b_run.is_inside and right == b_run.right { b_at += 1 }
    left = right
  }
}

// A sweep that has reached column `left` is done with `band[..at]`, and with no others.
spec fn is_swept_across(band: [Rect], at: Int, left: Int) -> Bool {
  0 <= at <= band.size and every i in 0..band.size { (i < at) == (band[i].right <= left) }
}

// Some columns, up to `right`, that are all inside a band or all outside it.
type Run { is_inside: Bool, right: i32 }

// Returns the run that begins at column `left`, given that `band[..at]` is all that's before it.
fn run_at(band: [Rect], at: Size, left: i32) -> Run {
  claim if is_spaced(band) and is_swept_across(band, at, left) {
    every x in left..result.right { has_column(band, x) == result.is_inside }
  }

  next = band.get(at) else return Run { is_inside: false, right: i32.max_value() }
  is_inside = next.left <= left
  Run { is_inside, right: if is_inside { next.right } else { next.left } }
}

fn add_to_band(edit band: List<Rect>, rect: Rect) {
  proved require is_band(band, rect.top, rect.bottom), rect.left < rect.right
  proved require every earlier in band { earlier.right <= rect.left }
  claim is_band(band, rect.top, rect.bottom) and every own in band { own.right <= rect.right }
  claim every x: Int {
    has_column(band, x) == (has_column(old band, x) or rect.left <= x < rect.right)
  }

  if not band.is_empty() and band[band.size - 1].right == rect.left {
    band[band.size - 1].right = rect.right
  } else {
    band.push(rect)
  }
}

// A region that's being built from the top down. Its last band begins at the index `last_start`.
type Bands { rects: List<Rect> = [], last_start: Size = 0 }
  claim is_banded(@rects) and @last_start <= @rects.size
  claim every j in @last_start..@rects.size {
    every i in 0..@last_start { @rects[i].bottom <= @rects[j].top }
  }

fn Bands.add(edit self, band: [Rect], top: i32, bottom: i32) {
  proved require is_band(band, top, bottom), top < bottom
  proved require every rect in @rects { rect.bottom <= top }
  claim every rect in @rects { rect.bottom <= bottom }
  claim every pixel: Pixel {
    covers(@rects, pixel)
      == (covers(old @rects, pixel) or (top <= pixel.y < bottom and has_column(band, pixel.x)))
  }

  if band.is_empty() { return }
  if is_continued_by(@rects[@last_start..], band) {
    for at in @last_start..@rects.size { @rects[at].bottom = bottom }
  } else {
    @last_start = @rects.size
    @rects.extend(band)
  }
}

// Returns whether `lower` begins where `upper` ends, and has the same columns.
fn is_continued_by(upper: [Rect], lower: [Rect]) -> Bool {
  if upper.size != lower.size { return false }
  for at, above in upper {
    below = lower[at]
    if above.bottom != below.top or above.left != below.left or above.right != below.right {
      return false
    }
  }

  true
}
