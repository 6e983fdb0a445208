import random
import ./grid { Corners, ltrb, pixels, times_covered }
import /tests/plain/region { Region }

fn union_of(rects: [Rect]) -> Strips {
  var strips = Strips.empty()
  for rect in rects {
    if not rect.is_empty() { strips.add(rect) }
  }

  strips.join()
  strips
}

// Returns what's inside `rect`, and what's left once that's taken.
fn Strips.carved(self, rect: Rect) -> (List<Rect>, List<Rect>) {
  var rest = copy self, found = Bands.empty(), box = rect
  for own in @rects() { box = box.hull(own) }
  var outline = @outline(box)
  if not rect.is_empty() { rest.carve(edit outline, rect, true, edit found) }
  rest.join()
  (found.take_rects(), rest.rects())
}

fn Strips.outside(self, rect: Rect) -> Strips {
  var rest = copy self
  if not rect.is_empty() { rest.subtract(rect) }
  rest.join()
  rest
}

test "rectangles that overlap are cut into bands" {
  expect union_of([ltrb(0, 0, 4, 4), ltrb(2, 2, 6, 6)]).rects()
    == [ltrb(0, 0, 4, 2), ltrb(0, 2, 6, 4), ltrb(2, 4, 6, 6)]
}

test "a hole leaves four rectangles, and filling it leaves one" {
  hole = ltrb(2, 2, 4, 4)
  var ring = union_of([ltrb(0, 0, 6, 6)]).outside(hole)
  expect ring.rects() == [ltrb(0, 0, 6, 2), ltrb(0, 2, 2, 4), ltrb(4, 2, 6, 4), ltrb(0, 4, 6, 6)]
  ring.add(hole)
  ring.join()
  expect ring.rects() == [ltrb(0, 0, 6, 6)]
}

test "a set can reach the ends of the plane" {
  (low, high) = (i32.min_value(), i32.max_value())
  plane = ltrb(low, low, high, high)
  var rest = union_of([plane]).outside(ltrb(0, 0, high, high))
  expect rest.rects() == [ltrb(low, low, high, 0), ltrb(low, 0, 0, high)]
  rest.add(plane)
  rest.join()
  expect rest.rects() == [plane]
}

test "each operation covers the right pixels, once" (all: List<Corners>, cut: Corners) {
  rects = all.map(corners => corners.rect())
  union = union_of(rects).rects()
  (inside, rest) = union_of(rects).carved(cut.rect())
  outside = union_of(rects).outside(cut.rect()).rects()
  expect rest == outside
  for pixel in pixels() {
    is_in = times_covered(rects, pixel) > 0
    expect times_covered(union, pixel) == Int(is_in)
    expect times_covered(inside, pixel) == Int(is_in and cut.rect().has(pixel))
    expect times_covered(outside, pixel) == Int(is_in and not cut.rect().has(pixel))
  }
}

test "a set has the same rectangles however it was made" (all: List<Corners>) {
  rects = all.map(corners => corners.rect())
  expect union_of(rects.reversed()).rects() == union_of(rects).rects()
}

test "adding a banded set is the same as adding each of its rectangles" (
  first: List<Corners>,
  second: List<Corners>,
) {
  (rects, others) = (first.map(corners => corners.rect()), second.map(corners => corners.rect()))
  var strips = union_of(rects)
  strips.add_bands(union_of(others).rects())
  strips.join()
  expect strips.rects() == union_of(rects + others).rects()
}

// These have more strips, and more edges in a row, than a vector holds.
test "large sets have the plain version's rectangles" (seed: u64) {
  var rng = random.new(seed)
  (width, height) = rng.choice([(300, 6), (6, 300), (60, 60)]) else panic("the list isn't empty")
  var strips = Strips.empty(), region = Region.empty()
  box = ltrb(2, 2, i32(width - 1), i32(height - 1))
  for _ in 0..200 {
    (x, y) = (i32(rng.below(width)), i32(rng.below(height)))
    max_size = if rng.below(30) == 0 { 80 } else { 3 }
    rect = ltrb(x, y, x + 1 + i32(rng.below(max_size)), y + 1 + i32(rng.below(max_size)))
    if rng.below(3) > 0 {
      strips.add(rect)
      region = region.union(Region.of(rect))
    } else {
      strips.subtract(rect)
      region.subtract(rect)
    }

    expect strips.carved(box).0 == region.inside(box).rects
    expect strips.holds(rect) == region.rects.any(own => own.contains(rect))
    var joined = copy strips
    joined.join()
    expect joined.rects() == region.rects and joined.rect_count == region.rects.size
  }
}
