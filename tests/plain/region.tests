import /src/grid { Corners, ltrb, pixels, times_covered }

fn union_of(rects: [Rect]) -> Region {
  var region = Region.empty()
  for rect in rects { region = region.union(Region.of(rect)) }
  region
}

fn Region.outside(self, rect: Rect) -> Region {
  var rest = copy self
  rest.subtract(rect)
  rest
}

test "rectangles that overlap are cut into bands" {
  expect union_of([ltrb(0, 0, 4, 4), ltrb(2, 2, 6, 6)]).rects
    == [ltrb(0, 0, 4, 2), ltrb(0, 2, 6, 4), ltrb(2, 4, 6, 6)]
}

test "a hole leaves four rectangles, and filling it leaves one" {
  hole = ltrb(2, 2, 4, 4)
  ring = Region.of(ltrb(0, 0, 6, 6)).outside(hole)
  expect ring.rects == [ltrb(0, 0, 6, 2), ltrb(0, 2, 2, 4), ltrb(4, 2, 6, 4), ltrb(0, 4, 6, 6)]
  expect ring.union(Region.of(hole)).rects == [ltrb(0, 0, 6, 6)]
}

test "a set can reach the ends of the plane" {
  (low, high) = (i32.min_value(), i32.max_value())
  plane = Region.of(ltrb(low, low, high, high))
  rest = plane.outside(ltrb(0, 0, high, high))
  expect rest.rects == [ltrb(low, low, high, 0), ltrb(low, 0, 0, high)]
  expect rest.union(plane).rects == plane.rects
}

test "each operation covers the right pixels, once" (
  a: List<Corners>,
  b: List<Corners>,
  c: Corners,
) {
  a_rects = a.map(corners => corners.rect())
  b_rects = b.map(corners => corners.rect())
  region = union_of(a_rects)
  union = region.union(union_of(b_rects))
  inside = region.inside(c.rect())
  outside = region.outside(c.rect())
  for pixel in pixels() {
    is_in_a = times_covered(a_rects, pixel) > 0
    is_in_b = times_covered(b_rects, pixel) > 0
    expect times_covered(union.rects, pixel) == Int(is_in_a or is_in_b)
    expect times_covered(inside.rects, pixel) == Int(is_in_a and c.rect().has(pixel))
    expect times_covered(outside.rects, pixel) == Int(is_in_a and not c.rect().has(pixel))
  }
}

test "a set has the same rectangles however it was made" (all: List<Corners>, cut: Corners) {
  rects = all.map(corners => corners.rect())
  region = union_of(rects)
  expect union_of(rects.reversed()).rects == region.rects
  expect Region.of_all(rects).rects == region.rects
  expect region.inside(cut.rect()).union(region.outside(cut.rect())).rects == region.rects
}
