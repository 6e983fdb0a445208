import ./grid { Corners, ltrb, pixels, times_covered }

fn dot(x: Int, y: Int) -> Rect { ltrb(i32(x), i32(y), i32(x + 1), i32(y + 1)) }

fn damage_from(rects: [Rect], max_rects: RectLimit) -> Damage {
  var damage = Damage.new(nothing, max_rects)
  for rect in rects { damage.add(Region.of(rect)) }
  damage
}

test "damage is exact up to the limit" {
  dots = [dot(0, 0), dot(2, 0), dot(900, 3), dot(5, 700)]
  expect damage_from(dots, 4).region.rects == dots
}

test "past the limit, near changes are merged and far ones are left alone" {
  dots = [dot(0, 0), dot(2, 0), dot(4, 0), dot(900, 3), dot(5, 700)]
  expect damage_from(dots, 4).region.rects == [ltrb(0, 0, 5, 1), dot(900, 3), dot(5, 700)]
}

test "with a limit of one, damage is the box around the changes" {
  (low, high) = each((3, 40), (-40, -3), (Int(i32.min_value()), i32.max_value() - 1))
  expect damage_from([dot(low, high), dot(high, low)], 1).region.rects
    == [ltrb(i32(low), i32(low), i32(high + 1), i32(high + 1))]
}

test "a coarse frame is followed by an exact one" {
  var damage = damage_from(List.filled_by(50, at => dot(at * 9, at * 7)), 4)
  _ = damage.take_region()
  dots = [dot(1, 1), dot(30, 30)]
  for rect in dots { damage.add(Region.of(rect)) }
  expect damage.take_region().rects == dots
}

type SmallLimit = Int where 1 <= it <= 8

test "no change is lost, and the limit is kept" (changes: List<Corners>, max_rects: SmallLimit) {
  rects = changes.map(corners => corners.rect())
  kept = damage_from(rects, max_rects).region.rects
  expect kept.size <= max_rects
  for pixel in pixels() {
    if times_covered(rects, pixel) > 0 { expect times_covered(kept, pixel) == 1 }
  }
}
