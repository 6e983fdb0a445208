import random
import ./grid { Corners, ltrb, pixels, times_covered }
import /tests/screens { area, height_4k, screen_4k, width_4k }

fn dot(x: Int, y: Int) -> Rect { ltrb(i32(x), i32(y), i32(x + 1), i32(y + 1)) }

fn damage_from(rects: [Rect], max_rects: RectLimit) -> Damage {
  var damage = Damage.new(Rect.empty(), max_rects)
  for rect in rects {
    if not rect.is_empty() { damage.add([rect]) }
  }

  damage
}

test "damage is exact up to the limit" {
  dots = [dot(0, 0), dot(2, 0), dot(900, 3), dot(5, 700)]
  expect damage_from(dots, 4).region.rects() == dots
}

test "past the limit, near changes are merged and far ones are left alone" {
  dots = [dot(0, 0), dot(2, 0), dot(4, 0), dot(900, 3), dot(5, 700)]
  expect damage_from(dots, 4).region.rects() == [ltrb(0, 0, 5, 1), dot(900, 3), dot(5, 700)]
}

test "damage says that it's exact until any gap is filled" {
  dots = [dot(0, 0), dot(2, 0), dot(4, 0), dot(900, 3), dot(5, 700)]
  expect damage_from(dots, 5).is_exact()
  expect not damage_from(dots, 4).is_exact()
}

test "only the narrowest gaps are filled" {
  dots = [dot(0, 0), dot(2, 0), dot(7, 0), dot(10, 0), dot(15, 0)]
  expect damage_from(dots, 4).region.rects() == [ltrb(0, 0, 3, 1), ltrb(7, 0, 11, 1), dot(15, 0)]
}

test "dots all over a 4K screen don't repaint most of it" {
  var rng = random.new(each(1, 2, 3))
  dots = List.filled_by(200, _ => dot(rng.below(width_4k), rng.below(height_4k)))
  kept = damage_from(dots, 128).region.rects()
  expect kept.size <= 128 and area(kept) < area([screen_4k]) / 4
}

test "with a limit of one, damage is the box around the changes" {
  (low, high) = each((3, 40), (-40, -3), (Int(i32.min_value()), i32.max_value() - 1))
  expect damage_from([dot(low, high), dot(high, low)], 1).region.rects()
    == [ltrb(i32(low), i32(low), i32(high + 1), i32(high + 1))]
}

test "a coarse frame is followed by an exact one" {
  var damage = damage_from(List.filled_by(50, at => dot(at * 9, at * 7)), 4)
  _ = damage.take_frame([], [], [])
  dots = [dot(1, 1), dot(30, 30)]
  for rect in dots { damage.add([rect]) }
  expect damage.region.rects() == dots and damage.is_exact()
}

type SmallLimit = Int where 1 <= it <= 8

test "no change is lost, and the limit is kept" (changes: List<Corners>, max_rects: SmallLimit) {
  rects = changes.map(corners => corners.rect())
  kept = damage_from(rects, max_rects).region.rects()
  expect kept.size <= max_rects
  for pixel in pixels() {
    if times_covered(rects, pixel) > 0 { expect times_covered(kept, pixel) == 1 }
  }
}
