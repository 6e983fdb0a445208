import random
import ./grid { ltrb }
import /tests/plain/region { Region }

test "a hole in the middle leaves four rectangles" {
  var rects: List<Rect> = [ltrb(2, 2, 4, 4)]
  invert(edit rects, ltrb(0, 0, 6, 6))
  expect rects == [ltrb(0, 0, 6, 2), ltrb(0, 2, 2, 4), ltrb(4, 2, 6, 4), ltrb(0, 4, 6, 6)]
}

test "holes that share no edge fill the grid, and then pass it" {
  whole = ltrb(0, 0, 99, 99)
  expect_plain_answer(
    List.filled_by(each(14..18), at => ltrb(i32(at + 1), i32(at + 1), i32(at + 50), i32(at + 50))),
    whole,
  )
}

test "any holes leave the plain version's rectangles" (seed: u64) {
  var rng = random.new(seed)
  size = 1 + rng.below(40)
  whole = ltrb(0, 0, i32(size), i32(size))
  holes = List.filled_by(rng.below(20), _ => {
    (x, y) = (i32(rng.below(size)), i32(rng.below(size)))
    ltrb(x, y, x + 1 + i32(rng.below(12)), y + 1 + i32(rng.below(12))).intersection(whole)
  })

  expect_plain_answer(holes, whole)
}

fn expect_plain_answer(holes: [Rect], whole: Rect) {
  var rest = Region.of(whole), rects = copy holes
  for hole in holes { rest.subtract(hole) }
  invert(edit rects, whole)
  expect rects == rest.rects
}
