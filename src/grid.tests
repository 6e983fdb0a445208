// A world that's small enough for a test to look at every pixel.

import ./rect { Pixel, Rect }

pub type Edge = i32 where -2 <= it <= 10

// Two opposite corners, in any order, so that few generated rectangles are empty.
pub data Corners { x1: Edge, y1: Edge, x2: Edge, y2: Edge }

pub fn Corners.rect(self) -> Rect {
  ltrb(min(@x1, @x2), min(@y1, @y2), max(@x1, @x2), max(@y1, @y2))
}

pub fn ltrb(left: i32, top: i32, right: i32, bottom: i32) -> Rect {
  Rect { left, top, right, bottom }
}

// Returns the pixels that an Edge can reach, and a margin around them.
pub fn pixels() -> List<Pixel> {
  List.filled_by(14 * 14, at => Pixel { x: at % 14 - 3, y: at / 14 - 3 })
}

pub fn times_covered(rects: [Rect], pixel: Pixel) -> Int { rects.count(rect => rect.has(pixel)) }
