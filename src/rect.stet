// Rectangles of pixels.

pub data Pixel { x: Int, y: Int }

// The pixels with left <= x < right and top <= y < bottom.
pub data Rect { left: i32, top: i32, right: i32, bottom: i32 }

pub fn Rect.empty() -> Rect { Rect { left: 0, top: 0, right: 0, bottom: 0 } }

pub fn Rect.has(self, pixel: Pixel) -> Bool {
  @left <= pixel.x < @right and @top <= pixel.y < @bottom
}

pub fn Rect.is_empty(self) -> Bool { @left >= @right or @top >= @bottom }

// Returns the pixels that are in both. If there are none, the result may be inside out.
pub fn Rect.intersection(self, other: Rect) -> Rect {
  claim every pixel: Pixel { result.has(pixel) == (@has(pixel) and other.has(pixel)) }

  Rect {
    left: max(@left, other.left),
    top: max(@top, other.top),
    right: min(@right, other.right),
    bottom: min(@bottom, other.bottom),
  }
}

// Returns the pixels that are above, below, left and right of `hole`. Some may be inside out.
pub inline fn Rect.around(self, hole: Rect) -> [Rect; 4] {
  claim every pixel: Pixel {
    covers(result, pixel) == (@has(pixel) and not hole.has(pixel))
  }

  (top, bottom) = (max(@top, hole.top), min(@bottom, hole.bottom))
  [
    Rect { ..self, bottom: min(@bottom, hole.top) },
    Rect { ..self, top: max(@top, hole.bottom) },
    Rect { left: @left, top, right: min(@right, hole.left), bottom },
    Rect { left: max(@left, hole.right), top, right: @right, bottom },
  ]
}

pub fn Rect.overlaps(self, other: Rect) -> Bool { not @intersection(other).is_empty() }

pub fn Rect.is_inside_out(self) -> Bool { @left > @right or @top > @bottom }

// Returns the pixels of this rectangle that `part` names, counting from its top left corner.
pub fn Rect.part(self, part: Rect) -> Rect {
  claim every pixel: Pixel {
    result.has(pixel)
      == (@has(pixel)
        and part.left <= pixel.x - @left < part.right
        and part.top <= pixel.y - @top < part.bottom)
  }

  Rect {
    left: offset_within(@left, @right, part.left),
    top: offset_within(@top, @bottom, part.top),
    right: offset_within(@left, @right, part.right),
    bottom: offset_within(@top, @bottom, part.bottom),
  }
}

fn offset_within(start: i32, end: i32, offset: i32) -> i32 {
  i32(max(Int(start), min(Int(start) + offset, Int(end))))
}

// Returns the smallest rectangle that holds both.
pub fn Rect.hull(self, other: Rect) -> Rect {
  if @is_empty() { return other }
  if other.is_empty() { return self }

  Rect {
    left: min(@left, other.left),
    top: min(@top, other.top),
    right: max(@right, other.right),
    bottom: max(@bottom, other.bottom),
  }
}

pub fn Rect.contains(self, other: Rect) -> Bool {
  @left <= other.left and other.right <= @right and @top <= other.top and other.bottom <= @bottom
}

pub spec fn Rect.is_within(self, box: Rect) -> Bool { @is_empty() or box.contains(self) }

// A claim's `any` over this covers lists of every length.
pub spec data Area { rects: List<Rect> }

pub spec fn covers(rects: [Rect], pixel: Pixel) -> Bool {
  any rect in rects { rect.has(pixel) }
}

pub spec fn spans(band: [Rect], x: Int) -> Bool {
  any rect in band { rect.left <= x < rect.right }
}

// Whether the rectangles go from left to right, with gaps between them.
pub spec fn is_spaced(band: [Rect]) -> Bool {
  (every rect in band { rect.left < rect.right }) and every j in 0..band.size {
    every i in 0..j { band[i].right < band[j].left }
  }
}

pub proof fn bands_are_stacked(upper: [Rect], lower: [Rect], y: Int) {
  require is_banded(upper), every rect in upper { rect.bottom <= y }
  require is_banded(lower), every rect in lower { rect.top >= y }
  claim is_banded(upper + lower)
  claim every pixel: Pixel {
    covers(upper + lower, pixel) == (covers(upper, pixel) or covers(lower, pixel))
  }
}

// Whether the rectangles are in bands from top to bottom, each of which is spaced.
pub spec fn is_banded(rects: [Rect]) -> Bool {
  (every rect in rects { not rect.is_empty() }) and every j in 0..rects.size {
    every i in 0..j { comes_before(rects[i], rects[j]) }
  }
}

pub spec fn comes_before(a: Rect, b: Rect) -> Bool {
  a.bottom <= b.top or (a.top == b.top and a.bottom == b.bottom and a.right < b.left)
}
