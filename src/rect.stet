// Rectangles of pixels.

pub data Pixel { x: Int, y: Int }

// The pixels with left <= x < right and top <= y < bottom.
pub data Rect { left: i32, top: i32, right: i32, bottom: i32 }

pub fn Rect.has(self, pixel: Pixel) -> Bool {
  @left <= pixel.x < @right and @top <= pixel.y < @bottom
}

pub fn Rect.is_empty(self) -> Bool { @left >= @right or @top >= @bottom }

// Returns the pixels that are in both. If there are none, the result may be inside out.
pub fn Rect.intersection(self, other: Rect) -> Rect {
  Rect {
    left: max(@left, other.left),
    top: max(@top, other.top),
    right: min(@right, other.right),
    bottom: min(@bottom, other.bottom),
  }
}

pub fn Rect.overlaps(self, other: Rect) -> Bool { not @intersection(other).is_empty() }
