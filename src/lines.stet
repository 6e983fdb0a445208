// A grid of lines that all have the same height, which coarse damage is stretched to fill.

// Lines of this height are as coarse as damage gets, short of being one rectangle.
pub const max_height = 1 << 32

// A height is a power of two.
pub spec fn is_height(height: Int) -> Bool {
  1 <= height <= max_height and height & (height - 1) == 0
}

spec fn is_near(y: Int) -> Bool { -4 * max_height <= y <= 4 * max_height }

// Returns the top of the line that holds `y`.
pub inline fn top_of(y: Int, height: Int) -> Int {
  proved require is_near(y), is_height(height)
  claim result <= y < result + height

  y & -height
}

// Returns the first edge between lines that's at or below `y`.
pub inline fn bottom_of(y: i32, height: Int) -> Int {
  proved require is_height(height)
  claim y <= result < y + height and top_of(result, height) == result

  (y + height - 1) & -height
}

// Which line a strip from `top` to `bottom` ends in, by its depth below the top of its first.
pub proof fn depth_ends_in(top: Int, bottom: Int, height: Int) {
  require is_near(top), is_near(bottom), top < bottom, is_height(height)

  spec (first, last) = (top_of(top, height), top_of(bottom, height))
  spec depth = bottom - first
  claim if depth < height { last == first } by bits
  claim if height <= depth < 2 * height { last == first + height } by bits
  claim if depth >= 2 * height { last >= first + 2 * height } by bits
  claim (depth & (height - 1) == 0) == (last == bottom) by bits
}
