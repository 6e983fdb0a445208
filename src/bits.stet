// Masks with a bit for each of up to 32 things, such as a vector's lanes or a grid's columns.

// Returns the bits from `start` up to `end`. Like any range, that leaves out its end.
pub inline fn bits_between(start: Int, end: Int) -> u32 {
  proved require 0 <= start < 32, start <= end <= 32
  claim every k in 0..32 { has_bit32(result, k) == (start <= k < end) }

  // This takes fewer instructions than a difference of two powers would.
  u32(u64(u32.max_value() <<% start) & ((u64(1) << end) - 1))
}

expect bits_between(1, 3) == 0b110
expect bits_between(0, 32) == u32.max_value()
expect bits_between(31, 31) == 0
