// Reads and writes a vector's worth of items at a time. That spares short lists a loop whose end is
// hard to predict, but each needs spare items after its last.

import masks

pub const lane_count = 32

pub type Vector = [i32; lane_count]

pub inline fn load(items: [i32], at: Int) -> Vector {
  proved require 0 <= at <= items.size - lane_count
  claim every lane in 0..lane_count { result[lane] == items[at + lane] }

  source = items[at..at + lane_count]
  var vector: Vector = [0; lane_count]
  for lane in 0..lane_count { vector[lane] = source[lane] }
  vector
}

pub inline fn store(edit items: [i32], at: Int, vector: Vector) {
  proved require 0 <= at <= items.size - lane_count
  claim every i in 0..items.size {
    items[i] == if at <= i < at + lane_count { vector[i - at] } else { (old items)[i] }
  }

  edit target = items[at..at + lane_count]
  for lane in 0..lane_count { target[lane] = vector[lane] }
}

// Returns the first lane that passes the test, or `lane_count` if none does.
pub inline fn first_where(test: fn(masks.Lane32) -> Bool) -> Int {
  claim 0 <= result <= lane_count
  claim result == lane_count or test(result)
  claim every lane in 0..result { not test(lane) }

  masks.bitmask_x32(lane => test(lane)).trailing_zeros()
}

// Grows a list to a quarter more than `size`. A list that's kept for reuse would waste more if it
// doubled.
pub fn grow<T: Plain + Copy>(edit items: List<T>, size: Size, spare: T) {
  proved require items.size <= size
  claim items.size == size + size / 4 and identical(items[..old items.size], old items)

  roomy = size + size / 4
  items.reserve_exact(roomy - items.size)
  items.grow_to(roomy, spare)
}
