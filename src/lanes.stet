// Reads and writes a vector's worth of items at a time. That spares short lists a loop whose end is
// hard to predict, but each needs `lane_count` spare items after its last.

import masks

pub const lane_count = 16

// A bit for each lane, with the first lane in the lowest.
pub type Mask = u64

// Returns which of the items from `at` on pass the test.
pub inline fn passing<T: Plain>(items: [T], at: Size, test: fn(T) -> Bool) -> Mask {
  vector = items[at..at + lane_count]
  masks.bitmask_x16(lane => test(vector[lane]))
}

// Returns which of the items from `a` on differ from those from `b` on.
pub inline fn differing(items: [i32], a: Size, b: Size) -> Mask {
  (first, second) = (items[a..a + lane_count], items[b..b + lane_count])
  masks.bitmask_x16(lane => first[lane] != second[lane])
}

// Returns the mask of the first `count` lanes, or of them all.
pub inline fn first(count: Size) -> Mask { (Mask(1) << min(count, lane_count)) - 1 }

// Copies one vector. The two places may overlap.
pub inline fn copy_vector<T: Plain + Copy>(edit items: [T], from: Size, to: Size) {
  source = items[from..from + lane_count]
  var vector = [source[0]; lane_count]
  for lane in 0..lane_count { vector[lane] = source[lane] }
  edit target = items[to..to + lane_count]
  for lane in 0..lane_count { target[lane] = vector[lane] }
}

// Copies `count` items to a place past their end, and up to a vector of whatever follows them.
pub inline fn copy_roughly<T: Plain + Copy>(edit items: [T], from: Size, to: Size, count: Size) {
  var done: Size = 0
  loop {
    copy_vector(edit items, from + done, to + done)
    done += lane_count
    if done >= count { return }
  }
}
