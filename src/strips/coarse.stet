// The two ways of making a set coarser. Neither grows the box around it.

part of strips

// Stretches each rectangle to the top and bottom of the grid's lines that it touches, but not past
// the top and bottom of the set. `height`, the height of a line, is a power of two.
pub simd fn Strips.fill_lines(edit self, height: Int) {
  if @is_empty() { return }
  @tidy()

  count = @strip_count
  first = Int(@rows[0].size == 0)
  end = count - Int(@rows[count - 1].size == 0)
  (top, bottom) = (@tops[first], @tops[end])

  // Each old strip makes up to two new ones, so the old ones are moved that far out of the way.
  moved = count + 2
  @reserve(moved + count)
  edit tops = @tops[..]
  edit rows = @rows[..tops.size]
  tops.copy_items(0, moved, count)
  rows.copy_items(0, moved, count)
  var out = first

  // This has the columns of the earlier strips that reach into the next one's first line.
  var line_row = empty_row
  for at in moved + first..moved + end {
    row = rows[at]
    line_top = Int(tops[at]) & -height
    strip_bottom = if at + 1 < moved + end {
      Int(tops[at + 1])
    } else {
      (bottom + height - 1) & -height
    }

    reach = strip_bottom - line_top
    line_row = @pool.union(line_row, row)

    // The strip may finish its first line, and may fill some more by itself. To save two branches,
    // both are written, and then counted or not.
    tops[out] = i32(max(line_top, top))
    rows[out] = line_row
    tops[out + 1] = i32(min(line_top + height, bottom))
    rows[out + 1] = row
    out += Int(reach >= height) + Int(reach >= 2 * height)
    line_row = choose(reach < height, line_row, row)
    line_row = choose(reach & (height - 1) == 0, empty_row, line_row)
  }

  tops[out] = bottom
  rows[out] = empty_row
  new_count = out + count - end
  tops[new_count] = i32.max_value()
  @strip_count = new_count
  @edge_count = rows[..new_count].sum(row => row.size)
  @join()
}

// Choosing each field by itself takes no branch.
inline fn choose(is_first: Bool, a: Row, b: Row) -> Row {
  Row {
    start: if is_first { a.start } else { b.start },
    size: if is_first { a.size } else { b.size },
  }
}

// Fills the narrowest gaps between the rectangles of each band, so that at most `target` are left,
// and any others that are as narrow. Does nothing if one would have to be wider than `max_gap`.
pub simd fn Strips.fill_gaps(edit self, target: Int, max_gap: Int) {
  needed = @rect_count() - target
  if needed <= 0 or @rows[..@strip_count].count(row => row.size > 0) > target { return }

  var gaps = List.filled(@rect_count() + lane_count, u32(0)), count = 0
  for row in @rows[..@strip_count] {
    @pool.list_gaps(row, edit gaps[count..])
    count += max(row.size / 2 - 1, 0)
  }

  gaps[count..count + lane_count].fill(u32.max_value())
  gaps.truncate(count.round_up(lane_count))
  if gaps.count(gap => gap <= max_gap) < needed or count < needed { return }

  widest = nth_least(gaps, needed, max_gap)
  @tidy()
  for edit row in @rows[..@strip_count] {
    filled = @pool.fill_gaps(row, widest)
    @edge_count -= row.size - filled.size
    row = filled
  }

  @join()
}

// Returns the number that would be in place `n` if they were sorted, counting from 1, given that
// it's at most `limit`. Counting for each bit has fewer branches than sorting.
inline fn nth_least(numbers: [u32], n: Int, limit: Int) -> u32 {
  var found: u32 = 0
  for bit in reverse 0..min(u64(limit).bit_width(), 32) {
    guess = found | (u32(1) << bit)
    var below = 0
    for at in 0..numbers.size by lane_count {
      vector = numbers[at..at + lane_count]
      below += masks.bitmask_x32(lane => vector[lane] < guess).count_ones()
    }

    found |= u32(below < n) << bit
  }

  found
}
