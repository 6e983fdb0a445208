// The two ways of making a set coarser. Neither grows the box around it.

part of strips

// Stretches each rectangle to the top and bottom of the grid's lines that it touches, but not past
// the top and bottom of the set. `height`, the height of a line, is a power of two.
pub simd fn Strips.fill_lines(edit self, height: Int) {
  if @is_empty() { return }
  @tidy()

  count = @strip_count
  first = Int(@rows[0].size == 0)
  end = count - Int(@rows[count - 1].size == 0)
  (top, bottom) = (@tops[first], @tops[end])

  // The new strips are listed after the old ones, and each of those makes up to two.
  var out = count + 1
  while out + 2 * count + 2 > @tops.size { @grow() }
  @tops[out] = i32.min_value()
  @rows[out] = empty_row

  // `line_row` has the columns of the earlier strips that reach into this one's first line.
  var line_row = empty_row
  for at in first..end {
    row = @rows[at]
    line_top = Int(@tops[at]) & -height
    strip_bottom = if at + 1 < end { Int(@tops[at + 1]) } else { (bottom + height - 1) & -height }
    line_row = @pool.union(line_row, row)
    if strip_bottom < line_top + height { continue }

    out = @list_strip(out, i32(max(line_top, top)), line_row)
    if strip_bottom >= line_top + 2 * height { out = @list_strip(out, i32(line_top + height), row) }

    line_row = if strip_bottom & (height - 1) == 0 { empty_row } else { row }
  }

  if end < count { out = @list_strip(out, bottom, empty_row) }

  // If the set reaches the top of the plane, the first new strip has no height.
  start = count + 2 - first
  @strip_count = out + 1 - start
  @tops.copy_items(start, 0, @strip_count)
  @rows.copy_items(start, 0, @strip_count)
  @tops[@strip_count] = i32.max_value()
  @edge_count = @rows[..@strip_count].sum(row => row.size)
}

// Puts a strip after the one at `last`, unless they're the same. Returns which is now the last.
inline fn Strips.list_strip(edit self, last: Size, top: i32, row: Row) -> Size {
  @tops[last + 1] = top
  @rows[last + 1] = row
  last + Int(not @pool.are_same(@rows[last], row))
}

// Fills the narrowest gaps between the rectangles of each band, so that at most `target` are left,
// and any others that are as narrow. Does nothing if one would have to be wider than `max_gap`.
pub simd fn Strips.fill_gaps(edit self, target: Int, max_gap: Int) {
  needed = @rect_count() - target
  if needed <= 0 or @rows[..@strip_count].count(row => row.size > 0) > target { return }

  var gaps = List.filled(@rect_count() + lane_count, u32(0)), count = 0
  for row in @rows[..@strip_count] {
    @pool.list_gaps(row, edit gaps[count..])
    count += max(row.size / 2 - 1, 0)
  }

  gaps[count..count + lane_count].fill(u32.max_value())
  gaps.truncate(count.round_up(lane_count))
  if gaps.count(gap => gap <= max_gap) < needed or count < needed { return }

  widest = nth_least(gaps, needed, max_gap)
  @tidy()
  for edit row in @rows[..@strip_count] {
    filled = @pool.fill_gaps(row, widest)
    @edge_count -= row.size - filled.size
    row = filled
  }

  @join()
}

// Returns the number that would be in place `n` if they were sorted, counting from 1, given that
// it's at most `limit`. Counting for each bit has fewer branches than sorting.
inline fn nth_least(numbers: [u32], n: Int, limit: Int) -> u32 {
  var found: u32 = 0
  for bit in reverse 0..min(u64(limit).bit_width(), 32) {
    guess = found | (u32(1) << bit)
    var below = 0
    for at in 0..numbers.size by lane_count {
      vector = numbers[at..at + lane_count]
      below += masks.bitmask_x32(lane => vector[lane] < guess).count_ones()
    }

    found |= u32(below < n) << bit
  }

  found
}
