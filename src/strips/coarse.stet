// The two ways of making a set coarser. Neither grows the box around it.

part of strips

// Stretches each rectangle to the top and bottom of the grid's lines that it touches, but not past
// the top and bottom of the set.
pub simd fn Strips.fill_lines(edit self, height: Int) {
  proved require lines.is_height(height), @is_joined()
  claim @is_coarser_than(old self) and @is_joined()

  if @is_empty() { return }
  @tidy()

  count = @strip_count
  first = Int(@rows[0].size == 0)
  end = count - Int(@rows[count - 1].size == 0)
  (top, bottom) = (@tops[first], @tops[end])

  // Each old strip makes up to two new ones, so the old ones are moved that far out of the way.
  moved = count + 2
  @reserve(moved + count)
  spec before = self
  prove before.has_pixels_of(old self) and before.is_joined()
  proof ends_have_pixels(before, first, end)
  edit tops = @tops[..]
  edit rows = @rows[..tops.size]
  tops.copy_items(0, moved, count)
  rows.copy_items(0, moved, count)
  var out = first

  // This has the columns of the earlier strips that reach into the next one's first line.
  var line_row = empty_row
  for at in moved + first..moved + end {
    // The new strips go down to here.
    spec swept = if at < moved + end {
      max(lines.top_of(before.tops[at - moved], height), top)
    } else {
      bottom
    }

    invariant first <= out <= 2 * (at - moved) - first
    invariant every i in at..moved + end {
      tops[i] == before.tops[i - moved] and rows[i] == before.rows[i - moved]
    }

    invariant @pool.extends(before.pool) and before.has_columns_of(@pool, line_row)
    invariant before.is_stretched_to(swept, @pool, tops[..out], rows[..out], top)
    invariant every pixel: Pixel {
      if before.has(pixel) and swept <= pixel.y < before.tops[at - moved] {
        has_column(@pool.view(line_row), pixel.x)
      }
    }

    row = rows[at]
    line_top = lines.top_of(tops[at], height)
    strip_bottom = if at + 1 < moved + end {
      Int(tops[at + 1])
    } else {
      lines.bottom_of(bottom, height)
    }

    // This is how far the strip goes below the top of its first line.
    depth = strip_bottom - line_top
    proof lines.depth_ends_in(tops[at], strip_bottom, height)
    proof strip_has_its_row(before, at - moved)
    spec (earlier_pool, done_tops, done_rows) = (@pool, tops[..out], rows[..out])
    line_row = @pool.union(line_row, row)
    proof stretched_rows_stay(before, swept, earlier_pool, @pool, done_tops, done_rows, top)
    prove before.has_columns_of(@pool, row) and before.has_columns_of(@pool, line_row)

    // The strip may finish its first line, and may fill some more by itself. To save two branches,
    // both are written, and then counted or not.
    tops[out] = i32(max(line_top, top))
    rows[out] = line_row
    tops[out + 1] = i32(min(line_top + height, bottom))
    rows[out + 1] = row
    spec (middle, last) =
      (min(line_top + height, bottom), min(lines.top_of(strip_bottom, height), bottom))
    proof if depth >= height {
      strip_is_stretched(before, swept, middle, @pool, done_tops, done_rows, top, line_row)
      prove tops[..out + 1] == done_tops + [tops[out]] and rows[..out + 1] == done_rows + [line_row]
    }

    proof if depth >= 2 * height {
      strip_is_stretched(before, middle, last, @pool, tops[..out + 1], rows[..out + 1], top, row)
      prove tops[..out + 2] == tops[..out + 1] + [tops[out + 1]]
      prove rows[..out + 2] == rows[..out + 1] + [row]
    }

    prove tops[..out] == done_tops and rows[..out] == done_rows
    out += Int(depth >= height) + Int(depth >= 2 * height)
    line_row = choose(depth < height, line_row, row)
    line_row = choose(depth & (height - 1) == 0, empty_row, line_row)
  }

  spec (done_tops, done_rows) = (tops[..out], rows[..out])
  proof stretched_is_laid_out(before, bottom, @pool, done_tops, done_rows, top)
  tops[out] = bottom
  rows[out] = empty_row
  new_count = out + count - end
  tops[new_count] = i32.max_value()
  @strip_count = new_count
  prove tops[..out] == done_tops and rows[..out] == done_rows
  prove is_rising(tops[..=new_count]) and every i in 0..new_count { @pool.has(rows[i]) }
  proof total_is_bounded(rows[..new_count], tops[..=new_count], 0)
  @rect_count = span_count_of(rows[..new_count])
  proof stretched_is_coarser(before, self, out, top, bottom)
  @join()
}

inline fn span_count_of(rows: [Row]) -> Int {
  proved require rows.size < 1 << 32, every row in rows { row.size <= 1 << 32 }
  claim result == span_total(rows)

  var count = 0
  for row in rows { count += row.span_count() }

  count
}

// Choosing each field by itself takes no branch.
inline fn choose(is_first: Bool, a: Row, b: Row) -> Row {
  Row {
    start: if is_first { a.start } else { b.start },
    size: if is_first { a.size } else { b.size },
  }
}

// Fills the narrowest gaps between the rectangles of each band, so that at most `target` are left,
// and any others that are as narrow. Does nothing if one would have to be wider than `max_gap`.
pub simd fn Strips.fill_gaps(edit self, target: Int, max_gap: Int) {
  proved require target >= 0, max_gap >= 0, @is_joined()
  claim @is_coarser_than(old self) and @is_joined()

  widest = @widest_gap_to_fill(target, max_gap) else return
  @tidy()
  for at in 0..@strip_count { @fill_gaps_in(at, widest) }

  @join()
}

// Nothing has to be proved of this width, as any would keep the rules.
inline fn Strips.widest_gap_to_fill(self, target: Int, max_gap: Int) -> u32? {
  proved require target >= 0, max_gap >= 0

  needed = @rect_count - target
  if needed <= 0 or @rows[..@strip_count].count(row => row.size > 0) > target { return none }

  proof total_is_bounded(@rows[..@strip_count], @tops[..=@strip_count], 0)
  var gaps = List.filled(@rect_count + lane_count, u32(0)), count = 0
  for at, row in @rows[..@strip_count] {
    invariant 0 <= count <= span_total(@rows[..at]) and gaps.size == @rect_count + lane_count

    @pool.list_gaps(row, edit gaps[count..])
    count += max(row.size / 2 - 1, 0)
  }

  gaps[count..count + lane_count].fill(u32.max_value())
  gaps.truncate(count.round_up(lane_count))
  if gaps.count(gap => gap <= max_gap) < needed or count < needed { return none }
  nth_least(gaps, needed, max_gap)
}

inline fn Strips.fill_gaps_in(edit self, at: Size, widest: u32) {
  proved require at < @strip_count
  claim @is_coarser_than(old self) and @strip_count == old @strip_count

  filled = @pool.fill_gaps(@rows[at], widest)
  @rect_count -= replace(edit @rows[at], filled).span_count() - filled.span_count()
  prove every box: Rect {
    if (old self).is_within(box) { @is_within(box) }
  } by {
    edges_are_within(old self, at, box)
  }
}

// Returns the number that would be in place `n` if they were sorted, counting from 1, given that
// it's at most `limit`. Counting for each bit has fewer branches than sorting.
inline fn nth_least(numbers: [u32], n: Int, limit: Int) -> u32 {
  proved require numbers.size % lane_count == 0, limit >= 0

  var found: u32 = 0
  for bit in reverse 0..min(u64(limit).bit_width(), 32) {
    guess = found | (u32(1) << bit)
    var below = 0
    for at in 0..numbers.size by lane_count {
      vector = numbers[at..at + lane_count]
      below += masks.bitmask_x32(lane => vector[lane] < guess).count_ones()
    }

    found |= u32(below < n) << bit
  }

  found
}
