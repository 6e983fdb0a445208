// Hands out a set's pixels to one rectangle after another.

part of strips

// A rough map of a set, which lets a search skip most of the strips that have nothing for it. The
// set's box is cut into 32 columns, and a strip has a bit for each that it may have pixels in.
pub type Outline { left: i32, shift: Shift, bits: List<u32> }

type Shift = Int where 0 <= it < 32

// `box` has to hold the set.
pub inline fn Strips.outline(self, box: Rect) -> Outline {
  shift = max(u64(max(Int(box.right) - box.left - 1, 0)).bit_width() - 5, 0)
  var outline = Outline { left: box.left, shift, bits: [] }
  outline.bits.reserve_exact(@tops.size)
  outline.bits.grow_to(@strip_count + lane_count, 0)
  for at, row in @rows[..@strip_count] {
    edges = @pool.edges_of(row)
    var bits: u32 = 0
    for span in 0..row.size / 2 {
      bits |= outline.touched(edges[2 * span], edges[2 * span + 1])
    }

    outline.bits[at] = bits
  }

  outline
}

// Returns the bits of the columns that have any pixels from `left` to `right`.
inline fn Outline.touched(self, left: i32, right: i32) -> u32 {
  (first, last) = ((Int(left) - @left) >> @shift, (Int(right) - 1 - @left) >> @shift)
  (u32.max_value() <<% first) & (u32.max_value() >> (31 - last))
}

// Fills `found` with the pixels that are inside `rect`, as a banded set, and may take them out of
// this set. `rect` has to be inside the outline's box, and not empty.
pub inline fn Strips.carve(
  edit self,
  edit outline: Outline,
  rect: Rect,
  is_taken: Bool,
  edit found: Bands,
) {
  @tidy()
  wanted = outline.touched(rect.left, rect.right)

  // The two columns at its sides may keep some pixels.
  kept = ~(wanted & (wanted <<% 1) & (wanted >> 1))
  var first = @strip_at(rect.top)
  loop {
    (tops, bits) = (lanes.load(@tops, first), outline.bits[first..first + lane_count])
    count = lanes.first_where(lane => tops[lane] >= rect.bottom)
    var hits = u64(masks.bitmask_x32(lane => bits[lane] & wanted != 0)) & ((u64(1) << count) - 1)
    while hits != 0 {
      at = first + masks.first_set_bit(hits)
      hits = masks.clear_first_set_bit(hits)
      row = @rows[at]
      inner = @pool.between(row, rect.left, rect.right)
      if inner.is_in_gap() { continue }

      band = Rect { ..rect, top: max(@tops[at], rect.top), bottom: min(@tops[at + 1], rect.bottom) }
      found.add(@pool.spans_at(row, inner), band)
      if not is_taken { continue }

      rest = @pool.splice(row, inner, rect.left, rect.right, false)
      (strip_count, old_bits) = (@strip_count, outline.bits[at])
      part = @replace_row(at, rect, rest)
      for _ in strip_count..@strip_count { outline.bits.insert(at, old_bits) }
      outline.bits[part] = if rest.size == 0 { 0 } else { old_bits & kept }
      first += part - at
    }

    if count < lane_count { return }
    first += lane_count
  }
}
