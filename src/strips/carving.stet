// Hands out a set's pixels to one rectangle after another.

part of strips

// A rough map of a set, which lets a search skip most of the strips that have nothing for it. The
// set's box is cut into 32 columns, and a strip has a bit for each that it may have pixels in.
pub type Outline { left: i32, shift: Shift, bits: List<u32> }

type Shift = Int where 0 <= it < 32

// Which of the outline's columns has `x`.
spec fn Outline.column(self, x: Int) -> Int {
  opaque
  (x - @left) >> @shift
}

// Whether the outline has a column for each pixel from `left` to `right`.
pub spec fn Outline.spans(self, left: Int, right: Int) -> Bool {
  @left <= left < right and @column(right - 1) < 32
}

pub spec fn Outline.maps(self, strips: Strips) -> Bool {
  @bits.size == strips.strip_count + lane_count
    and every at in 0..strips.strip_count { @marks(@bits[at], strips.edges_in(at)) }
}

spec fn Outline.marks(self, bits: u32, edges: [i32]) -> Bool {
  every x: Int {
    if has_column(edges, x) { has_bit32(bits, @column(x)) }
  }
}

pub inline fn Strips.outline(self, box: Rect) -> Outline {
  proved require @is_within(box)
  claim result.maps(self)
  claim every rect: Rect {
    if not rect.is_empty() and box.contains(rect) { result.spans(rect.left, rect.right) }
  }

  shift = shift_to_fit(u32(max(Int(box.right) - box.left - 1, 0)))
  var outline = Outline { left: box.left, shift, bits: [] }
  outline.bits.reserve_exact(@tops.size)
  outline.bits.grow_to(@strip_count + lane_count, 0)
  for at, row in @rows[..@strip_count] {
    invariant outline.bits.size == @strip_count + lane_count
    invariant every i in 0..at { outline.marks(outline.bits[i], @edges_in(i)) }

    edges = @pool.edges_of(row)
    proof edges_are_within(self, at, box)
    var bits: u32 = 0
    for span in 0..row.size / 2 {
      invariant every x: Int {
        if has_column(edges, x) and rank(edges, x) < 2 * span { has_bit32(bits, outline.column(x)) }
      }

      proof columns_are_ordered(outline, edges[2 * span + 1] - 1, box.right - 1)
      proof bitwise.are_combined(bits, outline.touched(edges[2 * span], edges[2 * span + 1]))
      bits |= outline.touched(edges[2 * span], edges[2 * span + 1])
    }

    outline.bits[at] = bits
  }

  prove every x in box.left..box.right { outline.column(x) < 32 } by {
    columns_are_ordered(outline, x, box.right - 1)
  }

  outline
}

// Returns the least shift that leaves a number under 32.
inline fn shift_to_fit(number: u32) -> Shift {
  claim Int(number) >> result < 32

  max(u64(number).bit_width() - 5, 0)
}

// Returns the bits of the columns that have any pixels from `left` to `right`.
inline fn Outline.touched(self, left: i32, right: i32) -> u32 {
  proved require @spans(left, right)
  claim every k in 0..32 {
    has_bit32(result, k) == (@column(left) <= k <= @column(right - 1))
  }

  claim every x in left..right { has_bit32(result, @column(x)) }

  proof columns_are_ordered(self, left, right - 1)

  (first, last) = ((Int(left) - @left) >> @shift, (Int(right) - 1 - @left) >> @shift)
  bits_between(first, last + 1)
}

// Fills `found` with the pixels that are inside `rect`, as a banded set, and may take them out of
// this set.
pub inline fn Strips.carve(
  edit self,
  edit outline: Outline,
  rect: Rect,
  is_taken: Bool,
  edit found: Bands,
) {
  proved require not rect.is_empty(), found.is_empty()
  proved require outline.maps(self), outline.spans(rect.left, rect.right)
  claim outline.maps(self) and outline.has_columns_of(old outline)
  claim @is_carved_to(i32.max_value(), old self, rect, is_taken, found)

  @tidy()
  wanted = outline.touched(rect.left, rect.right)

  // The two columns at its sides may keep some pixels.
  kept = ~(wanted & (wanted <<% 1) & (wanted >> 1))
  proof sides_are_kept(outline, rect, wanted, kept)
  var first = @strip_at(rect.top)
  loop {
    invariant outline.maps(self) and outline.has_columns_of(old outline)
    invariant 0 <= first <= @strip_count and (first == @strip_count or rect.top < @tops[first + 1])
    invariant found.ends_by(@tops[first])
    invariant @is_carved_to(@tops[first], old self, rect, is_taken, found)
    decreases i32.max_value() - @tops[first]

    (count, all_hits) = @hits_from(first, outline, rect.bottom, wanted)
    var hits = all_hits
    spec start = @tops[first]
    spec var done = 0
    while hits != 0 {
      invariant outline.maps(self) and outline.has_columns_of(old outline)
      invariant @has_hits(first, done, count, hits, outline, rect.bottom, wanted)
      invariant first + done == @strip_count or rect.top < @tops[first + done + 1]
      invariant count == 0 or (start < @tops[first + count] and start < rect.bottom)
      invariant found.ends_by(@tops[first + done])
      invariant @is_carved_to(@tops[first + done], old self, rect, is_taken, found)
      decreases count - done

      at = first + masks.first_set_bit(hits)
      proof misses_are_empty(self, outline, rect, wanted, first + done, at)
      spec done = at - first + 1
      hits = masks.clear_first_set_bit(hits)
      first += @carve_strip(at, edit outline, rect, is_taken, kept, edit found) - at
    }

    proof misses_are_empty(self, outline, rect, wanted, first + done, first + count)
    if count < lane_count { return }
    first += lane_count
  }
}

// Of a vector of strips from `first`, returns how many begin above `bottom`, and a mask of those
// that may have pixels in the `wanted` columns.
inline fn Strips.hits_from(
  self,
  first: Int,
  outline: Outline,
  bottom: i32,
  wanted: u32,
) -> (Int, u64) {
  proved require 0 <= first <= @strip_count, outline.bits.size == @strip_count + lane_count
  claim @has_hits(first, 0, result.0, result.1, outline, bottom, wanted)

  (tops, bits) = (lanes.load(@tops, first), outline.bits[first..first + lane_count])
  count = lanes.first_where(lane => tops[lane] >= bottom)
  hits = masks.bitmask_x32(lane => bits[lane] & wanted != 0)
  (count, u64(hits & bits_between(0, count)))
}

// Carves the part of `rect` that's in one strip, and returns where that part is.
inline fn Strips.carve_strip(
  edit self,
  at: Int,
  edit outline: Outline,
  rect: Rect,
  is_taken: Bool,
  kept: u32,
  edit found: Bands,
) -> Int {
  proved require @crosses(at, rect), rect.left < rect.right, found.ends_by(@tops[at])
  proved require outline.maps(self), outline.keeps_sides(kept, rect)
  claim outline.maps(self) and outline.has_columns_of(old outline)
  claim at <= result < @strip_count and found.ends_by(@tops[result + 1])

  // The strips that follow are as they were, unless they're past `rect`.
  claim if (old @tops)[at + 1] > rect.bottom {
    @tops[result + 1] >= rect.bottom
  } else {
    @strip_count - result == old @strip_count - at and every i in result + 1..=@strip_count {
      @tops[i] == (old @tops)[i - result + at]
        and outline.bits[i] == (old outline.bits)[i - result + at]
    }
  }

  claim every pixel: Pixel {
    is_found = rect.has(pixel) and (old self).strip_has(at, pixel.y) and (old self).has(pixel)
    covers(found.listed(), pixel) == (covers((old found).listed(), pixel) or is_found)
      and @has(pixel) == ((old self).has(pixel) and not (is_found and is_taken))
  }

  row = @rows[at]
  inner = @pool.between(row, rect.left, rect.right)
  if inner.is_in_gap() {
    proof strip_is_even(self, at, rect, inner)
    return at
  }

  band = Rect { ..rect, top: max(@tops[at], rect.top), bottom: min(@tops[at + 1], rect.bottom) }
  proof strip_has_its_row(self, at)
  proof spans_are_inner(@edges_in(at), inner, band)
  found.add(@pool.spans_at(row, inner), band)
  if not is_taken { return at }

  (strip_count, old_bits) = (@strip_count, outline.bits[at])
  part = @fill_strip(at, rect, inner, false)
  for count in strip_count..@strip_count {
    invariant outline.has_columns_of(old outline) and outline.bits.size == count + lane_count
    invariant every i, bits in outline.bits {
      bits == (old outline.bits)[if i < at { i } else { max(at, i - count + strip_count) }]
    }

    outline.bits.insert(at, old_bits)
  }

  outline.bits[part] = if @rows[part].size == 0 { 0 } else { old_bits & kept }
  proof bitwise.are_combined(old_bits, kept)
  proof strip_has_its_row(self, part)
  prove every x: Int {
    pixel = Pixel { x, y: @tops[part] }
    has_column(@edges_in(part), x) == @has(pixel)
      and has_column((old self).edges_in(at), x) == (old self).has(pixel)
  }

  prove outline.marks(outline.bits[part], @edges_in(part))
  part
}
