// An occluder is an opaque window's rectangle. They're laid out here so that a change can be
// compared with many at once.

part proofs/occluders

import masks
import ./bits { bits_between }
import ./holes { are_inside }
import ./proofs/bitwise
import ./rect { Pixel, Rect, covers }
import ./stack { Window, is_hidden }

const block_size = 32

// Some occluders, with an array for each side. A lane that isn't in use holds `nowhere`.
type Block {
  lefts: [i32; block_size],
  tops: [i32; block_size],
  rights: [i32; block_size],
  bottoms: [i32; block_size],
}

// This neither holds nor overlaps any rectangle.
const nowhere = Rect {
  left: i32.max_value(),
  top: i32.max_value(),
  right: i32.min_value(),
  bottom: i32.min_value(),
}

const empty_block = Block {
  lefts: [nowhere.left; block_size],
  tops: [nowhere.top; block_size],
  rights: [nowhere.right; block_size],
  bottoms: [nowhere.bottom; block_size],
}

fn Block.get(self, lane: masks.Lane32) -> Rect {
  Rect { left: @lefts[lane], top: @tops[lane], right: @rights[lane], bottom: @bottoms[lane] }
}

inline fn Block.holding(self, rect: Rect) -> u32 {
  claim every lane in 0..block_size { has_bit32(result, lane) == @get(lane).contains(rect) }

  masks.bitmask_x32(lane => {
    (@lefts[lane] <= rect.left)
      & (@tops[lane] <= rect.top)
      & (@rights[lane] >= rect.right)
      & (@bottoms[lane] >= rect.bottom)
  })
}

inline fn Block.overlapping(self, rect: Rect) -> u32 {
  claim every lane in 0..block_size { has_bit32(result, lane) == seem_to_overlap(@get(lane), rect) }

  masks.bitmask_x32(lane => {
    (@lefts[lane] < rect.right)
      & (@tops[lane] < rect.bottom)
      & (@rights[lane] > rect.left)
      & (@bottoms[lane] > rect.top)
  })
}

pub type Occluders {
  // The occluders, from the bottom up.
  blocks: List<Block>,
  // How many occluders are beneath each level, and then how many there are in all.
  counts_below: List<Size>,
  // The level of each occluder's window.
  levels: List<Size>,
  // The windows that these are the occluders of.
  pub readonly windows: ProofOnly<List<Window>>,
}
  claim are_occluders_of(@windows, @blocks, @counts_below)
  claim are_levels_of(@windows, @levels, @counts_below)
  claim @blocks.size == @counts_below[@windows.size].ceil_div(block_size)
  claim every at in @counts_below[@windows.size]..@blocks.size * block_size {
    occluder_at(@blocks, at) == nowhere
  }

pub fn Occluders.empty() -> Occluders {
  claim result.windows.is_empty()

  Occluders { blocks: [], counts_below: [0], levels: [], windows: proof_only([]) }
}

// Whether an opaque window from `level` up is over the pixel.
pub spec fn Occluders.hide(self, pixel: Pixel, level: Int) -> Bool {
  0 <= level <= @windows.size and is_hidden(pixel, @windows[level..])
}

// An empty rectangle would seem to overlap those that it's inside.
fn occluder_of(rect: Rect) -> Rect {
  if rect.is_empty() { nowhere } else { rect }
}

// Catches up with any changes to the windows from the level `start` up.
pub fn Occluders.refresh(edit self, windows: [Window], start: Size) {
  proved require start <= windows.size, start <= @windows.size
  proved require every level in 0..start { windows[level] == @windows[level] }
  claim @windows == windows

  @counts_below.truncate(start + 1)
  var count = @counts_below[start]
  @levels.truncate(count)
  for level in start..windows.size {
    // The windows beneath `level` are done.
    invariant are_occluders_of(windows[..level], @blocks, @counts_below)
      and are_levels_of(windows[..level], @levels, @counts_below)
    invariant count == @counts_below[level]

    window = windows[level]
    if window.is_opaque {
      if count == @blocks.size * block_size { @blocks.push(empty_block) }
      put(edit @blocks, count, window.rect)
      @levels.push(level)
      count += 1
    }

    @counts_below.push(count)
  }

  @blocks.truncate(count.ceil_div(block_size))
  for at in count..@blocks.size * block_size { put(edit @blocks, at, nowhere) }

  @windows = proof_only(windows)
}

// Catches up with a move of the window at `level`.
pub fn Occluders.place(edit self, level: Size, window: Window) {
  proved require level < @windows.size, window.is_opaque == @windows[level].is_opaque
  claim @windows == (old @windows).with_item_at(level, window)

  if window.is_opaque { put(edit @blocks, @counts_below[level], window.rect) }
  @windows = proof_only(@windows.with_item_at(level, window))
}

fn put(edit blocks: [Block], at: Size, rect: Rect) {
  proved require at < blocks.size * block_size
  claim is_occluder_of(occluder_at(blocks, at), rect)
  claim every other in 0..blocks.size * block_size {
    other == at or occluder_at(blocks, other) == occluder_at(old blocks, other)
  }

  (occluder, lane) = (occluder_of(rect), at % block_size)
  edit block = blocks[at / block_size]
  block.lefts[lane] = occluder.left
  block.tops[lane] = occluder.top
  block.rights[lane] = occluder.right
  block.bottoms[lane] = occluder.bottom
}

inline fn last_lane(lanes: u32) -> masks.Lane32 {
  proved require lanes != 0
  claim has_bit32(lanes, result)
  claim every lane in 0..block_size { lane <= result or not has_bit32(lanes, lane) }

  block_size - 1 - lanes.leading_zeros()
}

// Returns whether `test` finds any of the occluders from `level` up.
inline fn Occluders.any_above(self, level: Size, test: fn(Block) -> u32) -> Bool {
  proved require level <= @windows.size
  claim result == any at, block in @blocks {
    any lane in 0..block_size { @is_above(at, lane, level) and has_bit32(test(block), lane) }
  }

  first = @counts_below[level]
  var wanted = bits_between(first % block_size, block_size)
  var at = first / block_size
  if at >= @blocks.size { return false }
  loop {
    invariant 0 <= at < @blocks.size and @are_wanted(wanted, at, level) and first / block_size <= at
    invariant every earlier in 0..at {
      every lane in 0..block_size {
        not (@is_above(earlier, lane, level) and has_bit32(test(@blocks[earlier]), lane))
      }
    }

    found = test(@blocks[at]) & wanted
    at += 1
    if at == @blocks.size { return found != 0 }
    if found != 0 { return true }
    wanted = u32.max_value()
  }
}

// Returns whether one occluder from `level` up hides all of `rect`. For an empty `rect`, it may
// return either.
pub inline fn Occluders.any_holds(self, rect: Rect, level: Size) -> Bool {
  proved require level <= @windows.size
  claim if result {
    every pixel: Pixel {
      if rect.has(pixel) { @hide(pixel, level) }
    }
  }

  proof blocks_hide_the_same(self, level)
  @any_above(level, block => block.holding(rect))
}

pub inline fn Occluders.any_overlaps(self, rect: Rect, level: Size) -> Bool {
  proved require level <= @windows.size
  claim result or every pixel: Pixel { not (rect.has(pixel) and @hide(pixel, level)) }

  proof blocks_hide_the_same(self, level)
  @any_above(level, block => block.overlapping(rect))
}

// Returns the level of the highest opaque window beneath `level` that overlaps `rect`.
pub inline fn Occluders.highest_beneath(self, rect: Rect, level: Size) -> Size? {
  proved require level <= @windows.size, not rect.is_empty()
  claim if result is some(top) { top < level and @windows[top].hides_any_of(rect) }
  claim every other in 0..level {
    if @windows[other].hides_any_of(rect) { result is some(top) and other <= top }
  }

  end = @counts_below[level]
  if end == 0 { return none }
  var at = (end - 1) / block_size, wanted = bits_between(0, (end - 1) % block_size + 1)
  loop {
    invariant every lane in 0..block_size {
      has_bit32(wanted, lane) == (at * block_size + lane < end)
    }

    invariant every later in (at + 1) * block_size..end {
      not seem_to_overlap(occluder_at(@blocks, later), rect)
    }

    decreases at

    found = @blocks[at].overlapping(rect) & wanted
    proof bitwise.lowest_is_set(found)
    if found != 0 { return @levels[at * block_size + last_lane(found)] }
    if at == 0 { return none }
    at -= 1
    wanted = u32.max_value()
  }
}

// Fills `found` with parts of `rect` that together are all that the occluders from `level` up hide.
pub inline fn Occluders.list_over(self, rect: Rect, level: Size, edit found: List<Rect>) {
  proved require level <= @windows.size, not rect.is_empty()
  claim are_inside(found, rect)
  claim every pixel: Pixel {
    covers(found, pixel) == (rect.has(pixel) and @hide(pixel, level))
  }

  proof blocks_hide_the_same(self, level)
  first = @counts_below[level]
  var wanted = bits_between(first % block_size, block_size), count = 0
  for at in first / block_size..@blocks.size {
    invariant 0 <= count <= found.size and are_inside(found[..count], rect)
    invariant @are_wanted(wanted, at, level)
    invariant every pixel: Pixel {
      covers(found[..count], pixel) == (rect.has(pixel) and @blocks_hide(pixel, level, at))
    }

    count = @blocks[at].list_over(rect, wanted, edit found, count)
    wanted = u32.max_value()
  }

  found.truncate(count)
}

// Does the same for the `wanted` lanes of one block. It writes after `found[..start]`, and returns
// where it stopped.
inline fn Block.list_over(
  self,
  rect: Rect,
  wanted: u32,
  edit found: List<Rect>,
  start: Int,
) -> Int {
  proved require 0 <= start <= found.size, are_inside(found[..start], rect), not rect.is_empty()
  proved require @has_no_empty_occluder()
  claim 0 <= result <= found.size and are_inside(found[..result], rect)
  claim every pixel: Pixel {
    covers(found[..result], pixel)
      == (covers((old found)[..start], pixel) or (rect.has(pixel) and @hides(pixel, wanted)))
  }

  var needed = @overlapping(rect) & wanted, unseen = needed, count = start
  proof bitwise.are_combined(@overlapping(rect), wanted)
  found.grow_to(count + needed.count_ones(), rect)
  while unseen != 0 {
    invariant 0 <= count <= found.size - unseen.count_ones() and are_inside(found[..count], rect)
    invariant every k in 0..block_size {
      if has_bit32(unseen, k) {
        has_bit32(needed, k) and has_bit32(wanted, k) and @get(k).overlaps(rect)
      }
    }

    invariant every pixel: Pixel {
      is_found = covers(found[..count], pixel)
      (is_found or (rect.has(pixel) and @hides(pixel, unseen)))
        == (covers((old found)[..start], pixel) or (rect.has(pixel) and @hides(pixel, wanted)))
    }

    invariant every pixel: Pixel {
      every k in 0..block_size {
        if has_bit32(needed, k)
            and not has_bit32(unseen, k)
            and @get(k).has(pixel)
            and rect.has(pixel) {
          covers(found[..count], pixel)
        }
      }
    }

    decreases unseen.count_ones()

    proof bitwise.lowest_is_set(unseen)
    lane = unseen.trailing_zeros()
    bit = u32(1) << lane
    proof bitwise.bit_is_cleared(unseen, lane)
    unseen ^= bit

    // A part that another occluder hides as well is overwritten.
    part = @get(lane).intersection(rect)
    is_needed = @holding(part) & needed == bit
    proof bitwise.are_combined(@holding(part), needed)
    proof bitwise.bit_is_cleared(@holding(part) & needed, lane)
    proof bitwise.lowest_is_set((@holding(part) & needed) ^ bit)
    prove is_needed or any other in 0..block_size {
      other != lane and has_bit32(needed, other) and @get(other).contains(part)
    }

    proof bitwise.bit_is_cleared(needed, lane)
    spec earlier = found[..count]
    found[count] = part
    count += Int(is_needed)
    prove found[..count] == if is_needed { earlier + [part] } else { earlier }
    needed ^= if is_needed { 0 } else { bit }
  }

  count
}
