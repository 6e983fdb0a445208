// The opaque windows' rectangles, laid out so that a change can be compared with many at once.

import masks
import ./rect { Rect }
import ./stack { Window }

const block_size = 32

// Some covers, with an array for each side. A lane that isn't in use holds `nowhere`.
type Block {
  lefts: [i32; block_size],
  tops: [i32; block_size],
  rights: [i32; block_size],
  bottoms: [i32; block_size],
}

// This neither holds nor overlaps any rectangle.
const nowhere = Rect {
  left: i32.max_value(),
  top: i32.max_value(),
  right: i32.min_value(),
  bottom: i32.min_value(),
}

const empty_block = Block {
  lefts: [nowhere.left; block_size],
  tops: [nowhere.top; block_size],
  rights: [nowhere.right; block_size],
  bottoms: [nowhere.bottom; block_size],
}

fn Block.get(self, lane: Size) -> Rect {
  Rect { left: @lefts[lane], top: @tops[lane], right: @rights[lane], bottom: @bottoms[lane] }
}

inline fn Block.holding(self, rect: Rect) -> u32 {
  masks.bitmask_x32(lane => {
    (@lefts[lane] <= rect.left)
      & (@tops[lane] <= rect.top)
      & (@rights[lane] >= rect.right)
      & (@bottoms[lane] >= rect.bottom)
  })
}

inline fn Block.overlapping(self, rect: Rect) -> u32 {
  masks.bitmask_x32(lane => {
    (@lefts[lane] < rect.right)
      & (@tops[lane] < rect.bottom)
      & (@rights[lane] > rect.left)
      & (@bottoms[lane] > rect.top)
  })
}

pub type Covers {
  // The covers, from the bottom up.
  blocks: List<Block>,
  // How many covers are beneath each level, and then how many there are in all.
  counts_below: List<Size>,
}

pub fn Covers.empty() -> Covers { Covers { blocks: [], counts_below: [0] } }

// Whether these are the covers of `windows`.
pub spec fn Covers.are_of(self, windows: [Window]) -> Bool {
  rects = windows.filter(window => window.is_opaque).map(window => window.rect)
  @counts_below.size == windows.size + 1
    and @counts_below[0] == 0
    and (every level, window in windows {
      @counts_below[level + 1] == @counts_below[level] + Int(window.is_opaque)
    })
    and @blocks.size == rects.size.ceil_div(block_size)
    and every at in 0..@blocks.size * block_size {
      @blocks[at / block_size].get(at % block_size) == cover_of(rects.get(at) else nowhere)
    }
}

// An empty rectangle would seem to overlap those that it's inside.
fn cover_of(rect: Rect) -> Rect {
  if rect.is_empty() { nowhere } else { rect }
}

// Catches up with any changes to the windows from the level `start` up.
pub fn Covers.refresh(edit self, windows: [Window], start: Size) {
  @counts_below.truncate(start + 1)
  var count = @counts_below[start]
  for window in windows[start..] {
    if window.is_opaque {
      if count == @blocks.size * block_size { @blocks.push(empty_block) }
      @put(count, window.rect)
      count += 1
    }

    @counts_below.push(count)
  }

  @blocks.truncate(count.ceil_div(block_size))
  for at in count..@blocks.size * block_size { @put(at, nowhere) }
}

// Catches up with a move of the opaque window at `level`.
pub fn Covers.place(edit self, level: Size, rect: Rect) { @put(@counts_below[level], rect) }

fn Covers.put(edit self, at: Size, rect: Rect) {
  (cover, lane) = (cover_of(rect), at % block_size)
  edit block = @blocks[at / block_size]
  block.lefts[lane] = cover.left
  block.tops[lane] = cover.top
  block.rights[lane] = cover.right
  block.bottoms[lane] = cover.bottom
}

// Returns whether `test` finds any of the covers from `level` up.
inline fn Covers.any_above(self, level: Size, test: fn(Block) -> u32) -> Bool {
  first = @counts_below[level]
  var wanted = u32.max_value() <<% (first % block_size)
  var at = first / block_size
  if at >= @blocks.size { return false }
  loop {
    found = test(@blocks[at]) & wanted
    at += 1
    if at == @blocks.size { return found != 0 }
    if found != 0 { return true }
    wanted = u32.max_value()
  }
}

// Returns whether one cover from `level` up hides all of `rect`. For an empty `rect`, it may
// return either.
pub inline fn Covers.any_holds(self, rect: Rect, level: Size) -> Bool {
  @any_above(level, block => block.holding(rect))
}

pub inline fn Covers.any_overlaps(self, rect: Rect, level: Size) -> Bool {
  @any_above(level, block => block.overlapping(rect))
}

// Fills `found` with parts of `rect` that together are all that the covers from `level` up hide.
pub inline fn Covers.list_over(self, rect: Rect, level: Size, edit found: List<Rect>) {
  first = @counts_below[level]
  var wanted = u32.max_value() <<% (first % block_size), count = 0
  for block in @blocks[first / block_size..] {
    var needed = block.overlapping(rect) & wanted, unseen = needed
    found.grow_to(count + needed.count_ones(), rect)
    while unseen != 0 {
      lane = unseen.trailing_zeros()
      bit = u32(1) << lane
      unseen ^= bit

      // A part that another cover hides as well is overwritten.
      part = block.get(lane).intersection(rect)
      is_needed = block.holding(part) & needed == bit
      found[count] = part
      count += Int(is_needed)
      needed ^= if is_needed { 0 } else { bit }
    }

    wanted = u32.max_value()
  }

  found.truncate(count)
}
