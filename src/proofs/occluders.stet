// How the blocks of occluders stand for the opaque windows.

part of occluders

spec fn occluder_at(blocks: [Block], at: Int) -> Rect {
  if 0 <= at < blocks.size * block_size {
    blocks[at / block_size].get(at % block_size)
  } else {
    nowhere
  }
}

spec fn is_occluder_of(occluder: Rect, rect: Rect) -> Bool {
  occluder == if rect.is_empty() { nowhere } else { rect }
}

// Whether the blocks begin with an occluder for each opaque window, and `counts` says where those
// are.
spec fn are_occluders_of(windows: [Window], blocks: [Block], counts: [Size]) -> Bool {
  counts.size == windows.size + 1
    and counts[0] == 0
    and counts[windows.size] <= min(blocks.size * block_size, windows.size)
    and (every level, window in windows {
      counts[level + 1] == counts[level] + Int(window.is_opaque)
        and (not window.is_opaque
          or is_occluder_of(occluder_at(blocks, counts[level]), window.rect))
    })
    and every high in 0..counts.size {
      counts[high] <= high and every low in 0..high { counts[low] <= counts[high] }
    }
}

spec fn are_levels_of(windows: [Window], levels: [Size], counts: [Size]) -> Bool {
  counts.size == windows.size + 1
    and levels.size == counts[windows.size]
    and every at, level in levels {
      level < windows.size and windows[level].is_opaque and counts[level] == at
    }
}

// This is only whether they overlap if neither is empty.
spec fn seem_to_overlap(a: Rect, b: Rect) -> Bool {
  a.left < b.right and a.top < b.bottom and a.right > b.left and a.bottom > b.top
}

spec fn Block.has_no_empty_occluder(self) -> Bool {
  every lane in 0..block_size { @get(lane) == nowhere or not @get(lane).is_empty() }
}

spec fn Block.hides(self, pixel: Pixel, lanes: u32) -> Bool {
  any lane in 0..block_size { has_bit32(lanes, lane) and @get(lane).has(pixel) }
}

// Whether a lane of the block `at` is for the windows from `level` up.
spec fn Occluders.is_above(self, at: Int, lane: Int, level: Int) -> Bool {
  0 <= level < @counts_below.size and at * block_size + lane >= @counts_below[level]
}

spec fn Occluders.are_wanted(self, lanes: u32, at: Int, level: Int) -> Bool {
  every lane in 0..block_size { has_bit32(lanes, lane) == @is_above(at, lane, level) }
}

// Whether an occluder from `level` up is over the pixel, in the blocks before `end`.
spec fn Occluders.blocks_hide(self, pixel: Pixel, level: Int, end: Int) -> Bool {
  any at in 0..min(end, @blocks.size) {
    any lane in 0..block_size {
      @is_above(at, lane, level) and @blocks[at].get(lane).has(pixel)
    }
  }
}

// Returns the level of the window that has the occluder `at`.
spec fn level_of_occluder(counts: [Size], at: Int) -> Int {
  require counts.size > 0, counts[0] <= at < counts[counts.size - 1]
  claim 0 <= result < counts.size - 1 and counts[result] <= at < counts[result + 1]

  (counts.find_where(count => count > at) else 0) - 1
}

proof fn blocks_hide_the_same(all: Occluders, level: Int) {
  require 0 <= level <= all.windows.size
  claim every block in all.blocks { block.has_no_empty_occluder() }
  claim every pixel: Pixel {
    all.hide(pixel, level) == all.blocks_hide(pixel, level, all.blocks.size)
  }

  spec (windows, counts) = (all.windows, all.counts_below)
  prove every at, block in all.blocks {
    every lane in 0..block_size {
      index = at * block_size + lane
      block.get(lane) == occluder_at(all.blocks, index)
        and if index < counts[windows.size] {
          own = level_of_occluder(counts, index)
          windows[own].is_opaque
            and is_occluder_of(block.get(lane), windows[own].rect)
            and (index < counts[level] or own >= level)
        } else {
          block.get(lane) == nowhere
        }
    }
  }
}
