// Finds which opaque window shows in each part of a rectangle.

import ./rect { Pixel, Rect, covers }
import ./scene { Scene }
import ./stack { Window, is_backdrop, is_hidden }

// The opaque window at `level` shows in all of `rect`.
pub data Patch { rect: Rect, level: Size }

// A part that's still to be searched. No opaque window from `level` up overlaps it.
data Piece { rect: Rect, level: Size }

// A list of patches that grew longer than this is freed.
const max_kept_patches = 256

// Both lists are only kept to save allocating them for each search.
pub type Patches { pub readonly found: List<Patch> = [], pieces: List<Piece> = [] }

pub fn Patches.empty() -> Patches { Patches {} }

// Fills `found` with the parts of `whole` in which an opaque window shows. The highest one takes
// its part first, and then what's around that is searched beneath it.
pub simd fn Patches.find(edit self, whole: Rect, scene: Scene) {
  claim are_all_in(@found, whole, scene.windows)

  windows = scene.windows[..]
  @found.clear()
  @pieces.clear()
  if not whole.is_empty() { @pieces.push(Piece { rect: whole, level: windows.size }) }
  while not @pieces.is_empty() {
    invariant every patch in @found { patch.is_in(whole, windows) }
    invariant every piece in @pieces { piece.is_in(whole, windows) }
    invariant every pixel: Pixel {
      if whole.has(pixel) and is_hidden(pixel, windows) {
        (any patch in @found { patch.rect.has(pixel) })
          or any piece in @pieces { piece.rect.has(pixel) }
      }
    }

    decreases work_left(@pieces)

    piece = @pieces.pop() else never
    level = scene.occluders.highest_beneath(piece.rect, piece.level) else continue
    rect = windows[level].rect.intersection(piece.rect)
    @found.push(Patch { rect, level })
    prove every pixel: Pixel {
      if piece.rect.has(pixel) { not is_hidden(pixel, windows[level + 1..]) }
    }

    proof work_falls(level, piece.level)
    push_all(edit @pieces, piece.rect.around(rect), level)
  }
}

// Frees `found`, if the last search needed unusually much.
pub inline fn Patches.trim(edit self) {
  if @found.size > max_kept_patches { @found = [] }
}

inline fn push_all(edit pieces: List<Piece>, rects: [Rect; 4], level: Size) {
  claim work_left(pieces) <= work_left(old pieces) + 4 * work_beneath(level)

  for at, rect in rects {
    invariant work_left(pieces) <= work_left(old pieces) + at * work_beneath(level)

    if not rect.is_empty() { pieces.push(Piece { rect, level }) }
  }
}

// Whether the patches are just the parts of `whole` in which an opaque window shows.
pub spec fn are_all_in(patches: [Patch], whole: Rect, windows: [Window]) -> Bool {
  (every patch in patches { patch.is_in(whole, windows) }) and every pixel: Pixel {
    if whole.has(pixel) and is_hidden(pixel, windows) {
      any patch in patches { patch.rect.has(pixel) }
    }
  }
}

spec fn Patch.is_in(self, whole: Rect, windows: [Window]) -> Bool {
  not @rect.is_empty() and @level < windows.size and every pixel: Pixel {
    if @rect.has(pixel) { whole.has(pixel) and is_backdrop(@level, pixel, windows) }
  }
}

spec fn Piece.is_in(self, whole: Rect, windows: [Window]) -> Bool {
  not @rect.is_empty() and @level <= windows.size and every pixel: Pixel {
    if @rect.has(pixel) { whole.has(pixel) and not is_hidden(pixel, windows[@level..]) }
  }
}

// The search ends, because each piece gives way to at most four at a lower level.
spec fn work_left(pieces: [Piece]) -> Int { pieces.sum(piece => work_beneath(piece.level)) }

spec fn work_beneath(level: Int) -> Int {
  claim result >= 1

  if level <= 0 { 1 } else { 5 * work_beneath(level - 1) }
}

proof fn work_falls(lower: Int, level: Int) {
  require 0 <= lower < level
  claim 4 * work_beneath(lower) < work_beneath(level)

  if lower < level - 1 { work_falls(lower, level - 1) }
}
