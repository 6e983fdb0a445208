// Adds what shows of some changes to a frame's damage.

import ./damage { Damage }
import ./holes
import ./occluders { Occluders }
import ./rect { Pixel, Rect, covers }

// A change in `rect`, beneath the windows from `level` up.
pub data Change { rect: Rect, level: Size }

// A scratch list that grew longer than this is freed.
const max_kept_scratch = 256

pub spec fn Change.shows(self, pixel: Pixel, bounds: Rect, occluders: Occluders) -> Bool {
  @rect.has(pixel) and bounds.has(pixel) and not occluders.hide(pixel, @level)
}

// What the damage will be once the changes are added. Those that are hidden play no part in it.
// It's none only if adding them would run out of memory.
pub spec fn damage_after(
  damage: Damage,
  changes: [Change],
  bounds: Rect,
  occluders: Occluders,
) -> Damage? {
  require every change in changes { change.level <= occluders.windows.size }

  last = changes.last() else return damage
  before = try damage_after(damage, changes[..changes.size - 1], bounds, occluders)
  if any pixel: Pixel { last.shows(pixel, bounds, occluders) } {
    with_change(before, last, bounds, occluders)
  } else {
    before
  }
}

// Only claims use this.
pub fn with_change(damage: Damage, change: Change, bounds: Rect, occluders: Occluders) -> Damage? {
  proved require change.level <= occluders.windows.size
  claim never panics
  claim terminates
  claim if result is some(after) { has_added(after, damage, change, bounds, occluders) }

  var after = copy damage, scratch = List<Rect>()
  add(edit after, change, bounds, occluders, edit scratch)
  after
}

pub spec fn has_added(
  after: Damage,
  before: Damage,
  change: Change,
  bounds: Rect,
  occluders: Occluders,
) -> Bool {
  after.max_rects == before.max_rects and any shown: List<Rect> {
    after.adds(before, shown)
      and (every rect in shown { not rect.is_empty() })
      and every pixel: Pixel {
        covers(shown, pixel) == change.shows(pixel, bounds, occluders)
      }
  }
}

pub inline fn add_all(
  edit damage: Damage,
  changes: [Change],
  bounds: Rect,
  occluders: Occluders,
  edit scratch: List<Rect>,
) {
  proved require scratch.is_empty(),
    every change in changes { change.level <= occluders.windows.size }
  claim damage_after(old damage, changes, bounds, occluders) is some(after)
    and identical(after, damage)
  claim scratch.is_empty() and damage.max_rects == old damage.max_rects

  for at, change in changes {
    invariant scratch.is_empty() and damage.max_rects == old damage.max_rects
    invariant damage_after(old damage, changes[..at], bounds, occluders) is some(after)
      and identical(after, damage)

    add_next(edit damage, change, bounds, occluders, edit scratch)
  }
}

// The claim is too slow to prove inside the loop above.
inline fn add_next(
  edit damage: Damage,
  change: Change,
  bounds: Rect,
  occluders: Occluders,
  edit scratch: List<Rect>,
) {
  proved require change.level <= occluders.windows.size, scratch.is_empty()
  claim with_change(old damage, change, bounds, occluders) is some(after)
      and identical(after, damage) by {
    unfold with_change
  }

  add(edit damage, change, bounds, occluders, edit scratch)
}

inline fn add(
  edit damage: Damage,
  change: Change,
  bounds: Rect,
  occluders: Occluders,
  edit scratch: List<Rect>,
) {
  proved require change.level <= occluders.windows.size
  claim has_added(damage, old damage, change, bounds, occluders)
  claim identical(damage, old damage) or any pixel: Pixel { change.shows(pixel, bounds, occluders) }
  claim if (old scratch).is_empty() { scratch.is_empty() }

  on_screen = change.rect.intersection(bounds)
  if on_screen.is_empty() { return }

  if occluders.any_overlaps(on_screen, change.level) {
    add_visible_part(edit damage, Change { ..change, rect: on_screen }, occluders, edit scratch)
  } else {
    prove change.shows(Pixel { x: on_screen.left, y: on_screen.top }, bounds, occluders)
    damage.add_rect(on_screen)
  }
}

simd fn add_visible_part(
  edit damage: Damage,
  change: Change,
  occluders: Occluders,
  edit scratch: List<Rect>,
) {
  proved require change.level <= occluders.windows.size, not change.rect.is_empty()
  claim has_added(damage, old damage, change, change.rect, occluders) and scratch.is_empty()
  claim identical(damage, old damage)
    or any pixel: Pixel { change.shows(pixel, change.rect, occluders) }

  occluders.list_over(change.rect, change.level, edit scratch)
  holes.invert(edit scratch, change.rect)
  prove every rect in scratch { covers(scratch, Pixel { x: rect.left, y: rect.top }) }
  damage.add(scratch)
  if scratch.size > max_kept_scratch { scratch = [] } else { scratch.clear() }
}
