// Remembers the last few frames' updates, which a buffer that's several frames old has missed.

import ./rect { Rect, is_banded }

// An older buffer is painted in full.
const max_age = 4

type KnownAge = Int where 0 <= it <= max_age

// A list that's reused keeps its memory, unless it grew longer than this.
const max_kept_rects = 256

pub type History {
  // The newest is first.
  updates: [List<Rect>; max_age - 1] = [[], [], []],
  // An older buffer than this is too old, or is from before the first frame or the last reset.
  oldest_age: KnownAge = 0,
}
  claim every update in @updates { is_banded(update) }

pub fn History.empty() -> History { History {} }

// Returns the updates that a buffer has missed, or none if there's no telling what it holds.
pub fn History.missed_at(self, age: Int) -> [List<Rect>]? {
  if 1 <= age <= @oldest_age { @updates[..age - 1] } else { none }
}

// Notes a frame's update, in the memory of the oldest.
pub fn History.add(edit self, update: [Rect]) {
  proved require is_banded(update)

  for at in reverse 1..@updates.size { @updates.swap(at, at - 1) }

  edit newest = @updates[0]
  if newest.size > max_kept_rects { newest = [] } else { newest.clear() }
  newest.extend(update)
  @oldest_age = min(@oldest_age + 1, max_age)
}
