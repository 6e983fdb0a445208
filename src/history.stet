// Remembers the last few frames' updates, which a buffer that's several frames old has missed.

import ./past { Taken }
import ./rect { Rect, is_banded }

// An older buffer is painted in full.
const max_age = 4

type KnownAge = Int where 0 <= it <= max_age

// A list that's reused keeps its memory, unless it grew longer than this.
const max_kept_rects = 256

pub type History {
  // The newest is first.
  updates: [List<Rect>; max_age - 1] = [[], [], []],
  // An older buffer than this is too old, or is from before the first frame or the last reset.
  oldest_age: KnownAge = 0,
  // Every frame since then, newest first, for the claims to speak of.
  pub readonly frames: ProofOnly<List<Taken>> = proof_only([]),
}
  claim @oldest_age == min(@frames.size, max_age)
  claim every at, update in @updates { at >= @frames.size or update == @frames[at].update }
  claim every update in @updates { is_banded(update) }

pub fn History.empty() -> History {
  claim result.frames.is_empty()

  History {}
}

// Returns the updates that a buffer has missed, or none if there's no telling what it holds.
pub fn History.missed_at(self, age: Int) -> [List<Rect>]? {
  claim (result is not none) == (1 <= age <= min(@frames.size, max_age))
  claim if result is some(missed) {
    missed.size == age - 1
      and every at, update in missed { is_banded(update) and update == @frames[at].update }
  }

  if 1 <= age <= @oldest_age { @updates[..age - 1] } else { none }
}

// Notes a frame's update, in the memory of the oldest.
pub fn History.add(edit self, update: [Rect], take frame: ProofOnly<Taken>) {
  proved require is_banded(update), update == frame.update
  claim identical(@frames, [old frame] + old @frames)

  for at in reverse 1..@updates.size { @updates.swap(at, at - 1) }

  edit newest = @updates[0]
  if newest.size > max_kept_rects { newest = [] } else { newest.clear() }
  newest.extend(update)
  @oldest_age = min(@oldest_age + 1, max_age)
  @frames = proof_only([frame] + @frames)
}
