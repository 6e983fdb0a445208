// Tracks which opaque windows a change has reached since the last frame. The others are idle.

part proofs/reach

import ./occluders { Occluders }
import ./patches { Patch, Patches, are_all_in }
import ./rect { Pixel, Rect, covers }
import ./stack { Window, is_backdrop }

pub type Reach {
  // Whether the window at each level has been reached.
  pub readonly flags: List<Bool> = [],
  // This is only kept to save allocating it for each change.
  patches: Patches = Patches.empty(),
}

// Whether the opaque window at `at` shows anywhere in `rects` that's on the screen.
pub spec fn shows_in(at: Int, rects: [Rect], bounds: Rect, windows: [Window]) -> Bool {
  any pixel: Pixel {
    covers(rects, pixel) and bounds.has(pixel) and is_backdrop(at, pixel, windows)
  }
}

// Whether `after` is the flags `before`, and those of the windows that show where a change does.
pub spec fn notes(
  after: [Bool],
  before: [Bool],
  rects: [Rect],
  level: Int,
  bounds: Rect,
  windows: [Window],
) -> Bool {
  after.size == before.size and every at, flag in after {
    flag == (before[at] or (at < level and shows_in(at, rects, bounds, windows)))
  }
}

// Whether noting a change would make no difference.
pub spec fn has_noted(
  flags: [Bool],
  rects: [Rect],
  level: Int,
  bounds: Rect,
  windows: [Window],
) -> Bool {
  every pixel: Pixel {
    if covers(rects, pixel) and bounds.has(pixel) {
      every at, flag in flags { flag or at >= level or not is_backdrop(at, pixel, windows) }
    }
  }
}

pub spec fn shows_idle(pixel: Pixel, windows: [Window], flags: [Bool]) -> Bool {
  any at, flag in flags { not flag and is_backdrop(at, pixel, windows) }
}

pub fn Reach.empty() -> Reach {
  claim result.flags.is_empty()

  Reach {}
}

// Makes room for a window that has joined the stack.
pub fn Reach.insert(edit self, level: Size, is_reached: Bool) {
  proved require level <= @flags.size
  claim @flags == (old @flags)[..level] + [is_reached] + (old @flags)[level..]

  @flags.insert(level, is_reached)
}

// Forgets a window that has left the stack, and returns whether it was reached.
pub fn Reach.remove(edit self, level: Size) -> Bool {
  proved require level < @flags.size
  claim @flags == (old @flags).without(level) and result == (old @flags)[level]

  @flags.remove(level)
}

// Makes every window idle.
pub fn Reach.clear(edit self) {
  claim @flags.size == old @flags.size and every flag in @flags { not flag }

  @flags.fill(false)
}

// Notes a change in `rect`, beneath the windows from `level` up. `bounds` is the screen's.
pub inline fn Reach.add(
  edit self,
  rect: Rect,
  level: Size,
  bounds: Rect,
  windows: [Window],
  occluders: Occluders,
) {
  proved require occluders.windows == windows, level <= windows.size == @flags.size
  claim notes(@flags, old @flags, [rect], level, bounds, windows)

  // Most changes are in an opaque window that's already reached, or are hidden.
  on_screen = rect.intersection(bounds)
  if level == 0 or on_screen.is_empty() { return }
  own = windows[level - 1]
  if @flags[level - 1] and own.is_opaque and own.rect.contains(on_screen) { return }
  if occluders.any_holds(on_screen, level)
      or not @may_reach_idle(on_screen, level, windows, occluders) {
    return
  }

  @add_all([rect], level, bounds, windows, occluders)
}

// Returns false if all the opaque windows that could show in `rect` beneath `level` are reached
// already. That's much quicker to tell than where each shows, if a large change is repeated.
simd fn Reach.may_reach_idle(
  self,
  rect: Rect,
  level: Size,
  windows: [Window],
  occluders: Occluders,
) -> Bool {
  proved require occluders.windows == windows,
    level <= windows.size == @flags.size,
    not rect.is_empty()
  claim result or has_noted(@flags, [rect], level, rect, windows)

  var beneath = level
  loop {
    invariant every at in beneath..level { @flags[at] or not windows[at].hides_any_of(rect) }
    decreases beneath

    top = occluders.highest_beneath(rect, beneath) else return false
    if not @flags[top] { return true }
    if windows[top].rect.contains(rect) { return false }
    beneath = top
  }
}

// Does what `add` would, when a change in `noted` has been noted already. For a window that's being
// dragged, that leaves only a thin part to search.
pub simd fn Reach.add_beyond(
  edit self,
  rect: Rect,
  noted: Rect,
  level: Size,
  bounds: Rect,
  windows: [Window],
  occluders: Occluders,
) {
  proved require occluders.windows == windows, level <= windows.size == @flags.size
  proved require has_noted(@flags, [noted], level, bounds, windows)
  claim notes(@flags, old @flags, [noted, rect], level, bounds, windows)

  parts = rect.around(noted)
  for at, part in parts {
    invariant notes(@flags, old @flags, parts[..at], level, bounds, windows)

    @add(part, level, bounds, windows, occluders)
  }
}

// Notes a change in each of `rects`, in one search.
pub fn Reach.add_all(
  edit self,
  rects: [Rect],
  level: Size,
  bounds: Rect,
  windows: [Window],
  occluders: Occluders,
) {
  proved require occluders.windows == windows, level <= windows.size == @flags.size
  claim notes(@flags, old @flags, rects, level, bounds, windows)

  var box = Rect.empty()
  for rect in rects { box = box.hull(rect) }

  @patches.find(box.intersection(bounds), windows, occluders)
  for done, patch in @patches.found {
    invariant every at, flag in @flags {
      flag == ((old @flags)[at] or (at < level and meets(at, @patches.found[..done], rects)))
    }

    if patch.level < level and not @flags[patch.level] {
      @flags[patch.level] = rects.any(rect => rect.overlaps(patch.rect))
    }
  }

  proof patches_are_met(@patches.found, box, rects, bounds, windows)
  @patches.trim()
}

// Returns the parts of `box` in which an idle window shows.
pub fn Reach.idle_parts(
  edit self,
  box: Rect,
  windows: [Window],
  occluders: Occluders,
) -> List<Rect> {
  proved require occluders.windows == windows, windows.size == @flags.size
  claim @flags == old @flags and every part in result { not part.is_empty() }
  claim every pixel: Pixel {
    covers(result, pixel) == (box.has(pixel) and shows_idle(pixel, windows, @flags))
  }

  @patches.find(box, windows, occluders)
  var parts = List<Rect>()
  for done, patch in @patches.found {
    invariant every pixel: Pixel {
      covers(parts, pixel) == any earlier in @patches.found[..done] {
        earlier.rect.has(pixel) and not @flags[earlier.level]
      }
    }

    if not @flags[patch.level] { parts.push(patch.rect) }
  }

  @patches.trim()
  parts
}
