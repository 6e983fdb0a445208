// Tracks which opaque windows a change has reached since the last frame. The others are idle.

part proofs/reach

import ./patches { Patch, Patches, are_all_in }
import ./rect { Pixel, Rect, covers }
import ./scene { Scene }
import ./stack { Window, is_backdrop }

pub type Reach {
  // Whether the window at each level has been reached.
  pub readonly flags: List<Bool> = [],
  // This is only kept to save allocating it for each change.
  patches: Patches = Patches.empty(),
}

// Whether the opaque window at `at` shows anywhere in `rects` that's on the screen.
pub spec fn shows_in(at: Int, rects: [Rect], bounds: Rect, windows: [Window]) -> Bool {
  any pixel: Pixel {
    covers(rects, pixel) and bounds.has(pixel) and is_backdrop(at, pixel, windows)
  }
}

// Whether `after` is the flags `before`, and those of the windows that show where a change does.
pub spec fn notes(
  after: [Bool],
  before: [Bool],
  rects: [Rect],
  level: Int,
  bounds: Rect,
  windows: [Window],
) -> Bool {
  after.size == before.size and every at, flag in after {
    flag == (before[at] or (at < level and shows_in(at, rects, bounds, windows)))
  }
}

// Whether noting a change would make no difference.
pub spec fn has_noted(
  flags: [Bool],
  rects: [Rect],
  level: Int,
  bounds: Rect,
  windows: [Window],
) -> Bool {
  every pixel: Pixel {
    if covers(rects, pixel) and bounds.has(pixel) {
      every at, flag in flags { flag or at >= level or not is_backdrop(at, pixel, windows) }
    }
  }
}

pub spec fn shows_idle(pixel: Pixel, windows: [Window], flags: [Bool]) -> Bool {
  any at, flag in flags { not flag and is_backdrop(at, pixel, windows) }
}

pub fn Reach.empty() -> Reach {
  claim result.flags.is_empty()

  Reach {}
}

// Makes room for a window that has joined the stack.
pub fn Reach.insert(edit self, level: Size, is_reached: Bool) {
  proved require level <= @flags.size
  claim @flags == (old @flags)[..level] + [is_reached] + (old @flags)[level..]

  @flags.insert(level, is_reached)
}

// Forgets a window that has left the stack, and returns whether it was reached.
pub fn Reach.remove(edit self, level: Size) -> Bool {
  proved require level < @flags.size
  claim @flags == (old @flags).without(level) and result == (old @flags)[level]

  @flags.remove(level)
}

// Makes every window idle.
pub fn Reach.clear(edit self) {
  claim @flags.size == old @flags.size and every flag in @flags { not flag }

  @flags.fill(false)
}

// Notes a change in `rect`, beneath the windows from `level` up.
pub inline fn Reach.add(edit self, rect: Rect, level: Size, scene: Scene) {
  proved require level <= scene.windows.size == @flags.size
  claim notes(@flags, old @flags, [rect], level, scene.bounds, scene.windows)

  // Most changes are in an opaque window that's already reached, or are hidden.
  on_screen = rect.intersection(scene.bounds)
  if level == 0 or on_screen.is_empty() { return }
  own = scene.windows[level - 1]
  if @flags[level - 1] and own.is_opaque and own.rect.contains(on_screen) { return }
  if scene.occluders.any_holds(on_screen, level) { return }
  if @may_reach_idle(on_screen, level, scene) { @add_all([rect], level, scene) }
}

// Returns false if all the opaque windows that could show in `rect` beneath `level` are reached
// already. That's much quicker to tell than where each shows, if a large change is repeated.
simd fn Reach.may_reach_idle(self, rect: Rect, level: Size, scene: Scene) -> Bool {
  proved require level <= scene.windows.size == @flags.size, not rect.is_empty()
  claim result or has_noted(@flags, [rect], level, rect, scene.windows)

  var beneath = level
  loop {
    invariant every at in beneath..level { @flags[at] or not scene.windows[at].hides_any_of(rect) }
    decreases beneath

    top = scene.occluders.highest_beneath(rect, beneath) else return false
    if not @flags[top] { return true }
    if scene.windows[top].rect.contains(rect) { return false }
    beneath = top
  }
}

// Does what `add` would, when a change in `noted` has been noted already. For a window that's being
// dragged, that leaves only a thin part to search.
pub simd fn Reach.add_beyond(edit self, rect: Rect, noted: Rect, level: Size, scene: Scene) {
  proved require level <= scene.windows.size == @flags.size
  proved require has_noted(@flags, [noted], level, scene.bounds, scene.windows)
  claim notes(@flags, old @flags, [noted, rect], level, scene.bounds, scene.windows)

  parts = rect.around(noted)
  for at, part in parts {
    invariant notes(@flags, old @flags, parts[..at], level, scene.bounds, scene.windows)

    @add(part, level, scene)
  }
}

// Notes a change in each of `rects`, in one search.
pub fn Reach.add_all(edit self, rects: [Rect], level: Size, scene: Scene) {
  proved require level <= scene.windows.size == @flags.size
  claim notes(@flags, old @flags, rects, level, scene.bounds, scene.windows)

  var box = Rect.empty()
  for rect in rects { box = box.hull(rect) }

  @patches.find(box.intersection(scene.bounds), scene)
  for done, patch in @patches.found {
    invariant every at, flag in @flags {
      flag == ((old @flags)[at] or (at < level and meets(at, @patches.found[..done], rects)))
    }

    if patch.level < level and not @flags[patch.level] {
      @flags[patch.level] = rects.any(rect => rect.overlaps(patch.rect))
    }
  }

  proof patches_are_met(@patches.found, box, rects, scene.bounds, scene.windows)
  @patches.trim()
}

// Returns the parts of `box` in which an idle window shows.
pub fn Reach.idle_parts(edit self, box: Rect, scene: Scene) -> List<Rect> {
  proved require scene.windows.size == @flags.size
  claim @flags == old @flags and every part in result { not part.is_empty() }
  claim every pixel: Pixel {
    covers(result, pixel) == (box.has(pixel) and shows_idle(pixel, scene.windows, @flags))
  }

  @patches.find(box, scene)
  var parts = List<Rect>()
  for done, patch in @patches.found {
    invariant every pixel: Pixel {
      covers(parts, pixel) == any earlier in @patches.found[..done] {
        earlier.rect.has(pixel) and not @flags[earlier.level]
      }
    }

    if not @flags[patch.level] { parts.push(patch.rect) }
  }

  @patches.trim()
  parts
}
