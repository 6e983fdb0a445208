// Tracks which opaque windows a change has reached since the last frame. The others are idle.

import ./covers as opaque_windows { Covers }
import ./patches { Patches }
import ./rect { Pixel, Rect, covers }
import ./stack { Window, is_backdrop }

pub type Reach {
  // Whether the window at each level has been reached.
  pub readonly flags: List<Bool> = [],
  // This is only kept to save allocating it for each change.
  patches: Patches = Patches.empty(),
}

pub fn Reach.empty() -> Reach {
  claim result.flags.is_empty()

  Reach {}
}

// Makes room for a window that has joined the stack.
pub fn Reach.insert(edit self, level: Size, is_reached: Bool) {
  proved require level <= @flags.size
  claim @flags == (old @flags)[..level] + [is_reached] + (old @flags)[level..]

  @flags.insert(level, is_reached)
}

// Forgets a window that has left the stack, and returns whether it was reached.
pub fn Reach.remove(edit self, level: Size) -> Bool {
  proved require level < @flags.size
  claim @flags == (old @flags).without(level) and result == (old @flags)[level]

  @flags.remove(level)
}

// Makes every window idle.
pub fn Reach.clear(edit self) {
  claim @flags.size == old @flags.size and every flag in @flags { not flag }

  @flags.fill(false)
}

// Notes a change in `rect`, beneath the windows from `level` up. `bounds` is the screen's.
pub inline fn Reach.add(
  edit self,
  rect: Rect,
  level: Size,
  bounds: Rect,
  windows: [Window],
  over: Covers,
) {
  proved require over.windows == windows, level <= windows.size == @flags.size

  // Most changes are in an opaque window that's already reached, or are hidden.
  on_screen = rect.intersection(bounds)
  if level == 0 or on_screen.is_empty() { return }
  own = windows[level - 1]
  if @flags[level - 1] and own.is_opaque and own.rect.contains(on_screen) { return }
  if over.any_holds(on_screen, level) { return }

  @add_all([rect], level, bounds, windows, over)
}

// Does the same, when a change in `noted` has been noted already. For a window that's being
// dragged, that leaves only a thin part to search.
pub simd fn Reach.add_beyond(
  edit self,
  rect: Rect,
  noted: Rect,
  level: Size,
  bounds: Rect,
  windows: [Window],
  over: Covers,
) {
  proved require over.windows == windows, level <= windows.size == @flags.size

  for part in rect.around(noted) { @add(part, level, bounds, windows, over) }
}

// Notes a change in each of `rects`, in one search.
pub fn Reach.add_all(
  edit self,
  rects: [Rect],
  level: Size,
  bounds: Rect,
  windows: [Window],
  over: Covers,
) {
  proved require over.windows == windows, level <= windows.size == @flags.size

  var box = Rect.empty()
  for rect in rects { box = box.hull(rect) }

  @patches.find(box.intersection(bounds), windows, over)
  for patch in @patches.found {
    if patch.level < level and not @flags[patch.level] {
      @flags[patch.level] = rects.any(rect => rect.overlaps(patch.rect))
    }
  }

  @patches.trim()
}

// Returns the parts of `box` in which an idle window shows.
pub fn Reach.idle_parts(edit self, box: Rect, windows: [Window], over: Covers) -> List<Rect> {
  proved require over.windows == windows, windows.size == @flags.size

  @patches.find(box, windows, over)
  var parts = List<Rect>()
  for patch in @patches.found {
    if not @flags[patch.level] { parts.push(patch.rect) }
  }

  @patches.trim()
  parts
}
