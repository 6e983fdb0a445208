// A screen's bounds and its stack of windows, which together say what shows where.

import ./occluders { Occluders }
import ./rect { Rect }
import ./stack { Window, is_restacked }

pub type Scene {
  pub readonly bounds: Rect,
  // These go from the bottom up, and a window's index is its level.
  pub readonly windows: List<Window>,
  // The opaque ones again, in a form that's quick to search.
  pub readonly occluders: Occluders,
}
  claim @occluders.windows == @windows

pub fn Scene.new(bounds: Rect) -> Scene {
  claim result.bounds == bounds and result.windows.is_empty()

  Scene { bounds, windows: [], occluders: Occluders.empty() }
}

pub fn Scene.set_bounds(edit self, bounds: Rect) {
  claim @bounds == bounds and @windows == old @windows

  @bounds = bounds
}

// Puts a new window on top.
pub inline fn Scene.push(edit self, window: Window) {
  claim @bounds == old @bounds and @windows == old @windows + [window]

  @windows.push(window)
  @occluders.refresh(@windows, @windows.size - 1)
}

pub inline fn Scene.remove(edit self, level: Size) {
  proved require level < @windows.size
  claim @bounds == old @bounds and @windows == (old @windows).without(level)

  _ = @windows.remove(level)
  @occluders.refresh(@windows, level)
}

pub inline fn Scene.replace(edit self, level: Size, window: Window) {
  proved require level < @windows.size
  claim @bounds == old @bounds and @windows == (old @windows).with_item_at(level, window)

  was_opaque = @windows[level].is_opaque
  @windows[level] = window

  // A move is far more common, and leaves the other windows' occluders where they are.
  if window.is_opaque == was_opaque {
    @occluders.place(level, window)
  } else {
    @occluders.refresh(@windows, level)
  }
}

// Moves a window from one level to another.
pub inline fn Scene.restack(edit self, from: Size, to: Size) {
  proved require from < @windows.size, to < @windows.size
  claim @bounds == old @bounds and is_restacked(old @windows, @windows, from, to)
  claim @windows.size == old @windows.size

  window = @windows.remove(from)
  @windows.insert(to, window)
  @occluders.refresh(@windows, min(from, to))
}
