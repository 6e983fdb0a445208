// The words in which repaint.stet states its claims. Only claims use this.

part of repaint

// **No ghosts.** Until the next frame, a pixel that has changed stays so, and any other pixel keeps
// the same windows, in the same places and the same order.
spec fn Screen.has_no_ghosts_since(self, before: Screen) -> Bool {
  every pixel: Pixel {
    if @scene.bounds.has(pixel) and not @has_changed(pixel) {
      before.scene.bounds.has(pixel)
        and not before.has_changed(pixel)
        and layers_at(pixel, @scene.windows) == layers_at(pixel, before.scene.windows)
    }
  }
}

spec fn Screen.has_settings_of(self, before: Screen) -> Bool {
  @scene.bounds == before.scene.bounds and @damage.max_rects == before.damage.max_rects
}

// Whether a change has shown at the pixel since the last frame.
spec fn Screen.has_changed(self, pixel: Pixel) -> Bool { reports.has_changed(@reported, pixel) }

spec fn Screen.has_any_change(self) -> Bool {
  any pixel: Pixel { @has_changed(pixel) }
}

spec fn Screen.next_damage(self) -> Damage? {
  changes.damage_after(@damage, @pending[..@pending_count], @scene.bounds, @scene.occluders)
}

// The rectangles that the next frame would repaint.
spec fn Screen.all_damage(self) -> [Rect] {
  if @next_damage() is some(all) { all.region.listed() } else { [] }
}

spec fn Screen.is_damaged_in_just(self, rects: [Rect]) -> Bool {
  every pixel: Pixel { covers(@all_damage(), pixel) == covers(rects, pixel) }
}

// Whether the damage is on the screen, keeps to the limit, and stays in any box around the changes.
// It has each pixel that changed, and no other unless the changes passed the limit.
spec fn Screen.has_fair_damage(self) -> Bool {
  damaged = @all_damage()
  damaged.size <= @damage.max_rects
    and (every pixel: Pixel {
      if covers(damaged, pixel) {
        @scene.bounds.has(pixel) and (@has_changed(pixel) or not @is_within_limit())
      } else {
        not @has_changed(pixel)
      }
    })
    and every box: Rect {
      if reports.are_within(@reported, box) {
        every pixel: Pixel { box.has(pixel) or not covers(damaged, pixel) }
      }
    }
}

spec fn Screen.is_open(self, id: WindowId) -> Bool {
  any window in @scene.windows { window.id == id }
}

spec fn Screen.is_all_damaged(self) -> Bool {
  every pixel: Pixel { @has_changed(pixel) == @scene.bounds.has(pixel) }
}

// Whether all that has changed since `before` is what showed there of `rects`, beneath the windows
// from `level` up. **Hidden changes are free:** if none of it showed, the damage is as it was.
// Each of `rects` counts as one change toward the limit.
spec fn Screen.records(self, before: Screen, rects: [Rect], level: Int) -> Bool {
  (every pixel: Pixel {
    @has_changed(pixel) == (before.has_changed(pixel) or before.shows(pixel, rects, level))
  })
    and (identical(@next_damage(), before.next_damage())
      or any pixel: Pixel { before.shows(pixel, rects, level) })
    and (@is_within_limit() or not before.stays_within_limit(rects, level))
}

// Whether a change has reached the window since the last frame.
spec fn Screen.is_reached(self, id: WindowId) -> Bool {
  any at, window in @scene.windows { window.id == id and @reach.flags[at] }
}

// Whether an opaque window that no change has reached shows at the pixel.
spec fn Screen.shows_idle(self, pixel: Pixel) -> Bool {
  reach.shows_idle(pixel, @scene.windows, @reach.flags)
}

// Whether the windows that have been reached since `before` are just those that a change in `rects`
// reaches, beneath the windows from `level` up.
spec fn Screen.reaches(self, before: Screen, rects: [Rect], level: Int) -> Bool {
  opaque
  every at, window in @scene.windows {
    @reach.flags[at]
      == (before.is_reached(window.id)
        or before.would_reach(window.id, rects, level, @scene.windows))
  }
}

// A change reaches an opaque window if it shows at a pixel where that window shows too, either now
// or once the windows are `after`.
spec fn Screen.would_reach(self, id: WindowId, rects: [Rect], level: Int, after: [Window]) -> Bool {
  any pixel: Pixel {
    @shows(pixel, rects, level)
      and (shows_opaque(id, pixel, @scene.windows) or shows_opaque(id, pixel, after))
  }
}

// Whether the pixels that have changed were within the limit of the time, after each change and
// each new limit. If so, the next frame is exact.
spec fn Screen.is_within_limit(self) -> Bool { reports.always_fit(@reported) }

// Whether that would still be so after a change in each of `rects` in turn.
spec fn Screen.stays_within_limit(self, rects: [Rect], level: Int) -> Bool {
  @is_within_limit() and every end in 1..=rects.size { @has_room_for(rects[..end], level) }
}

// Whether some banded set within the limit has just what has changed and what shows of `rects`.
spec fn Screen.has_room_for(self, rects: [Rect], level: Int) -> Bool {
  any all: List<Rect> {
    is_banded(all) and all.size <= @damage.max_rects and every pixel: Pixel {
      covers(all, pixel) == (@has_changed(pixel) or @shows(pixel, rects, level))
    }
  }
}

// Whether the window at level `from` of `before` went to level `to`. That only changes where it
// overlaps one that it passes.
spec fn Screen.restacks(self, before: Screen, from: Int, to: Int) -> Bool {
  is_restacked(before.scene.windows, @scene.windows, from, to)
    and to < before.scene.windows.size
    and @records(before, crossings(before.scene.windows, from, to), max(from, to) + 1)
    and @reaches(before, crossings(before.scene.windows, from, to), max(from, to) + 1)
}

// Whether the window at `level` of `before` became `window`. Unless they're the same, that changes
// all that shows of either.
spec fn Screen.replaces(self, before: Screen, level: Int, window: Window) -> Bool {
  require 0 <= level < before.scene.windows.size

  was = before.scene.windows[level]
  places: [Rect] = if window == was { [] } else { [was.rect, window.rect] }
  @scene.windows == before.scene.windows.with_item_at(level, window)
    and @records(before, places, level + 1)
    and @reaches(before, places, level + 1)
}

// Whether the pixel is in `rects` and on the screen, and no window from `level` up hides it.
spec fn Screen.shows(self, pixel: Pixel, rects: [Rect], level: Int) -> Bool {
  0 <= level <= @scene.windows.size
    and covers(rects, pixel)
    and @scene.bounds.has(pixel)
    and not is_hidden(pixel, @scene.windows[level..])
}

// Whether the newest frame is the one that was taken of `before`, and the others are a frame older.
spec fn Screen.remembers(self, before: Screen, update: [Rect]) -> Bool {
  taken = Taken {
    windows: before.scene.windows,
    reported: before.reported,
    flags: before.reach.flags,
    update,
  }

  identical(@history.frames, [taken] + before.history.frames)
}
