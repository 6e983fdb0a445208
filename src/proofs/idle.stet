// Why noting a change before a call and after it flags just the windows that it reaches, and leaves
// no changed pixel where an idle window shows. In each lemma, `noted` is the flags after the first
// of those, and `flags` after the second.
//
// The prover could do without some steps here. They're kept because they give the argument, which
// is the same for each kind of call.

part of repaint

// Whether `noted` is this screen's flags, once a change in `rects` has been noted as it is now.
spec fn Screen.notes_into(self, noted: [Bool], rects: [Rect], level: Int) -> Bool {
  reach.notes(noted, @reach.flags, rects, level, @scene.bounds, @scene.windows)
}

// Whether `flags` is right for `windows`, after a change in `rects` on this screen.
spec fn Screen.leads_to(self, windows: [Window], flags: [Bool], rects: [Rect], level: Int) -> Bool {
  flags.size == windows.size and every at, window in windows {
    flags[at] == (@is_reached(window.id) or @would_reach(window.id, rects, level, windows))
  }
}

spec fn Screen.spares_no_change(
  self,
  windows: [Window],
  flags: [Bool],
  rects: [Rect],
  level: Int,
) -> Bool {
  every pixel: Pixel {
    if @has_changed(pixel) or @shows(pixel, rects, level) {
      not reach.shows_idle(pixel, windows, flags)
    }
  }
}

// Whether each pixel where the change doesn't show looks the same with `windows`.
spec fn Screen.only_differs_in(self, windows: [Window], rects: [Rect], level: Int) -> Bool {
  every pixel: Pixel {
    if @scene.bounds.has(pixel) and not @shows(pixel, rects, level) {
      layers_at(pixel, windows) == layers_at(pixel, @scene.windows)
    }
  }
}

// `carried` is `noted`, with each flag moved to its window's new level.
proof fn call_is_noted(
  before: Screen,
  rects: [Rect],
  level: Int,
  windows: [Window],
  noted: [Bool],
  carried: [Bool],
  flags: [Bool],
) {
  spec new_level = level + windows.size - before.scene.windows.size

  require 0 <= level <= before.scene.windows.size, new_level >= 0, has_unique_ids(windows)
  require windows[new_level..] == before.scene.windows[level..]
  require before.notes_into(noted, rects, level)
  require carried.size == windows.size,
    every at, window in windows {
      carried[at] == any was, same in before.scene.windows { same.id == window.id and noted[was] }
    }

  require reach.notes(flags, carried, rects, new_level, before.scene.bounds, windows)

  claim before.leads_to(windows, flags, rects, level)

  prove every at, window in before.scene.windows {
    (at < level and reach.shows_in(at, rects, before.scene.bounds, before.scene.windows))
      == any pixel: Pixel {
        before.shows(pixel, rects, level) and shows_opaque(window.id, pixel, before.scene.windows)
      }
  }

  prove every at, window in windows {
    (at < new_level and reach.shows_in(at, rects, before.scene.bounds, windows))
      == any pixel: Pixel {
        before.shows(pixel, rects, level) and shows_opaque(window.id, pixel, windows)
      }
  } by {
    reached_by_id(before, rects, level, windows, new_level, at)
  }
}

proof fn reached_by_id(
  before: Screen,
  rects: [Rect],
  level: Int,
  windows: [Window],
  new_level: Int,
  at: Int,
) {
  require 0 <= level <= before.scene.windows.size,
    0 <= new_level <= windows.size,
    0 <= at < windows.size
  require windows[new_level..] == before.scene.windows[level..], has_unique_ids(windows)
  claim (at < new_level and reach.shows_in(at, rects, before.scene.bounds, windows))
    == any pixel: Pixel {
      before.shows(pixel, rects, level) and shows_opaque(windows[at].id, pixel, windows)
    }
}

proof fn no_change_is_spared(
  before: Screen,
  rects: [Rect],
  level: Int,
  windows: [Window],
  flags: [Bool],
) {
  require before.leads_to(windows, flags, rects, level),
    before.only_differs_in(windows, rects, level)
  claim before.spares_no_change(windows, flags, rects, level)

  prove every pixel: Pixel {
    every at, window in windows {
      if is_backdrop(at, pixel, windows)
          and (before.has_changed(pixel) or before.shows(pixel, rects, level)) {
        flags[at]
      }
    }
  } by {
    stack.backdrop_is_a_layer(window.id, pixel, windows)
    stack.backdrop_is_a_layer(window.id, pixel, before.scene.windows)
  }
}

proof fn drawing_is_noted(before: Screen, rects: [Rect], level: Int, flags: [Bool]) {
  require 0 <= level <= before.scene.windows.size
  require before.notes_into(flags, rects, level)
  claim before.leads_to(before.scene.windows, flags, rects, level)
}

proof fn opening_is_noted(before: Screen, window: Window, noted: [Bool], flags: [Bool]) {
  spec (level, windows) = (before.scene.windows.size, before.scene.windows + [window])

  require not before.is_open(window.id)
  require before.notes_into(noted, [window.rect], level)
  require flags == noted + [window.is_opaque and window.rect.overlaps(before.scene.bounds)]

  claim before.leads_to(windows, flags, [window.rect], level)
  claim before.spares_no_change(windows, flags, [window.rect], level)

  spec on_screen = window.rect.intersection(before.scene.bounds)
  spec corner = Pixel { x: on_screen.left, y: on_screen.top }
  prove if flags[level] {
    covers([window.rect], corner)
      and before.scene.bounds.has(corner)
      and is_backdrop(level, corner, windows)
  }

  prove every pixel: Pixel {
    every at in 0..level {
      if is_backdrop(at, pixel, windows) { is_backdrop(at, pixel, before.scene.windows) }
    }
  }

  call_is_noted(before, [window.rect], level, windows, noted, noted + [false], flags)
}

proof fn closing_is_noted(before: Screen, level: Int, noted: [Bool], flags: [Bool]) {
  require 0 <= level < before.scene.windows.size

  spec (window, windows) = (before.scene.windows[level], before.scene.windows.without(level))

  require before.notes_into(noted, [window.rect], level + 1)
  require if window.is_opaque {
    reach.notes(flags, noted.without(level), [window.rect], level, before.scene.bounds, windows)
  } else {
    flags == noted.without(level)
  }

  claim before.leads_to(windows, flags, [window.rect], level + 1)
  claim before.spares_no_change(windows, flags, [window.rect], level + 1)
  claim before.only_differs_in(windows, [window.rect], level + 1)

  prove every pixel: Pixel {
    every at in 0..level {
      if not window.is_opaque and is_backdrop(at, pixel, windows) {
        is_backdrop(at, pixel, before.scene.windows)
      }
    }
  }

  prove every pixel: Pixel {
    if before.scene.bounds.has(pixel) and not before.shows(pixel, [window.rect], level + 1) {
      layers_at(pixel, windows) == layers_at(pixel, before.scene.windows)
    }
  } by {
    stack.removal_is_unseen(pixel, before.scene.windows, level)
  }

  call_is_noted(before, [window.rect], level + 1, windows, noted, noted.without(level), flags)
  no_change_is_spared(before, [window.rect], level + 1, windows, flags)
}

proof fn replacing_is_noted(
  before: Screen,
  level: Int,
  window: Window,
  noted: [Bool],
  flags: [Bool],
) {
  require 0 <= level < before.scene.windows.size, window.id == before.scene.windows[level].id

  spec (was, windows) =
    (before.scene.windows[level], before.scene.windows.with_item_at(level, window))
  spec places = [was.rect, window.rect]

  require before.notes_into(noted, places, level + 1)
  require if was.is_opaque or window.is_opaque {
    reach.notes(flags, noted, places, level + 1, before.scene.bounds, windows)
  } else {
    flags == noted
  }

  claim before.leads_to(windows, flags, places, level + 1)
  claim before.spares_no_change(windows, flags, places, level + 1)
  claim before.only_differs_in(windows, places, level + 1)

  prove every pixel: Pixel {
    if before.scene.bounds.has(pixel) and not before.shows(pixel, places, level + 1) {
      layers_at(pixel, windows) == layers_at(pixel, before.scene.windows)
    }
  } by {
    stack.removal_is_unseen(pixel, before.scene.windows, level)
    stack.removal_is_unseen(pixel, windows, level)
  }

  call_is_noted(before, places, level + 1, windows, noted, noted, flags)
}

proof fn restack_is_noted(
  before: Screen,
  from: Int,
  to: Int,
  windows: [Window],
  noted: [Bool],
  flags: [Bool],
) {
  require is_restacked(before.scene.windows, windows, from, to), to < before.scene.windows.size

  spec (rects, above) = (crossings(before.scene.windows, from, to), max(from, to) + 1)

  require before.notes_into(noted, rects, above)

  spec carried = noted.without(from)[..to] + [noted[from]] + noted.without(from)[to..]

  require if windows[to].is_opaque {
    reach.notes(flags, carried, rects, above, before.scene.bounds, windows)
  } else {
    flags == carried
  }

  claim before.leads_to(windows, flags, rects, above)
  claim before.spares_no_change(windows, flags, rects, above)
  claim before.only_differs_in(windows, rects, above) and has_unique_ids(windows)

  stack.restack_moves_levels(before.scene.windows, windows, from, to)
  prove every at in 0..windows.size { carried[at] == noted[stack.level_before(at, from, to)] }

  // Its overlap with each window that it passed has changed, and no other pixel looks different.
  prove every level in min(from, to)..above {
    level == from
      or rects[level - min(from, to) - Int(from < level)]
        == before.scene.windows[level].rect.intersection(before.scene.windows[from].rect)
  }

  prove every pixel: Pixel {
    if before.scene.bounds.has(pixel) and not before.shows(pixel, rects, above) {
      layers_at(pixel, windows) == layers_at(pixel, before.scene.windows)
    }
  } by {
    stack.restack_is_unseen(pixel, before.scene.windows, windows, from, to)
  }

  call_is_noted(before, rects, above, windows, noted, carried, flags)
  no_change_is_spared(before, rects, above, windows, flags)
}
