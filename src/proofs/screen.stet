// Steps in the proofs of Screen's claims.

part of repaint

// A window shows just in the part of its place that's on the screen and isn't hidden.
proof fn place_is_what_shows(screen: Screen, level: Int) {
  require 0 <= level < screen.scene.windows.size

  spec (windows, window) = (screen.scene.windows, screen.scene.windows[level])
  claim every pixel: Pixel {
    (screen.scene.bounds.has(pixel) and is_showing(window.id, pixel, windows))
      == screen.shows(pixel, [window.rect], level + 1)
  } by {
    stack.showing_is_at_a_level(window.id, pixel, windows)
  }
}

// `pending` is the screen's queue with the change added, or left out because it's hidden.
proof fn change_is_queued(screen: Screen, pending: [Change], change: Change, report: Report) {
  spec queued = screen.pending[..screen.pending_count]
  spec is_hidden_change = every pixel: Pixel { not report.shows(pixel) }

  require change.level <= screen.scene.windows.size
  require report.rect == change.rect.intersection(screen.scene.bounds)
  require report.above == screen.scene.windows[change.level..],
    report.max_rects == screen.damage.max_rects
  require pending == queued + [change] or (pending == queued and is_hidden_change)

  spec next =
    changes.damage_after(screen.damage, pending, screen.scene.bounds, screen.scene.occluders)
  spec more = screen.reported + [report]
  claim every pixel: Pixel {
    reports.has_changed(more, pixel)
      == (screen.has_changed(pixel) or screen.shows(pixel, [change.rect], change.level))
  }

  claim if next is some(all) {
    reports.accounts_for(all, more) and all.max_rects == screen.damage.max_rects
  }

  claim identical(next, screen.next_damage())
    or any pixel: Pixel { screen.shows(pixel, [change.rect], change.level) }

  prove every pixel: Pixel {
    report.shows(pixel) == change.shows(pixel, screen.scene.bounds, screen.scene.occluders)
      and report.shows(pixel) == screen.shows(pixel, [change.rect], change.level)
  }

  prove pending == queued or pending[..pending.size - 1] == queued
  if is_hidden_change {
    if next is some(all) { reports.one_is_hidden(all, screen.reported, report) }
  } else {
    if next is some(all) and screen.next_damage() is some(before) {
      prove changes.has_added(all, before, change, screen.scene.bounds, screen.scene.occluders)
      reports.one_is_added(before, all, screen.reported, report)
    }
  }
}

// Two changes stay within the limit only if the first does, and then the second.
proof fn limit_holds_in_turn(
  before: Screen,
  between: Screen,
  first: Rect,
  second: Rect,
  level: Int,
) {
  require between.records(before, [first], level)
  require between.has_settings_of(before), between.scene.windows == before.scene.windows
  claim if before.stays_within_limit([first, second], level) {
    between.stays_within_limit([second], level)
  }

  prove every pixel: Pixel {
    (before.has_changed(pixel) or before.shows(pixel, [first, second], level))
      == (between.has_changed(pixel) or between.shows(pixel, [second], level))
  }
}
