// Rules about several calls in a row, whatever the screen has been through. Nothing calls these.

part of repaint

// A cursor that blinks in the top window repaints just the cursor, at any limit.
fn frame_after_blink(take screen: Screen, cursor: Rect) -> Frame fails Problem {
  proved require screen.scene.windows.size > 0, not cursor.is_inside_out()

  spec top = (old screen).scene.windows[(old screen).scene.windows.size - 1]
  spec changed = top.rect.part(cursor).intersection((old screen).scene.bounds)
  claim succeeds and result.repaints((old screen).scene.windows, [changed])

  _ = screen.take_frame()
  screen.damage_window(screen.scene.windows[screen.scene.windows.size - 1].id, cursor)
  proof reports.one_rect_fits(screen.reported, changed)
  screen.take_frame()
}

// A window can be drawn in, lowered, moved and closed beneath an opaque one, and nothing is
// painted.
fn frame_after_hidden_calls(take screen: Screen, level: Size, cover: Size, rect: Rect) -> Frame
    fails Problem {
  spec windows = (old screen).scene.windows
  proved require level < cover < windows.size, windows[cover].is_opaque, not rect.is_inside_out()
  proved require windows[cover].rect.contains(windows[level].rect),
    windows[cover].rect.contains(rect)
  claim succeeds and every pixel: Pixel { not result.paints(pixel) }

  id = screen.scene.windows[level].id
  _ = screen.take_frame()
  screen.damage_window(id, rect)
  prove every pixel: Pixel { not screen.has_changed(pixel) }
  screen.lower(id)
  prove every pixel: Pixel { not screen.has_changed(pixel) }
  prove screen.scene.windows[0] == windows[level] and screen.scene.windows[cover] == windows[cover]
  screen.place(id, rect)
  prove screen.scene.windows[0].id == id
    and screen.scene.windows[0].rect == rect
    and screen.scene.windows[cover] == windows[cover]
  screen.close(id)
  prove reports.are_within(screen.reported, Rect.empty())
  screen.take_frame()
}

// A window opens on top, but it can be brought in beneath an opaque one with nothing painted: open
// it with an empty rectangle, put it below, and then place it.
fn frame_after_opening_behind(take screen: Screen, window: Window, cover: Size) -> Frame
    fails Problem {
  spec windows = (old screen).scene.windows
  proved require cover < windows.size, windows[cover].is_opaque, not screen.is_open(window.id)
  proved require windows[cover].rect.contains(window.rect), not window.rect.is_inside_out()
  claim succeeds and every pixel: Pixel { not result.paints(pixel) }

  _ = screen.take_frame()
  screen.open(window.id, Rect.empty(), window.is_opaque)
  prove every pixel: Pixel { not screen.has_changed(pixel) }
  prove screen.scene.windows[windows.size] == Window { ..window, rect: Rect.empty() }
  prove screen.scene.windows[cover] == windows[cover]
  screen.put_below(window.id, screen.scene.windows[cover].id)
  prove every pixel: Pixel { not screen.has_changed(pixel) }
  prove screen.scene.windows[cover] == Window { ..window, rect: Rect.empty() }
    and screen.scene.windows[cover + 1] == windows[cover]
  screen.place(window.id, window.rect)
  prove reports.are_within(screen.reported, Rect.empty())
  screen.take_frame()
}

// A frame is needed just when its update wouldn't be empty, whatever the buffer's age.
fn is_needed_just_for_an_update(take screen: Screen, age: Size) -> Bool fails Problem {
  claim succeeds and result

  is_needed = screen.needs_frame()
  is_needed != screen.take_frame_at_age(age).update.is_empty()
}

// Setting the limit never changes whether a frame is needed, even if it's refused.
fn is_needed_whatever_the_limit(take screen: Screen, max_rects: Int) -> Bool {
  claim result

  var other = copy screen
  other.set_max_rects(max_rects) catch _ {}
  other.needs_frame() == screen.needs_frame()
}

// A limit that's set just after a frame has a clean start, however that frame was merged.
fn screen_after_frame_and_limit(take screen: Screen, max_rects: RectLimit) -> Screen fails Problem {
  claim succeeds and result.damage.max_rects == max_rects
  claim succeeds and result.is_within_limit() and result.is_damaged_in_just([])

  _ = screen.take_frame()
  prove is_banded([]) and screen.is_damaged_in_just([])
  screen.set_max_rects(max_rects)
  screen
}
