// The plain version of repaint.stet, which is slow, simple and proved. It's never built into the
// library. The tests expect the two to give the same frames, rectangle for rectangle. It has the
// same exports, so that test/digests.sh can build a C program against either.

must not panic

import /src/rect { Pixel, Rect, covers }
import /src/stack { Frame, Window, WindowId, is_hidden, is_restacked, layers_at }
import ./damage { Damage, RectLimit }
import ./plan
import ./region { Region }

pub type Problem = unknown_window | id_in_use | inside_out_rect | bad_max_rects | negative_age

export const default_max_rects = 128

// A screen's windows, and what has changed on it since the last frame.
pub type Screen {
  bounds: Rect,
  windows: List<Window>,
  damage: Damage,
  // The opaque windows that a change has reached. The others are idle.
  reached: List<WindowId> = [],
  // The update of every frame since the last reset, newest first.
  updates: List<Region> = [],
}
  // Nothing is ever painted off the screen.
  claim @damage.extent.is_within(@bounds) and @damage.region.is_within(@bounds)
  // An id names one window.
  claim every j in 0..@windows.size {
    every i in 0..j { @windows[i].id != @windows[j].id }
  }
  claim every method except [reset] { @bounds == old @bounds }
  claim every method except [set_max_rects] { @damage.max_rects == old @damage.max_rects }
  // A call that's refused changes nothing.
  claim every method {
    if fails { identical(self, old self) }
  }
  // **No ghosts.** Until the next frame, a pixel that's damaged stays so, and any other pixel keeps
  // the same windows, in the same places and the same order.
  claim every method except [take_frame, take_frame_at_age, take_update] {
    every pixel: Pixel {
      if @bounds.has(pixel) and not @damage.has(pixel) {
        (old @bounds).has(pixel)
          and not (old @damage).has(pixel)
          and layers_at(pixel, @windows) == layers_at(pixel, old @windows)
      }
    }
  }
  // The same goes for a pixel that will be spared.
  claim every method except [take_frame, take_frame_at_age, take_update] {
    every pixel: Pixel {
      if @bounds.has(pixel) and @shows_idle(pixel) {
        (old @bounds).has(pixel)
          and (old self).shows_idle(pixel)
          and layers_at(pixel, @windows) == layers_at(pixel, old @windows)
      }
    }
  }

spec fn Screen.shows_idle(self, pixel: Pixel) -> Bool { plan.shows_idle(pixel, @windows, @reached) }

spec fn Screen.is_open(self, id: WindowId) -> Bool {
  any window in @windows { window.id == id }
}

spec fn Screen.is_all_damaged(self) -> Bool {
  every pixel: Pixel { @damage.has(pixel) == @bounds.has(pixel) }
}

// Whether this is the screen `before`, with a change in `rect` beneath the windows from `level` up.
spec fn Screen.records(self, before: Screen, rect: Rect, level: Int) -> Bool {
  @has_damage(rect, level)
    and @windows == before.windows
    and (identical(self, before) or any pixel: Pixel { @shows(pixel, rect, level) })
}

// Whether the pixel is off the screen, will be painted, or looks as it did with the windows
// `before`.
spec fn Screen.is_up_to_date(self, pixel: Pixel, before: [Window]) -> Bool {
  not @bounds.has(pixel)
    or (@damage.has(pixel) and not @shows_idle(pixel))
    or layers_at(pixel, @windows) == layers_at(pixel, before)
}

spec fn Screen.has_damage(self, rect: Rect, level: Int) -> Bool {
  every pixel: Pixel {
    if @shows(pixel, rect, level) { @damage.has(pixel) and not @shows_idle(pixel) }
  }
}

// Whether the pixel is in `rect` and on the screen, and no window from `level` up hides it.
spec fn Screen.shows(self, pixel: Pixel, rect: Rect, level: Int) -> Bool {
  0 <= level <= @windows.size
    and rect.has(pixel)
    and @bounds.has(pixel)
    and not is_hidden(pixel, @windows[level..])
}

// Returns a screen with no windows. Its first frame paints all of it.
//
// A frame's damage is exact while it fits in `max_rects` rectangles. Beyond that, nearby ones are
// merged, so some pixels are repainted that didn't change.
export fn Screen.new(bounds: Rect, max_rects: Int) -> Screen fails Problem {
  claim fails == (bounds.is_inside_out() or max_rects < 1)
  claim if succeeds {
    result.bounds == bounds and result.is_all_damaged() and result.windows.is_empty()
  }

  claim if succeeds { result.damage.max_rects == max_rects }

  check_rect(bounds)
  limit = RectLimit.of(max_rects) else fail :bad_max_rects
  Screen { bounds, windows: [], damage: Damage.new(bounds, limit) }
}

// Gives the screen new bounds, or the same ones after its pixels were lost. The windows stay where
// they are, and the next frame paints everything.
export fn Screen.reset(edit self, bounds: Rect) fails Problem {
  claim fails == bounds.is_inside_out()
  claim if succeeds {
    @bounds == bounds and @is_all_damaged() and @windows == old @windows
  }

  check_rect(bounds)
  @bounds = bounds
  @damage = Damage.new(bounds, @damage.max_rects)
  @add_reach(Region.of(bounds))
  @updates.clear()
}

// Gives the screen a new limit, which holds for the damage that it already has too.
export fn Screen.set_max_rects(edit self, max_rects: Int) fails Problem {
  claim fails == (max_rects < 1)
  claim if succeeds { @damage.max_rects == max_rects and @windows == old @windows }

  limit = RectLimit.of(max_rects) else fail :bad_max_rects
  @damage.set_max_rects(limit)
}

// Opens a window on top of the others. It may be partly or wholly off the screen.
export fn Screen.open(edit self, id: WindowId, rect: Rect, is_opaque: Bool) fails Problem {
  claim fails == (rect.is_inside_out() or (old self).is_open(id))
  claim if succeeds { @windows == old @windows + [Window { id, rect, is_opaque }] }

  check_rect(rect)
  if @windows.any(window => window.id == id) { fail :id_in_use }

  changed = @add_damage(rect, @windows.size)
  @windows.push(Window { id, rect, is_opaque })
  @add_reach(changed)
}

// Closes a window. Its id is then free to use again.
export fn Screen.close(edit self, id: WindowId) fails Problem {
  claim succeeds == (old self).is_open(id)
  claim every at, window in old @windows {
    if window.id == id { @windows == (old @windows).without(at) }
  }

  level = @level_of(id)
  changed = @add_damage(@windows[level].rect, level + 1)
  spec before = @windows
  _ = @windows.remove(level)
  @add_reach(changed)
  prove every pixel: Pixel { @is_up_to_date(pixel, before) } by {
    stack.removal_is_unseen(pixel, before, level)
  }
}

// Moves or resizes a window. An empty rectangle hides it, and keeps its place in the stack.
export fn Screen.place(edit self, id: WindowId, rect: Rect) fails Problem {
  claim succeeds == ((old self).is_open(id) and not rect.is_inside_out())
  claim every at, window in old @windows {
    if succeeds and window.id == id {
      @windows == (old @windows).with_item_at(at, Window { ..window, rect })
    }
  }

  check_rect(rect)
  level = @level_of(id)
  @replace_window(level, Window { ..@windows[level], rect })
}

// Makes a window opaque or translucent.
export fn Screen.set_opaque(edit self, id: WindowId, is_opaque: Bool) fails Problem {
  claim succeeds == (old self).is_open(id)
  claim every at, window in old @windows {
    if window.id == id {
      @windows == (old @windows).with_item_at(at, Window { ..window, is_opaque })
    }
  }

  level = @level_of(id)
  @replace_window(level, Window { ..@windows[level], is_opaque })
}

// Puts a window on top of the others.
export fn Screen.raise(edit self, id: WindowId) fails Problem {
  claim succeeds == (old self).is_open(id)
  claim every at, window in old @windows {
    if window.id == id { is_restacked(old @windows, @windows, at, @windows.size - 1) }
  }

  level = @level_of(id)
  @restack(level, @windows.size - 1)
}

// Puts a window beneath the others.
export fn Screen.lower(edit self, id: WindowId) fails Problem {
  claim succeeds == (old self).is_open(id)
  claim every at, window in old @windows {
    if window.id == id { is_restacked(old @windows, @windows, at, 0) }
  }

  @restack(@level_of(id), 0)
}

// Puts a window just beneath `sibling`. If they're the same window, it stays where it is.
export fn Screen.put_below(edit self, id: WindowId, sibling: WindowId) fails Problem {
  claim succeeds == ((old self).is_open(id) and (old self).is_open(sibling))
  claim if id == sibling { @windows == old @windows }
  claim every at, window in old @windows {
    if succeeds and window.id == id and id != sibling {
      any to in 0..@windows.size - 1 {
        is_restacked(old @windows, @windows, at, to) and @windows[to + 1].id == sibling
      }
    }
  }

  level = @level_of(id)
  sibling_level = @level_of(sibling)
  @restack(level, if level < sibling_level { sibling_level - 1 } else { sibling_level })
}

// Reports that a window's contents changed in `part`, which counts from the window's own top left
// corner. Whatever reaches outside the window is ignored.
export fn Screen.damage_window(edit self, id: WindowId, part: Rect) fails Problem {
  claim succeeds == ((old self).is_open(id) and not part.is_inside_out())
  claim every at, window in old @windows {
    if succeeds and window.id == id { @records(old self, window.rect.part(part), at + 1) }
  }

  check_rect(part)
  level = @level_of(id)
  _ = @add_damage(@windows[level].rect.part(part), level + 1)
}

// Reports that the desktop changed in `rect`.
export fn Screen.damage_desktop(edit self, rect: Rect) fails Problem {
  claim fails == rect.is_inside_out()
  claim if succeeds { @records(old self, rect, 0) }

  check_rect(rect)
  _ = @add_damage(rect, 0)
}

// Returns whether the next update would have any pixels.
export fn Screen.needs_frame(self) -> Bool {
  var update = copy @damage.region
  plan.spare_idle(edit update, @windows, @reached)
  not update.rects.is_empty()
}

// Returns what has to be painted to bring the last frame up to date, and forgets that damage.
export fn Screen.take_frame(edit self) -> Frame {
  claim any rest: List<Rect> {
    result.repaints(@windows, rest) and every pixel: Pixel {
      covers(rest, pixel) == ((old @damage).has(pixel) and not (old self).shows_idle(pixel))
    }
  }

  claim @damage.region.rects.is_empty() and @windows == old @windows

  update = @take_update()
  plan.plan_frame(@windows, update, update)
}

// Does the same for a buffer that holds the frame from `age` frames ago.
export fn Screen.take_frame_at_age(edit self, age: Int) -> Frame fails Problem {
  if age < 0 { fail :negative_age }

  update = @take_update()
  if age == 0 or age > 4 or age >= @updates.size {
    return plan.plan_frame(@windows, Region.of(@bounds), update)
  }

  var due = Region.empty()
  for recent in @updates[..age] { due = due.union(recent) }
  plan.plan_frame(@windows, due, update)
}

fn Screen.take_update(edit self) -> Region {
  var update = @damage.take_region()
  plan.spare_idle(edit update, @windows, @reached)
  @reached.clear()
  @updates.insert(0, update)
  update
}

// An inside-out rectangle is probably a position and a size. Taking it as empty would hide that.
fn check_rect(rect: Rect) fails Problem {
  if rect.is_inside_out() { fail :inside_out_rect }
}

fn Screen.level_of(self, id: WindowId) -> Size fails Problem {
  @windows.find_where(window => window.id == id) else fail :unknown_window
}

fn Screen.replace_window(edit self, level: Size, window: Window) {
  proved require level < @windows.size, window.id == @windows[level].id
  claim @windows == (old @windows).with_item_at(level, window)

  if window == @windows[level] { return }

  old_place = @add_damage(@windows[level].rect, level + 1)
  new_place = @add_damage(window.rect, level + 1)
  spec before = @windows
  @windows[level] = window
  @add_reach(old_place.union(new_place))
  prove every pixel: Pixel { @is_up_to_date(pixel, before) } by {
    stack.removal_is_unseen(pixel, before, level)
    stack.removal_is_unseen(pixel, @windows, level)
  }
}

// Moves a window from one level to another. That only shows where it overlaps one that it passes.
fn Screen.restack(edit self, from: Size, to: Size) {
  proved require from < @windows.size, to < @windows.size
  claim is_restacked(old @windows, @windows, from, to)

  window = @windows[from]
  above = max(from, to) + 1
  var changed = Region.empty()
  for passed in min(from, to)..above {
    invariant every level in min(from, to)..passed {
      level == from or @has_damage(window.rect.intersection(@windows[level].rect), above)
    }

    invariant every pixel: Pixel {
      every level in min(from, to)..passed {
        overlap = window.rect.intersection(@windows[level].rect)
        level == from or changed.has(pixel) or not @shows(pixel, overlap, above)
      }
    }

    if passed != from {
      changed = changed.union(@add_damage(window.rect.intersection(@windows[passed].rect), above))
    }
  }

  _ = @windows.remove(from)
  @windows.insert(to, window)
  @add_reach(changed)
  prove every pixel: Pixel { @is_up_to_date(pixel, old @windows) } by {
    stack.restack_is_unseen(pixel, old @windows, @windows, from, to)
  }
}

// Records a change in `rect`, beneath the windows from `level` up, and returns what shows of it.
fn Screen.add_damage(edit self, rect: Rect, level: Size) -> Region {
  proved require level <= @windows.size
  claim @records(old self, rect, level)
  claim every id in old @reached { @reached.has(id) }
  claim every pixel: Pixel { result.has(pixel) == @shows(pixel, rect, level) }

  changed = plan.visible_part(rect.intersection(@bounds), @windows[level..])
  @damage.add(changed)
  @add_reach(changed)
  prove every own in changed.rects { @shows(Pixel { x: own.left, y: own.top }, rect, level) }
  changed
}

// A change reaches the opaque windows that show where it does, just before the call or just after.
fn Screen.add_reach(edit self, changed: Region) {
  claim every pixel: Pixel { not (changed.has(pixel) and @shows_idle(pixel)) }
  claim every id in old @reached { @reached.has(id) }
  claim if changed.rects.is_empty() { identical(self, old self) }

  plan.add_reached(edit @reached, @windows, changed)
}
