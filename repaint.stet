// Tracks what changed on a compositor's screen, and works out what each window has to redraw.
//
// Each call begins with its claims, whose words are defined in src/terms.stet. To read just the
// code, run `stet doc repaint.stet --code`.

must not panic

part src/terms, src/proofs/idle, src/proofs/laws, src/proofs/screen

import ./src/changes { Change }
import ./src/damage { Damage }
import ./src/history { History }
import ./src/levels { LevelCache }
import ./src/merging { RectLimit }
import ./src/past { Taken }
import ./src/reach { Reach }
import ./src/rect { Area, Pixel, Rect, covers, is_banded }
import ./src/reports { Report }
import ./src/scene { Scene }
import ./src/stack {
  Frame, Window, WindowId, crossings, has_unique_ids, is_backdrop, is_hidden, is_restacked,
  is_showing, layers_at, never_overlap, shows_opaque,
}

// Why a call was refused. Such a call changes nothing.
pub type Problem =
  // No open window has this id.
  | unknown_window
  // An open window already has this id.
  | id_in_use
  // The rectangle's right is less than its left, or its bottom is less than its top.
  | inside_out_rect
  // `max_rects` is less than 1.
  | bad_max_rects
  // The buffer's age is less than 0.
  | negative_age

// A value for `max_rects` that suits most compositors.
export const default_max_rects = 128

// Changes to contents are added to the damage in batches of this many.
const max_pending = 32

type PendingCount = Int where 0 <= it <= max_pending

// A screen's windows, and what has changed on it since the last frame.
pub type Screen {
  scene: Scene,
  levels: LevelCache = LevelCache.empty(),
  damage: Damage,
  // Which opaque windows a change has reached since the last frame. Those are the ones that show
  // where it does, just before the call or just after. So a call notes its change here before it
  // edits the scene, and again afterward if an opaque window has come, gone or moved.
  reach: Reach = Reach.empty(),
  // The first `pending_count` of these are changes that aren't in `damage` yet.
  pending: [Change; max_pending] = [Change { rect: Rect.empty(), level: 0 }; max_pending],
  pending_count: PendingCount = 0,
  // The windows that were moved or otherwise replaced since the last frame. All that shows of each
  // is damaged, since any change that shows more of one damages that too.
  replaced: List<WindowId> = [],
  history: History = History.empty(),
  // This is only kept to save allocating it for each change.
  scratch: List<Rect> = [],
  // Each change since the last frame, for the claims to speak of.
  reported: ProofOnly<List<Report>>,
}
  claim @scene.occluders.windows == @scene.windows and @scratch.is_empty()
  claim @reach.flags.size == @scene.windows.size
  claim every change in @pending[..@pending_count] { change.level <= @scene.windows.size }
  // Only pixels on the screen change.
  claim reports.are_within(@reported, @scene.bounds)
  // Once the pending changes are added, the damage has each pixel that changed.
  claim if changes.damage_after(
    @damage,
    @pending[..@pending_count],
    @scene.bounds,
    @scene.occluders,
  ) is some(all) {
    reports.accounts_for(all, @reported) and all.max_rects == @damage.max_rects
  }
  // All that shows of a replaced window has changed.
  claim every id in @replaced {
    every pixel: Pixel {
      if @scene.bounds.has(pixel) and is_showing(id, pixel, @scene.windows) {
        reports.has_changed(@reported, pixel)
      }
    }
  }
  // No pixel has changed where an idle window shows.
  claim every pixel: Pixel {
    not (reports.has_changed(@reported, pixel)
      and reach.shows_idle(pixel, @scene.windows, @reach.flags))
  }
  // A pixel that hasn't changed is as it was in the last frame, and so on back to the last reset.
  claim past.follows(@scene.windows, @reported, @history.frames, @scene.bounds)
  claim past.are_in_step(@history.frames, @scene.bounds)
  // There's no damage without a change.
  claim @damage.region.is_empty() or any pixel: Pixel { reports.has_changed(@reported, pixel) }
  claim has_unique_ids(@scene.windows)

// The C header calls any `claim every method` "not proved", even if it is. So each call that
// changes a screen states its own claims, and test/claims.sh checks that none leaves out the common
// ones.

// Returns a screen with no windows. Its first frame paints all of it.
//
// A frame's damage is exact while it fits in `max_rects` rectangles. Beyond that, nearby ones are
// merged, so some pixels are repainted that didn't change. None of those is in an opaque window
// that no change has reached.
export fn Screen.new(bounds: Rect, max_rects: Int) -> Screen fails Problem {
  claim terminates
  claim fails == (bounds.is_inside_out() or max_rects < 1)
  claim if succeeds {
    result.scene.bounds == bounds and result.is_all_damaged() and result.scene.windows.is_empty()
  }

  claim if succeeds {
    result.damage.max_rects == max_rects and result.history.frames.is_empty()
  }

  check_rect(bounds)
  limit = RectLimit.of(max_rects) else fail :bad_max_rects
  damage = Damage.new(bounds, limit)
  proof reports.begin_with(damage, bounds)
  spec report = Report { rect: bounds, above: [], max_rects: limit }
  Screen { scene: Scene.new(bounds), damage, reported: proof_only([report]) }
}

// Gives the screen new bounds, or the same ones after its pixels were lost. The windows stay where
// they are, and the next frame paints everything. So does any later one for a buffer from before.
export fn Screen.reset(edit self, bounds: Rect) fails Problem {
  claim terminates
  claim if fails { identical(self, old self) }
  claim @has_no_ghosts_since(old self) and @damage.max_rects == old @damage.max_rects
  claim fails == bounds.is_inside_out()
  claim if succeeds {
    @scene.bounds == bounds
      and @scene.windows == old @scene.windows
      and @is_all_damaged()
      and @history.frames.is_empty()
  }

  // It reaches every opaque window that shows.
  claim every at, flag in @reach.flags {
    shows = any pixel: Pixel { bounds.has(pixel) and is_backdrop(at, pixel, @scene.windows) }
    fails or flag == ((old @reach.flags)[at] or shows)
  }

  check_rect(bounds)
  @scene.set_bounds(bounds)
  @reach.add(bounds, @scene.windows.size, @scene)
  @pending_count = 0
  @damage.restart(bounds)
  @history = History.empty()
  @reported = proof_only([Report { rect: bounds, above: [], max_rects: @damage.max_rects }])
  proof reports.begin_with(@damage, bounds)
}

// Gives the screen a new limit, which it keeps through frames and resets. That isn't a change to
// the picture, and the buffers keep their ages.
//
// If the damage since the last frame doesn't fit in a lower limit, it's merged. A higher one
// doesn't undo any merging.
export fn Screen.set_max_rects(edit self, max_rects: Int) fails Problem {
  claim terminates
  claim if fails { identical(self, old self) }
  claim @has_no_ghosts_since(old self) and @scene.bounds == old @scene.bounds
  claim identical(@history, old @history)
  claim fails == (max_rects < 1)
  claim if succeeds { @damage.max_rects == max_rects }
  claim if max_rects == old @damage.max_rects { identical(self, old self) }

  // It changes no pixel, and reaches no window.
  claim every pixel: Pixel { @has_changed(pixel) == (old self).has_changed(pixel) }
  claim @scene.windows == old @scene.windows and @reach.flags == old @reach.flags

  // It merges nothing unless it has to.
  claim if (old self).is_within_limit() and reports.fit(old @reported, max_rects) {
    @is_within_limit()
  }

  claim every rects: List<Rect> {
    if (old self).is_damaged_in_just(rects) and is_banded(rects) and rects.size <= max_rects {
      @is_damaged_in_just(rects)
    }
  }

  limit = RectLimit.of(max_rects) else fail :bad_max_rects
  if limit == @damage.max_rects { return }

  // The pending changes get the old limit, as they would have if `needs_frame` had added them.
  @catch_up()
  spec before = @damage
  @damage.set_max_rects(limit)
  spec report = Report { rect: Rect.empty(), above: [], max_rects: limit }
  proof reports.one_is_added(before, @damage, @reported, report)
  proof reports.one_more(@reported, report)
  @reported = proof_only(@reported + [report])
  proof reports.damage_needs_a_change(@damage, @reported)
}

// Opens a window on top of the others. It may be partly or wholly off the screen.
//
// All of it that's on the screen is repainted, even if it's lowered before the next frame. To open
// one further down, give it an empty rectangle, restack it, and then place it.
export fn Screen.open(edit self, id: WindowId, rect: Rect, is_opaque: Bool) fails Problem {
  claim terminates
  claim if fails { identical(self, old self) }
  claim @has_no_ghosts_since(old self) and @has_settings_of(old self)
  claim identical(@history, old @history)
  claim fails == (rect.is_inside_out() or (old self).is_open(id))
  claim if succeeds {
    @scene.windows == old @scene.windows + [Window { id, rect, is_opaque }]
  }

  claim if succeeds { @records(old self, [rect], old @scene.windows.size) }
  claim if succeeds { @reaches(old self, [rect], old @scene.windows.size) }

  check_rect(rect)
  if @scene.windows.any(window => window.id == id) { fail :id_in_use }

  window = Window { id, rect, is_opaque }
  level = @scene.windows.size
  @record(rect, level)
  spec noted = @reach.flags
  @scene.push(window)

  // This needs no second search. The window uncovers no other, and nothing is over it, so it's
  // reached if it's opaque and any of it is on the screen.
  @reach.insert(level, is_opaque and rect.overlaps(@scene.bounds))
  proof opening_is_noted(old self, window, noted, @reach.flags)
}

// Closes a window. Its id is then free to use again.
export fn Screen.close(edit self, id: WindowId) fails Problem {
  claim terminates
  claim if fails { identical(self, old self) }
  claim @has_no_ghosts_since(old self) and @has_settings_of(old self)
  claim identical(@history, old @history)
  claim succeeds == (old self).is_open(id)
  claim every at, window in old @scene.windows {
    if window.id == id {
      @scene.windows == (old @scene.windows).without(at)
        and @records(old self, [window.rect], at + 1)
        and @reaches(old self, [window.rect], at + 1)
    }
  }

  level = @level_of(id)
  window = @scene.windows[level]
  @record(window.rect, level + 1)
  spec noted = @reach.flags
  @scene.remove(level)
  _ = @reach.remove(level)
  @replaced.retain(other => other != id)
  if window.is_opaque { @reach.add(window.rect, level, @scene) }
  proof closing_is_noted(old self, level, noted, @reach.flags)
}

// Moves or resizes a window. An empty rectangle hides it, and keeps its place in the stack.
export fn Screen.place(edit self, id: WindowId, rect: Rect) fails Problem {
  claim terminates
  claim if fails { identical(self, old self) }
  claim @has_no_ghosts_since(old self) and @has_settings_of(old self)
  claim identical(@history, old @history)
  claim succeeds == ((old self).is_open(id) and not rect.is_inside_out())
  claim every at, window in old @scene.windows {
    if succeeds and window.id == id { @replaces(old self, at, Window { ..window, rect }) }
  }

  check_rect(rect)
  level = @level_of(id)
  @replace_window(level, Window { ..@scene.windows[level], rect })
}

// Makes a window opaque or translucent.
export fn Screen.set_opaque(edit self, id: WindowId, is_opaque: Bool) fails Problem {
  claim terminates
  claim if fails { identical(self, old self) }
  claim @has_no_ghosts_since(old self) and @has_settings_of(old self)
  claim identical(@history, old @history)
  claim succeeds == (old self).is_open(id)
  claim every at, window in old @scene.windows {
    if window.id == id { @replaces(old self, at, Window { ..window, is_opaque }) }
  }

  level = @level_of(id)
  @replace_window(level, Window { ..@scene.windows[level], is_opaque })
}

// Puts a window on top of the others.
export fn Screen.raise(edit self, id: WindowId) fails Problem {
  claim terminates
  claim if fails { identical(self, old self) }
  claim @has_no_ghosts_since(old self) and @has_settings_of(old self)
  claim identical(@history, old @history)
  claim succeeds == (old self).is_open(id)
  claim every at, window in old @scene.windows {
    if window.id == id { @restacks(old self, at, @scene.windows.size - 1) }
  }

  level = @level_of(id)
  @restack(level, @scene.windows.size - 1)
}

// Puts a window beneath the others.
export fn Screen.lower(edit self, id: WindowId) fails Problem {
  claim terminates
  claim if fails { identical(self, old self) }
  claim @has_no_ghosts_since(old self) and @has_settings_of(old self)
  claim identical(@history, old @history)
  claim succeeds == (old self).is_open(id)
  claim every at, window in old @scene.windows {
    if window.id == id { @restacks(old self, at, 0) }
  }

  @restack(@level_of(id), 0)
}

// Puts a window just beneath `sibling`. If they're the same window, it stays where it is.
export fn Screen.put_below(edit self, id: WindowId, sibling: WindowId) fails Problem {
  claim terminates
  claim if fails { identical(self, old self) }
  claim @has_no_ghosts_since(old self) and @has_settings_of(old self)
  claim identical(@history, old @history)
  claim succeeds == ((old self).is_open(id) and (old self).is_open(sibling))
  claim if id == sibling {
    @scene.windows == old @scene.windows and @records(old self, [], 0) and @reaches(old self, [], 0)
  }

  claim every at, window in old @scene.windows {
    if succeeds and window.id == id and id != sibling {
      any to in 0..@scene.windows.size - 1 {
        @restacks(old self, at, to) and @scene.windows[to + 1].id == sibling
      }
    }
  }

  level = @level_of(id)
  sibling_level = @level_of(sibling)
  @restack(level, if level < sibling_level { sibling_level - 1 } else { sibling_level })
}

// Reports that a window's contents changed in `part`, which counts from the window's own top left
// corner. Whatever reaches outside the window is ignored.
export simd fn Screen.damage_window(edit self, id: WindowId, part: Rect) fails Problem {
  claim terminates
  claim if fails { identical(self, old self) }
  claim @has_no_ghosts_since(old self) and @has_settings_of(old self)
  claim identical(@history, old @history)
  claim succeeds == ((old self).is_open(id) and not part.is_inside_out())
  claim @scene.windows == old @scene.windows and (fails or @reported.size == old @reported.size + 1)
  claim every at, window in old @scene.windows {
    if succeeds and window.id == id {
      @records(old self, [window.rect.part(part)], at + 1)
        and @reaches(old self, [window.rect.part(part)], at + 1)
    }
  }

  check_rect(part)

  // This call can come thousands of times a frame, so it skips the search that `level_of` makes.
  level = @levels.find(id, @scene.windows) else fail :unknown_window
  rect = @scene.windows[level].rect.part(part)
  @reach.add(rect, level + 1, @scene)
  proof drawing_is_noted(old self, [rect], level + 1, @reach.flags)
  @queue(rect, level + 1)
}

// Reports that the desktop changed in `rect`.
export simd fn Screen.damage_desktop(edit self, rect: Rect) fails Problem {
  claim terminates
  claim if fails { identical(self, old self) }
  claim @has_no_ghosts_since(old self) and @has_settings_of(old self)
  claim identical(@history, old @history)
  claim fails == rect.is_inside_out()
  claim @scene.windows == old @scene.windows and (fails or @reported.size == old @reported.size + 1)
  claim if succeeds {
    @records(old self, [rect], 0) and @reaches(old self, [rect], 0)
  }

  check_rect(rect)

  // The desktop only shows where no opaque window does, so this reaches none.
  @queue(rect, 0)
}

// Returns whether the next frame's update would have any pixels. Old buffers play no part in that.
// It's quick enough to ask after every change, and asking makes no difference to any frame.
export fn Screen.needs_frame(edit self) -> Bool {
  claim terminates
  claim @has_no_ghosts_since(old self) and @has_settings_of(old self)
  claim identical(@history, old @history)
  claim result == (old self).has_any_change()

  // It changes nothing but when the pending changes are added.
  claim identical(@next_damage(), (old self).next_damage()) and @reported == old @reported
  claim @scene.windows == old @scene.windows and @reach.flags == old @reach.flags
  claim @replaced == old @replaced

  // A pending change may be hidden by several windows together. Adding it finds that out just once,
  // and the damage comes out the same whenever that's done.
  if @damage.region.is_empty() and @pending_count > 0 { @catch_up() }
  not @damage.region.is_empty()
}

// Does what `take_frame_at_age` does for a buffer that holds the last frame, whose age is 1.
export fn Screen.take_frame(edit self) -> Frame {
  claim terminates

  spec damaged = (old self).all_damage()

  // It paints each damaged pixel once in every layer that shows there, unless an idle window does,
  // and paints nothing else.
  claim any due: Area {
    result.repaints(@scene.windows, due.rects) and every pixel: Pixel {
      covers(due.rects, pixel) == (covers(damaged, pixel) and not (old self).shows_idle(pixel))
    }
  }

  // What it paints is its update, and it counts toward later ages.
  claim is_banded(result.update) and never_overlap(result.update)
  claim every pixel: Pixel { covers(result.update, pixel) == result.paints(pixel) }
  claim @remembers(old self, result.update)

  // **Idle windows are left alone,** and that leaves out no pixel that changed.
  claim every pixel: Pixel {
    if (old self).shows_idle(pixel) {
      not result.paints(pixel) and not (old self).has_changed(pixel)
    }
  }

  // Each pixel that changed is damaged, and none that's off the screen.
  claim every pixel: Pixel {
    if covers(damaged, pixel) {
      @scene.bounds.has(pixel)
    } else {
      not (old self).has_changed(pixel)
    }
  }

  // The damage keeps to the limit, and nothing is painted outside any box around the changes.
  claim damaged.size <= @damage.max_rects
  claim every box: Rect {
    if reports.are_within(old @reported, box) {
      every pixel: Pixel {
        if result.paints(pixel) { box.has(pixel) }
      }
    }
  }

  // It's exact, unless the changes passed the limit.
  claim if (old self).is_within_limit() {
    every pixel: Pixel { covers(damaged, pixel) == (old self).has_changed(pixel) }
  }

  claim @reported.is_empty() and @all_damage().is_empty()
  claim every window in @scene.windows { not @is_reached(window.id) }
  claim @scene.windows == old @scene.windows and @has_settings_of(old self)

  frame = @take_frame_at_age(1) catch _ { never }
  proof stack.due_is_painted(frame, @scene.windows)
  frame
}

// Returns what has to be painted to bring a buffer up to date, and forgets the damage. At age 1 the
// buffer holds the last frame, at age 2 the one before, and so on. Every frame that's taken counts.
//
// The whole screen is painted at age 0, which says that the buffer could hold anything. So it is at
// an age above 4, or one that reaches back past the first frame or a reset.
export fn Screen.take_frame_at_age(edit self, age: Int) -> Frame fails Problem {
  claim terminates
  claim if fails { identical(self, old self) }
  claim fails == (age < 0)

  spec damaged = (old self).all_damage()

  // At any age, the update is the damage, except where an idle window shows.
  claim if succeeds {
    is_banded(result.update) and never_overlap(result.update) and every pixel: Pixel {
      covers(result.update, pixel) == (covers(damaged, pixel) and not (old self).shows_idle(pixel))
    }
  }

  claim if succeeds { (old self).has_fair_damage() }
  claim if succeeds { result.update.is_empty() != (old self).has_any_change() }

  // It paints each pixel that's due at this age once in every layer that shows there, and no other.
  claim if succeeds {
    any due: Area {
      result.repaints(@scene.windows, due.rects) and every pixel: Pixel {
        covers(due.rects, pixel)
          == (@scene.bounds.has(pixel) and past.is_due(@history.frames, age, pixel))
      }
    }
  }

  // **No ghosts.** What it doesn't paint is already right in the buffer.
  claim every pixel: Pixel {
    if succeeds and @scene.bounds.has(pixel) and not result.paints(pixel) {
      past.looks_the_same(@history.frames, age, pixel)
    }
  }

  // **The update has all that's new.**
  claim every pixel: Pixel {
    if succeeds and @scene.bounds.has(pixel) and not covers(result.update, pixel) {
      past.looks_the_same(@history.frames, 1, pixel)
    }
  }

  // **Idle windows are left alone,** if they've been idle since the frame that the buffer holds.
  claim every id: WindowId {
    if succeeds and 1 <= age <= 4 and past.has_been_idle(@history.frames, age, id) {
      every pixel: Pixel {
        not (shows_opaque(id, pixel, @scene.windows) and result.paints(pixel))
      }
    }
  }

  claim if succeeds { @remembers(old self, result.update) }
  claim if succeeds { @reported.is_empty() and @all_damage().is_empty() }
  claim fails or every window in @scene.windows { not @is_reached(window.id) }
  claim @scene.windows == old @scene.windows and @has_settings_of(old self)

  if age < 0 { fail :negative_age }
  @catch_up()

  // Only merging can spread damage over an idle window.
  spared: List<Rect> = if @damage.is_exact() {
    []
  } else {
    @reach.idle_parts(@damage.extent, @scene)
  }

  spec (reported, flags) = (@reported, @reach.flags)
  @reach.clear()
  @replaced.clear()
  @reported = proof_only([])
  frame = if @history.missed_at(age) is some(missed) {
    @damage.take_frame(@scene.windows, spared, missed)
  } else {
    whole: List<Rect> = if @scene.bounds.is_empty() { [] } else { [@scene.bounds] }
    @damage.take_frame(@scene.windows, spared, [whole])
  }

  spec taken = Taken { windows: @scene.windows, reported, flags, update: frame.update }
  @history.add(frame.update, proof_only(taken))
  proof past.newest_is_in_step(taken, (old @history).frames, @scene.bounds)
  proof past.old_buffers_are_served(@history.frames, @scene.bounds, age)
  proof stack.due_is_painted(frame, @scene.windows)
  frame
}

// An inside-out rectangle is probably a position and a size. Taking it as empty would hide that.
fn check_rect(rect: Rect) fails Problem {
  if rect.is_inside_out() { fail :inside_out_rect }
}

// This leaves `levels` alone, so that a call that's refused for its second id has changed nothing.
// The calls that use it change the stack, which takes longer than the search.
fn Screen.level_of(self, id: WindowId) -> Size fails Problem {
  @scene.windows.find_where(window => window.id == id) else fail :unknown_window
}

// Gives the window at `level` a new place or opacity.
fn Screen.replace_window(edit self, level: Size, window: Window) {
  proved require level < @scene.windows.size, window.id == @scene.windows[level].id
  claim @replaces(old self, level, window)
  claim @has_no_ghosts_since(old self) and @has_settings_of(old self)

  before = @scene.windows[level]
  proof drawing_is_noted(old self, [], level + 1, @reach.flags)
  if window == before { return }

  above = level + 1
  @record_old_place(level)
  spec between = self

  // A window that's being dragged mostly overlaps its old place, which needn't be searched again.
  @reach.add_beyond(window.rect, before.rect, above, @scene)
  @add_damage(window.rect, above)
  spec noted = @reach.flags
  @scene.replace(level, window)

  // Only an opaque window changes which others show.
  if before.is_opaque or window.is_opaque {
    @reach.add(window.rect, above, @scene)
    @reach.add_beyond(before.rect, window.rect, above, @scene)
  }

  proof limit_holds_in_turn(old self, between, before.rect, window.rect, above)
  proof replacing_is_noted(old self, level, window, noted, @reach.flags)
}

// Does what `record` would for all of a window that's about to be replaced. If it was replaced
// earlier in this frame, as one that's being dragged is, its place has been recorded already.
inline fn Screen.record_old_place(edit self, level: Size) {
  proved require level < @scene.windows.size

  spec was = (old @scene).windows[level]
  claim @records(old self, [was.rect], level + 1) and @replaced.has(was.id)
  claim (old self).notes_into(@reach.flags, [was.rect], level + 1)
  claim @scene.windows == old @scene.windows and @has_settings_of(old self)

  window = @scene.windows[level]
  proof place_is_what_shows(self, level)
  @catch_up()
  if not @replaced.has(window.id) {
    @record(window.rect, level + 1)
    @replaced.push(window.id)
  } else if not @damage.is_exact() {
    // Once the damage is merged, damaging the same place again may stretch it.
    @add_damage(window.rect, level + 1)
  }
}

// Moves a window from one level to another.
fn Screen.restack(edit self, from: Size, to: Size) {
  proved require from < @scene.windows.size, to < @scene.windows.size
  claim @restacks(old self, from, to)
  claim @has_no_ghosts_since(old self) and @has_settings_of(old self)

  window = @scene.windows[from]
  above = max(from, to) + 1
  passed = if from < to { @scene.windows[from + 1..=to] } else { @scene.windows[to..from] }
  overlaps = passed.map(other => other.rect.intersection(window.rect))

  // Each overlap is a change of its own, but one search finds what they all reach.
  @reach.add_all(overlaps, above, @scene)
  spec noted = @reach.flags
  prove overlaps == crossings(@scene.windows, from, to)
  for at, overlap in overlaps {
    invariant @records(old self, overlaps[..at], above) and @reach.flags == noted

    if not overlap.is_empty() { @add_damage(overlap, above) }
  }

  @catch_up()
  @scene.restack(from, to)
  was_reached = @reach.remove(from)
  @reach.insert(to, was_reached)
  if window.is_opaque { @reach.add_all(overlaps, above, @scene) }

  proof restack_is_noted(old self, from, to, @scene.windows, noted, @reach.flags)
}

// Records a change in `rect`, beneath the windows from `level` up, before the scene is edited. That
// notes the windows that it reaches, and adds it to the damage.
inline fn Screen.record(edit self, rect: Rect, level: Size) {
  proved require level <= @scene.windows.size
  claim @records(old self, [rect], level) and (old self).notes_into(@reach.flags, [rect], level)
  claim @scene.windows == old @scene.windows and @has_settings_of(old self) and @pending_count == 0

  @reach.add(rect, level, @scene)
  @add_damage(rect, level)
}

// Adds a change to the damage, after any that were pending. The windows that it reaches have to be
// noted first.
simd fn Screen.add_damage(edit self, rect: Rect, level: Size) {
  proved require level <= @scene.windows.size,
    reach.has_noted(@reach.flags, [rect], level, @scene.bounds, @scene.windows)
  claim @records(old self, [rect], level)
    and @scene.windows == old @scene.windows
    and @pending_count == 0
  claim @has_settings_of(old self)

  @queue(rect, level)
  if @pending_count > 0 { @catch_up() }
}

// Queues a change in `rect`, beneath the windows from `level` up. `catch_up` has to be called
// before any window changes.
inline fn Screen.queue(edit self, rect: Rect, level: Size) {
  proved require level <= @scene.windows.size,
    reach.has_noted(@reach.flags, [rect], level, @scene.bounds, @scene.windows)
  claim @records(old self, [rect], level) and @scene.windows == old @scene.windows
  claim @has_settings_of(old self) and @reported.size == old @reported.size + 1

  if @pending_count == max_pending { @catch_up() }

  // Whether a change is hidden is hard to predict, so one that is gets overwritten, with no branch.
  spec before = self
  change = Change { rect, level }
  @pending[@pending_count] = change
  @pending_count += Int(not @scene.occluders.any_holds(rect, level))
  spec report = Report {
    rect: rect.intersection(@scene.bounds),
    above: @scene.windows[level..],
    max_rects: @damage.max_rects,
  }

  @reported = proof_only(@reported + [report])
  proof change_is_queued(before, @pending[..@pending_count], change, report)
}

// Adds what shows of the pending changes to the damage, one after another.
simd fn Screen.catch_up(edit self) {
  claim identical(@next_damage(), (old self).next_damage()) and @has_settings_of(old self)
  claim @pending_count == 0 and @scene.windows == old @scene.windows and @reported == old @reported

  changes.add_all(
    edit @damage,
    @pending[..@pending_count],
    @scene.bounds,
    @scene.occluders,
    edit @scratch,
  )
  @pending_count = 0
  proof reports.damage_needs_a_change(@damage, @reported)
}
