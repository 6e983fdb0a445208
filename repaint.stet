// Tracks what changed on a compositor's screen, and works out what each window has to redraw.

import ./src/covers { Covers }
import ./src/damage { Damage, RectLimit }
import ./src/holes
import ./src/levels { LevelCache }
import ./src/rect { Pixel, Rect }
import ./src/stack { Frame, Window, WindowId, is_hidden, is_restacked, layers_at }

// Why a call was refused. Such a call changes nothing.
pub type Problem =
  // No open window has this id.
  | unknown_window
  // An open window already has this id.
  | id_in_use
  // The rectangle's right is less than its left, or its bottom is less than its top.
  | inside_out_rect
  // `max_rects` is less than 1.
  | bad_max_rects

// A value for `max_rects` that suits most compositors.
export const default_max_rects = 128

// A change in `rect`, beneath the windows from `level` up.
type Change { rect: Rect, level: Size }

// Changes to contents are added to the damage in batches of this many.
const max_pending = 32

type PendingCount = Int where 0 <= it <= max_pending

// A scratch list that grew longer than this is freed.
const max_kept_scratch = 256

// A screen's windows, and what has changed on it since the last frame.
pub type Screen {
  bounds: Rect,
  windows: List<Window>,
  covers: Covers = Covers.empty(),
  levels: LevelCache = LevelCache.empty(),
  damage: Damage,
  // The first `pending_count` of these are changes that aren't in `damage` yet.
  pending: [Change; max_pending] = [Change { rect: Rect.empty(), level: 0 }; max_pending],
  pending_count: PendingCount = 0,
  // The windows that were moved or otherwise replaced since the last frame. All that shows of each
  // is damaged, since any change that shows more of one damages that too.
  replaced: List<WindowId> = [],
  // This is only kept to save allocating it for each change.
  scratch: List<Rect> = [],
}
  claim @covers.windows == @windows
  // Nothing is ever painted off the screen.
  tested claim @damage.extent.is_within(@bounds)
    and every rect in @damage.region.rects() { @bounds.contains(rect) }
  // An id names one window.
  claim every j in 0..@windows.size {
    every i in 0..j { @windows[i].id != @windows[j].id }
  }
  claim every method except [reset] { @bounds == old @bounds }
  claim every method { @damage.max_rects == old @damage.max_rects }
  // A call that's refused changes nothing.
  claim every method {
    if fails { identical(self, old self) }
  }

// **No ghosts.** Until the next frame, a pixel that's damaged stays so, and any other pixel keeps
// the same windows, in the same places and the same order.
spec fn Screen.has_no_ghosts_since(self, before: Screen) -> Bool {
  every pixel: Pixel {
    if @bounds.has(pixel) and not @is_damaged(pixel) {
      before.bounds.has(pixel)
        and not before.is_damaged(pixel)
        and layers_at(pixel, @windows) == layers_at(pixel, before.windows)
    }
  }
}

spec fn Screen.is_damaged(self, pixel: Pixel) -> Bool {
  @damage.has(pixel)
    or any change in @pending[..@pending_count] { @shows(pixel, change.rect, change.level) }
}

// Returns the rectangles that the next frame would repaint. Only claims use this.
fn Screen.all_damage(take self) -> List<Rect> {
  @catch_up()
  @damage.region.rects()
}

spec fn Screen.is_open(self, id: WindowId) -> Bool {
  any window in @windows { window.id == id }
}

spec fn Screen.is_all_damaged(self) -> Bool {
  every pixel: Pixel { @is_damaged(pixel) == @bounds.has(pixel) }
}

// Whether this is the screen `before`, with a change in `rect` beneath the windows from `level` up.
spec fn Screen.records(self, before: Screen, rect: Rect, level: Int) -> Bool {
  @has_damage(rect, level)
    and @windows == before.windows
    and (@all_damage() == before.all_damage() or any pixel: Pixel { @shows(pixel, rect, level) })
}

spec fn Screen.has_damage(self, rect: Rect, level: Int) -> Bool {
  every pixel: Pixel {
    if @shows(pixel, rect, level) { @is_damaged(pixel) }
  }
}

// Whether the pixel is in `rect` and on the screen, and no window from `level` up hides it.
spec fn Screen.shows(self, pixel: Pixel, rect: Rect, level: Int) -> Bool {
  0 <= level <= @windows.size
    and rect.has(pixel)
    and @bounds.has(pixel)
    and not is_hidden(pixel, @windows[level..])
}

// Returns a screen with no windows. Its first frame paints all of it.
//
// A frame's damage is exact while it fits in `max_rects` rectangles. Beyond that, nearby ones are
// merged, so some pixels are repainted that didn't change.
export fn Screen.new(bounds: Rect, max_rects: Int) -> Screen fails Problem {
  claim fails == (bounds.is_inside_out() or max_rects < 1)
  claim if succeeds {
    result.bounds == bounds and result.is_all_damaged() and result.windows.is_empty()
  }

  claim if succeeds { result.damage.max_rects == max_rects }

  check_rect(bounds)
  limit = RectLimit.of(max_rects) else fail :bad_max_rects
  Screen { bounds, windows: [], damage: Damage.new(bounds, limit) }
}

// Gives the screen new bounds, or the same ones after its pixels were lost. The windows stay where
// they are, and the next frame paints everything.
export fn Screen.reset(edit self, bounds: Rect) fails Problem {
  tested claim @has_no_ghosts_since(old self)
  claim fails == bounds.is_inside_out()
  claim if succeeds { @bounds == bounds and @windows == old @windows }
  tested claim if succeeds { @is_all_damaged() }

  check_rect(bounds)
  @bounds = bounds
  @pending_count = 0
  @damage.restart(bounds)
}

// Opens a window on top of the others. It may be partly or wholly off the screen.
export fn Screen.open(edit self, id: WindowId, rect: Rect, is_opaque: Bool) fails Problem {
  tested claim @has_no_ghosts_since(old self)
  claim fails == (rect.is_inside_out() or (old self).is_open(id))
  claim if succeeds { @windows == old @windows + [Window { id, rect, is_opaque }] }

  check_rect(rect)
  if @windows.any(window => window.id == id) { fail :id_in_use }

  @add_damage(rect, @windows.size)
  @windows.push(Window { id, rect, is_opaque })
  @covers.refresh(@windows, @windows.size - 1)
}

// Closes a window. Its id is then free to use again.
export fn Screen.close(edit self, id: WindowId) fails Problem {
  tested claim @has_no_ghosts_since(old self)
  claim succeeds == (old self).is_open(id)
  claim every at, window in old @windows {
    if window.id == id { @windows == (old @windows).without(at) }
  }

  level = @level_of(id)
  @add_damage(@windows[level].rect, level + 1)
  _ = @windows.remove(level)
  @replaced.retain(other => other != id)
  @covers.refresh(@windows, level)
}

// Moves or resizes a window. An empty rectangle hides it, and keeps its place in the stack.
export fn Screen.place(edit self, id: WindowId, rect: Rect) fails Problem {
  tested claim @has_no_ghosts_since(old self)
  claim succeeds == ((old self).is_open(id) and not rect.is_inside_out())
  claim every at, window in old @windows {
    if succeeds and window.id == id {
      @windows == (old @windows).with_item_at(at, Window { ..window, rect })
    }
  }

  check_rect(rect)
  level = @level_of(id)
  @replace_window(level, Window { ..@windows[level], rect })
}

// Makes a window opaque or translucent.
export fn Screen.set_opaque(edit self, id: WindowId, is_opaque: Bool) fails Problem {
  tested claim @has_no_ghosts_since(old self)
  claim succeeds == (old self).is_open(id)
  claim every at, window in old @windows {
    if window.id == id {
      @windows == (old @windows).with_item_at(at, Window { ..window, is_opaque })
    }
  }

  level = @level_of(id)
  @replace_window(level, Window { ..@windows[level], is_opaque })
}

// Puts a window on top of the others.
export fn Screen.raise(edit self, id: WindowId) fails Problem {
  tested claim @has_no_ghosts_since(old self)
  claim succeeds == (old self).is_open(id)
  claim every at, window in old @windows {
    if window.id == id { is_restacked(old @windows, @windows, at, @windows.size - 1) }
  }

  level = @level_of(id)
  @restack(level, @windows.size - 1)
}

// Puts a window beneath the others.
export fn Screen.lower(edit self, id: WindowId) fails Problem {
  tested claim @has_no_ghosts_since(old self)
  claim succeeds == (old self).is_open(id)
  claim every at, window in old @windows {
    if window.id == id { is_restacked(old @windows, @windows, at, 0) }
  }

  @restack(@level_of(id), 0)
}

// Puts a window just beneath `sibling`. If they're the same window, it stays where it is.
export fn Screen.put_below(edit self, id: WindowId, sibling: WindowId) fails Problem {
  tested claim @has_no_ghosts_since(old self)
  claim succeeds == ((old self).is_open(id) and (old self).is_open(sibling))
  claim if id == sibling { @windows == old @windows }
  claim every at, window in old @windows {
    if succeeds and window.id == id and id != sibling {
      any to in 0..@windows.size - 1 {
        is_restacked(old @windows, @windows, at, to) and @windows[to + 1].id == sibling
      }
    }
  }

  level = @level_of(id)
  sibling_level = @level_of(sibling)
  @restack(level, if level < sibling_level { sibling_level - 1 } else { sibling_level })
}

// Reports that a window's contents changed in `part`, which counts from the window's own top left
// corner. Whatever reaches outside the window is ignored.
export simd fn Screen.damage_window(edit self, id: WindowId, part: Rect) fails Problem {
  tested claim @has_no_ghosts_since(old self)
  claim succeeds == ((old self).is_open(id) and not part.is_inside_out())
  tested claim every at, window in old @windows {
    if succeeds and window.id == id { @records(old self, window.rect.part(part), at + 1) }
  }

  check_rect(part)
  level = @levels.find(id, @windows) else fail :unknown_window
  @queue(@windows[level].rect.part(part), level + 1)
}

// Reports that the desktop changed in `rect`.
export simd fn Screen.damage_desktop(edit self, rect: Rect) fails Problem {
  tested claim @has_no_ghosts_since(old self)
  claim fails == rect.is_inside_out()
  tested claim if succeeds { @records(old self, rect, 0) }

  check_rect(rect)
  @queue(rect, 0)
}

// Returns what has to be painted to bring the last frame up to date, and forgets that damage.
export fn Screen.take_frame(edit self) -> Frame {
  tested claim result.repaints(@windows, (old self).all_damage())
  claim @all_damage().is_empty() and @windows == old @windows

  @catch_up()
  @replaced.clear()
  @damage.take_frame(@windows)
}

// An inside-out rectangle is probably a position and a size. Taking it as empty would hide that.
fn check_rect(rect: Rect) fails Problem {
  if rect.is_inside_out() { fail :inside_out_rect }
}

fn Screen.level_of(self, id: WindowId) -> Size fails Problem {
  @windows.find_where(window => window.id == id) else fail :unknown_window
}

fn Screen.replace_window(edit self, level: Size, window: Window) {
  proved require level < @windows.size, window.id == @windows[level].id
  claim @windows == (old @windows).with_item_at(level, window)

  if window == @windows[level] { return }

  // Damaging the same place again makes no difference, unless that would stretch it.
  @catch_up()
  was_replaced = @replaced.has(window.id)
  if not (was_replaced and @damage.is_exact()) { @add_damage(@windows[level].rect, level + 1) }
  if not was_replaced { @replaced.push(window.id) }
  @add_damage(window.rect, level + 1)
  before = replace(edit @windows[level], window)
  if before.is_opaque != window.is_opaque {
    @covers.refresh(@windows, level)
  } else if window.is_opaque {
    @covers.place(level, window.rect)
  }
}

// Moves a window from one level to another. That only shows where it overlaps one that it passes.
fn Screen.restack(edit self, from: Size, to: Size) {
  proved require from < @windows.size, to < @windows.size
  claim is_restacked(old @windows, @windows, from, to)

  window = @windows[from]
  above = max(from, to) + 1
  for passed in min(from, to)..above {
    overlap = window.rect.intersection(@windows[passed].rect)
    if passed != from and not overlap.is_empty() { @add_damage(overlap, above) }
  }

  @catch_up()
  _ = @windows.remove(from)
  @windows.insert(to, window)
  @covers.refresh(@windows, min(from, to))
}

// Records a change in `rect`, beneath the windows from `level` up, and any that were pending.
simd fn Screen.add_damage(edit self, rect: Rect, level: Size) {
  proved require level <= @windows.size
  tested claim @records(old self, rect, level)

  @queue(rect, level)
  if @pending_count > 0 { @catch_up() }
}

// Notes a change in `rect`, beneath the windows from `level` up. `catch_up` has to be called before
// any window changes.
inline fn Screen.queue(edit self, rect: Rect, level: Size) {
  // Whether a change is hidden is hard to predict, so one that is gets overwritten, with no branch.
  @pending[@pending_count] = Change { rect, level }
  @pending_count += Int(not @covers.any_holds(rect, level))
  if @pending_count == max_pending { @catch_up() }
}

// Adds what shows of the pending changes to the damage, one after another.
simd fn Screen.catch_up(edit self) {
  for at in 0..replace(edit @pending_count, 0) {
    Change { rect, level } = @pending[at]
    on_screen = rect.intersection(@bounds)
    if on_screen.is_empty() { continue }
    if @covers.any_overlaps(on_screen, level) {
      @add_visible_part(on_screen, level)
    } else {
      @damage.add_rect(on_screen)
    }
  }
}

simd fn Screen.add_visible_part(edit self, rect: Rect, level: Size) {
  @covers.list_over(rect, level, edit @scratch)
  holes.invert(edit @scratch, rect)
  @damage.add(@scratch)
  if @scratch.size > max_kept_scratch { @scratch = [] }
}
