// Makes the same calls of the library and of its plain version, and expects the same frames.

import random
import ../repaint { Screen, default_max_rects }
import ../src/grid { ltrb }
import ../src/rect { Rect }
import ../src/stack { Frame }
import ./plain/screen as plain

type Call =
  | open(u64, Rect, Bool)
  | close(u64)
  | place(u64, Rect)
  | set_opaque(u64, Bool)
  | raise(u64)
  | lower(u64)
  | put_below(u64, u64)
  | draw(u64, Rect)
  | draw_desktop(Rect)
  | reset(Rect)
  | set_max_rects(Int)
  | frame
  | frame_at_age(Int)
  | ask

type Pair { fast: Screen, plain: plain.Screen }

fn Pair.new(bounds: Rect, max_rects: Int) -> Pair {
  Pair { fast: Screen.new(bounds, max_rects), plain: plain.Screen.new(bounds, max_rects) }
}

fn Pair.make(edit self, call: Call) {
  match call {
    :open(id, rect, is_opaque) =>
      both(() => @fast.open(id, rect, is_opaque), () => @plain.open(id, rect, is_opaque))
    :close(id) => both(() => @fast.close(id), () => @plain.close(id))
    :place(id, rect) => both(() => @fast.place(id, rect), () => @plain.place(id, rect))
    :set_opaque(id, is_opaque) =>
      both(() => @fast.set_opaque(id, is_opaque), () => @plain.set_opaque(id, is_opaque))
    :raise(id) => both(() => @fast.raise(id), () => @plain.raise(id))
    :lower(id) => both(() => @fast.lower(id), () => @plain.lower(id))
    :put_below(id, sibling) =>
      both(() => @fast.put_below(id, sibling), () => @plain.put_below(id, sibling))
    :draw(id, part) =>
      both(() => @fast.damage_window(id, part), () => @plain.damage_window(id, part))
    :draw_desktop(rect) => both(() => @fast.damage_desktop(rect), () => @plain.damage_desktop(rect))
    :reset(bounds) => both(() => @fast.reset(bounds), () => @plain.reset(bounds))
    :set_max_rects(limit) =>
      both(() => @fast.set_max_rects(limit), () => @plain.set_max_rects(limit))
    :frame => expect @fast.take_frame() == @plain.take_frame()
    :frame_at_age(age) => {
      var fast_frame: Frame? = none, plain_frame: Frame? = none
      both(
        () => { fast_frame = @fast.take_frame_at_age(age) },
        () => { plain_frame = @plain.take_frame_at_age(age) },
      )
      expect fast_frame == plain_frame
    }
    :ask => expect @fast.needs_frame() == @plain.needs_frame()
  }
}

fn Pair.make_all(edit self, calls: [Call]) {
  for call in calls { @make(call) }
}

fn both(fast: fn() fails repaint.Problem, slow: fn() fails plain.Problem) {
  var fast_problem = "", plain_problem = ""
  fast() catch problem { fast_problem = problem.name }
  slow() catch problem { plain_problem = problem.name }
  expect fast_problem == plain_problem
}

const plane = ltrb(i32.min_value(), i32.min_value(), i32.max_value(), i32.max_value())

test "any calls give the same answers" (calls: List<Call>, limit: u8) {
  var pair = Pair.new(plane, Int(limit) + 1)
  pair.make(:frame)
  pair.make_all(calls)
  pair.make(:frame)
}

// Chooses rectangles on a grid of `size` by `size` cells, whose corner is at `origin` on both axes.
// With few cells, edges often meet.
type World { rng: random.Rng, origin: Int, size: Int, cell: Int }

fn World.bounds(self) -> Rect { @cells(0, 0, @size, @size) }

// The part of it that's past the end of the plane is left out.
fn World.cells(self, x: Int, y: Int, width: Int, height: Int) -> Rect {
  ltrb(@edge(x), @edge(y), @edge(x + width), @edge(y + height))
}

fn World.edge(self, cells: Int) -> i32 {
  i32((@origin + cells * @cell).clamp(i32.min_value(), i32.max_value()))
}

fn World.any_rect(edit self, max_width: Int, max_height: Int) -> Rect {
  (x, y) = (@rng.below(@size + 2) - 2, @rng.below(@size + 2) - 2)
  (width, height) = (1 + @rng.below(max_width), 1 + @rng.below(max_height))
  @cells(x, y, width, height)
}

// It has no width or no height, and may be long in the other direction.
fn World.any_empty_rect(edit self) -> Rect {
  rect = @any_rect(@size, @size)
  if @rng.below(2) == 0 {
    Rect { ..rect, right: rect.left }
  } else {
    Rect { ..rect, bottom: rect.top }
  }
}

// Returns a world of specks, letters, slivers or icons, or one that fills the plane.
fn any_world(seed: u64) -> World {
  var rng = random.new(seed)
  (origin, size, cell) = rng.choice([
    (0, 2000, 1),
    (-37, 90, 1),
    (3, 60, 16),
    (-500, 24, 7),
    (Int(i32.min_value()), 64, 1 << 26),
  ]) else panic("the list isn't empty")
  World { rng, origin, size, cell }
}

fn World.any_tall_rect(edit self) -> Rect { @any_rect(@size / 4, @size / 2) }

// Opens windows whose ids count up from 0, each at a place that `any_place` chooses.
fn World.any_openings(
  edit self,
  windows: Int,
  any_place: fn(edit World) -> Rect,
  opaque_in_four: Int = 3,
) -> List<Call> {
  List.filled_by(windows, id => {
    :open(u64(id), any_place(edit self), @rng.below(4) >= 4 - opaque_in_four)
  })
}

fn World.any_calls(edit self, windows: Int) -> List<Call> {
  id = u64(@rng.below(windows))
  large = @any_rect(@size / 2, @size / 2)
  match @rng.below(15) {
    0 => [:close(id), :open(id, large, @rng.below(4) > 0)]
    1 => [:place(id, large)]
    2 => [:set_opaque(id, @rng.below(2) > 0)]
    3 => [:raise(id)]
    4 => [:lower(id)]
    5 => [:put_below(id, u64(@rng.below(windows)))]
    6 => [:draw(id, plane), :place(id, large), :place(id, @any_rect(@size, @size))]
    7 => [:draw_desktop(large)]
    8 => List.filled_by(@rng.below(40), _ => :draw(id, @any_rect(4, 2)))
    9 => List.filled_by(@rng.below(40), _ => :draw_desktop(@any_rect(2, @size / 2)))
    10 => List.filled_by(@rng.below(40), _ => :draw_desktop(@any_rect(@size / 2, 2)))
    11 => [:place(id, @any_empty_rect())]
    12 => [:close(id), :open(id, @any_empty_rect(), true), :draw_desktop(large)]
    13 if @rng.below(4) == 0 => [:reset(@any_rect(@size, @size)), :frame, :reset(@bounds()), :frame]
    else => List.filled_by(@rng.below(200), _ => :draw_desktop(@any_rect(2, 2)))
  }
}

test "crowded screens give the same frames, at any limit" (seed: u64) {
  var world = any_world(seed)
  max_rects = [1, 2, 5, 16, 40, default_max_rects, 1000][world.rng.below(7)]
  windows = [1, 4, 12, 30, 90][world.rng.below(5)]
  window_size = world.size / [2, 4, 12][world.rng.below(3)]
  var pair = Pair.new(world.bounds(), max_rects)
  pair.make_all(world.any_openings(windows, (edit own) => own.any_rect(window_size, window_size)))

  for _ in 0..6 {
    pair.make(:frame)
    for _ in 0..world.rng.below(8) { pair.make_all(world.any_calls(windows)) }
  }

  pair.make(:frame)
}

test "buffers of any age get the same frames, whenever it's asked if one is needed" (seed: u64) {
  var world = any_world(seed)
  var pair = Pair.new(world.bounds(), [1, 5, 40, default_max_rects, 1000][world.rng.below(5)])
  windows = [1, 4, 12, 30][world.rng.below(4)]
  pair.make_all(world.any_openings(windows, (edit own) => {
    own.any_rect([1, own.size / 4][own.rng.below(2)], own.size / 2)
  }))

  for _ in 0..12 {
    for _ in 0..world.rng.below(3) {
      for at, call in world.any_calls(windows) {
        pair.make(call)
        if at < 3 or world.rng.below(20) == 0 { pair.make(:ask) }
      }
    }

    pair.make(:frame_at_age(world.rng.below(7) - 1))
  }
}

fn World.any_limit(edit self) -> Int { 1 + @rng.below([4, 16, 128, 1000][@rng.below(4)]) }

test "a limit that's set at any time gives the same frames" (seed: u64) {
  var world = any_world(seed)
  var pair = Pair.new(world.bounds(), world.any_limit())
  windows = [1, 4, 12, 30][world.rng.below(4)]
  pair.make_all(world.any_openings(windows, World.any_tall_rect))

  for _ in 0..6 {
    for _ in 0..world.rng.below(6) {
      for at, call in world.any_calls(windows) {
        pair.make(call)
        if world.rng.below(if at < 3 { 3 } else { 40 }) == 0 {
          pair.make(:set_max_rects(world.any_limit()))
          pair.make(:ask)
        }
      }
    }

    pair.make(:frame_at_age(world.rng.below(6)))
  }
}

test "a limit that's set after a frame gives the updates of a screen made with it" (seed: u64) {
  var world = any_world(seed)
  max_rects = world.any_limit()
  var changed = Pair.new(world.bounds(), world.any_limit())
  var made = Pair.new(world.bounds(), max_rects)
  windows = [1, 4, 12][world.rng.below(3)]
  var earlier = world.any_openings(windows, World.any_tall_rect)
  earlier.push(:frame)
  for _ in 0..4 { earlier.append(world.any_calls(windows)) }
  earlier.push(:frame)
  changed.make_all(earlier)
  made.make_all(earlier)

  changed.fast.set_max_rects(max_rects)
  var pair = Pair { fast: changed.fast, plain: made.plain }
  for _ in 0..3 {
    for _ in 0..world.rng.below(6) { pair.make_all(world.any_calls(windows)) }

    pair.make(:frame)
  }
}

test "changes behind a fence of thin windows give the same frames" (seed: u64) {
  var world = any_world(seed)
  var pair = Pair.new(world.bounds(), [16, default_max_rects, 1000][world.rng.below(3)])
  pair.make_all(world.any_openings(40, (edit own) => own.any_rect(1, own.size), opaque_in_four: 4))

  for _ in 0..4 {
    pair.make(:frame)
    for _ in 0..12 {
      pair.make(:draw_desktop(world.any_rect(world.size, world.size / 4)))
    }
  }

  pair.make(:frame)
}

test "letters in reading order give the same frames" (seed: u64) {
  var world = World { rng: random.new(seed), origin: Int(seed % 64) - 32, size: 48, cell: 16 }
  var pair = Pair.new(world.bounds(), [8, 32, default_max_rects][world.rng.below(3)])
  pair.make(:open(1, world.any_rect(20, 20), true))
  pair.make(:frame)
  one_in = 1 + world.rng.below(12)
  for at in 0..world.size * world.size / 2 {
    if world.rng.below(one_in) > 0 { continue }
    pair.make(:draw_desktop(world.cells(at % world.size, at / world.size * 2, 1, 2)))
  }

  pair.make(:frame)
}

// Coarse damage stops at the box around the changes, even partway through a line. Once that box has
// grown, damaging the same place again stretches it further.
test "a window that moves again after coarse damage got taller gives the same frame" {
  var pair = Pair.new(ltrb(0, 0, 400, 400), 8)
  pair.make(:open(1, ltrb(0, 0, 0, 0), each(true, false)))
  pair.make(:frame)
  pair.make(:place(1, ltrb(300, 1, 310, 60)))
  for y in 2..20 by 2 { pair.make(:draw_desktop(ltrb(0, i32(y), 1, i32(y + 1)))) }
  pair.make(:draw_desktop(ltrb(100, 0, 101, 1)))
  pair.make(:place(1, ltrb(0, 0, 0, 0)))
  pair.make(:frame)
}

test "changes that spread from a dragged window give the same frames" (seed: u64) {
  var world = any_world(seed)
  var pair = Pair.new(world.bounds(), [4, 8, 16, 40][world.rng.below(4)])
  pair.make_all(world.any_openings(3, World.any_empty_rect, opaque_in_four: 2))

  for _ in 0..4 {
    pair.make(:frame)
    var place = world.any_tall_rect()
    pair.make(:place(1, place))
    for _ in 0..4 {
      for _ in 0..world.rng.below(40) {
        speck = world.any_rect(2, 2)
        if place.top <= speck.top and speck.bottom <= place.bottom {
          pair.make(:draw_desktop(speck))
        }
      }

      pair.make(:draw_desktop(world.any_rect(2, 2)))
      place = world.any_tall_rect()
      pair.make(:place(u64(world.rng.below(3)), place))
    }
  }

  pair.make(:frame)
}

// A band's gaps are listed a vector at a time. The widths are such that each gap counts.
test "a band of any length has the same gaps filled" {
  count = each(8..70)
  max_rects = count - 1
  narrow_count = count - (max_rects - max_rects / 4) - 1
  var pair = Pair.new(ltrb(0, 0, 1000, 1), max_rects), left: i32 = 0
  pair.make(:frame)
  for at in 0..count {
    pair.make(:draw_desktop(ltrb(left, 0, left + 1, 1)))
    left += if at < narrow_count { 2 } else if at == narrow_count { 3 } else { 4 }
  }

  pair.make(:frame)
}
