// Compares the library with a model that knows nothing of damage, and looks at every pixel instead.

import random
import ../repaint { Screen }
import ../src/grid { Corners, Edge, ltrb, pixels, times_covered }
import ../src/rect { Pixel, Rect }
import ../src/stack { Frame, Window }

type FewIds = u64 where 1 <= it <= 4  // With so few, most steps name a window that's open.

type Age = Int where 0 <= it <= 5

type AskedLimit = Int where -1 <= it <= 8

const desktop_id: u64 = 0

type Step<Id> =
  | open(Id, Corners, Bool)
  | close(Id)
  | place(Id, Corners)
  | set_opaque(Id, Bool)
  | raise(Id)
  | lower(Id)
  | put_below(Id, Id)
  | draw(Id, Corners)
  | draw_desktop(Corners)
  | reset(Corners)
  | set_max_rects(AskedLimit)
  | frame(Age)

// A window or the desktop, with each rectangle that was drawn in it, in its own coordinates.
type Layer { window: Window, drawn: List<Rect> = [] }

// What one layer contributes to one pixel.
type Paint { window: Window, version: Int }

type Model { bounds: Rect, layers: List<Layer> = [], desktop_drawn: List<Rect> = [] }

// Returns what a complete repaint would show at a pixel, from the bottom up.
fn Model.paints(self, pixel: Pixel) -> List<Paint> {
  if not @bounds.has(pixel) { return [] }

  desktop = Window { id: desktop_id, rect: @bounds, is_opaque: true }
  var paints: List<Paint> = [
    Paint { window: desktop, version: times_covered(@desktop_drawn, pixel) },
  ]
  for layer in @layers {
    window = layer.window
    if not window.rect.has(pixel) { continue }
    if window.is_opaque { paints.clear() }
    own = Pixel { x: pixel.x - window.rect.left, y: pixel.y - window.rect.top }
    paints.push(Paint { window, version: times_covered(layer.drawn, own) })
  }

  paints
}

fn Model.find(self, id: u64) -> Size? { @layers.find_where(layer => layer.window.id == id) }

// Returns none if the step should be refused.
fn Model.after(self, step: Step<u64>) -> Model? {
  var next = copy self
  match step {
    :open(id, corners, is_opaque) => {
      if @find(id) is not none { return none }
      next.layers.push(Layer { window: Window { id, rect: corners.rect(), is_opaque } })
    }
    :close(id) => _ = next.layers.remove(try @find(id))
    :place(id, corners) => next.layers[try @find(id)].window.rect = corners.rect()
    :set_opaque(id, is_opaque) => next.layers[try @find(id)].window.is_opaque = is_opaque
    :raise(id) => {
      layer = next.layers.remove(try @find(id))
      next.layers.push(layer)
    }
    :lower(id) => {
      layer = next.layers.remove(try @find(id))
      next.layers.insert(0, layer)
    }
    :put_below(id, sibling) => {
      level = try @find(id)
      if id != sibling {
        layer = next.layers.remove(level)
        next.layers.insert(try next.find(sibling), layer)
      }
    }
    :draw(id, corners) => next.layers[try @find(id)].drawn.push(corners.rect())
    :draw_desktop(corners) => next.desktop_drawn.push(corners.rect())
    :reset(corners) => next.bounds = corners.rect()
    :set_max_rects(limit) => if limit < 1 { return none }
    :frame(_) => {}
  }

  next
}

// A step may be several changes, and the limit applies after each. Returns where the ones before
// its last are: a window's old place, or its overlap with each that it passes, from the bottom up.
fn Model.stages(self, step: Step<u64>, next: Model) -> List<Rect> {
  match step {
    :place(id, _) => @layers.filter(layer => layer.window.id == id).map(layer => layer.window.rect)
    :raise(id) | :lower(id) | :put_below(id, _) => {
      (from, to) = (@find(id) else never, next.find(id) else never)
      @layers[min(from, to)..=max(from, to)]
        .filter(layer => layer.window.id != id)
        .map(layer => layer.window.rect)
    }
    else => []
  }
}

// Returns whether the library accepted the step.
fn report(edit screen: Screen, step: Step<u64>) -> Bool {
  {
    match step {
      :open(id, corners, is_opaque) => screen.open(id, corners.rect(), is_opaque)
      :close(id) => screen.close(id)
      :place(id, corners) => screen.place(id, corners.rect())
      :set_opaque(id, is_opaque) => screen.set_opaque(id, is_opaque)
      :raise(id) => screen.raise(id)
      :lower(id) => screen.lower(id)
      :put_below(id, sibling) => screen.put_below(id, sibling)
      :draw(id, corners) => screen.damage_window(id, corners.rect())
      :draw_desktop(corners) => screen.damage_desktop(corners.rect())
      :reset(corners) => screen.reset(corners.rect())
      :set_max_rects(limit) => screen.set_max_rects(limit)
      :frame(_) => {}
    }
  } catch _ {
    return false
  }

  true
}

// Returns the layers that a frame paints at a pixel, in order, and as often as it paints them.
fn painted_ids(frame: Frame, pixel: Pixel) -> List<u64> {
  var ids = List.filled(times_covered(frame.desktop, pixel), desktop_id)
  for redraw in frame.windows { ids.grow_by(times_covered(redraw.rects, pixel), redraw.id) }
  ids
}

// Returns the opaque windows that show at the chosen pixels. The desktop counts as one.
fn opaque_ids(paints: [List<Paint>], is_chosen: [Bool]) -> Set<u64> {
  var ids = Set<u64>()
  for at, layers in paints {
    if is_chosen[at] and layers.first() is some(bottom) { ids.add(bottom.window.id) }
  }

  ids
}

fn box_around(grid: [Pixel], is_chosen: [Bool]) -> Rect {
  var box = ltrb(99, 99, -99, -99)
  for at, pixel in grid {
    if not is_chosen[at] { continue }
    (x, y) = (i32(pixel.x), i32(pixel.y))
    box = ltrb(min(box.left, x), min(box.top, y), max(box.right, x + 1), max(box.bottom, y + 1))
  }

  box
}

const grid_size = 14

// Returns how many rectangles it takes to list some of the grid's pixels in bands.
fn rect_count(is_chosen: [Bool]) -> Int {
  var count = 0
  for start in 0..is_chosen.size by grid_size {
    line = is_chosen[start..start + grid_size]
    if start > 0 and line == is_chosen[start - grid_size..start] { continue }
    for x in 0..grid_size { count += Int(line[x] and (x == 0 or not line[x - 1])) }
  }

  count
}

// A frame that was taken: its picture, its update, and the windows that its changes reached.
type Taken { paints: List<List<Paint>>, update: List<Rect>, reached: Set<u64> }

// Checks what the last of `frames` paints in a buffer of some age. They go back to the last reset.
fn check_buffer(frame: Frame, age: Age, frames: [Taken]) {
  now = frames[frames.size - 1]
  is_known = 1 <= age <= 4 and age < frames.size
  since = frames.last_items(age)
  for at, pixel in pixels() {
    painted = painted_ids(frame, pixel)
    is_due = not is_known or since.any(taken => times_covered(taken.update, pixel) > 0)
    expect painted == if is_due { now.paints[at].map(paint => paint.window.id) } else { [] }

    // Whatever isn't painted is already right, in the buffer and outside the update.
    if is_known and painted.is_empty() {
      expect frames[frames.size - 1 - age].paints[at] == now.paints[at]
    }

    if frames.size > 1 and times_covered(frame.update, pixel) == 0 {
      expect frames[frames.size - 2].paints[at] == now.paints[at]
    }

    if 1 <= age <= 4 and painted.first() is some(id) and id != desktop_id {
      expect since.any(taken => taken.reached.has(id))
    }
  }
}

// What the model has seen since the last frame.
type Changes {
  // This has an item for each of `pixels()`.
  has_changed: List<Bool>,
  has_passed_limit: Bool = false,
  reached: Set<u64> = Set(),
}

fn Changes.all_of(rect: Rect) -> Changes {
  Changes { has_changed: pixels().map(pixel => rect.has(pixel)) }
}

// The model as it goes through a session, with all that it takes to judge the next frame.
type Run {
  model: Model,
  // The model's picture, at each of `pixels()`.
  paints: List<List<Paint>>,
  max_rects: Int,
  changes: Changes,
  // These go back to the last reset.
  frames: List<Taken> = [],
}

fn Model.picture(self) -> List<List<Paint>> { pixels().map(pixel => @paints(pixel)) }

fn Run.new(bounds: Rect, max_rects: Int) -> Run {
  model = Model { bounds }
  Run { model, paints: model.picture(), max_rects, changes: Changes.all_of(bounds) }
}

// Makes a step in the model, and returns false if it should be refused.
fn Run.make(edit self, step: Step<u64>) -> Bool {
  next = @model.after(step) else return false
  next_paints = next.picture()
  if step is :set_max_rects(limit) { @max_rects = limit }

  for stage in @model.stages(step, next) + [ltrb(-99, -99, 99, 99)] {
    for at, pixel in pixels() {
      if stage.has(pixel) and next_paints[at] != @paints[at] { @changes.has_changed[at] = true }
    }

    if rect_count(@changes.has_changed) > @max_rects { @changes.has_passed_limit = true }
  }

  // A change reaches the windows that show where it does, just before or just after the call.
  is_reset = step is :reset(_)
  is_changed = List.filled_by(@paints.size, at => is_reset or next_paints[at] != @paints[at])
  @changes.reached.add_all(opaque_ids(@paints, is_changed))
  @changes.reached.add_all(opaque_ids(next_paints, is_changed))

  if is_reset {
    @changes = Changes { ..Changes.all_of(next.bounds), reached: @changes.reached }
    @frames.clear()
  }

  (@model, @paints) = (next, next_paints)
  true
}

// Checks that an update has what changed, and nothing else but what merging may add.
fn Run.check_update(self, update: [Rect]) {
  grid = pixels()
  extent = box_around(grid, @changes.has_changed)
  is_updated = grid.map(pixel => times_covered(update, pixel) > 0)
  var may_be_cut = false
  for at, pixel in grid {
    shown = @paints[at].map(paint => paint.window.id)
    is_idle = shown.first() is some(id) and id != desktop_id and not @changes.reached.has(id)
    may_merge = @changes.has_passed_limit and extent.has(pixel)
    is_merged_in = may_merge and not is_idle and is_updated[at]
    expect times_covered(update, pixel) == Int(@changes.has_changed[at] or is_merged_in)
    if may_merge and is_idle { may_be_cut = true }
  }

  expect update.size == rect_count(is_updated)

  // Only leaving out an idle window can take the update past the limit.
  expect may_be_cut or update.size <= @max_rects
}

// Checks a frame that was taken at some age, and begins the next.
fn Run.check_frame(edit self, frame: Frame, age: Age) {
  expect frame.windows.map(redraw => redraw.id) == @model.layers.map(layer => layer.window.id)
  @check_update(frame.update)
  @frames.push(Taken { paints: @paints, update: frame.update, reached: @changes.reached })
  check_buffer(frame, age, @frames)
  @changes = Changes.all_of(Rect.empty())
}

// This is a rectangle for every pixel, so damage is never merged.
const no_limit = grid_size * grid_size

fn check_steps(steps: [Step<u64>], first_limit: Int) {
  bounds = ltrb(0, 0, 8, 8)
  var run = Run.new(bounds, first_limit), screen = Screen.new(bounds, first_limit)
  for step in steps {
    is_accepted = run.make(step)
    expect report(edit screen, step) == is_accepted
    if not is_accepted { continue }

    // A copy is asked, so that the screen itself still has changes pending.
    var asked = copy screen
    is_needed = asked.needs_frame()
    expect is_needed == run.changes.has_changed.has(true)

    :frame(age) = step else continue
    frame = screen.take_frame_at_age(age)
    expect is_needed == not frame.update.is_empty() and asked.take_frame_at_age(age) == frame
    run.check_frame(frame, age)
  }
}

fn widened(step: Step<FewIds>) -> Step<u64> {
  match step {
    :open(id, corners, is_opaque) => :open(id, corners, is_opaque)
    :close(id) => :close(id)
    :place(id, corners) => :place(id, corners)
    :set_opaque(id, is_opaque) => :set_opaque(id, is_opaque)
    :raise(id) => :raise(id)
    :lower(id) => :lower(id)
    :put_below(id, sibling) => :put_below(id, sibling)
    :draw(id, corners) => :draw(id, corners)
    :draw_desktop(corners) => :draw_desktop(corners)
    :reset(corners) => :reset(corners)
    :set_max_rects(limit) => :set_max_rects(limit)
    :frame(age) => :frame(age)
  }
}

// Begins with some windows already open and painted, so that the steps have something to act on.
fn session(windows: [(Corners, Bool); 3], steps: [Step<FewIds>]) -> List<Step<u64>> {
  var all = List<Step<u64>>()
  for at, (corners, is_opaque) in windows { all.push(:open(u64(at + 1), corners, is_opaque)) }
  for _ in 0..2 { all.push(:frame(1)) }
  for step in steps { all.push(widened(step)) }
  for age in 1..=2 { all.push(:frame(age)) }
  all
}

test "a frame paints each layer that shows at a changed pixel once, and nothing else" (
  windows: [(Corners, Bool); 3],
  steps: List<Step<FewIds>>,
) {
  check_steps(session(windows, steps.filter(step => step is not :set_max_rects(_))), no_limit)
}

type SmallLimit = Int where 1 <= it <= 4

test "merged damage paints every layer once, in the box around the changes, but no idle window" (
  windows: [(Corners, Bool); 3],
  steps: List<Step<FewIds>>,
  max_rects: SmallLimit,
) {
  check_steps(session(windows, steps), max_rects)
}

// Returns a rectangle of up to `max_size` by `max_size`. A few are empty.
fn any_corners(edit rng: random.Rng, max_size: Int) -> Corners {
  (x, y) = (rng.below(12) - 2, rng.below(12) - 2)
  (width, height) =
    (1 + rng.below(max_size), if rng.below(12) == 0 { 0 } else { 1 + rng.below(max_size) })
  Corners { x1: edge(x), y1: edge(y), x2: edge(x + width), y2: edge(y + height) }
}

fn edge(at: Int) -> Edge { Edge(min(at, 10)) }

fn any_step(edit rng: random.Rng, windows: Int, window_size: Int) -> Step<u64> {
  id = u64(1 + rng.below(windows))
  match rng.below(14) {
    0 => :open(id, any_corners(edit rng, window_size), rng.below(4) > 0)
    1 => :close(id)
    2 | 3 => :place(id, any_corners(edit rng, window_size))
    4 => :set_opaque(id, rng.below(2) > 0)
    5 => :raise(id)
    6 => :lower(id)
    7 => :put_below(id, u64(1 + rng.below(windows)))
    8 => :draw(id, Corners { x1: 0, y1: 0, x2: edge(rng.below(4)), y2: edge(rng.below(4)) })
    9 => :draw_desktop(any_corners(edit rng, 12))
    10 | 11 => :draw_desktop(any_corners(edit rng, 1))
    else => :frame(Age(rng.below(6)))
  }
}

// The largest of these have more opaque windows than a block of occluders holds, and more over one
// change than a grid of holes does.
fn crowded_session(edit rng: random.Rng) -> List<Step<u64>> {
  (windows, window_size) = [(8, 6), (24, 4), (60, 2), (100, 1)][rng.below(4)]
  var steps: List<Step<u64>> = [:reset(Corners { x1: -2, y1: -2, x2: 10, y2: 10 })]
  for id in 1..=windows {
    steps.push(:open(u64(id), any_corners(edit rng, window_size), rng.below(4) > 0))
  }

  steps.push(:frame(1))
  for _ in 0..60 { steps.push(any_step(edit rng, windows, window_size)) }
  steps.push(:frame(1))
  steps
}

test "a crowded screen's damage is exact until it passes the limit, whatever that is" (seed: u64) {
  var rng = random.new(seed)
  steps = crowded_session(edit rng)
  check_steps(steps, 1 + rng.below([4, 12, 40][rng.below(3)]))
}

test "damage keeps to the latest limit, and is exact if it kept to each in turn" (seed: u64) {
  var rng = random.new(seed), steps = List<Step<u64>>()
  for step in crowded_session(edit rng) {
    if rng.below(3) == 0 { steps.push(:set_max_rects(AskedLimit(rng.below(10) - 1))) }
    steps.push(step)
  }

  check_steps(steps, no_limit)
}
