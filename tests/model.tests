// Compares the library with a model that knows nothing of damage, and looks at every pixel instead.

import ../repaint { Screen }
import ../src/grid { Corners, ltrb, pixels, times_covered }
import ../src/rect { Pixel, Rect }
import ../src/stack { Frame, Window }

type Id = u64 where 1 <= it <= 4  // With so few, most steps name a window that's open.

const desktop_id: u64 = 0

type Step =
  | open(Id, Corners, Bool)
  | close(Id)
  | place(Id, Corners)
  | set_opaque(Id, Bool)
  | raise(Id)
  | lower(Id)
  | put_below(Id, Id)
  | draw(Id, Corners)
  | draw_desktop(Corners)
  | reset(Corners)
  | frame

// A window or the desktop, with each rectangle that was drawn in it, in its own coordinates.
type Layer { window: Window, drawn: List<Rect> = [] }

// What one layer contributes to one pixel.
type Paint { window: Window, version: Int }

type Model { bounds: Rect, layers: List<Layer> = [], desktop_drawn: List<Rect> = [] }

// Returns what a complete repaint would show at a pixel, from the bottom up.
fn Model.paints(self, pixel: Pixel) -> List<Paint> {
  if not @bounds.has(pixel) { return [] }

  desktop = Window { id: desktop_id, rect: @bounds, is_opaque: true }
  var paints: List<Paint> = [
    Paint { window: desktop, version: times_covered(@desktop_drawn, pixel) },
  ]
  for layer in @layers {
    window = layer.window
    if not window.rect.has(pixel) { continue }
    if window.is_opaque { paints.clear() }
    own = Pixel { x: pixel.x - window.rect.left, y: pixel.y - window.rect.top }
    paints.push(Paint { window, version: times_covered(layer.drawn, own) })
  }

  paints
}

fn Model.find(self, id: Id) -> Size? { @layers.find_where(layer => layer.window.id == id) }

// Returns none if the step should be refused.
fn Model.after(self, step: Step) -> Model? {
  var next = copy self
  match step {
    :open(id, corners, is_opaque) => {
      if @find(id) is not none { return none }
      next.layers.push(Layer { window: Window { id, rect: corners.rect(), is_opaque } })
    }
    :close(id) => _ = next.layers.remove(try @find(id))
    :place(id, corners) => next.layers[try @find(id)].window.rect = corners.rect()
    :set_opaque(id, is_opaque) => next.layers[try @find(id)].window.is_opaque = is_opaque
    :raise(id) => {
      layer = next.layers.remove(try @find(id))
      next.layers.push(layer)
    }
    :lower(id) => {
      layer = next.layers.remove(try @find(id))
      next.layers.insert(0, layer)
    }
    :put_below(id, sibling) => {
      level = try @find(id)
      if id != sibling {
        layer = next.layers.remove(level)
        next.layers.insert(try next.find(sibling), layer)
      }
    }
    :draw(id, corners) => next.layers[try @find(id)].drawn.push(corners.rect())
    :draw_desktop(corners) => next.desktop_drawn.push(corners.rect())
    :reset(corners) => next.bounds = corners.rect()
    :frame => {}
  }

  next
}

// Returns whether the library accepted the step.
fn report(edit screen: Screen, step: Step) -> Bool {
  {
    match step {
      :open(id, corners, is_opaque) => screen.open(id, corners.rect(), is_opaque)
      :close(id) => screen.close(id)
      :place(id, corners) => screen.place(id, corners.rect())
      :set_opaque(id, is_opaque) => screen.set_opaque(id, is_opaque)
      :raise(id) => screen.raise(id)
      :lower(id) => screen.lower(id)
      :put_below(id, sibling) => screen.put_below(id, sibling)
      :draw(id, corners) => screen.damage_window(id, corners.rect())
      :draw_desktop(corners) => screen.damage_desktop(corners.rect())
      :reset(corners) => screen.reset(corners.rect())
      :frame => {}
    }
  } catch _ {
    return false
  }

  true
}

// Returns the layers that a frame paints at a pixel, in order, and as often as it paints them.
fn painted_ids(frame: Frame, pixel: Pixel) -> List<u64> {
  var ids = List.filled(times_covered(frame.desktop, pixel), desktop_id)
  for redraw in frame.windows { ids.grow_by(times_covered(redraw.rects, pixel), redraw.id) }
  ids
}

fn box_around(grid: [Pixel], is_chosen: [Bool]) -> Rect {
  var box = ltrb(99, 99, -99, -99)
  for at, pixel in grid {
    if not is_chosen[at] { continue }
    (x, y) = (i32(pixel.x), i32(pixel.y))
    box = ltrb(min(box.left, x), min(box.top, y), max(box.right, x + 1), max(box.bottom, y + 1))
  }

  box
}

// This is a rectangle for every pixel, so damage is never merged.
const no_limit = 14 * 14

fn check_steps(steps: [Step], max_rects: Int) {
  grid = pixels()
  var model = Model { bounds: ltrb(0, 0, 8, 8) }
  var screen = Screen.new(model.bounds, max_rects)
  var has_changed = List.filled(grid.size, true)
  for step in steps {
    after = model.after(step)
    expect report(edit screen, step) == (after is not none)
    next = after else continue
    for at, pixel in grid {
      if step is :reset(_) or next.paints(pixel) != model.paints(pixel) { has_changed[at] = true }
    }

    model = next
    if step is not :frame { continue }

    frame = screen.take_frame()
    extent = box_around(grid, has_changed)
    expect frame.windows.map(redraw => redraw.id) == model.layers.map(layer => layer.window.id)
    for at, pixel in grid {
      shown = model.paints(pixel).map(paint => paint.window.id)
      painted = painted_ids(frame, pixel)
      is_merged_in = max_rects < no_limit and extent.has(pixel) and not painted.is_empty()
      expect painted == if has_changed[at] or is_merged_in { shown } else { [] }
    }

    has_changed.fill(false)
  }
}

// Begins with some windows already open and painted, so that the steps have something to act on.
fn session(windows: [(Corners, Bool); 3], steps: [Step]) -> List<Step> {
  var all = List<Step>()
  for at, (corners, is_opaque) in windows { all.push(:open(Id(at + 1), corners, is_opaque)) }
  all.push(:frame)
  all.extend(steps)
  all.push(:frame)
  all
}

test "a frame paints each layer that shows at a changed pixel once, and nothing else" (
  windows: [(Corners, Bool); 3],
  steps: List<Step>,
) {
  check_steps(session(windows, steps), no_limit)
}

type SmallLimit = Int where 1 <= it <= 4

test "merged damage still paints every layer once, and stays in the box around the changes" (
  windows: [(Corners, Bool); 3],
  steps: List<Step>,
  max_rects: SmallLimit,
) {
  check_steps(session(windows, steps), max_rects)
}
