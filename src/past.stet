// The frames that were taken since the last reset, newest first, and what follows from them for an
// old buffer. Only claims use this.

import ./reach
import ./rect { Pixel, Rect, covers }
import ./reports { Report }
import ./stack { Window, WindowId, is_backdrop, layers_at, shows_opaque }

// A frame's windows, its own changes, which of the windows those reached, and its update.
pub spec data Taken {
  windows: List<Window>,
  reported: List<Report>,
  flags: List<Bool>,
  update: List<Rect>,
}

pub spec fn Taken.is_reached(self, id: WindowId) -> Bool {
  any at, window in @windows { window.id == id and at < @flags.size and @flags[at] }
}

// Whether the update is on the screen, has each pixel that changed, and spares the idle windows.
pub spec fn Taken.has_fair_update(self, bounds: Rect) -> Bool {
  @flags.size == @windows.size and every pixel: Pixel {
    if covers(@update, pixel) {
      bounds.has(pixel) and not reach.shows_idle(pixel, @windows, @flags)
    } else {
      not reports.has_changed(@reported, pixel)
    }
  }
}

// Whether each pixel of the screen has either changed, or has the layers of the newest frame.
pub spec fn follows(windows: [Window], reported: [Report], frames: [Taken], bounds: Rect) -> Bool {
  every pixel: Pixel {
    if bounds.has(pixel) and not reports.has_changed(reported, pixel) {
      frames.size > 0 and layers_at(pixel, windows) == layers_at(pixel, frames[0].windows)
    }
  }
}

pub spec fn are_in_step(frames: [Taken], bounds: Rect) -> Bool {
  opaque

  newest = frames.first() else return true
  newest.has_fair_update(bounds)
    and follows(newest.windows, newest.reported, frames[1..], bounds)
    and are_in_step(frames[1..], bounds)
}

// Whether the newest frame has to paint a pixel of the screen, in a buffer of this age.
pub spec fn is_due(frames: [Taken], age: Int, pixel: Pixel) -> Bool {
  if 1 <= age <= 4 and age < frames.size {
    any at in 0..age { covers(frames[at].update, pixel) }
  } else {
    true
  }
}

// Whether a pixel looks the same in the newest frame as `age` frames before it. It has the same
// windows in the same places and order, and no change has shown there in between.
pub spec fn looks_the_same(frames: [Taken], age: Int, pixel: Pixel) -> Bool {
  1 <= age < frames.size
    and layers_at(pixel, frames[0].windows) == layers_at(pixel, frames[age].windows)
    and every at in 0..age { not reports.has_changed(frames[at].reported, pixel) }
}

// Whether no change has reached a window in the newest `age` frames.
pub spec fn has_been_idle(frames: [Taken], age: Int, id: WindowId) -> Bool {
  every at in 0..min(age, frames.size) { not frames[at].is_reached(id) }
}

pub proof fn newest_is_in_step(newest: Taken, earlier: [Taken], bounds: Rect) {
  require are_in_step(earlier, bounds), newest.has_fair_update(bounds)
  require follows(newest.windows, newest.reported, earlier, bounds)
  claim are_in_step([newest] + earlier, bounds)
}

// What isn't due is already right, and a window that has been idle has nothing due.
pub proof fn old_buffers_are_served(frames: [Taken], bounds: Rect, age: Int) {
  require are_in_step(frames, bounds), frames.size > 0
  claim every pixel: Pixel {
    if bounds.has(pixel) and not is_due(frames, age, pixel) { looks_the_same(frames, age, pixel) }
  } by {
    // This is why painting the missed updates leaves no ghost.
    only_updates_are_new(frames, bounds, age, pixel)
  }

  claim every pixel: Pixel {
    if bounds.has(pixel) and not covers(frames[0].update, pixel) {
      looks_the_same(frames, 1, pixel)
    }
  }

  claim every id: WindowId {
    every pixel: Pixel {
      if 1 <= age <= 4
          and has_been_idle(frames, age, id)
          and bounds.has(pixel)
          and shows_opaque(id, pixel, frames[0].windows) {
        not is_due(frames, age, pixel)
      }
    }
  } by {
    idle_is_in_no_update(frames, bounds, age, id, pixel)
  }

  claim every at, frame in frames { frame.has_fair_update(bounds) } by {
    each_is_in_step(frames, bounds, at)
  }
}

proof fn each_is_in_step(frames: [Taken], bounds: Rect, at: Int) {
  require are_in_step(frames, bounds), 0 <= at < frames.size
  claim frames[at].has_fair_update(bounds)
  claim follows(frames[at].windows, frames[at].reported, frames[at + 1..], bounds)

  if at > 0 { each_is_in_step(frames[1..], bounds, at - 1) }
}

// A pixel that's in none of the newest `age` updates looks as it did before them.
proof fn only_updates_are_new(frames: [Taken], bounds: Rect, age: Int, pixel: Pixel) {
  require are_in_step(frames, bounds), 1 <= age <= frames.size
  claim if bounds.has(pixel) and every at in 0..age { not covers(frames[at].update, pixel) } {
    looks_the_same(frames, age, pixel)
  }

  if age > 1 { only_updates_are_new(frames, bounds, age - 1, pixel) }
}

// A window that has been idle showed at the same pixels all along, so each update spared those.
proof fn idle_is_in_no_update(frames: [Taken], bounds: Rect, age: Int, id: WindowId, pixel: Pixel) {
  require are_in_step(frames, bounds), 0 <= age, 0 < frames.size
  require bounds.has(pixel), shows_opaque(id, pixel, frames[0].windows)
  require has_been_idle(frames, age, id)
  claim age < frames.size and shows_opaque(id, pixel, frames[age].windows)
  claim every at in 0..age { not covers(frames[at].update, pixel) }

  if age > 0 {
    idle_is_in_no_update(frames, bounds, age - 1, id, pixel)
    each_is_in_step(frames, bounds, age - 1)
    later = frames[age - 1]

    // It was idle in that frame, so the pixel didn't change, and it showed there a frame earlier.
    prove reach.shows_idle(pixel, later.windows, later.flags)
    stack.backdrop_is_a_layer(id, pixel, later.windows)

    // The same layers have the same backdrop.
    stack.backdrop_is_a_layer(id, pixel, frames[age].windows)
  }
}
