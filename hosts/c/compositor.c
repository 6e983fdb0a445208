#include "compositor.h"

#include <stdlib.h>
#include <string.h>

// A window's id is its address, so a frame leads straight back to the window.
static uint64_t id_of(const Window *window) { return (uintptr_t)window; }
static const Window *window_of(uint64_t id) { return (const Window *)(uintptr_t)id; }

// ---- Pixels ----

static size_t area_of(Rect rect) { return (size_t)width_of(rect) * (size_t)height_of(rect); }

static const Color SPOILED = 0xff00ff;

static void fill(Color *pixels, Rect rect, Color color) {
  for (size_t at = 0; at < area_of(rect); at++) pixels[at] = color;
}

static Color *new_pixels(Rect rect, Color color) {
  Color *pixels = malloc((area_of(rect) + 1) * sizeof *pixels);  // malloc(0) may return NULL.
  require(pixels != NULL, "there's memory for the pixels");
  fill(pixels, rect, color);
  return pixels;
}

static Rect clip(Rect rect, Rect bounds) {
  if (rect.left < bounds.left) rect.left = bounds.left;
  if (rect.top < bounds.top) rect.top = bounds.top;
  if (rect.right > bounds.right) rect.right = bounds.right;
  if (rect.bottom > bounds.bottom) rect.bottom = bounds.bottom;
  return rect;
}

static Color blend(Color over, Color under) {
  Color alpha = over >> 24, mixed = 0;
  for (int shift = 0; shift < 24; shift += 8) {
    Color channel = (over >> shift & 255) * alpha + (under >> shift & 255) * (255 - alpha);
    mixed |= channel / 255 << shift;
  }
  return mixed;
}

// `rect` has to be inside both the window and the screen.
static void paint(const Compositor *c, Color *screen, const Window *window, Rect rect) {
  for (int y = rect.top; y < rect.bottom; y++) {
    const Color *from = window->pixels + (y - window->rect.top) * width_of(window->rect);
    Color *to = screen + y * width_of(c->desktop.rect);
    for (int x = rect.left; x < rect.right; x++) {
      Color color = from[x - window->rect.left];
      to[x] = window->is_opaque ? color & 0xffffff : blend(color, to[x]);
    }
  }
}

// ---- Frames ----

static void paint_rects(Compositor *c, const Window *window, repaint_RectList rects, Cost *cost) {
  for (size_t at = 0; at < rects.size; at++) {
    paint(c, c->buffers[c->front].pixels, window, rects.data[at]);
    cost->rects++;
    cost->pixels += (long)area_of(rects.data[at]);
  }
}

static void show(Compositor *c, repaint_RectList update) {
  const Color *pixels = c->buffers[c->front].pixels;
  for (size_t at = 0; at < update.size; at++) {
    Rect rect = update.data[at];
    for (int y = rect.top; y < rect.bottom; y++) {
      int start = y * width_of(c->desktop.rect) + rect.left;
      memcpy(c->screen + start, pixels + start, (size_t)width_of(rect) * sizeof *pixels);
    }
  }
}

Cost paint_frame_into(Compositor *c, int buffer) {
  long held = c->buffers[buffer].frame;
  c->buffers[buffer].frame = ++c->frame_count;
  c->front = buffer;
  repaint_FrameOrProblem taken =
      repaint_Screen_take_frame_at_age(&c->tracker, held == 0 ? 0 : c->frame_count - held);
  require(taken.kind == repaint_FrameOrProblem_ok, "the library accepts the age");

  Cost cost = {0};
  repaint_Frame frame = taken.ok;
  paint_rects(c, &c->desktop, frame.desktop, &cost);
  for (size_t level = 0; level < frame.windows.size; level++) {
    const repaint_Redraw *redraw = &frame.windows.data[level];
    paint_rects(c, window_of(redraw->id), redraw->rects, &cost);
  }
  show(c, frame.update);
  repaint_drop_Frame(&frame);
  return cost;
}

Cost paint_frame(Compositor *c) { return paint_frame_into(c, (c->front + 1) % c->buffer_count); }

void lose_buffer(Compositor *c, int buffer) {
  fill(c->buffers[buffer].pixels, c->desktop.rect, SPOILED);
  c->buffers[buffer].frame = 0;
}

void reset_screen(Compositor *c) {
  require_ok(repaint_Screen_reset(&c->tracker, &c->desktop.rect));
  fill(c->screen, c->desktop.rect, SPOILED);
  for (int at = 0; at < c->buffer_count; at++) fill(c->buffers[at].pixels, c->desktop.rect, SPOILED);
}

void set_max_rects(Compositor *c, int max_rects) {
  require_ok(repaint_Screen_set_max_rects(&c->tracker, max_rects));
}

bool matches_complete_repaint(const Compositor *c) {
  Rect bounds = c->desktop.rect;
  Color *expected = new_pixels(bounds, 0);
  paint(c, expected, &c->desktop, bounds);
  for (int level = 0; level < c->window_count; level++) {
    const Window *window = c->windows[level];
    Rect on_screen = clip(window->rect, bounds);
    if (width_of(on_screen) > 0) paint(c, expected, window, on_screen);
  }

  size_t size = area_of(bounds) * sizeof *expected;
  bool is_same = memcmp(expected, c->screen, size) == 0 &&
                 memcmp(expected, c->buffers[c->front].pixels, size) == 0;
  free(expected);
  return is_same;
}

// ---- Windows ----

void compositor_start(Compositor *c, int width, int height, int max_rects, int buffer_count) {
  require(1 <= buffer_count && buffer_count <= MAX_BUFFERS, "there are one to three buffers");
  Rect bounds = rect_at(0, 0, width, height);
  repaint_ScreenOrProblem made = repaint_Screen_new(&bounds, max_rects);
  require(made.kind == repaint_ScreenOrProblem_ok, "the library accepts the screen");
  *c = (Compositor){
    .desktop = {.rect = bounds, .is_opaque = true, .pixels = new_pixels(bounds, 0x3a6ea5)},
    .buffer_count = buffer_count,
    .screen = new_pixels(bounds, SPOILED),
    .tracker = made.ok,
  };
  for (int at = 0; at < buffer_count; at++) c->buffers[at].pixels = new_pixels(bounds, SPOILED);
}

void compositor_stop(Compositor *c) {
  while (c->window_count > 0) close_window(c, c->windows[0]);
  repaint_drop_Screen(&c->tracker);
  free(c->desktop.pixels);
  free(c->screen);
  for (int at = 0; at < c->buffer_count; at++) free(c->buffers[at].pixels);
}

static int level_of(const Compositor *c, const Window *window) {
  int level = 0;
  while (c->windows[level] != window) level++;
  return level;
}

static void unstack(Compositor *c, const Window *window) {
  int level = level_of(c, window);
  for (c->window_count--; level < c->window_count; level++) c->windows[level] = c->windows[level + 1];
}

static void stack_at(Compositor *c, Window *window, int level) {
  for (int at = c->window_count++; at > level; at--) c->windows[at] = c->windows[at - 1];
  c->windows[level] = window;
}

Window *open_window(Compositor *c, Rect rect, Color color, bool is_opaque) {
  Window *window = malloc(sizeof *window);
  require(window != NULL && c->window_count < MAX_WINDOWS, "there's room for another window");
  require_ok(repaint_Screen_open(&c->tracker, id_of(window), &rect, is_opaque));
  *window = (Window){.rect = rect, .is_opaque = is_opaque, .pixels = new_pixels(rect, color)};
  stack_at(c, window, c->window_count);
  return window;
}

void close_window(Compositor *c, Window *window) {
  require_ok(repaint_Screen_close(&c->tracker, id_of(window)));
  unstack(c, window);
  free(window->pixels);
  free(window);
}

void move_window(Compositor *c, Window *window, int x, int y) {
  window->rect = rect_at(x, y, width_of(window->rect), height_of(window->rect));
  require_ok(repaint_Screen_place(&c->tracker, id_of(window), &window->rect));
}

void resize_window(Compositor *c, Window *window, int width, int height, Color color) {
  window->rect = rect_at(window->rect.left, window->rect.top, width, height);
  require_ok(repaint_Screen_place(&c->tracker, id_of(window), &window->rect));
  free(window->pixels);
  window->pixels = new_pixels(window->rect, 0);
  draw(c, window, rect_at(0, 0, width, height), color);
}

void set_opaque(Compositor *c, Window *window, bool is_opaque) {
  require_ok(repaint_Screen_set_opaque(&c->tracker, id_of(window), is_opaque));
  window->is_opaque = is_opaque;
}

void raise_window(Compositor *c, Window *window) {
  require_ok(repaint_Screen_raise(&c->tracker, id_of(window)));
  unstack(c, window);
  stack_at(c, window, c->window_count);
}

void lower_window(Compositor *c, Window *window) {
  require_ok(repaint_Screen_lower(&c->tracker, id_of(window)));
  unstack(c, window);
  stack_at(c, window, 0);
}

void put_below(Compositor *c, Window *window, Window *sibling) {
  require_ok(repaint_Screen_put_below(&c->tracker, id_of(window), id_of(sibling)));
  if (window == sibling) return;
  unstack(c, window);
  stack_at(c, window, level_of(c, sibling));
}

void draw(Compositor *c, Window *window, Rect part, Color color) {
  int width = width_of(window->rect);
  Rect inside = clip(part, rect_at(0, 0, width, height_of(window->rect)));
  for (int y = inside.top; y < inside.bottom; y++) {
    for (int x = inside.left; x < inside.right; x++) window->pixels[y * width + x] = color;
  }

  if (window == &c->desktop) require_ok(repaint_Screen_damage_desktop(&c->tracker, &part));
  else require_ok(repaint_Screen_damage_window(&c->tracker, id_of(window), &part));
}
