// Drives the library from C, and compares every frame with a complete repaint.
#include <stdio.h>

#include "compositor.h"
#include "random.h"

enum { WIDTH = 96, HEIGHT = 64 };

static const Color WHITE = 0xffffffff, BLACK = 0xff000000, SHADE = 0x60000000;

// Paints a frame, checks it, and returns how many pixels that took.
static long checked_frame(Compositor *c) {
  long pixels = paint_frame(c).pixels;
  require(matches_complete_repaint(c), "the frame matches a complete repaint");
  return pixels;
}

static void test_what_a_cursor_costs(void) {
  Compositor c;
  compositor_start(&c, WIDTH, HEIGHT, repaint_default_max_rects, 1);
  Window *editor = open_window(&c, rect_at(4, 4, 60, 40), WHITE, true);
  require(checked_frame(&c) == WIDTH * HEIGHT, "the first frame paints each pixel once");
  require(checked_frame(&c) == 0, "an idle frame paints nothing");

  Rect cursor = rect_at(30, 20, 2, 8);
  draw(&c, editor, cursor, BLACK);
  require(checked_frame(&c) == 16, "a cursor paints only itself");

  Window *cover = open_window(&c, rect_at(20, 10, 40, 40), SHADE, false);
  checked_frame(&c);
  draw(&c, editor, cursor, WHITE);
  require(checked_frame(&c) == 32, "a cursor beneath a translucent window redraws both");

  set_opaque(&c, cover, true);
  checked_frame(&c);
  draw(&c, editor, cursor, BLACK);
  require(checked_frame(&c) == 0, "a cursor beneath an opaque window paints nothing");

  close_window(&c, cover);
  require(checked_frame(&c) == 40 * 40, "closing the cover paints only what it hid");
  compositor_stop(&c);
}

static void test_snow_leaves_an_idle_window_alone(void) {
  Compositor c;
  compositor_start(&c, WIDTH, HEIGHT, 1, 1);
  open_window(&c, rect_at(20, 10, 40, 30), WHITE, true);
  checked_frame(&c);

  draw(&c, &c.desktop, rect_at(0, 0, 1, 1), WHITE);
  draw(&c, &c.desktop, rect_at(WIDTH - 1, HEIGHT - 1, 1, 1), WHITE);
  require(checked_frame(&c) == WIDTH * HEIGHT - 40 * 30, "merged snow only paints the desktop");
  compositor_stop(&c);
}

static void test_the_comparison_sees_a_ghost(void) {
  Compositor c;
  compositor_start(&c, WIDTH, HEIGHT, repaint_default_max_rects, 1);
  Window *window = open_window(&c, rect_at(4, 4, 20, 20), SHADE, false);
  checked_frame(&c);
  move_window(&c, window, 5, 4);
  require(!matches_complete_repaint(&c), "a screen that's out of date doesn't match");
  compositor_stop(&c);
}

static void test_a_drag_leaves_no_trail(int buffer_count) {
  Compositor c;
  compositor_start(&c, 1500, 700, repaint_default_max_rects, buffer_count);
  Window *window = open_window(&c, rect_at(20, 50, 800, 600), WHITE, true);
  for (int at = 0; at < buffer_count; at++) {
    require(checked_frame(&c) == 1500 * 700, "a new buffer is painted in full");
  }

  for (int step = 1; step <= 60; step++) {
    move_window(&c, window, 20 + 10 * step, 50);
    int missed = step < buffer_count ? step : buffer_count;
    require(checked_frame(&c) == (800 + 10 * missed) * 600, "a buffer gets just the steps that it missed");
  }

  require(!repaint_Screen_needs_frame(&c.tracker), "old buffers need no frame");
  compositor_stop(&c);
}

static void test_the_comparison_sees_a_wrong_age(void) {
  Compositor c;
  compositor_start(&c, WIDTH, HEIGHT, repaint_default_max_rects, 2);
  checked_frame(&c);
  checked_frame(&c);
  draw(&c, &c.desktop, rect_at(4, 4, 2, 8), WHITE);
  checked_frame(&c);
  c.buffers[1 - c.front].frame = c.frame_count;
  paint_frame(&c);
  require(!matches_complete_repaint(&c), "a buffer that's older than it says doesn't match");
  compositor_stop(&c);
}

static bool is_refused(repaint_NothingOrProblem result, repaint_Problem problem) {
  return result.kind == repaint_NothingOrProblem_failed && result.failed == problem;
}

static void test_bad_calls_are_refused(void) {
  Rect plane = {INT32_MIN, INT32_MIN, INT32_MAX, INT32_MAX}, inside_out = {9, 9, 1, 1};
  repaint_Screen screen = repaint_Screen_new(&plane, 1).ok;
  require(repaint_Screen_open(&screen, UINT64_MAX, &plane, true).kind == repaint_NothingOrProblem_ok,
          "a window can be as large as the plane");
  require(is_refused(repaint_Screen_open(&screen, UINT64_MAX, &plane, true), repaint_Problem_id_in_use),
          "an id can't be used twice");
  require(is_refused(repaint_Screen_raise(&screen, 0), repaint_Problem_unknown_window),
          "an unknown window is refused");
  require(is_refused(repaint_Screen_damage_desktop(&screen, &inside_out), repaint_Problem_inside_out_rect),
          "an inside-out rectangle is refused");
  require(is_refused(repaint_Screen_set_max_rects(&screen, 0), repaint_Problem_bad_max_rects),
          "a limit below 1 is refused");
  repaint_FrameOrProblem taken = repaint_Screen_take_frame_at_age(&screen, -1);
  require(taken.kind == repaint_FrameOrProblem_failed && taken.failed == repaint_Problem_negative_age,
          "a negative age is refused");
  repaint_drop_Screen(&screen);
}

enum { SPECKS = (1920 / 4) * (1080 / 4) };

static void test_lowering_the_limit_under_many_specks(int max_rects) {
  Compositor c;
  compositor_start(&c, 1920, 1080, 1, 1);
  checked_frame(&c);
  set_max_rects(&c, INT32_MAX);
  for (int y = 0; y < 1080; y += 4) {
    for (int x = 0; x < 1920; x += 4) draw(&c, &c.desktop, rect_at(x, y, 1, 1), WHITE);
  }

  set_max_rects(&c, max_rects);
  Cost cost = paint_frame(&c);
  require(matches_complete_repaint(&c), "a lower limit loses no speck");
  require(cost.rects <= max_rects, "a lower limit holds for the specks from before it");
  require((cost.pixels == SPECKS) == (max_rects >= SPECKS), "they're merged just if they don't fit");
  compositor_stop(&c);
}

// ---- Random sessions ----

static Color random_color(void) { return (Color)below(1 << 16) << 16 | (Color)below(1 << 16); }

// It may be empty, and may hang over any edge of the screen.
static Rect random_rect(int max_size) {
  int x = below(WIDTH + 20) - 20, y = below(HEIGHT + 20) - 20;
  int width = below(max_size + 1), height = below(max_size + 1);
  return rect_at(x, y, width, height);
}

static void scatter(Compositor *c, Window *window, int count, int max_size) {
  while (count-- > 0) {
    Rect part = random_rect(max_size);
    draw(c, window, part, random_color());
  }
}

static void random_change(Compositor *c) {
  Rect rect = random_rect(60);
  Color color = random_color();
  if (below(24) >= c->window_count * 2) {
    open_window(c, rect, color, below(2));
    return;
  }

  Window *window = c->windows[below(c->window_count)];
  switch (below(11)) {
    case 0: close_window(c, window); break;
    case 1: move_window(c, window, rect.left, rect.top); break;
    case 2: move_window(c, window, window->rect.left + below(3) - 1, window->rect.top); break;
    case 3: resize_window(c, window, width_of(rect), height_of(rect), color); break;
    case 4: set_opaque(c, window, below(2)); break;
    case 5: raise_window(c, window); break;
    case 6: lower_window(c, window); break;
    case 7: put_below(c, window, c->windows[below(c->window_count)]); break;
    case 8: scatter(c, window, 1, 40); break;
    case 9: scatter(c, window, below(100), 3); break;
    default: scatter(c, &c->desktop, below(100), 3); break;
  }
}

// An unruly display hands its buffers back in any order, and now and then loses one or all of them.
// Its limit changes too, at any point in a frame.
static void test_random_session(int seed, int buffer_count, bool is_unruly) {
  static const int limits[] = {1, 4, 16, repaint_default_max_rects, WIDTH * HEIGHT};
  random_state = (uint64_t)seed;
  Compositor c;
  compositor_start(&c, WIDTH, HEIGHT, limits[seed % 5], buffer_count);
  for (int frame = 0; frame < 200; frame++) {
    for (int changes = below(5); changes > 0; changes--) {
      if (is_unruly && below(10) == 0) set_max_rects(&c, limits[below(5)]);
      random_change(&c);
    }

    if (is_unruly) {
      if (below(40) == 0) reset_screen(&c);
      if (below(10) == 0) set_max_rects(&c, limits[below(5)]);

      // If no frame is needed, the display has to be right without one.
      if (repaint_Screen_needs_frame(&c.tracker) || below(2)) {
        if (below(10) == 0) lose_buffer(&c, below(buffer_count));
        paint_frame_into(&c, below(buffer_count));
      }
    } else {
      paint_frame(&c);
    }

    char what[120];
    snprintf(what, sizeof what, "frame %d of seed %d, with %d %s buffers, matches a complete repaint",
             frame, seed, buffer_count, is_unruly ? "unruly" : "orderly");
    require(matches_complete_repaint(&c), what);
  }
  compositor_stop(&c);
}

int main(void) {
  test_what_a_cursor_costs();
  test_snow_leaves_an_idle_window_alone();
  test_the_comparison_sees_a_ghost();
  test_bad_calls_are_refused();
  test_the_comparison_sees_a_wrong_age();
  test_lowering_the_limit_under_many_specks(SPECKS);
  test_lowering_the_limit_under_many_specks(SPECKS - 1);
  test_lowering_the_limit_under_many_specks(1);
  for (int buffers = 1; buffers <= MAX_BUFFERS; buffers++) {
    test_a_drag_leaves_no_trail(buffers);
    for (int seed = 0; seed < 100; seed++) {
      test_random_session(seed, buffers, false);
      test_random_session(seed, buffers, true);
    }
  }
  puts("Every frame matched a complete repaint.");
}
