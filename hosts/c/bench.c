// Times one load at a time on a 4K screen, with no pixels, and shows how much each repaints.
//
// Use this to find a load that's slow, since it goes up to 1,000 windows and 10,000 changes. Each
// runs for a fixed time, so no two runs make the same calls. To compare two builds, use busy.c.
#include <stdio.h>
#include <time.h>

#include "common.h"
#include "random.h"

enum { WIDTH = 3840, HEIGHT = 2160 };

static repaint_Rect random_rect(int width, int height) {
  int x = below(WIDTH - width), y = below(HEIGHT - height);
  return rect_at(x, y, width, height);
}

// ---- Loads. Each makes one frame's changes, to windows whose ids are 0 to `windows - 1`. ----

static void blink(repaint_Screen *screen, int windows) {
  repaint_Rect cursor = rect_at(40, 40, 2, 16);
  require_ok(repaint_Screen_damage_window(screen, windows - 1, &cursor));
}

static void drag(repaint_Screen *screen, int windows) {
  repaint_Rect rect = rect_at(1000 + below(20), 800 + below(20), 800, 600);
  require_ok(repaint_Screen_place(screen, windows - 1, &rect));
}

// The change is hidden by two windows together, so each time it has to be looked into.
static void ask_of_hidden(repaint_Screen *screen, int windows) {
  repaint_Rect left = rect_at(0, 0, WIDTH / 2, HEIGHT), right = rect_at(WIDTH / 2, 0, WIDTH / 2, HEIGHT);
  require_ok(repaint_Screen_place(screen, windows - 1, &left));
  require_ok(repaint_Screen_place(screen, windows - 2, &right));
  repaint_Rect seam = rect_at(WIDTH / 2 - 8, 40, 16, 16);
  for (int count = 0; count < 1000; count++) {
    require_ok(repaint_Screen_damage_desktop(screen, &seam));
    repaint_Screen_needs_frame(screen);
  }
}

static void raise_one(repaint_Screen *screen, int windows) {
  require_ok(repaint_Screen_raise(screen, below(windows)));
}

static void play_videos(repaint_Screen *screen, int windows) {
  repaint_Rect all = rect_at(0, 0, WIDTH, HEIGHT);
  for (int id = 0; id < windows; id++) require_ok(repaint_Screen_damage_window(screen, id, &all));
}

static void type_glyphs(repaint_Screen *screen, int windows) {
  for (int count = 0; count < 1000; count++) {
    int column = below(100), row = below(37);
    repaint_Rect glyph = rect_at(column * 8, row * 16, 8, 16);
    require_ok(repaint_Screen_damage_window(screen, windows - 1, &glyph));
  }
}

static void snow(repaint_Screen *screen, int flakes) {
  for (int count = 0; count < flakes; count++) {
    repaint_Rect flake = random_rect(4, 4);
    require_ok(repaint_Screen_damage_desktop(screen, &flake));
  }
}

static void light_snow(repaint_Screen *screen, int windows) { (void)windows, snow(screen, 200); }
static void heavy_snow(repaint_Screen *screen, int windows) { (void)windows, snow(screen, 10000); }

// The top window is a translucent one over the whole screen.
static void redraw_overlay(repaint_Screen *screen, int windows) {
  repaint_Rect all = rect_at(0, 0, WIDTH, HEIGHT);
  require_ok(repaint_Screen_set_opaque(screen, windows - 1, false));
  require_ok(repaint_Screen_place(screen, windows - 1, &all));
  for (int count = 0; count < 100; count++) require_ok(repaint_Screen_damage_window(screen, windows - 1, &all));
}

static void reset(repaint_Screen *screen, int windows) {
  (void)windows;
  repaint_Rect bounds = rect_at(0, 0, WIDTH, HEIGHT);
  require_ok(repaint_Screen_reset(screen, &bounds));
}

// ---- Measuring ----

static double seconds_now(void) {
  struct timespec now;
  clock_gettime(CLOCK_MONOTONIC, &now);
  return (double)now.tv_sec + (double)now.tv_nsec / 1e9;
}

static double area_of(repaint_RectList rects) {
  double area = 0;
  for (size_t at = 0; at < rects.size; at++) {
    repaint_Rect rect = rects.data[at];
    area += (double)(rect.right - rect.left) * (rect.bottom - rect.top);
  }
  return area;
}

// Takes a frame, and returns how many pixels it paints.
static double take_frame(repaint_Screen *screen, int age) {
  repaint_Frame frame = repaint_Screen_take_frame_at_age(screen, age).ok;
  double area = area_of(frame.desktop);
  for (size_t at = 0; at < frame.windows.size; at++) area += area_of(frame.windows.data[at].rects);
  repaint_drop_Frame(&frame);
  return area;
}

static void measure_at(int age, void (*load)(repaint_Screen *, int), int windows, int size) {
  random_state = 1;
  repaint_Rect bounds = rect_at(0, 0, WIDTH, HEIGHT);
  repaint_Screen screen = repaint_Screen_new(&bounds, repaint_default_max_rects).ok;
  for (int id = 0; id < windows; id++) {
    repaint_Rect rect = random_rect(size, size * 3 / 4);
    require_ok(repaint_Screen_open(&screen, id, &rect, (windows - id) % 4 != 0));
  }
  for (int frame = 0; frame < age; frame++) take_frame(&screen, age);

  double start = seconds_now(), elapsed, area = 0;
  int frames = 0;
  do {
    load(&screen, windows);
    area += take_frame(&screen, age);
    frames++;
  } while ((elapsed = seconds_now() - start) < 0.1);

  printf(" %10.1f us %9.4f%%", elapsed / frames * 1e6, area / frames / (WIDTH * HEIGHT) * 100);
  repaint_drop_Screen(&screen);
}

static void measure(const char *name, void (*load)(repaint_Screen *, int), int windows, int size) {
  printf("%-24s %7d", name, windows);
  measure_at(1, load, windows, size);
  measure_at(3, load, windows, size);
  printf("\n");
}

int main(void) {
  printf("%-24s %7s %13s %10s %13s %10s\n", "Each frame", "Windows", "At age 1", "Painted", "At age 3",
         "Painted");
  for (int windows = 20; windows <= 1000; windows *= 50) {
    measure("a cursor blinks", blink, windows, 800);
    measure("a window is dragged", drag, windows, 800);
    measure("a window is raised", raise_one, windows, 800);
    measure("every window changes", play_videos, windows, 800);
    measure("1,000 glyphs change", type_glyphs, windows, 800);
    measure("1,000 hidden, and asked", ask_of_hidden, windows, 800);
  }
  measure("all of it, with icons", reset, 500, 48);
  measure("100 overlays on icons", redraw_overlay, 500, 48);
  measure("10,000 flakes on icons", heavy_snow, 1000, 48);
  measure("200 snowflakes", light_snow, 0, 800);
  measure("10,000 snowflakes", heavy_snow, 0, 800);
  measure("10,000 snowflakes", heavy_snow, 20, 800);
}
