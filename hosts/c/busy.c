// Times the library on a busy 4K desktop, with no pixels. Usage: busy [ROUNDS [MAX_RECTS [AGE]]]
//
// Use this to tune the library, or to compare two builds. It mixes the loads of an ordinary day, and
// makes the same calls in every run. bench.c has the extreme loads, one at a time.
//
// The times go to standard error. Standard output has a digest of every frame, which is the same
// for two builds only if they give the same rectangles. If an age is given, it covers the updates too.
#include <inttypes.h>
#include <stdio.h>
#include <stdlib.h>
#include <time.h>

#include "common.h"
#include "random.h"

enum { WIDTH = 3840, HEIGHT = 2160, APPS = 40, SHADOW = 16 };
enum { CELL_WIDTH = 16, CELL_HEIGHT = 32, MAX_CHANGES = 2000 };

// Each window's id is the address of its rectangle.
typedef struct {
  repaint_Rect window, shadow;
} App;

typedef struct {
  uint64_t id;
  repaint_Rect rect;
} Change;

static repaint_Screen screen;
static bool has_age;
static int age;
static App apps[APPS];
static App *top_app = &apps[APPS - 1];

static uint64_t id_of(const repaint_Rect *rect) { return (uintptr_t)rect; }

static repaint_Rect random_part(repaint_Rect of, int width, int height) {
  int x = scaled_below(width_of(of) - width + 1), y = scaled_below(height_of(of) - height + 1);
  return rect_at(x, y, width, height);
}

static void set_rect(App *app, repaint_Rect rect) {
  app->window = rect;
  app->shadow = rect_at(rect.left - SHADOW, rect.top - SHADOW, width_of(rect) + 2 * SHADOW,
                        height_of(rect) + 2 * SHADOW);
}

// ---- Measuring ----

typedef struct {
  const char *name;
  double calls, frames;  // The seconds that each took.
} Timing;

static double started;
static uint64_t digest;

// Returns the seconds since it was last called.
static double lap(void) {
  struct timespec time;
  clock_gettime(CLOCK_MONOTONIC, &time);
  double before = started;
  started = (double)time.tv_sec + (double)time.tv_nsec / 1e9;
  return started - before;
}

static void mix(int64_t number) { digest = (digest ^ digest >> 29 ^ (uint64_t)number) * 1099511628211u; }

static void mix_rects(repaint_RectList rects) {
  mix((int64_t)rects.size);
  for (size_t at = 0; at < rects.size; at++) {
    repaint_Rect rect = rects.data[at];
    mix(rect.left), mix(rect.top), mix(rect.right), mix(rect.bottom);
  }
}

static void take_frame(Timing *timing) {
  timing->calls += lap();
  repaint_Frame frame =
      has_age ? repaint_Screen_take_frame_at_age(&screen, age).ok : repaint_Screen_take_frame(&screen);
  timing->frames += lap();

  if (has_age) mix_rects(frame.update);
  mix_rects(frame.desktop);
  for (size_t at = 0; at < frame.windows.size; at++) {
    mix((int64_t)(frame.windows.data[at].id - (uintptr_t)apps));
    mix_rects(frame.windows.data[at].rects);
  }

  lap();
  repaint_drop_Frame(&frame);
  timing->frames += lap();
}

// ---- Loads. Each chooses its changes, and then starts the clock and reports them. ----

static Change changes[MAX_CHANGES];

static void report_changes(int count) {
  lap();
  for (int at = 0; at < count; at++) {
    require_ok(repaint_Screen_damage_window(&screen, changes[at].id, &changes[at].rect));
  }
}

static void blink(void) {
  changes[0] = (Change){id_of(&top_app->window), random_part(top_app->window, 2, CELL_HEIGHT)};
  report_changes(1);
}

// The window heads for a random place, so that the windows stay spread over the screen.
static void drag(void) {
  App *app = &apps[scaled_below(APPS)];
  int width = width_of(app->window), height = height_of(app->window);
  repaint_Rect goal = random_part(rect_at(0, 0, WIDTH, HEIGHT), width, height);
  int dx = 1 + scaled_below(12), dy = 1 + scaled_below(12);
  if (goal.left < app->window.left) dx = -dx;
  if (goal.top < app->window.top) dy = -dy;
  lap();
  for (int step = 0; step < 8; step++) {
    set_rect(app, rect_at(app->window.left + dx, app->window.top + dy, width, height));
    require_ok(repaint_Screen_place(&screen, id_of(&app->shadow), &app->shadow));
    require_ok(repaint_Screen_place(&screen, id_of(&app->window), &app->window));
  }
}

static void raise_one(void) {
  top_app = &apps[scaled_below(APPS)];
  lap();
  require_ok(repaint_Screen_raise(&screen, id_of(&top_app->shadow)));
  require_ok(repaint_Screen_raise(&screen, id_of(&top_app->window)));
}

static void change_widgets(void) {
  for (int at = 0; at < 200; at++) {
    App *app = &apps[scaled_below(APPS)];
    changes[at] = (Change){id_of(&app->window), random_part(app->window, 60, 20)};
  }
  report_changes(200);
}

// The terminal is on top half of the time. One with too few cells goes over them again.
static void change_cells(bool is_in_order) {
  static const int counts[] = {100, 300, 1000};
  App *app = scaled_below(2) ? top_app : &apps[scaled_below(APPS)];
  int columns = width_of(app->window) / CELL_WIDTH, count = counts[scaled_below(3)];
  int cells = columns * (height_of(app->window) / CELL_HEIGHT);
  int passes = (count + cells - 1) / cells;
  for (int seen = 0, chosen = 0; chosen < count; seen++) {
    if (scaled_below(cells * passes - seen) >= count - chosen) continue;
    int x = seen % cells % columns * CELL_WIDTH, y = seen % cells / columns * CELL_HEIGHT;
    int at = is_in_order ? chosen : scaled_below(chosen + 1);
    changes[chosen++] = changes[at];
    changes[at] = (Change){id_of(&app->window), rect_at(x, y, CELL_WIDTH, CELL_HEIGHT)};
  }
  report_changes(count);
}

static void change_specks(void) {
  for (int at = 0; at < 2000; at++) changes[at].rect = random_part(rect_at(0, 0, WIDTH, HEIGHT), 4, 4);
  lap();
  for (int at = 0; at < 2000; at++) require_ok(repaint_Screen_damage_desktop(&screen, &changes[at].rect));
}

static void open_apps(void) {
  for (int at = 0; at < APPS; at++) {
    App *app = &apps[at];
    int width = 400 + scaled_below(1521), height = 300 + scaled_below(981);
    repaint_Rect rect = random_part(rect_at(0, 0, WIDTH, HEIGHT), width, height);
    set_rect(app, rect);
    require_ok(repaint_Screen_open(&screen, id_of(&app->shadow), &app->shadow, false));
    require_ok(repaint_Screen_open(&screen, id_of(&app->window), &app->window, at % 5 != 0));
  }
}

static void close_apps(void) {
  for (int at = 0; at < APPS; at++) {
    require_ok(repaint_Screen_close(&screen, id_of(&apps[at].window)));
    require_ok(repaint_Screen_close(&screen, id_of(&apps[at].shadow)));
  }
}

int main(int argc, char **argv) {
  int rounds = argc > 1 ? atoi(argv[1]) : 20000;
  repaint_Rect bounds = rect_at(0, 0, WIDTH, HEIGHT);
  repaint_ScreenOrProblem made =
      repaint_Screen_new(&bounds, argc > 2 ? atoi(argv[2]) : repaint_default_max_rects);
  has_age = argc > 3;
  if (has_age) age = atoi(argv[3]);
  if (rounds < 1 || age < 0 || made.kind != repaint_ScreenOrProblem_ok) return 2;
  screen = made.ok;

  Timing untimed = {0}, timings[] = {
    {.name = "a cursor blinks"}, {.name = "a window is dragged"}, {.name = "a window is raised"},
    {.name = "200 widgets"},     {.name = "a terminal's cells"},  {.name = "2,000 specks"},
  };
  for (int round = 0; round < rounds; round++) {
    // Times depend a lot on where the windows are, so the desktop is laid out afresh now and then.
    if (round % 50 == 0) {
      if (round > 0) close_apps();
      open_apps();
      top_app = &apps[APPS - 1];
      take_frame(&untimed);
    }

    blink(), take_frame(&timings[0]);
    drag(), take_frame(&timings[1]);
    raise_one(), take_frame(&timings[2]);
    change_widgets(), take_frame(&timings[3]);
    change_cells(round % 2 == 0), take_frame(&timings[4]);
    change_specks(), take_frame(&timings[5]);
  }
  repaint_drop_Screen(&screen);

  double total = 0;
  fprintf(stderr, "%-22s %12s %12s\n", "Each round", "The calls", "The frame");
  for (size_t at = 0; at < sizeof timings / sizeof *timings; at++) {
    double calls = timings[at].calls / rounds * 1e6, frames = timings[at].frames / rounds * 1e6;
    fprintf(stderr, "%-22s %9.2f us %9.2f us\n", timings[at].name, calls, frames);
    total += calls + frames;
  }
  fprintf(stderr, "%-22s %9.2f us\n", "all of it", total);
  printf("%016" PRIx64 "\n", digest);
}
