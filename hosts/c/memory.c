// Runs out of memory, and carries on as the README says: each call is guarded, with one heap.
#include <stdio.h>
#include <stdlib.h>

#include "common.h"

enum { WIDTH = 3840, HEIGHT = 2160 };

static const Rect BOUNDS = {.right = WIDTH, .bottom = HEIGHT};

// ---- An allocator that counts the library's blocks, and can be made to fail once ----

static long blocks, until_failure = -1;

static bool is_due_to_fail(void) { return until_failure >= 0 && until_failure-- == 0; }

static void *counted(void *block) {
  blocks += block != NULL;
  return block;
}

static void *allocate(size_t size) { return is_due_to_fail() ? NULL : counted(malloc(size)); }
static void *allocate_zeros(size_t size) { return is_due_to_fail() ? NULL : counted(calloc(1, size)); }

static void *resize(void *block, size_t size) {
  if (!block) return allocate(size);
  return is_due_to_fail() ? NULL : realloc(block, size);
}

static void release(void *block) {
  blocks -= block != NULL;
  free(block);
}

// ---- Guarded calls. Each function gives false as soon as memory runs out. ----

static repaint_Heap heap;
static repaint_Screen screen;

static bool has_returned(repaint_TryStatus status) {
  require(status == repaint_RETURNED || status == repaint_OUT_OF_MEMORY, "only a lack of memory stops a call");
  return status == repaint_RETURNED;
}

#define GUARDED(call) has_returned(repaint_TRY(&heap, call))

static bool start(size_t heap_limit, int max_rects) {
  heap = (repaint_Heap){.limit = heap_limit};
  repaint_ScreenOrProblem made;
  if (!GUARDED(made = repaint_Screen_new(&BOUNDS, max_rects))) return false;
  screen = made.ok;
  return true;
}

static bool change_pixel(int x, int y) {
  Rect pixel = rect_at(x, y, 1, 1);
  return GUARDED(repaint_Screen_damage_desktop(&screen, &pixel));
}

static bool change_pixels(int spacing) {
  for (int y = 0; y < HEIGHT; y += spacing) {
    for (int x = 0; x < WIDTH; x += spacing) {
      if (!change_pixel(x, y)) return false;
    }
  }
  return true;
}

// One frame is kept until the end, since it's in the heap too.
static bool make_every_call(void) {
  Rect first = rect_at(100, 100, 800, 600), second = rect_at(500, 300, 800, 600), part = rect_at(8, 8, 2, 16);
  repaint_Frame kept;
  repaint_FrameOrProblem taken;
  return start(0, 1000)
      && GUARDED(repaint_Screen_open(&screen, 1, &first, true))
      && GUARDED(repaint_Screen_open(&screen, 2, &second, true))
      && GUARDED(repaint_Screen_open(&screen, 3, &second, false))
      && GUARDED(kept = repaint_Screen_take_frame(&screen))
      && change_pixels(100)
      && GUARDED(repaint_Screen_damage_window(&screen, 1, &part))
      && GUARDED(repaint_Screen_needs_frame(&screen))
      && GUARDED(repaint_Screen_set_max_rects(&screen, 16))
      && GUARDED(taken = repaint_Screen_take_frame_at_age(&screen, 2))
      && GUARDED(repaint_drop_Frame(&taken.ok))
      && GUARDED(repaint_Screen_place(&screen, 3, &first))
      && GUARDED(repaint_Screen_set_opaque(&screen, 3, true))
      && GUARDED(repaint_Screen_raise(&screen, 1))
      && GUARDED(repaint_Screen_lower(&screen, 3))
      && GUARDED(repaint_Screen_put_below(&screen, 1, 2))
      && GUARDED(repaint_Screen_close(&screen, 2))
      && GUARDED(repaint_Screen_reset(&screen, &BOUNDS))
      && GUARDED(repaint_drop_Screen(&screen))
      && GUARDED(repaint_drop_Frame(&kept));
}

// ---- Tests ----

static void require_a_fresh_start(size_t heap_limit, int max_rects) {
  require(blocks == 0, "running out of memory frees the screen and its frames");
  require(repaint_TRY(&heap, repaint_Screen_new(&BOUNDS, 1)) == repaint_HEAP_LOST, "the heap is lost too");

  repaint_Frame frame;
  require(start(heap_limit, max_rects) && GUARDED(frame = repaint_Screen_take_frame(&screen)),
          "a new screen can be made");
  require(frame.desktop.size == 1, "its first frame paints one rectangle");
  Rect painted = frame.desktop.data[0];
  require(painted.left == 0 && painted.top == 0 && painted.right == WIDTH && painted.bottom == HEIGHT,
          "that's the whole screen");
  require(blocks > 0, "the library's blocks are being counted");
  require(GUARDED(repaint_drop_Frame(&frame)) && GUARDED(repaint_drop_Screen(&screen)), "both can be dropped");
  require(blocks == 0, "nothing is leaked");
}

static void test_filling_a_small_heap(void) {
  repaint_Frame frame;
  require(start(256 * 1024, 1000000) && GUARDED(frame = repaint_Screen_take_frame(&screen))
              && GUARDED(repaint_drop_Frame(&frame)),
          "a screen fits in 256 KB");
  require(!change_pixels(4), "half a million separate pixels don't");
  require_a_fresh_start(256 * 1024, 1000000);
}

static void test_each_allocation_failing(void) {
  for (long before = 0;; before++) {
    until_failure = before;
    bool has_finished = make_every_call(), has_failed = until_failure < 0;
    until_failure = -1;
    if (!has_finished) require_a_fresh_start(0, repaint_default_max_rects);
    require(blocks == 0, "nothing is leaked");
    if (!has_failed) {
      require(has_finished && before > 0, "the calls need memory, and finish if they get it");
      return;
    }
  }
}

int main(void) {
  static const repaint_Allocator allocator = {allocate, allocate_zeros, resize, release};
  repaint_use_allocator(&allocator);
  test_filling_a_small_heap();
  test_each_allocation_failing();
  puts("A new screen could be made wherever memory ran out, and nothing was leaked.");
}
