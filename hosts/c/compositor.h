// A small compositor for a simulated screen. It owns the pixels, reports each change to the
// library, and paints only what the library asks for. Its display flips between up to three buffers,
// and only reads a frame's update from each.
#ifndef COMPOSITOR_H
#define COMPOSITOR_H

#include "common.h"

enum { MAX_WINDOWS = 64, MAX_BUFFERS = 3 };

typedef uint32_t Color;  // 0xAARRGGBB. An opaque window ignores its alpha.

typedef struct {
  Rect rect;
  bool is_opaque;
  Color *pixels;
} Window;

typedef struct {
  Color *pixels;
  long frame;  // The number of the frame that it holds, counting from 1, or 0 if it holds none.
} Buffer;

typedef struct {
  Window desktop;
  Window *windows[MAX_WINDOWS];  // From the bottom up.
  int window_count;
  Buffer buffers[MAX_BUFFERS];
  int buffer_count;
  int front;  // The buffer that was painted last.
  long frame_count;
  Color *screen;  // What the display shows.
  repaint_Screen tracker;
} Compositor;

// The work that one frame took. A pixel counts once for each layer that's painted there.
typedef struct {
  long rects;
  long pixels;
} Cost;

void compositor_start(Compositor *c, int width, int height, int max_rects, int buffer_count);
void compositor_stop(Compositor *c);
void set_max_rects(Compositor *c, int max_rects);

Window *open_window(Compositor *c, Rect rect, Color color, bool is_opaque);
void close_window(Compositor *c, Window *window);
void move_window(Compositor *c, Window *window, int x, int y);
void resize_window(Compositor *c, Window *window, int width, int height, Color color);
void set_opaque(Compositor *c, Window *window, bool is_opaque);
void raise_window(Compositor *c, Window *window);
void lower_window(Compositor *c, Window *window);
void put_below(Compositor *c, Window *window, Window *sibling);

// Fills a part of a window or of the desktop, in its own coordinates.
void draw(Compositor *c, Window *window, Rect part, Color color);

// Brings a buffer up to date, by painting just what the library asks for, and shows it.
Cost paint_frame_into(Compositor *c, int buffer);

// Does that with the buffer whose turn it is.
Cost paint_frame(Compositor *c);

// Spoils a buffer's pixels. Its age is 0 until it's painted again.
void lose_buffer(Compositor *c, int buffer);

// Spoils the pixels of the display and of every buffer, and reports a reset. The ages count on.
void reset_screen(Compositor *c);

// Paints everything afresh without the library, and returns whether the screen and the buffer that
// was painted last are both the same as that.
bool matches_complete_repaint(const Compositor *c);

#endif
