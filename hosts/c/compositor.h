// A small compositor for a simulated screen. It owns the pixels, reports each change to the
// library, and paints only what the library asks for.
#ifndef COMPOSITOR_H
#define COMPOSITOR_H

#include "repaint.h"

enum { MAX_WINDOWS = 64 };

typedef repaint_Rect Rect;
typedef uint32_t Color;  // 0xAARRGGBB. An opaque window ignores its alpha.

typedef struct {
  Rect rect;
  bool is_opaque;
  Color *pixels;
} Window;

typedef struct {
  Window desktop;
  Window *windows[MAX_WINDOWS];  // From the bottom up.
  int window_count;
  Color *screen;
  repaint_Screen tracker;
} Compositor;

// The work that one frame took. A pixel counts once for each layer that's painted there.
typedef struct {
  long rects;
  long pixels;
} Cost;

static inline Rect rect_at(int x, int y, int width, int height) {
  return (Rect){.left = x, .top = y, .right = x + width, .bottom = y + height};
}

static inline int width_of(Rect rect) { return rect.right - rect.left; }
static inline int height_of(Rect rect) { return rect.bottom - rect.top; }

// Ends the program with a message, unless the condition holds.
void require(bool condition, const char *what);

void compositor_start(Compositor *c, int width, int height, int max_rects);
void compositor_stop(Compositor *c);

Window *open_window(Compositor *c, Rect rect, Color color, bool is_opaque);
void close_window(Compositor *c, Window *window);
void move_window(Compositor *c, Window *window, int x, int y);
void resize_window(Compositor *c, Window *window, int width, int height, Color color);
void set_opaque(Compositor *c, Window *window, bool is_opaque);
void raise_window(Compositor *c, Window *window);
void lower_window(Compositor *c, Window *window);
void put_below(Compositor *c, Window *window, Window *sibling);

// Fills a part of a window or of the desktop, in its own coordinates.
void draw(Compositor *c, Window *window, Rect part, Color color);

// Brings the screen up to date, by painting just what the library asks for.
Cost paint_frame(Compositor *c);

// Paints everything afresh without the library, and returns whether the screen is the same.
bool matches_complete_repaint(const Compositor *c);

#endif
