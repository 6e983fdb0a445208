// Rectangles and checks, which all of the programs here use.
#ifndef COMMON_H
#define COMMON_H

#include <stdio.h>
#include <stdlib.h>

#include "repaint.h"

typedef repaint_Rect Rect;

static inline Rect rect_at(int x, int y, int width, int height) {
  return (Rect){.left = x, .top = y, .right = x + width, .bottom = y + height};
}

static inline int width_of(Rect rect) { return rect.right - rect.left; }
static inline int height_of(Rect rect) { return rect.bottom - rect.top; }

// Ends the program with a message, unless the condition holds.
static inline void require(bool condition, const char *what) {
  if (condition) return;
  fprintf(stderr, "FAILED: %s\n", what);
  exit(1);
}

static inline void require_ok(repaint_NothingOrProblem result) {
  require(result.kind == repaint_NothingOrProblem_ok, "the library accepts the change");
}

#endif
