// Plays a short session on a simulated desktop, and says what each frame cost. If it's given a file
// name, it also saves the last frame there, as a PPM picture.
#include <stdio.h>

#include "compositor.h"

enum { WIDTH = 640, HEIGHT = 400, SHADOW_OFFSET = 8, TITLE_HEIGHT = 20 };

static const Color PAPER = 0xfff6f2e8, INK = 0xff20242c, TITLE = 0xffd98e32;
static const Color SHADOW = 0x50000000, GLASS = 0xb0101820;

// An opaque window, with a translucent one just beneath it for its shadow.
typedef struct {
  Window *shadow;
  Window *body;
} App;

static App open_app(Compositor *c, int x, int y, int width, int height) {
  App app;
  app.shadow = open_window(c, rect_at(x + SHADOW_OFFSET, y + SHADOW_OFFSET, width, height), SHADOW, false);
  app.body = open_window(c, rect_at(x, y, width, height), PAPER, true);
  draw(c, app.body, rect_at(0, 0, width, TITLE_HEIGHT), TITLE);
  return app;
}

static void move_app(Compositor *c, App app, int x, int y) {
  move_window(c, app.shadow, x + SHADOW_OFFSET, y + SHADOW_OFFSET);
  move_window(c, app.body, x, y);
}

static void raise_app(Compositor *c, App app) {
  raise_window(c, app.body);
  put_below(c, app.shadow, app.body);
}

static void close_app(Compositor *c, App app) {
  close_window(c, app.shadow);
  close_window(c, app.body);
}

static void show_frame(Compositor *c, const char *what_happened) {
  Cost cost = paint_frame(c);
  require(matches_complete_repaint(c), "the frame matches a complete repaint");
  printf("%-44s %10ld %8ld\n", what_happened, cost.rects, cost.pixels);
}

static void save_screen(const Compositor *c, const char *path) {
  FILE *file = fopen(path, "wb");
  require(file != NULL, "the picture can be created");
  fprintf(file, "P6 %d %d 255\n", WIDTH, HEIGHT);
  for (int at = 0; at < WIDTH * HEIGHT; at++) {
    for (int shift = 16; shift >= 0; shift -= 8) fputc(c->screen[at] >> shift & 255, file);
  }
  require(!ferror(file) && fclose(file) == 0, "the picture can be written");
}

int main(int argc, char **argv) {
  Compositor c;
  compositor_start(&c, WIDTH, HEIGHT, repaint_default_max_rects, 1);
  printf("%-44s %10s %8s\n", "Frame", "Rectangles", "Pixels");

  App editor = open_app(&c, 40, 40, 320, 240);
  App mail = open_app(&c, 400, 60, 200, 160);
  show_frame(&c, "The desktop starts");

  Rect cursor = rect_at(240, 150, 2, 16);
  draw(&c, editor.body, cursor, INK);
  show_frame(&c, "A cursor blinks");

  move_app(&c, mail, 250, 110);
  show_frame(&c, "An opaque window moves over it");

  draw(&c, editor.body, cursor, PAPER);
  show_frame(&c, "It blinks under the opaque window");

  raise_app(&c, editor);
  show_frame(&c, "Its own window is raised");

  open_window(&c, rect_at(200, 170, 360, 190), GLASS, false);
  show_frame(&c, "A translucent window opens over it");

  draw(&c, editor.body, cursor, INK);
  show_frame(&c, "It blinks beneath the translucent window");

  for (int glyph = 0; glyph < 330; glyph++) {
    draw(&c, editor.body, rect_at(12 + glyph % 22 * 10, 30 + glyph / 22 * 14, 6, 8), INK);
  }
  show_frame(&c, "330 letters appear");

  close_app(&c, mail);
  show_frame(&c, "A window closes");
  show_frame(&c, "Nothing happens");

  if (argc > 1) save_screen(&c, argv[1]);
  compositor_stop(&c);
}
