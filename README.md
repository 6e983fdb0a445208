# repaint

A library for a C window compositor. Tell it about your windows and each change as it happens. Once
per frame, it answers with the rectangles that each window and the desktop have to redraw, and skips
whatever is covered. It's written in Stet, and never sees a pixel.

## Using it

```c
#include <stdio.h>
#include "repaint.h"

static void paint(uint64_t id, repaint_RectList rects) {
  for (size_t at = 0; at < rects.size; at++) {
    repaint_Rect r = rects.data[at];
    printf("paint %d in (%d, %d) to (%d, %d)\n", (int)id, r.left, r.top, r.right, r.bottom);
  }
}

static void paint_frame(repaint_Screen *screen) {
  repaint_Frame frame = repaint_Screen_take_frame(screen);
  paint(0, frame.desktop);
  for (size_t at = 0; at < frame.windows.size; at++) {
    paint(frame.windows.data[at].id, frame.windows.data[at].rects);
  }
  repaint_drop_Frame(&frame);
}

int main(void) {
  repaint_Rect bounds = {.right = 1920, .bottom = 1080};
  repaint_ScreenOrProblem made = repaint_Screen_new(&bounds, repaint_default_max_rects);
  if (made.kind != repaint_ScreenOrProblem_ok) return 1;
  repaint_Screen *screen = &made.ok;

  repaint_Rect editor = {.left = 100, .top = 100, .right = 900, .bottom = 700};
  if (repaint_Screen_open(screen, 1, &editor, true).kind != repaint_NothingOrProblem_ok) return 1;
  paint_frame(screen);  // The first frame paints the whole screen.

  repaint_Rect cursor = {.left = 10, .top = 20, .right = 12, .bottom = 36};
  if (repaint_Screen_damage_window(screen, 1, &cursor).kind != repaint_NothingOrProblem_ok) return 1;
  paint_frame(screen);  // paint 1 in (110, 120) to (112, 136)

  repaint_drop_Screen(screen);
}
```

Save that as example.c, and build it, or the demo, with:

```sh
stet release repaint.stet --lib c -o out
cc -O2 -iquote out example.c out/librepaint.a -pthread -o out/example && out/example
cc -O2 -iquote out hosts/c/demo.c hosts/c/compositor.c out/librepaint.a -pthread -o out/demo && out/demo
```

| `repaint_Screen_…` | Call it when |
|-|-|
| `new(bounds, max_rects)` | you start |
| `open(id, rect, is_opaque)`, `close(id)` | a window opens on top of the others, or closes. You choose the ids |
| `place(id, rect)` | it moves or changes size. An empty rectangle hides it |
| `raise(id)`, `lower(id)`, `put_below(id, sibling)` | the stacking order changes |
| `set_opaque(id, is_opaque)` | it becomes opaque or translucent |
| `damage_window(id, part)` | its contents change. `part` counts from the window's own corner |
| `damage_desktop(rect)` | the desktop changes |
| `reset(bounds)` | the screen changes size, or its pixels are lost |
| `take_frame()` | it's time to paint. Paint the desktop, and then the windows in the order given |

A rectangle includes its left and top edges, and not its right and bottom. A call is refused if it
has an unknown id, an id that's already in use, an inside-out rectangle or a `max_rects` below 1.
Use a screen from one thread at a time. Running out of memory aborts the process, unless the calls
are made inside the header's `repaint_TRY`.

hosts/c/ has a compositor for a simulated screen, with its demo, tests and benchmark, and
test/hosts.sh runs them all. The demo shows how to give a window a shadow.

## Scattered damage

A frame's damage is exact while it fits in `max_rects` rectangles. Past that, nearby rectangles are
merged, so some unchanged pixels are repainted too, in every layer that shows there. The limit is on
the screen's damage as a whole. One window can get more, where opaque windows cut into it.

These are from hosts/c/bench.c, on a 4K screen with the default limit of 128:

| Each frame | Time with 20 windows | With 1,000 |
|-|-:|-:|
| A cursor blinks | 0.7 µs | 10 µs |
| A window is dragged | 2 µs | 12 µs |
| Every window changes | 50 µs | 4 ms |
| 1,000 letters change in one window | 3 ms | 3 ms |

On a bare desktop, 200 specks all over the screen take 1 ms and repaint 15% of it, and 10,000 take
6 ms and repaint nearly all of it. A higher limit paints less, and makes each change cost more.

## What's proved

- **No ghosts.** A pixel that the next frame won't repaint has the same windows showing as at the
  last one, in the same places and order, and every change to contents that was reported there
  was hidden.
- **A frame paints each damaged pixel once in every layer that shows there,** and paints nothing
  else. So a window's rectangles never overlap, leave the window or the screen, or lie under an
  opaque window, and a change beneath a translucent window redraws both.
- **A change to contents that's wholly hidden does nothing at all.**
- The damage never has more than `max_rects` rectangles.
- Each call changes the stack of windows as the table says. It's refused only for the reasons above,
  and then changes nothing. No call panics.

## What's only tested

- That no more is damaged than has to be. A model that looks at every pixel checks that damage is
  exact below the limit, and stays in the box around the changes above it. That includes moving,
  restacking or closing a hidden window, which paints nothing.
- That merging paints little extra, that calls finish, and that a set uses as few bands as it can.
- The C interface and the compositor. Their tests compare 20,000 random frames with a complete
  repaint, pixel for pixel.
