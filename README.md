# repaint

A library for a C window compositor. Tell it about your windows and each change as it happens. Once
per frame, it answers with the rectangles that each window and the desktop have to redraw, and skips
whatever is covered. It's written in Stet, and never sees a pixel.

## Using it

```c
#include <stdio.h>
#include "repaint.h"

static void paint(uint64_t id, repaint_RectList rects) {
  for (size_t at = 0; at < rects.size; at++) {
    repaint_Rect r = rects.data[at];
    printf("paint %d in (%d, %d) to (%d, %d)\n", (int)id, r.left, r.top, r.right, r.bottom);
  }
}

static void paint_frame(repaint_Screen *screen) {
  repaint_Frame frame = repaint_Screen_take_frame(screen);
  paint(0, frame.desktop);
  for (size_t at = 0; at < frame.windows.size; at++) {
    paint(frame.windows.data[at].id, frame.windows.data[at].rects);
  }
  repaint_drop_Frame(&frame);
}

int main(void) {
  repaint_Rect bounds = {.right = 1920, .bottom = 1080};
  repaint_ScreenOrProblem made = repaint_Screen_new(&bounds, repaint_default_max_rects);
  if (made.kind != repaint_ScreenOrProblem_ok) return 1;
  repaint_Screen *screen = &made.ok;

  repaint_Rect editor = {.left = 100, .top = 100, .right = 900, .bottom = 700};
  if (repaint_Screen_open(screen, 1, &editor, true).kind != repaint_NothingOrProblem_ok) return 1;
  paint_frame(screen);  // The first frame paints the whole screen.

  repaint_Rect cursor = {.left = 10, .top = 20, .right = 12, .bottom = 36};
  if (repaint_Screen_damage_window(screen, 1, &cursor).kind != repaint_NothingOrProblem_ok) return 1;
  paint_frame(screen);  // paint 1 in (110, 120) to (112, 136)

  repaint_drop_Screen(screen);
}
```

Save that as example.c, and build it, or the demo, with:

```sh
stet release repaint.stet --lib c -o out
cc -O2 -iquote out example.c out/librepaint.a -pthread -o out/example && out/example
cc -O2 -iquote out hosts/c/demo.c hosts/c/compositor.c out/librepaint.a -pthread -o out/demo && out/demo
```

| `repaint_Screen_…` | Call it when |
|-|-|
| `new(bounds, max_rects)` | you start |
| `open(id, rect, is_opaque)`, `close(id)` | a window opens on top of the others, or closes. You choose the ids |
| `place(id, rect)` | it moves or changes size. An empty rectangle hides it |
| `raise(id)`, `lower(id)`, `put_below(id, sibling)` | the stacking order changes |
| `set_opaque(id, is_opaque)` | it becomes opaque or translucent |
| `damage_window(id, part)` | its contents change. `part` counts from the window's own corner |
| `damage_desktop(rect)` | the desktop changes |
| `reset(bounds)` | the screen changes size, or its pixels are lost |
| `take_frame()` | it's time to paint. Paint the desktop, and then the windows in the order given |

A rectangle includes its left and top edges, and not its right and bottom. A call is refused if it
has an unknown id, an id that's already in use, an inside-out rectangle or a `max_rects` below 1.
Use a screen from one thread at a time. Running out of memory aborts the process, unless the calls
are made inside the header's `repaint_TRY`.

hosts/c/ has a compositor for a simulated screen, with its demo, tests and benchmarks, and
test/hosts.sh runs them all. The demo shows how to give a window a shadow.

## Scattered damage

A frame's damage is exact while it fits in `max_rects` rectangles. Past that, nearby rectangles are
merged, so some unchanged pixels are repainted too, in every layer that shows there. The limit is on
the screen's damage as a whole. One window can get more, where opaque windows cut into it.

On a bare 4K desktop, 200 specks all over the screen repaint 15% of it, and 10,000 repaint nearly all
of it. A higher limit paints less, and makes each change cost more.

## Speed and memory

hosts/c/busy.c times a 4K desktop with 40 windows and their shadows, at the default limit of 128.
The plain version is the library as it was before tuning, which tests/plain/ keeps.

| The calls and the frame, when | The library | The plain version |
|-|-:|-:|
| A cursor blinks | 1.4 µs | 4 µs |
| A window and its shadow are dragged 8 steps | 12 µs | 76 µs |
| They're raised | 9 µs | 25 µs |
| 200 widgets change | 31 µs | 245 µs |
| 100 to 1,000 of a terminal's cells change | 38 µs | 1,050 µs |
| 2,000 specks change on the desktop | 111 µs | 2,810 µs |

These are from hosts/c/bench.c, on the same screen:

| Each frame | Time with 20 windows | With 1,000 |
|-|-:|-:|
| A cursor blinks | 0.5 µs | 5 µs |
| A window is dragged | 1.5 µs | 7 µs |
| Every window changes | 17 µs | 3.6 ms |
| 1,000 letters change in one window | 120 µs | 120 µs |

Both tables were timed on a shared machine with AVX-512, which is up to 1.6 times as fast when it's
quiet. With AVX2 alone, the busy desktop takes about a fifth longer.

A `repaint_Screen` is 2 KB, and keeps its working memory from one frame to the next, unless a frame
needed unusually much. On the busy desktop, the heap peaks at 51 KB, including the frame.

## What's proved

- Each call changes the stack of windows as the table of calls says. It's refused only for the
  reasons above, and then changes nothing.
- A new screen is all damaged, and taking a frame leaves no damage.

These are proved of the plain version, and only tested of the library:

- **No ghosts.** A pixel that the next frame won't repaint has the same windows showing as at the
  last one, in the same places and order, and every change to contents that was reported there
  was hidden.
- **A frame paints each damaged pixel once in every layer that shows there,** and paints nothing
  else. So a window's rectangles never overlap, leave the window or the screen, or lie under an
  opaque window, and a change beneath a translucent window redraws both.
- **A change to contents that's wholly hidden makes no difference to the next frame.**
- The damage never has more than `max_rects` rectangles.
- No call panics. In the library, an index or a sum that isn't proved is checked as it runs, so a
  bug there would abort the process.

## What's only tested

- That the library gives the same frames as the plain version, rectangle for rectangle. The two are
  compared on generated calls, and the busy desktop's frames have to match a digest of the plain ones.
- That no more is damaged than has to be. A model that looks at every pixel checks that damage is
  exact below the limit, and stays in the box around the changes above it. That includes moving,
  restacking or closing a hidden window, which paints nothing.
- That merging paints little extra, that calls finish, and that a set uses as few bands as it can.
- The C interface and the compositor. Their tests compare 20,000 random frames with a complete
  repaint, pixel for pixel.
