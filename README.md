# repaint

This library tells a window compositor which parts of the screen it has to repaint, so that a
blinking cursor doesn't cost it the whole screen. You tell it about your windows, and about each
change as it happens. Once per frame, it answers with the rectangles that each window and the
desktop have to redraw, and skips whatever is covered. It's written in Stet and called from C. The
painting stays with you, and it never sees a pixel.

## Painting only what changed

1. Make a screen, and open your windows in it from the bottom up.
2. Report each change. The part of the screen that needs repainting is called the *damage*, so you
   call `damage_window` after you draw in a window.
3. Take a frame. Paint the desktop in its rectangles, and then each window in its own, in the order
   given. The screen then has no damage until your next change.

When you make a screen, you give it `max_rects`, which this page calls *the limit*. If a frame's
damage would take more rectangles than that, nearby ones are merged, and you repaint some pixels
that didn't change. The default of 128 suits most compositors.

This program opens an opaque window with the id 1, and then blinks a cursor in it:

```c
#include <stdio.h>
#include "repaint.h"

static void paint(uint64_t id, repaint_RectList rects) {
  for (size_t at = 0; at < rects.size; at++) {
    repaint_Rect r = rects.data[at];
    printf("paint %d in (%d, %d) to (%d, %d)\n", (int)id, r.left, r.top, r.right, r.bottom);
  }
}

static void paint_frame(repaint_Screen *screen) {
  repaint_Frame frame = repaint_Screen_take_frame(screen);
  paint(0, frame.desktop);  // This program calls the desktop 0.
  for (size_t at = 0; at < frame.windows.size; at++) {
    paint(frame.windows.data[at].id, frame.windows.data[at].rects);
  }
  repaint_drop_Frame(&frame);
}

int main(void) {
  repaint_Rect bounds = {.right = 1920, .bottom = 1080};
  repaint_ScreenOrProblem made = repaint_Screen_new(&bounds, repaint_default_max_rects);
  if (made.kind != repaint_ScreenOrProblem_ok) return 1;
  repaint_Screen *screen = &made.ok;

  repaint_Rect editor = {.left = 100, .top = 100, .right = 900, .bottom = 700};
  if (repaint_Screen_open(screen, 1, &editor, true).kind != repaint_NothingOrProblem_ok) return 1;
  paint_frame(screen);  // The first frame paints the whole screen.

  repaint_Rect cursor = {.left = 10, .top = 20, .right = 12, .bottom = 36};
  if (repaint_Screen_damage_window(screen, 1, &cursor).kind != repaint_NothingOrProblem_ok) return 1;
  paint_frame(screen);  // This one paints just the cursor.

  repaint_drop_Screen(screen);
}
```

Save it as example.c in this folder. The first of these commands proves and builds the library,
which takes a few minutes, and the second builds and runs the program.

```sh
stet release repaint.stet --lib c -o out
cc -O2 -iquote out example.c out/librepaint.a -pthread -o out/example && out/example
```

It prints the desktop around the window, then the window, and then the cursor:

```text
paint 0 in (0, 0) to (1920, 100)
paint 0 in (0, 100) to (100, 700)
paint 0 in (900, 100) to (1920, 700)
paint 0 in (0, 700) to (1920, 1080)
paint 1 in (100, 100) to (900, 700)
paint 1 in (110, 120) to (112, 136)
```

A rectangle includes its left and top edges, and not its right and bottom. The desktop and each
window are *layers*, and a layer's rectangles never overlap. They come in *bands*. A band is a run
of rectangles with the same top and bottom, from left to right, and the bands go from top to bottom.
So the desktop above has three bands, and the middle one has two rectangles.

A frame also has an *update*, which is one list of rectangles with the part of the picture that's
new. Hand that to your display.

For a whole compositor, run the demo. It paints a simulated screen, and says what each frame cost.

```sh
cc -O2 -iquote out hosts/c/demo.c hosts/c/compositor.c out/librepaint.a -pthread -o out/demo && out/demo
```

## The calls

| `repaint_Screen_…` | Call it when |
|-|-|
| `new(bounds, max_rects)` | you start |
| `open(id, rect, is_opaque)`, `close(id)` | a window opens on top of the others, or closes. You choose the ids |
| `place(id, rect)` | it moves or changes size. An empty rectangle hides it |
| `raise(id)`, `lower(id)`, `put_below(id, sibling)` | the stacking order changes |
| `set_opaque(id, is_opaque)` | it becomes opaque or translucent |
| `damage_window(id, part)` | its contents change. `part` counts from the window's own corner |
| `damage_desktop(rect)` | the desktop changes |
| `reset(bounds)` | the screen changes size, or its pixels are lost |
| `set_max_rects(max_rects)` | you want scattered damage to be merged less, or more. See "Scattered damage" before you lower it |
| `needs_frame()` | you want to know whether there's anything new to show |
| `take_frame()` | it's time to paint. Paint the desktop, and then the windows in the order given |
| `take_frame_at_age(age)` | it's time to paint, and the buffer may not hold the last frame. See "Two or three buffers" |

A call is refused, and changes nothing, if it has an unknown id, an id that's already in use, a
`max_rects` below 1, a negative age or an inside-out rectangle. That's one whose right is less than
its left, or whose bottom is less than its top. Use a screen from one thread at a time. Running out
of memory aborts the process, unless you guard your calls as "Running out of memory" says.

An *opaque* window hides whatever is beneath it, and a *translucent* one is blended over that. A
window is one or the other as a whole. So one with a shadow is two windows: a translucent one, and
an opaque one just above it. The demo shows how to do that.

Each call is judged as it's made, and a frame isn't compared with the last one. So a window that's
opened and then lowered repaints whatever now covers it. To open one behind the others, open it with
an empty rectangle, restack it, and then place it.

## Scattered damage

A frame's damage is exact, with just the pixels that changed, while it fits within the limit. Past
that, nearby rectangles are merged, so some unchanged pixels are repainted too, in every layer that
shows there. Those can be anywhere in the box around the changes, except where an idle window shows.
One large change can pass the limit by itself, if it shows between many opaque windows.

An opaque window is *idle* if no change has reached it since the last frame. A change *reaches* it
if it shows at a pixel where the window shows too, just before or just after the call. So drawing in
a translucent window reaches the opaque one that shows through it, a hidden change reaches nothing,
and a reset reaches every window that shows. At any limit, `take_frame` paints nothing where an idle
window shows, either in it or in the translucent windows over it.

The limit is on each frame's own damage, as a whole. The update, the desktop or one window can get
many more rectangles, where opaque windows cut into it, idle ones are left out or the buffer is old,
so **don't size an array by `max_rects`.**

### What merging costs

These figures are for a bare 4K desktop at the default limit. They hold whether the changes are
shuffled, or sorted from the top, bottom, left or right.

| The changes | Repaint this much of the screen | The tests allow |
|-|-|-:|
| A thin straight line at any slope, with a rectangle for each row | up to 1.5% | 5% |
| 200 specks of 2 by 2 at random places | 15% on average if they're shuffled, and 12% to 14% if they're sorted. The most in two million tries was 24% | 35% |

The order can still change which rectangles you get, and so how many pixels. That matters most when
the damage only just fits in one order, and has to be merged further in another.

10,000 specks repaint nearly all of the screen, in any of those orders. So do 129 evenly spaced
lines across it, since gaps of the same width are all filled at once. If you have such damage, raise
the limit, as in `repaint_Screen_set_max_rects(screen, 4096)`. That paints less, but makes each
change cost more, and usually gives you more rectangles.

**A lower limit doesn't promise fewer rectangles,** and a low one can cost a lot:

- Among idle windows, it can give you more rectangles as well as more pixels, since merged damage is
  cut around each of them. With 100 idle icons on a 4K desktop, two dots in opposite corners give 2
  rectangles and 8 pixels at a limit of 2. At a limit of 1, they give 121 rectangles and 7.9 million
  pixels.
- A cursor that blinks while the wallpaper changes can repaint much or all of its window, since that
  window is no longer idle. In a window of 3,440 by 1,760, a cursor of 2 by 16 then repaints its own
  32 pixels at the default limit, and all 6 million at a limit of 4.

### Changing the limit

You can set the limit at any time, and it holds through frames and resets until you set another. It
isn't a change or a frame, so your buffers keep their ages.

- Set it just after taking a frame, and each update is what a screen made with that limit would
  give.
- If you lower it later than that, the damage so far is merged at once, unless it fits.
- If you raise it later than that, what passed the old limit stays merged for that frame. So raise
  it before you report the scattered changes.

## Two or three buffers

If your display flips between buffers, give the *age* of the one that you're about to paint. Age 1
means that it holds the last frame, age 2 the one before, and so on. `take_frame` is age 1. The
frame's `update` is the same at any age, and is what a frame of age 1 would paint. This program
flips between two buffers:

```c
#include <stdio.h>
#include "repaint.h"

static void list(const char *what, int buffer, repaint_RectList rects) {
  for (size_t at = 0; at < rects.size; at++) {
    repaint_Rect r = rects.data[at];
    printf("%s buffer %d in (%d, %d) to (%d, %d)\n", what, buffer, r.left, r.top, r.right, r.bottom);
  }
}

int main(void) {
  repaint_Rect bounds = {.right = 1920, .bottom = 1080};
  repaint_ScreenOrProblem made = repaint_Screen_new(&bounds, repaint_default_max_rects);
  if (made.kind != repaint_ScreenOrProblem_ok) return 1;
  repaint_Screen *screen = &made.ok;

  int back = 0, ages[2] = {0, 0};  // Your driver may tell you these. A new buffer's is 0.
  for (int tick = 0; tick < 8; tick++) {
    if (tick % 2 == 0) {
      repaint_Rect letter = {.left = 10 * tick, .right = 10 * tick + 8, .bottom = 16};
      if (repaint_Screen_damage_desktop(screen, &letter).kind != repaint_NothingOrProblem_ok) return 1;
    }

    if (!repaint_Screen_needs_frame(screen)) continue;  // Take no frame, and don't flip.

    repaint_FrameOrProblem taken = repaint_Screen_take_frame_at_age(screen, ages[back]);
    if (taken.kind != repaint_FrameOrProblem_ok) return 1;
    repaint_Frame *frame = &taken.ok;
    list("paint", back, frame->desktop);
    for (size_t at = 0; at < frame->windows.size; at++) list("paint", back, frame->windows.data[at].rects);
    list("show", back, frame->update);
    repaint_drop_Frame(frame);

    ages[back] = 2;  // That's how old it will be at its next turn.
    back = 1 - back;
  }

  repaint_drop_Screen(screen);
}
```

- At an age N from 1 to 4, a frame paints its own update and the N - 1 before it, in the layers that
  show there now. They aren't merged with each other, even if together they pass the limit.
- At those ages, nothing is painted where an opaque window shows that has been idle since the frame
  that the buffer holds.
- Give age 0 if you don't know what the buffer holds. That paints the whole screen, idle windows
  too. So does an age above 4, or one that reaches back past the first frame or a reset.
- What's painted only because of the age is in no update, and reaches no window. So if the display
  itself has lost its picture, call `reset`.
- Every frame that you take counts toward later ages, even an empty one, so **show each frame that
  you take.** `needs_frame` says beforehand whether the update would have any pixels. Old buffers
  don't make it true, and asking changes no frame.

## Running out of memory

To carry on when memory runs out, give each screen its own `repaint_Heap`, and make each call inside
`repaint_TRY(&heap, …)`.

- **Guard every call on the screen and its frames, always with that same heap.** That means
  `repaint_Screen_new`, every other call in the table, `repaint_drop_Frame` and
  `repaint_drop_Screen`. One that's outside the guard, or has another heap, can corrupt memory or
  abort the process, even if there's plenty left. Reading a frame's rectangles needs no guard.
- Start the heap zeroed, and don't move it. If you set its `limit`, it holds at most that many
  bytes.
- If the guard gives anything but `repaint_RETURNED`, take the screen and **all of its frames** as
  gone, even those that you took earlier. Running out of memory has freed them, so don't read or
  drop them.
- Then zero the heap again, make a new screen, and open your windows in it. Its first frame paints
  everything.

```c
#include <stdio.h>
#include "repaint.h"

static repaint_Heap heap;
static repaint_Screen screen;

// Makes one call. If this is false, the screen and its frames are gone.
#define GUARDED(call) (repaint_TRY(&heap, call) == repaint_RETURNED)

static bool start(void) {
  heap = (repaint_Heap){.limit = 256 * 1024};  // Leave out the limit to allow any amount.
  repaint_Rect bounds = {.right = 3840, .bottom = 2160};
  repaint_ScreenOrProblem made;
  if (!GUARDED(made = repaint_Screen_new(&bounds, 1000000))) return false;
  if (made.kind != repaint_ScreenOrProblem_ok) return false;
  screen = made.ok;
  // Open your windows here, from the bottom up, with each call guarded.
  return true;
}

static bool change_pixel(int x, int y) {
  repaint_Rect pixel = {.left = x, .top = y, .right = x + 1, .bottom = y + 1};
  return GUARDED(repaint_Screen_damage_desktop(&screen, &pixel));
}

static bool paint_frame(void) {
  repaint_Frame frame;
  if (!GUARDED(frame = repaint_Screen_take_frame(&screen))) return false;
  for (size_t at = 0; at < frame.desktop.size; at++) {
    repaint_Rect r = frame.desktop.data[at];
    printf("paint (%d, %d) to (%d, %d)\n", r.left, r.top, r.right, r.bottom);
  }
  return GUARDED(repaint_drop_Frame(&frame));
}

int main(void) {
  if (!start() || !paint_frame()) return 1;

  // These are more separate pixels than the heap can hold.
  bool has_screen = true;
  for (int y = 0; y < 2160 && has_screen; y += 4) {
    for (int x = 0; x < 3840 && has_screen; x += 4) has_screen = change_pixel(x, y);
  }

  if (!has_screen || !paint_frame()) {
    puts("out of memory");
    if (!start() || !paint_frame()) return 1;  // paint (0, 0) to (3840, 2160)
  }

  if (!GUARDED(repaint_drop_Screen(&screen))) return 1;
}
```

The guard also takes NULL for the heap, but then running out of memory leaks the screen's memory.

## Speed and memory

hosts/c/busy.c times a 4K desktop with 40 windows and their shadows, at the default limit of 128.
The *plain version* is the library without its tuning, which tests/plain/ keeps. The loads take
turns, so at age 3 each frame also paints the two before it, and the cursor's follows the specks'.

| The calls and the frame, when | At age 1 | At age 3 | The plain version, at age 1 |
|-|-:|-:|-:|
| A cursor blinks | 1.3 µs | 25 µs | 58 µs |
| A window and its shadow are dragged 8 steps | 17 µs | 32 µs | 245 µs |
| They're raised | 11 µs | 15 µs | 240 µs |
| 200 widgets change | 32 µs | 42 µs | 360 µs |
| 100 to 1,000 of a terminal's cells change | 37 µs | 59 µs | 1,300 µs |
| 2,000 specks change on the desktop | 99 µs | 135 µs | 3,040 µs |

hosts/c/bench.c times one load at a time on the same screen, with more windows too:

| Each frame | 20 windows, at age 1 | At age 3 | 1,000 windows, at age 1 | At age 3 |
|-|-:|-:|-:|-:|
| A cursor blinks | 0.5 µs | 0.5 µs | 4 µs | 4 µs |
| A window is dragged | 1.5 µs | 2.6 µs | 5.5 µs | 6.5 µs |
| Every window changes | 13 µs | 17 µs | 3.5 ms | 3.5 ms |
| 1,000 letters change in one window | 85 µs | 90 µs | 95 µs | 95 µs |

Both tables were timed on a shared machine with AVX-512 while it was quiet, and it can take 1.6
times as long when it's busy. With AVX2 alone, the busy desktop takes about a fifth longer.

`needs_frame` answers at once if it has said yes since the last frame. Until then, it works out what
shows of the changes since you last asked, which the frame would have had to do. A change that two
windows hide between them takes about 0.1 µs to report and ask about.

`set_max_rects` takes longer the more damage it has to merge. That's about 0.3 ms for 1,000 specks,
and 30 ms for every other pixel of a 4K screen.

Finding the windows that a change reaches takes longer the more opaque windows show there. Opening
a full-screen window over 1,000 icons takes about 1 ms, and over 16,000 it takes 150 ms.

A `repaint_Screen` is 2 KB, and keeps its working memory from one frame to the next, unless a frame
needed unusually much. It also keeps the last three updates, at 16 bytes for each rectangle. On the
busy desktop, the heap peaks at 82 KB at age 1 and 125 KB at age 3, including the frame.

## What's proved

Stet's prover has checked the rules below for any windows, calls and limit, in the library that C
calls. A pixel has *changed* if a change that was reported since the last frame showed there, on the
screen and under no opaque window. The damage is the changed pixels and any that merging has added.
The limit is on that, and not on the rectangles that a frame gives you. A *ghost* is a pixel that
still shows something that's gone.

- Each call changes the stack of windows as the table of calls says. It's refused only for the
  reasons given there, and then changes nothing.
- **No ghosts.** A pixel that hasn't changed has the same windows showing as at the last frame, in
  the same places and order. Every pixel that has changed is in the next frame's damage, and after
  `new` or `reset` that's the whole screen.
- **The update has all that's new.** At any age, it's just the damaged pixels where no idle window
  shows, in bands that never overlap and are never empty. A pixel outside it hasn't changed.
- **A frame paints each pixel that its age calls for once in every layer that shows there,** and
  paints nothing else. At age N, those are the last N updates or the whole screen, as "Two or three
  buffers" says. So no pixel is in two of a window's rectangles, or is painted outside the window or
  the screen, or under an opaque window. A change beneath a translucent window redraws both. Each
  layer's rectangles are in bands from top to bottom, and none is empty or inside out.
- **An old buffer has no ghosts either.** A pixel that a frame doesn't paint has the same windows
  showing as in the frame that the buffer holds, in the same places and order, and no change has
  shown there since.
- **`needs_frame` is true just when the next update wouldn't be empty,** which is when some pixel
  has changed. Asking doesn't change the windows, which of them are idle, the past frames or the
  next frame's damage.
- **Idle windows are left alone.** Each call reaches just the opaque windows that "Scattered
  damage" says, and taking a frame makes them all idle again. At ages 1 to 4, no layer is painted
  where an opaque window shows that no change has reached since the frame that the buffer holds. No
  pixel has changed there either, so sparing it leaves no ghost.
- **Hidden changes are free.** A call of which nothing shows leaves the damage as it was. That
  covers drawing in a window or on the desktop, and moving, restacking or closing a window. After
  only such calls no frame is needed, and one of age 1 paints nothing. Opening a window beneath an
  opaque one is free too, if you open it empty, restack it and then place it.
- **A call changes no more than it should.** Drawing changes what shows of the part drawn, moving
  changes what shows of the old and new places, and restacking changes only where the window
  overlaps those that it passes.
- **Damage is exact below the limit.** It's just the pixels that changed, as long as those fit the
  limit after each change, and each time that you set it. They *fit* if they could be listed in
  bands, with at most `max_rects` rectangles in all. A move is two changes, the old place and then
  the new, and a restack is one for each window that it passes, from the bottom up. So a frame of
  age 1 with only a cursor in the top window repaints just the cursor, at any limit.
- The damage never has more rectangles than the latest `max_rects`, and never leaves the box around
  the pixels that changed. Taking a frame leaves none.
- **Setting the limit never changes whether a frame is needed.** Nor does it change the windows,
  which of them are idle, which pixels have changed or the past frames. Damage that fits the new
  limit isn't merged any further. Setting the limit that the screen already has does nothing, and no
  other call changes the limit.
- **No call panics, and every call finishes.**

The proofs suppose that memory doesn't run out, and don't say how long a call takes. They're about
the Stet source, so they stop at the C interface. repaint.stet has the claims on each call, which a
released header lists too, and src/proofs/laws.stet has six about several calls in a row.

## What's only tested

Tests check the following on many inputs, but nothing proves them.

- The rectangles that the library chooses are compared with the plain version's, one for one, on
  generated calls. That covers how it merges damage past the limit, and that a window's bands are as
  few as they can be. On the busy desktop, both versions' frames have to match the same digests.
- The bounds on how much merging paints are tested on generated lines and specks. Those, circles,
  curves and text cells are also tested at limits up to 1,024, in windows and behind them. Sorted,
  they may repaint at most four times what they do shuffled, plus 5% of the screen.
- A screen that's asked whether it needs a frame goes on to give the very same rectangles as one
  that isn't.
- A limit that's set just after a frame gives the very same updates as a screen made with it.
  They're proved to have the same pixels while the changes fit. How they're merged is only tested.
- Merging stretches the frame's later changes up and down, and raising the limit stops that.
- A refused call gives the right reason.
- You can carry on after running out of memory, and nothing is leaked. A test fills a heap of 256
  KB, and another makes each allocation fail in turn, in a run that has every call.
- The C interface and the demo's compositor are tested by comparing over 100,000 random frames with
  a complete repaint, pixel for pixel, in the buffer and on a display that only reads the updates.
  They use one, two and three buffers, which also come back out of turn or are lost, and a limit
  that changes as they run.

A model that looks at every pixel also tests the proved rules, on up to 100 windows. That a screen's
memory doesn't grow with the number of frames, or of changes in one, was only measured, up to a
million of each.

## Reading the source

Begin with repaint.stet, which has the screen and every call. `stet doc repaint.stet --code` prints
it without its claims, whose words are defined in src/terms.stet. Then follow one change through
src/:

1. scene.stet has the windows, and reach.stet notes which of them the change reaches.
2. changes.stet cuts away what's hidden, and damage.stet collects the rest. Past the limit,
   merging.stet makes that coarser.
3. plan.stet hands the damage out to the layers, along with the updates that history.stet has kept
   for old buffers.

Most of the rest is there for speed, such as the sets of pixels in strips.stet, or for the proofs.
tests/plain/ does the same job without the tuning, so it's the easier one to read, and a change in
behavior has to be made there too. hosts/c/ has the demo's compositor, its tests and the benchmarks.

`stet prove --thorough` checks the proofs. `stet test --thorough --scripts` runs the tests, the C
programs and the examples on this page.
