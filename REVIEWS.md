# Reviews

## 2027-01-07, at 4a9dcdf

**No bug found.** I called the released library from C, with programs that aren't committed.

- The ticket's seven cases give its answers. The README's two examples and the demo build and run.
- 2.6 million random frames agree with a per-pixel model that I wrote from the README and the notes.
  They had every call, up to 90 windows, ages 0 to 6, limits from 1 to the largest `int64_t` that
  changed at any time, and coordinates out to both ends of `int32_t`. Smaller runs under
  AddressSanitizer and valgrind found no leak or bad access.
- A second screen that was also asked `needs_frame`, given its own limit again and sent bad calls
  gave the very same frames. A limit that was set just after a frame gave the same updates as a new
  screen, also at 4K with up to 4,000 changes a frame, on four threads with their own screens.
- A screen whose limit is never set gives hosts/c/busy.c the same digest as before the ticket, in
  about the same time.
- Large loads: 4,000 icons, a lattice of 1,000 thin windows, 100,000 specks a frame, and a new limit
  after every change. The slowest was 4 million separate pixels at the largest limit, in 12 s.
  Memory stayed at 2 MB over 10,000 frames with a changing limit.
- Each of 141 allocations was made to fail in turn, and `repaint_TRY` caught them all.

### For the owner to decide

The README names each of these, so none is a bug. The screen is (0, 0, 3840, 2160).

1. **A lower limit can mean more draw calls, and not fewer.** Merged damage is cut around each idle
   window, and those pieces don't count toward the limit. Open 100 opaque icons of 64 by 64 at
   (100 + 360i, 100 + 200j), for i and j from 0 to 9, and take a frame. Then change (0, 0, 2, 2) and
   (3838, 2158, 3840, 2160) on the desktop. At a limit of 2 it gets 2 rectangles, with 8 pixels. At
   a limit of 1 it gets 121, with 7.9 million. Twenty random specks gave 21 rectangles at a limit of
   128, 36 at 16, and 142 at 2. The ticket lowers the limit to save draw calls, so this works
   against it, though its case 3 asks for the cutting.
2. **One rectangle too many can repaint nearly everything.** At a limit of 128, change the lines
   (0, 16i, 3840, 16i + 1). With 128 of them, 6% of the screen is repainted, and with 129 it's 95%.
   Raising the limit after reporting them doesn't help that frame.
3. **A window that's never seen can still cause painting.** With an opaque window over the whole
   screen, open another at (100, 100, 900, 700), and lower it before the next frame. A frame is
   needed, and repaints those 480,000 pixels. The README gives three calls that avoid this.
4. **Running out of memory aborts the compositor,** unless the calls are inside `repaint_TRY`.
   Neither of the README's examples uses that.

## 2027-01-07, second review, at a72f9ac

**One bug, which costs painting and leaves no ghost.** I looked where the first review didn't, again
from C with programs that aren't committed. The screen below is (0, 0, 3840, 2160), with no windows
and a limit of 128 unless given, and a frame has just been taken.

### Bug: small changes that are reported from top to bottom repaint most of the screen

That's the order in which a client that compares scanlines would report them. Each of these is one
frame of `damage_desktop` calls.

| The changes | Pixels changed | Repainted, with i rising | Repainted, in another order |
|-|-:|-:|-:|
| Specks of 2 by 2 at (1237i % 3838, 54i / 5), for i from 0 to 199 | 800 | **5,942,695 (72%)** | 1,685,207 (20%), with i = 77k % 200 for k from 0 to 199 |
| A thin diagonal line, of 2 by 1 at (16i / 9, i), for i from 0 to 2,159 | 4,320 | **8,082,222 (97%)** | 122,928 (1.5%), with just the last one moved to the front |

The line does the same with `damage_window` in a full-screen window. Other lines, other specks and a
circle's outline behaved alike, from top to bottom and from bottom to top.

**The right answer** is about what the other order gives. The README says that "200 specks all over
the screen repaint 15% of it", and names no order. Over 1,000 random sets of 200, they repainted 10%
to 23% as they were generated, and 49% to 81% once they were sorted by their tops. The README also
says that it's *nearby* rectangles that are merged, and rule 5 of the notes that a small change costs
a small repaint. But the line repaints 66 times as much as the same limit is seen to allow.

No claim is broken, and the README does warn that merged pixels can be anywhere in the box around the
changes. I count it because of the README's figure, and because little is gained for it: the line
gets 57 rectangles, against 68. Note that the ticket asks for "the same frames as today" from a screen
whose limit is never set, and a fix would change those.

### What else I tried, with no bug found

- The code for each kind of processor: AVX-512, AVX2, and neither. 90,000 random frames gave the same
  rectangles on all three, and inside `repaint_TRY` with a heap. Each matched a complete repaint, with
  up to 190 windows, up to five buffers, and screens whose corner isn't (0, 0).
- Moving a screen in memory, reading a frame after its screen is dropped, and passing a screen and its
  frames between threads with 16 KB stacks. A heap stayed under 160 KB over 100,000 frames.
- The demo as strict C99, with `-flto`, linked statically and as a shared object, and a caller in C++.
- 17 shapes of load, at two sizes and three limits, with up to 2,000 windows, such as reversing the
  stack, shuffling it out of sight, and bar charts and rain. The slowest frame took 0.44 s, for
  820,000 rectangles. None at a limit of 128 or 4,096 took over 40 ms.

### More for the owner to decide

The README, the notes or the header allows each of these.

5. **At a low limit, a blinking cursor can repaint its whole window.** Open an opaque window at
   (200, 200, 3640, 1960), set the limit to 4, and take a frame. A new wallpaper then repaints 2.2
   million pixels, and none in the window. If a cursor of 2 by 16 also blinks in it, the frame repaints
   all 8.3 million. At a limit of 128, with 60 icons beside it, the cursor still added 330,000.
6. **Following the README's advice on `repaint_TRY` can abort the compositor.** If it's given a heap,
   then every call has to use that heap, even `repaint_Screen_new` and `repaint_drop_Frame`. Leaving
   either outside ended in "free(): invalid pointer". repaint_rt.h has the rule, but the README doesn't
   mention heaps.
7. **Moving a hidden edge repaints the whole window.** With opaque windows at (0, 0, 2000, 2160) and,
   above it, (1920, 0, 3840, 2160), widening the first by one pixel repaints 4.1 million.
8. **A display with five buffers repaints everything in every frame.** A blinking cursor costs 32
   pixels at age 4, and 8.3 million at age 5.
