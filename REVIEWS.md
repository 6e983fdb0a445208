# Reviews

## 2027-01-07, at 4a9dcdf

**No bug found.** I called the released library from C, with programs that aren't committed.

- The ticket's seven cases give its answers. The README's two examples and the demo build and run.
- 2.6 million random frames agree with a per-pixel model that I wrote from the README and the notes.
  They had every call, up to 90 windows, ages 0 to 6, limits from 1 to the largest `int64_t` that
  changed at any time, and coordinates out to both ends of `int32_t`. Smaller runs under
  AddressSanitizer and valgrind found no leak or bad access.
- A second screen that was also asked `needs_frame`, given its own limit again and sent bad calls
  gave the very same frames. A limit that was set just after a frame gave the same updates as a new
  screen, also at 4K with up to 4,000 changes a frame, on four threads with their own screens.
- A screen whose limit is never set gives hosts/c/busy.c the same digest as before the ticket, in
  about the same time.
- Large loads: 4,000 icons, a lattice of 1,000 thin windows, 100,000 specks a frame, and a new limit
  after every change. The slowest was 4 million separate pixels at the largest limit, in 12 s.
  Memory stayed at 2 MB over 10,000 frames with a changing limit.
- Each of 141 allocations was made to fail in turn, and `repaint_TRY` caught them all.

### For the owner to decide

The README names each of these, so none is a bug. The screen is (0, 0, 3840, 2160).

1. **A lower limit can mean more draw calls, and not fewer.** Merged damage is cut around each idle
   window, and those pieces don't count toward the limit. Open 100 opaque icons of 64 by 64 at
   (100 + 360i, 100 + 200j), for i and j from 0 to 9, and take a frame. Then change (0, 0, 2, 2) and
   (3838, 2158, 3840, 2160) on the desktop. At a limit of 2 it gets 2 rectangles, with 8 pixels. At
   a limit of 1 it gets 121, with 7.9 million. Twenty random specks gave 21 rectangles at a limit of
   128, 36 at 16, and 142 at 2. The ticket lowers the limit to save draw calls, so this works
   against it, though its case 3 asks for the cutting.
2. **One rectangle too many can repaint nearly everything.** At a limit of 128, change the lines
   (0, 16i, 3840, 16i + 1). With 128 of them, 6% of the screen is repainted, and with 129 it's 95%.
   Raising the limit after reporting them doesn't help that frame.
3. **A window that's never seen can still cause painting.** With an opaque window over the whole
   screen, open another at (100, 100, 900, 700), and lower it before the next frame. A frame is
   needed, and repaints those 480,000 pixels. The README gives three calls that avoid this.
4. **Running out of memory aborts the compositor,** unless the calls are inside `repaint_TRY`.
   Neither of the README's examples uses that.
