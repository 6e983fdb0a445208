# Notes

## Open questions
None.

## Rules that must always hold
1. **No ghosts.** After I paint a frame into a buffer of the age that I gave, that buffer is what a
   complete repaint would give, whatever I opened, moved, raised, closed or drew in since the frame
   that it held. Sparing an idle window never leaves one.
2. **Hidden changes are free.** A change under an opaque window causes no painting at all and needs
   no frame, and I'm never asked to paint a part of a window that an opaque one covers.
3. **Translucent windows are redrawn with what's beneath them.** A pixel is repainted in every layer
   that shows there, from the bottom up, or in none.
4. **Nothing is painted twice.** The rectangles for one window never overlap, and never leave that
   window or the screen.
5. **A small change costs a small repaint.** A blinking cursor by itself updates just the cursor,
   and a frame's own damage never has more rectangles than the limit that I gave last. At an age N
   from 1 to 4, a frame paints just its update and the N - 1 before it. A screen's memory doesn't
   grow with the number of frames or changes.
6. **A bad call can't take my compositor down.** It's refused, and changes nothing.
7. **Idle windows are left alone.** At ages 1 to 4, an opaque window that no change has reached since
   the frame that the buffer holds is never repainted, however scattered the damage and however low
   the limit. Nor is a translucent window, where that one shows through it. A change reaches an
   opaque window if it shows at a pixel where the window shows too, just before or just after the
   call. A reset reaches all that show. Bringing a buffer up to date reaches none.
8. **The update has all that's new.** Outside its update, a frame's picture is the same as the last
   frame's. The buffer's age makes no difference to the update.
9. **I can tell whether a frame is needed.** The answer is yes just when the next update wouldn't be
   empty. Asking changes nothing, not even how damage is later merged.
10. **Setting the limit is no change, and no frame.** It never changes whether a frame is needed. The
    windows, which of them are idle, my buffers' ages and the past updates all stay as they were.
11. **A new limit is as good as a new screen.** If I set it just after taking a frame, then until I
    set another, each update is the one that a screen made with that limit would give.
12. **I can report changes in row or column order.** Whether they're shuffled, or sorted from the
    top, bottom, left or right, the order never turns a small repaint into a large one. On a bare 4K
    screen at the default limit, a thin straight line with a rectangle for each row repaints at most
    5% of it, and 200 specks of 2 by 2 at random places at most 35%.
13. **I can survive running out of memory.** If every call on a screen and its frames is guarded with
    one heap, I lose just those, nothing is leaked, and I can make a new screen.

## Other rules
- Moving or resizing a window, or changing whether it's opaque, repaints all that shows of it.
  Restacking repaints only where it overlaps the windows that it passes.
- A call that leaves a window as it was, such as raising the top one, paints nothing.
- Each change is judged when it's reported. One that's undone before the next frame, such as a move
  there and back, is still repainted, and so is one that's only covered afterward. So is a resize
  that only moves a hidden edge.
- Damage is merged as soon as it passes `max_rects`, even if later changes would have simplified it.
  The next frame begins exact again.
- Once a frame's damage is merged, all of its changes may be stretched up and down, even a cursor
  that's far from the rest.
- A change counts against the limit that held when it was reported. Raising the limit afterward
  undoes no merging, but the changes that follow are added as they are, until the new one is passed.
- Lowering the limit merges the damage at once if it no longer fits, and otherwise leaves it alone.
- A window that's been reached stays so until the next frame, even if that part of it is then
  covered. So merging may repaint a window whose only change was that another moved over it.
- A change that's undone or covered before the next frame still makes a frame needed, since it's in
  the update.
- A screen with no pixels never needs a frame, even when it's new or was just reset.
