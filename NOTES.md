# Notes

README.md explains the words that these rules use.

## Open questions
None.

## Rules that must always hold
1. **No ghosts, in a buffer or on the display.** After I paint a frame into a buffer of the age that
   I gave, that buffer is what a complete repaint would give. Outside the frame's update, which is
   the same at any age, the picture is the same as the last frame's.
2. **Just what shows is painted, and only once.** A pixel is repainted in every layer that shows
   there, from the bottom up, or in none. So a window's rectangles never overlap, and never leave
   the window or the screen, or go under an opaque window.
3. **A small change costs a small repaint, and a hidden one costs nothing.** A blinking cursor by
   itself updates just the cursor. A change under an opaque window paints nothing and needs no
   frame. At an age N from 1 to 4, a frame paints just its update and the N - 1 before it.
4. **Scattered damage stays small, in any order.** A frame's damage never has more rectangles than
   the limit that I gave last. Whether the changes are shuffled, or sorted from the top, bottom,
   left or right, the order never turns a small repaint into a large one. On a bare 4K screen at the
   default limit, a thin straight line with a rectangle for each row repaints at most 5% of it, and
   200 specks of 2 by 2 at random places at most 35%.
5. **Idle windows are left alone.** At ages 1 to 4, nothing is painted where an opaque window shows
   that no change has reached since the frame that the buffer holds, however scattered the damage
   and however low the limit. Bringing a buffer up to date reaches no window.
6. **I can tell whether a frame is needed.** The answer is yes just when the next update wouldn't be
   empty. Asking changes nothing, not even how damage is later merged.
7. **Setting the limit only affects merging.** Whether a frame is needed, the windows, which of them
   are idle, my buffers' ages and the past updates all stay as they were. If I set it just after
   taking a frame, then until I set another, each update is what a screen made with it would give.
8. **The library can't take my compositor down.** A bad call is refused, and changes nothing. A
   screen's memory doesn't grow with the number of frames or changes. If memory runs out, and every
   call on a screen and its frames was guarded with one heap, I lose just those, nothing is leaked,
   and I can make a new screen.

## Other rules
- Moving or resizing a window, even at a hidden edge, or changing whether it's opaque, repaints all
  that shows of it. But a call that leaves it as it was, such as raising the top one, paints
  nothing.
- Until the next frame, nothing takes back a change that showed. If it's undone or covered, it still
  makes a frame needed and is repainted, and the windows that it reached stay reached. So merging
  may repaint a window whose only change was that another moved over it.
- Damage is merged as soon as it passes the limit, even if later changes would have simplified it.
  All of that frame's changes may then be stretched up and down, even a cursor that's far from the
  rest. If the limit is raised, those that follow are added as they are, until the new one is
  passed. The next frame begins exact again.
- A screen with no pixels never needs a frame, even when it's new or was just reset.
