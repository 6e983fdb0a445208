# Notes

## Open questions
- **May merging repaint an opaque window that didn't change?** It does now, and one change can be
  enough. At the default limit, a new wallpaper beneath 30 opaque windows of 400 by 300 repaints
  parts of them, about 12% more pixels. At a limit of 16, five windows do it. SPEC.md leaves merging
  to the builder, but also says that a hidden change paints nothing. Sparing such windows would mean
  tracking which of them each change touches.
- **Should a frame be judged only by how it ends?** Each call is judged as it's made. So opening a
  window and then lowering it, or raising one and then its cover, repaints an opaque window that
  looks the same. So does a resize that only moves a hidden edge. The other way is to compare the
  stack with the last frame's, which suits a compositor that restacks every window on each frame.
- **Should `max_rects` also limit each layer's list?** It only limits the damage as a whole. A
  complete repaint around 40 small opaque windows gives the desktop about 300 rectangles, at any
  limit. To cap that, the library would have to paint under opaque windows, against rule 2.
- **Is merging too eager?** It fills all the gaps of one width together, so evenly spaced damage
  collapses. On a 4K screen, 128 thin upright lines are exact and 129 repaint 97% of it, and 24
  staggered ones can repaint 40%. Filling only the gaps that it has to would paint less, but would
  merge more often.
- SPEC.md calls a whole window opaque or not, and also speaks of shadows. An opaque window with a
  shadow is taken to be two windows here: a translucent one, and an opaque one just above it.

## Rules that must always hold
1. **No ghosts.** After I paint what a frame asks for, the screen is what a complete repaint would
   give, whatever I opened, moved, raised, closed or drew in since the last one.
2. **Hidden changes are free.** A change under an opaque window causes no painting at all, and I'm
   never asked to paint a part of a window that an opaque one covers.
3. **Translucent windows are redrawn with what's beneath them.** A pixel is repainted in every layer
   that shows there, from the bottom up, or in none.
4. **Nothing is painted twice.** The rectangles for one window never overlap, and never leave that
   window or the screen.
5. **A small change costs a small repaint.** A blinking cursor by itself repaints just the cursor,
   and the screen's damage never piles up into more rectangles than I allowed.
6. **A bad call can't take my compositor down.** It's refused, and changes nothing.

## Other rules
- Moving or resizing a window, or changing whether it's opaque, repaints all that shows of it.
  Restacking repaints only where it overlaps the windows that it passes.
- A call that leaves a window as it was, such as raising the top one, paints nothing.
- Each change is judged when it's reported. One that's undone before the next frame, such as a move
  there and back, is still repainted, and so is one that's only covered afterward.
- Damage is merged as soon as it passes `max_rects`, even if later changes would have simplified it.
  The next frame begins exact again.
- Once a frame's damage is merged, all of its changes may be stretched up and down, even a cursor
  that's far from the rest.
