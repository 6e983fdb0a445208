// Tracks what changed on a compositor's screen, and works out what each window has to redraw.
