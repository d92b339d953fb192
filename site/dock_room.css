/*
 * The dock lies over the foot of the window, so whatever is scrolled to has to stop short of it.
 * --dock-room is how far: enough for the dock's longest message, or else the half of the window
 * that's the most it may take. test/hints_in_view.py and test/low_windows.py check these sizes.
 */
html {
  /* With the longest hint and a finger's larger buttons, the dock takes up to 9.5rem. */
  --dock-room: min(10rem, 50dvh);

  /* A bar's two rows take about 7rem on a phone, so the gap above them gets only what's left. */
  scroll-padding: clamp(0px, 50dvh - 7rem, 1rem) 0 var(--dock-room);
}

/* In the upright layout, that hint and the buttons wrap, and take 15rem. The rest is to spare. */
@media (width <= 37.5em) {
  html {
    --dock-room: min(18rem, 50dvh);
  }
}

/* In the layout for large text, a message may take all that it's allowed. */
@media (width < 20em) {
  html {
    --dock-room: 50dvh;
  }
}

/*
 * The dock's own buttons can never clear it, and focusing one would scroll the board away. So while
 * one has the focus, the room is kept by the bars, which are all that's scrolled to then. They're
 * told by a variable, since a selector from here to them slows every change in the dock.
 */
html:has(.dock :focus) {
  --room-under-bar: var(--dock-room);

  scroll-padding-bottom: 0;
}

.bar {
  scroll-margin-bottom: var(--room-under-bar, 0px);
}

/*
 * A phone that's turned sideways has room for a hint's bar, but not always for its ribbon too. So
 * the ribbon may go behind the dock, in every layout that's wider than the upright one.
 */
@media (width > 37.5em) {
  .bar:not(:last-child) {
    scroll-margin-bottom: calc(var(--room-under-bar, 0px) - var(--ribbon));
  }
}
