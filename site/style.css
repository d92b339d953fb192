@import "stet/look";
@import "./dock_room.css";

@palette { color: #f6b73c; gray: cool }

/*
 * Sizes are in rem, so every sheet's media queries are in em, and the layout changes when the text
 * needs it to. Only enlarged text makes a window narrower than 20em.
 */

/* It's always night here, so the page has one set of colors. */
:root {
  --font-heading: "Iowan Old Style", "Palatino Linotype", Palatino, Georgia, serif;
  --radius: 10px;

  --night: #14152b;
  --panel: #1e2040;
  --tile: #2c2f58;
  --line: #41457a;
  --text: #f5efe2;
  --soft-text: #b0b1d2;
  --dancer: #ffb547;
  --broom: #55d6c2;
  --borrowed: #b79cff;
  --spark: #fff6c9;
  --hint: #8fd0ff;
  --clash: #ff7385;

  /* Pencil is shaded with slanting strokes, where ink is solid. */
  --strokes: -45deg, currentColor 0 1.5px, transparent 1.5px 4.5px;
}

/* The look's own buttons and dialogs take their colors from the night too. */
:root,
.dark {
  --background: var(--night);
  --foreground: var(--text);
  --card: var(--panel);
  --popover: var(--panel);
  --muted: var(--panel);
  --muted-foreground: var(--soft-text);
  --secondary: var(--tile);
  --accent: var(--tile);
  --border: var(--line);
  --primary: var(--dancer);
}

html,
body {
  background: var(--night);
  color: var(--text);
}

button {
  touch-action: manipulation;
}

/* With enlarged text on a phone, a dialog's margins would leave no room for its buttons. */
@media (width < 20em) {
  dialog {
    width: calc(100% - 8px);
    max-width: none;
    padding: 0.5rem;
  }
}

/*
 * High contrast and printers both drop background colors. Whatever says something with them has
 * this class, and brings its own piece of the night to stand on.
 */
.keeps-colors {
  forced-color-adjust: none;
  print-color-adjust: exact;
  background: var(--night);
  color: var(--text);
}
