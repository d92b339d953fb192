@import "stet/look";
@import "./dock_room.css";

/*
 * The page has five layouts. Each builds on the ones above it, and a few have a small adjustment
 * for widths near their ends, which is at the foot of their sheet.
 *
 *   Two columns   over 65em      The picture and the cards are beside the puzzle.
 *   One column    up to 65em     The picture is in the introduction, and the cards come last.
 *   Compact       up to 45em     The heading, the week and the dock are smaller.
 *   Upright       up to 37.5em   A bar's tricks are below its rows.
 *   Large text    under 20em     The tricks, the days and the cards stack.
 *
 * The sheet beside each view is for two columns, and each other layout has a sheet here. These load
 * first, so their selectors begin with `body`, to outweigh the rules that they change. Widths are in
 * em, like the sizes that they make room for, so the layout changes when the text needs it to.
 */
@import "./layouts/one_column.css";
@import "./layouts/compact.css";
@import "./layouts/upright.css";
@import "./layouts/large_text.css";

@palette { color: #f6b73c; gray: cool }

/* It's always night here, so the page has one set of colors. */
:root {
  --font-heading: "Iowan Old Style", "Palatino Linotype", Palatino, Georgia, serif;
  --radius: 10px;

  --night: #14152b;
  --panel: #1e2040;
  --tile: #2c2f58;
  --line: #41457a;
  --text: #f5efe2;
  --soft-text: #b0b1d2;
  --dancer: #ffb547;
  --broom: #55d6c2;
  --borrowed: #b79cff;
  --spark: #fff6c9;
  --hint: #8fd0ff;
  --clash: #ff7385;

  /* Pencil is shaded with slanting strokes, where ink is solid. */
  --strokes: -45deg, currentColor 0 1.5px, transparent 1.5px 4.5px;
}

/* The look's own buttons and dialogs take their colors from the night too. */
:root,
.dark {
  --background: var(--night);
  --foreground: var(--text);
  --card: var(--panel);
  --popover: var(--panel);
  --muted: var(--panel);
  --muted-foreground: var(--soft-text);
  --secondary: var(--tile);
  --accent: var(--tile);
  --border: var(--line);
  --primary: var(--dancer);
}

html,
body {
  background: var(--night);
  color: var(--text);
}

button {
  touch-action: manipulation;
}

/*
 * High contrast and printers both drop background colors. Whatever says something with them has
 * this class, and brings its own piece of the night to stand on.
 */
.keeps-colors {
  forced-color-adjust: none;
  print-color-adjust: exact;
  background: var(--night);
  color: var(--text);
}
