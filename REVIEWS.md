# Reviews

## 2027-01-09, at 1cf4c2c

**No bug was found.** Everything was tried on the built site in Chromium, with phones emulated.

### What was tried

- All 210 nights of weeks 53 to 82, which no test pins. A separate solver read the clues from the
  page. Each night had one answer, whose bars tell the tricks apart, and hints alone led to it. None
  took much over a second to open.
- About 4,700 random moves on 30 nights, beside a model written for this review: clicks, keys,
  tries, Check, Undo, Redo, reloads and a second tab. The marks, the pencil, the guess, the bar that
  clashed and the count agreed after every move.
- Double clicks and taps on beats, tricks and buttons, Enter held on Hint, keys under both dialogs,
  and Back while a bar was playing.
- Odd addresses, the largest week, damaged saves, full storage, a restart of the browser, and Back
  to a page whose marks another tab had changed meanwhile.
- Long hints at about 100 sizes of window, and a count beside a long clash at five, with a mouse and
  with touch.
- What's sent to the speakers for right, wrong and pencil marks, and while a hint or a count shows.

### For the owner to decide

None of these breaks a rule in README.md.

1. **Should a second check be announced?** On week 1's Monday, right-click the dancer's beat 7 and
   press C twice. The second press changes nothing in the status line, so a screen reader has
   nothing new to say, and someone who missed the count probably won't hear it again. No real
   screen reader was tried.
2. **Should Check work in a try?** Press P, click the dancer's beat 5 and press C: nothing happens,
   and the page doesn't say why. The ticket excepts only a solved night, but the pencil's rule that
   a try shows nothing of the answer was put first. Ink it in, Check and Undo give the same count
   and reopen the try.
3. **Should marks outlast a crash of the browser?** Five marks were made three seconds apart, and
   Chromium was then killed. The last three were gone, with no warning. Closing it normally lost
   nothing.
4. **Should the focus be kept when a hint solves the night?** Tab to Hint and press Enter until the
   night is solved. The button goes, and nothing has the focus. When a try ends by solving the
   night, the focus goes to Listen.

### What the claims permit

Each of these slips was planted in a scratch copy, and its file's claims were still proved. The
program as committed has neither.

- Pencil is refused everywhere in bar 6, even where there's no ink.
- A hint's dotted marks are made up, and have nothing to do with what it supposes.

## 2027-01-09, at 26d64e2

**One bug was found.** This review looked where the one above didn't, on the built site in Chromium,
with phones and keyboards emulated.

### Bug: with the browser's text enlarged, the beats shrink, and then vanish

- **Input.** Set Chromium's font size to "Very large" (24 px), and leave the zoom at 100%. Open week
  1's Monday in a window of 1100 by 700. The setting is `webkit.webprefs.default_font_size` in the
  profile's Preferences, and `Page.setFontSizes` in the DevTools protocol has the same effect.
- **The right answer.** Each bar shows its beats, known hits, sparks and ribbon, and each beat can
  be clicked. SPEC.md says that everything needed to solve the puzzle is visible. README.md allows
  only that enlarged text "may need scrolling".
- **What it did.** The picture, totals and tricks are drawn, but each row's eight beats are piled on
  one speck, and no known hit, spark or ribbon can be seen. There's nothing to scroll to. A click
  on the middle of the dancer's beat 2 marked beat 8, and the page said "In bar 1, both strike on
  beat 8, which has no spark." At 1152 wide, the same click marked beat 3.

This is the width in pixels that each beat gets, by the window's width:

| Font size | 601 | 667 | 768 | 1040 | 1041 | 1100 | 1200 | 1280 | 1366 | 1440 | 1920 |
|-|-|-|-|-|-|-|-|-|-|-|-|
| 16, the default | 32 | 41 | 48 | 50 | 35 | 43 | 53 | 53 | 53 | 53 | 53 |
| 20, "Large" | 22 | 30 | 37 | 63 | 12 | 19 | 32 | 42 | 53 | 62 | 66 |
| 24, "Very large" | 12 | 20 | 25 | 59 | 0 | 0 | 9 | 19 | 29 | 39 | 80 |
| 32, twice the default | 0 | 0 | 2 | 36 | 0 | 0 | 0 | 0 | 0 | 0 | 52 |

### What else was tried

- The words of 4,082 hints, on 71 nights from week 83 up to about 2^62, each begun with a few right
  marks. A checker written for this review found every reason true. In all 154 hints that suppose
  something, each dotted mark followed from the supposition, which README.md calls only tested.
- All 634 Saturdays and Sundays of weeks 83 to 399. The slowest opened in 0.3 seconds.
- Caps Lock, other keyboard layouts, the menu key, keys after the focused button has gone, and Back
  with the focus in the grid. The dock covered nothing that Tab or the arrows came to.
- Storage that's blocked, or cleared meanwhile, a save of ten years of nights, and a frozen tab
  whose marks another had changed. After 1,100 moves, Undo took back the last 1,000 exactly.
- The timing of a whole Sunday's beats, which kept within 3 ms on a processor slowed six times. Also
  hints and solving while it plays, L pressed 41 times, and a browser with no Web Audio.
- A Sunday printed on two pages, and the site served from a folder with a space in its name.

### For the owner to decide

None of these breaks a rule in README.md. The four questions above are still open.

1. **Should the dock give way on a page that's zoomed far in?** It stays at the foot of the window,
   so scrolling doesn't get it out of the way. At 455 by 216, about a small laptop at 300%, the
   longest hint on week 1's Sunday leaves 45 px for the board, which is less than a bar. At 320 by
   180, that hint's dock is taller than the window.
2. **Should the letter keys work on a keyboard that isn't Latin?** With a Russian layout, the keys
   in the places of C and X do nothing, though Ctrl+Z works. The buttons still do.
3. **Does it matter that two tabs can lose marks if they save at almost the same moment?** A script
   made 25 marks in each of two tabs, on different nights, taking turns 10 ms apart. Thirteen were
   lost, with no warning. At 100 ms apart none was, so a person is unlikely to meet it.
