# Reviews

## 2027-01-09, at 1cf4c2c

**No bug was found.** Everything was tried on the built site in Chromium, with phones emulated.

### What was tried

- All 210 nights of weeks 53 to 82, which no test pins. A separate solver read the clues from the
  page. Each night had one answer, whose bars tell the tricks apart, and hints alone led to it. None
  took much over a second to open.
- About 4,700 random moves on 30 nights, beside a model written for this review: clicks, keys,
  tries, Check, Undo, Redo, reloads and a second tab. The marks, the pencil, the guess, the bar that
  clashed and the count agreed after every move.
- Double clicks and taps on beats, tricks and buttons, Enter held on Hint, keys under both dialogs,
  and Back while a bar was playing.
- Odd addresses, the largest week, damaged saves, full storage, a restart of the browser, and Back
  to a page whose marks another tab had changed meanwhile.
- Long hints at about 100 sizes of window, and a count beside a long clash at five, with a mouse and
  with touch.
- What's sent to the speakers for right, wrong and pencil marks, and while a hint or a count shows.

### For the owner to decide

None of these breaks a rule in README.md.

1. **Should a second check be announced?** On week 1's Monday, right-click the dancer's beat 7 and
   press C twice. The second press changes nothing in the status line, so a screen reader has
   nothing new to say, and someone who missed the count probably won't hear it again. No real
   screen reader was tried.
2. **Should Check work in a try?** Press P, click the dancer's beat 5 and press C: nothing happens,
   and the page doesn't say why. The ticket excepts only a solved night, but the pencil's rule that
   a try shows nothing of the answer was put first. Ink it in, Check and Undo give the same count
   and reopen the try.
3. **Should marks outlast a crash of the browser?** Five marks were made three seconds apart, and
   Chromium was then killed. The last three were gone, with no warning. Closing it normally lost
   nothing.
4. **Should the focus be kept when a hint solves the night?** Tab to Hint and press Enter until the
   night is solved. The button goes, and nothing has the focus. When a try ends by solving the
   night, the focus goes to Listen.

### What the claims permit

Each of these slips was planted in a scratch copy, and its file's claims were still proved. The
program as committed has neither.

- Pencil is refused everywhere in bar 6, even where there's no ink.
- A hint's dotted marks are made up, and have nothing to do with what it supposes.
