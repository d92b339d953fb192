import test_tabs { BrowserTab, css, open_tab, role, wait }
import ./player { Ear, beat, clear_night, click_all, heard, is_trying, marks_on, monday, row }
import ./player { solve_monday, trick, tricks }
import ./sound/speaker { Speaker }

with test_tabs, Speaker = Ear {}

fn count_on(tab: BrowserTab) -> Text? { tab.texts(css(".count")).first() }

// Clicks Check, and returns all that a screen reader is then told.
fn check(tab: BrowserTab) -> Text {
  tab.click("Check")
  tab.texts(role(:status)).join(" ")
}

// The rest on beat 7 is wrong, but clashes with nothing.
fn open_with_count() -> BrowserTab {
  tab = open_tab(monday)
  tab.right_click(beat(1, "dancer", 7))
  expect check(tab) == "1 mark is wrong."
  tab
}

test "blanks and right marks aren't wrong, and checking saves nothing" {
  tab = open_tab(monday)
  expect check(tab) == "Nothing is wrong so far."
  expect tab.is_disabled("Undo") and tab.is_disabled("Start over")
  expect tab.stored(:local, "progress") is none
  tab.click(beat(1, "dancer", 2))
  expect count_on(tab) is none
  tab.right_click(beat(1, "dancer", 3))
  tab.click(trick(1, "echo"))
  tab.right_click(trick(1, "invert"))
  tab.press("c")
  expect count_on(tab) == "Nothing is wrong so far."
}

test "each kind of wrong mark is counted, and nothing but the message changes or sounds" {
  tab = open_with_count()
  tab.click(beat(1, "dancer", 5))
  tab.right_click(trick(1, "echo"))
  tab.click(trick(2, "echo"))
  (marks, sounds, saved) = (marks_on(tab), heard(), tab.stored(:local, "progress"))
  tab.click("Check")
  wait(1s)
  expect count_on(tab) == "4 marks are wrong." and tab.count(css(".hinted")) == 0
  expect (marks_on(tab), heard(), tab.stored(:local, "progress")) == (marks, sounds, saved)
}

test "a borrowed beat is one mark, and checking is no step for Undo or Redo" {
  tab = open_tab(monday)
  tab.click(beat(1, "broom", 6))
  expect row(tab, 2, "dancer") == "?x?X????" and check(tab) == "1 mark is wrong."
  tab.click("Undo")
  expect row(tab, 1, "broom") == "??X????X" and row(tab, 2, "dancer") == "???X????"
  expect count_on(tab) is none
  expect check(tab) == "Nothing is wrong so far."
  tab.click("Redo")
  expect row(tab, 2, "dancer") == "?x?X????" and count_on(tab) is none
}

test "the count stands beside a clash's words, and it and a hint put each other away" {
  tab = open_tab(monday)
  tab.right_click(beat(1, "dancer", 2))
  both = "1 mark is wrong. In bar 1, someone rests on beat 2, which has a spark."
  expect check(tab) == both
  tab.click("Hint")
  expect tab.texts(role(:status)) == ["Bar 1: the dancer's beat 2 isn't a rest."]
  expect check(tab) == both and tab.count(css(".hinted")) == 0
  expect row(tab, 1, "dancer") == "X.?X????"
  click_all(tab, ["Hint", "Put the hint away"])
  expect count_on(tab) is none
}

test "a check doesn't come between two clicks" {
  tab = open_tab(monday)
  click_all(tab, [trick(1, "echo"), trick(1, "invert")])
  tab.click("Check")
  expect count_on(tab) == "1 mark is wrong."
  tab.click(trick(1, "invert"))
  expect tricks(tab, 1) == "x?.?" and check(tab) == "Nothing is wrong so far."
}

test "the count is left behind by another night, a reload and another tab's marks" {
  tab = open_with_count()
  always(
    () => count_on(tab) != "Nothing is wrong so far.",
    () => {
      for day in ["Tuesday", "Monday"] {
        tab.click(day)
        expect count_on(tab) is none
      }

      expect check(tab) == "1 mark is wrong."
      tab.reload()
      expect count_on(tab) is none
      expect check(tab) == "1 mark is wrong."
      other = open_tab(monday)
      expect count_on(other) is none
      other.right_click(beat(1, "dancer", 7))
      expect count_on(tab) is none
    },
  )
}

test "the count doesn't come back with the marks that it was for" {
  tab = open_with_count()
  marks = marks_on(tab)
  clear_night(tab)
  expect count_on(tab) is none
  tab.click("Undo")
  expect marks_on(tab) == marks and count_on(tab) is none
}

test "the count stays through all that changes no mark" {
  tab = open_with_count()
  tab.press_in(beat(1, "dancer", 2), "backspace")
  for key in ["i", "d", "r", "m", "ctrl+shift+z"] { tab.press(key) }
  click_all(tab, [beat(1, "dancer", 1), "Listen", "Start over", "Keep my marks", "Monday"])
  click_all(tab, ["How to play", "Back to the puzzle"])
  open_tab("/?week=1&day=tuesday").click(trick(1, "echo"))
  wait(1m)
  expect count_on(tab) == "1 mark is wrong."
}

test "C does nothing in How to play, with Ctrl, or on a solved night, which has no Check" {
  tab = open_tab(monday)
  tab.click("How to play")
  tab.press("c")
  tab.click("Back to the puzzle")
  tab.press("ctrl+c")
  expect count_on(tab) is none
  solve_monday(tab)
  solved = tab.screen()
  tab.press("c")
  expect not tab.is_visible("Check") and tab.screen() == solved
  tab.click("Undo")
  expect tab.is_visible("Check") and count_on(tab) is none
}

// A count would tell whether a guess is right, and nothing in a try may depend on the answer.
test "a try puts the count away and has no Check, and its marks are counted once they're ink" {
  tab = open_with_count()
  click_all(tab, ["Pencil", "Drop it"])
  expect count_on(tab) is none
  click_all(tab, ["Check", "Pencil"])
  expect count_on(tab) is none
  tab.click(beat(1, "dancer", 5))
  trying = tab.screen()
  tab.press("c")
  expect is_trying(tab) and not tab.is_visible("Check") and tab.screen() == trying
  tab.click("Ink it in")
  expect count_on(tab) is none
  expect check(tab) == "2 marks are wrong."
}
