import test_tabs { BrowserTab, css, open_tab, role }
import ./player { Ear, beat, clear_night, click_all, fill_bar, fill_row, guess_on, is_trying }
import ./player { marks_on, monday, pencil_on, row, trick, tricks, way_to_guess, wednesday }
import ./sound/speaker { Speaker }

with test_tabs, Speaker = Ear {}

fn shows_wednesdays_try(tab: BrowserTab) -> Bool {
  marks_on(tab)[..3] == ["?xx??xx?", "?xx??xx?", "?x??"]
    and pencil_on(tab) == ["beat-1-dancer-3", "beat-1-broom-3", "trick-1-reverse"]
    and guess_on(tab) == ["trick-1-reverse"]
    and tab.is_enabled("Rule it out")
}

test "a name that leads to a clash is crossed out in ink, and Undo reopens the try as it was" {
  tab = open_tab(wednesday)
  click_all(tab, way_to_guess())
  expect guess_on(tab) == ["trick-1-reverse"] and tab.is_disabled("Rule it out")
  tab.click(beat(1, "broom", 3))
  expect tab.texts(role(:status)) == ["In bar 1, both strike on beat 3, which has no spark."]
  for button in ["Rule it out", "Redo"] {
    expect shows_wednesdays_try(tab)
    tab.click(button)
    expect marks_on(tab) == ["?x???xx?", "?x???xx?", "?.??", "?xx?????", "????????", "????"]
    expect pencil_on(tab).is_empty() and not is_trying(tab)
    tab.click("Undo")
  }
}

test "a guess that has become a rest is ruled out as a rest, and one that's rubbed out is no guess" {
  tab = open_tab(monday)
  click_all(tab, ["Pencil", beat(1, "dancer", 2), beat(1, "dancer", 7), beat(1, "dancer", 2)])
  expect tab.name_of(beat(1, "dancer", 2)) == "Bar 1, dancer, beat 2: rest, in pencil, the guess"
  expect tab.texts(role(:status)) == ["In bar 1, someone rests on beat 2, which has a spark."]
  tab.click("Rule it out")
  expect row(tab, 1, "dancer") == "Xx?X????" and pencil_on(tab).is_empty()

  click_all(tab, ["Undo", beat(1, "dancer", 2)])
  expect row(tab, 1, "dancer") == "X??X??x?" and guess_on(tab) == ["beat-1-dancer-7"]
  expect tab.is_disabled("Rule it out")
  tab.click("Drop it")
  expect row(tab, 1, "dancer") == "X??X????"
}

test "it trusts wrong reasoning, and a bar that clashes in ink gives it no grounds" {
  tab = open_tab(monday)
  click_all(tab, ["Pencil", beat(1, "dancer", 7), beat(1, "broom", 7), "Rule it out", "Hint"])
  expect marks_on(tab)[..2] == ["X??X??.?", "??X????X"] and pencil_on(tab).is_empty()
  expect tab.texts(css(".hint")) == ["Bar 1: the dancer's beat 7 isn't a rest."]

  tab.right_click(beat(1, "dancer", 2))
  click_all(tab, ["Pencil", beat(1, "dancer", 5)])
  tab.press("r")
  expect tab.is_disabled("Rule it out") and guess_on(tab) == ["beat-1-dancer-5"]

  // A clash in another bar does.
  tab.right_click(beat(2, "dancer", 5))
  tab.press("r")
  expect row(tab, 1, "dancer") == "X.?X.?.?" and row(tab, 2, "dancer") == "???X????"
}

test "ruling out a borrowed beat inks both of its ends" {
  tab = open_tab(monday)
  tab.click("Pencil")
  tab.right_click(beat(2, "dancer", 1))
  tab.click("Rule it out")
  expect row(tab, 1, "broom") == "??X?x??X" and row(tab, 2, "dancer") == "x??X????"
}

test "ruling out a cross names its trick, which may solve the night" {
  tab = open_tab(monday)
  fill_bar(tab, 1, "xx.x..x.", ".xx.x..x", "echo")
  fill_row(tab, 2, "dancer", "x..xxx.x")
  fill_row(tab, 2, "broom", "x.xxx..x")
  tab.click("Pencil")
  tab.right_click(trick(2, "reverse"))
  click_all(tab, [trick(2, "echo"), "Rule it out"])
  expect tricks(tab, 2) == "?x??" and tab.is_visible("Monday, solved")
}

test "a try outlasts a reload and another night, is shared by tabs, and goes with Start over" {
  tab = open_tab(wednesday)
  blank = marks_on(tab)
  click_all(tab, way_to_guess() + [beat(1, "broom", 3)])
  tab.reload()
  tab.click("Thursday")
  expect not is_trying(tab)
  tab.click("Wednesday")
  other = open_tab(wednesday)
  expect shows_wednesdays_try(tab) and shows_wednesdays_try(other)

  other.press_in(trick(1, "reverse"), "backspace")
  expect guess_on(tab) == ["beat-1-dancer-3"] and guess_on(other) == ["beat-1-dancer-3"]
  before = marks_on(other)
  clear_night(other)
  for it in [tab, other] { expect marks_on(it) == blank and not is_trying(it) }
  other.click("Undo")
  for it in [tab, other] {
    expect marks_on(it) == before and pencil_on(it) == ["beat-1-dancer-3", "beat-1-broom-3"]
  }
}

test "an empty try is saved and shared too, and can be started over" {
  (tab, other) = (open_tab(monday), open_tab(monday))
  tab.click("Pencil")
  tab.reload()
  expect is_trying(tab) and is_trying(other)
  tab.click("Start over")
  expect tab.has_text(css("dialog"), "in ink and in pencil")
  tab.click("Rub them out")
  expect not is_trying(other) and tab.is_disabled("Start over")
}
