import test_tabs { css, open_tab, wait }
import ./player { Ear, beat, heard, row, solve_monday }
import ./sound/speaker { Speaker }

with test_tabs, Speaker = Ear {}

test "each night has an address, and Back returns to the last" {
  tab = open_tab("/")
  expect tab.texts(css("[aria-current]")) == ["Mon"] and tab.count(css(".bar")) == 2
  tab.click("Thursday")
  expect tab.address() == "/?week=1&day=thursday"
  expect tab.texts(css("[aria-current]")) == ["Thu"] and tab.count(css(".bar")) == 4
  expect tab.texts(css("main h2")) == ["Thursday: Light fingers, light feet"]
  tab.back()
  expect tab.texts(css("main h2")) == ["Monday: The new tenant"]
}

test "the next week has other puzzles, and there's no week before the first" {
  tab = open_tab("/")
  first_week = tab.screen()
  expect not tab.is_visible("Previous week")
  tab.click("Next week")
  expect tab.is_visible("Week 2") and row(tab, 1, "dancer") != "X??X????"
  tab.click("Previous week")
  expect tab.screen().lines()[1..] == first_week.lines()[1..]
}

test "the last week that can be counted has no next one" {
  tab = open_tab("/?week={Int.max_value()}&day=monday")
  expect tab.is_visible("Previous week") and not tab.is_visible("Next week")
}

test "leaving a night stops its music, and leaves its marks behind" {
  tab = open_tab("/?week=1&day=thursday")
  tab.click(beat(1, "dancer", 2))
  tab.click("Listen to bar 4")
  wait(1s)
  tab.click("Monday")
  count = heard().size
  wait(2s)
  expect heard().size == count and row(tab, 1, "dancer") == "X??X????"
}

test "a ribbon comes from the half that's borrowed" {
  tab = open_tab("/?week=1&day=thursday")
  expect (tab.attribute(css("#bar-1 .ribbon path"), "d") else "").starts_with("M0 0")
  expect (tab.attribute(css("#bar-3 .ribbon path"), "d") else "").starts_with("M400 0")
  expect tab.count(css("#bar-4 .ribbon")) == 0
  tab.click(beat(1, "broom", 2))
  expect row(tab, 2, "dancer") == "?x?????X"
}

test "a solved night's window is lit, in its own week alone" {
  tab = open_tab("/")
  solve_monday(tab)
  tab.click("Tuesday")
  expect tab.texts(css(".night.lit")) == ["Mon"] and tab.is_visible("Monday, solved")
  tab.click("Next week")
  expect tab.count(css(".night.lit")) == 0
}
