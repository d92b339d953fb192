import test_tabs { css, open_blank_tab, open_tab }
import ./player { Ear, beat, clear_night, monday, row, solve_monday, trick }
import ./sound/speaker { Speaker }

with test_tabs, Speaker = Ear {}

test "marks outlast a reload and a visit to another night" {
  tab = open_tab("/")
  tab.click(beat(1, "dancer", 2))
  tab.right_click(beat(1, "broom", 6))
  tab.right_click(trick(2, "echo"))
  tab.click("Tuesday")
  tab.reload()
  tab.click("Monday")
  expect row(tab, 1, "dancer") == "Xx?X????" and row(tab, 2, "dancer") == "?.?X????"
  expect tab.is_visible("Bar 2, Echo, crossed out")
}

test "a new visit carries on with the night that was last marked" {
  tab = open_tab("/?week=3&day=tuesday")
  tab.click(trick(1, "echo"))
  tab.visit("/")
  expect tab.is_visible("Week 3") and tab.texts(css("[aria-current]")) == ["Tue"]
}

test "a solved night's window is lit, in its own week alone" {
  tab = open_tab("/")
  solve_monday(tab)
  tab.click("Tuesday")
  expect tab.texts(css(".night.lit")) == ["Mon"] and tab.is_visible("Monday, solved")
  tab.click("Next week")
  expect tab.count(css(".night.lit")) == 0
}

test "Undo and Redo go a mark at a time, and Undo takes back Start over" {
  tab = open_tab("/")
  expect tab.is_disabled("Undo") and tab.is_disabled("Start over")
  tab.click(beat(1, "dancer", 2))
  tab.click(beat(1, "dancer", 7))
  tab.click("Undo")
  expect row(tab, 1, "dancer") == "Xx?X????"
  tab.click("Redo")
  expect tab.is_disabled("Redo")
  clear_night(tab)
  expect row(tab, 1, "dancer") == "X??X????"
  tab.click("Undo")
  expect row(tab, 1, "dancer") == "Xx?X??x?"
}

test "Undo doesn't reach into another night" {
  tab = open_tab("/")
  tab.click(beat(1, "dancer", 2))
  tab.click("Tuesday")
  expect tab.is_disabled("Undo")
}

test "two tabs share a sheet, and neither can undo the other's marks" {
  (one, other) = (open_tab("/"), open_tab("/"))
  one.click(beat(1, "dancer", 2))
  other.click(beat(1, "dancer", 7))
  expect row(one, 1, "dancer") == "Xx?X??x?" and row(other, 1, "dancer") == "Xx?X??x?"
  expect one.is_disabled("Undo")
}

test "the puzzle can be solved when the save is unreadable, or there's no room for one" {
  tab = open_blank_tab()
  if each(true, false) {
    tab.store(:local, "progress", "[1, 2")
  } else {
    tab.set_storage_full(true)
  }

  tab.visit("/")
  solve_monday(tab)
  expect tab.count(css(".smile")) == 1
}

test "Start over can be taken back after another tab has marked another night" {
  (one, other) = (open_tab(monday), open_tab("/?week=1&day=tuesday"))
  one.click(beat(1, "dancer", 2))
  clear_night(one)
  other.click(trick(1, "echo"))
  expect one.is_enabled("Undo")
  one.click("Undo")
  expect row(one, 1, "dancer") == "Xx?X????"
}

test "the band goes home when another tab starts the night over" {
  (one, other) = (open_tab("/"), open_tab("/"))
  solve_monday(one)
  expect one.count(css(".music")) == 1
  clear_night(other)
  expect one.count(css(".music")) == 0
}
