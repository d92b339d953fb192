import test_tabs { css, open_blank_tab, open_tab }
import ./player { Ear, beat, row, solve_monday, trick }
import ./sound/speaker { Speaker }

with test_tabs, Speaker = Ear {}

test "marks outlast a reload and a visit to another night" {
  tab = open_tab("/")
  tab.click(beat(1, "dancer", 2))
  tab.right_click(beat(1, "broom", 6))
  tab.right_click(trick(2, "echo"))
  tab.click("Tuesday")
  tab.reload()
  tab.click("Monday")
  expect row(tab, 1, "dancer") == "Xx?X????" and row(tab, 2, "dancer") == "?.?X????"
  expect tab.is_visible("Bar 2, Echo, crossed out")
}

test "the puzzle can be solved when the save is unreadable, or there's no room for one" {
  tab = open_blank_tab()
  if each(true, false) {
    tab.store(:local, "progress", "[1, 2")
  } else {
    tab.set_storage_full(true)
  }

  tab.visit("/")
  solve_monday(tab)
  expect tab.count(css(".smile")) == 1
}
