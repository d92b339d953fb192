import test_tabs { open_tab }
import ./player { Ear, beat, clear_night, row }
import ./sound/speaker { Speaker }

with test_tabs, Speaker = Ear {}

test "Undo and Redo go a mark at a time, and Undo takes back Start over" {
  tab = open_tab("/")
  expect tab.is_disabled("Undo") and tab.is_disabled("Start over")
  tab.click(beat(1, "dancer", 2))
  tab.click(beat(1, "dancer", 7))
  tab.click("Undo")
  expect row(tab, 1, "dancer") == "Xx?X????"
  tab.click("Redo")
  expect tab.is_disabled("Redo")
  clear_night(tab)
  expect row(tab, 1, "dancer") == "X??X????"
  tab.click("Undo")
  expect row(tab, 1, "dancer") == "Xx?X??x?"
}

test "Undo doesn't reach into another night" {
  tab = open_tab("/")
  tab.click(beat(1, "dancer", 2))
  tab.click("Tuesday")
  expect tab.is_disabled("Undo")
}

test "a key that has nothing to do leaves nothing to undo" {
  tab = open_tab("/")
  tab.press_in(beat(1, "dancer", 2), "backspace")
  expect tab.is_disabled("Undo")
}
