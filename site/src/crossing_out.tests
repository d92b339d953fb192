import test_tabs { BrowserTab, open_tab, role }
import ./player { Ear, beat, fill_bar, row, trick, tricks }
import ./sound/speaker { Speaker }

with test_tabs, Speaker = Ear {}

const monday = "/?week=1&day=monday"

fn click_tricks(tab: BrowserTab, names: [Str]) {
  for name in names { tab.click(trick(1, name)) }
}

test "crossing out a trick by two clicks keeps the name, and each click is a step for Undo" {
  tab = open_tab(monday)
  click_tricks(tab, ["echo", "invert", "invert"])
  expect tricks(tab, 1) == "x?.?"
  expect tab.texts(role(:status)) == ["1 of 2 tricks named. Nothing clashes so far."]
  tab.click("Undo")
  expect tricks(tab, 1) == "??x?"
  tab.click("Redo")
  expect tricks(tab, 1) == "x?.?"
  tab.click(trick(1, "invert"))
  expect tricks(tab, 1) == "x???"
}

test "a tap or Space counts as a click" {
  tab = open_tab(monday)
  tab.click(trick(1, "echo"))
  for _ in 0..2 {
    if each(true, false) {
      tab.tap(trick(1, "invert"))
    } else {
      tab.press_in(trick(1, "invert"), "space")
    }
  }

  expect tricks(tab, 1) == "x?.?"
}

test "it's the latest name that comes back" {
  tab = open_tab(monday)
  click_tricks(tab, ["echo", "invert", "stretch", "stretch"])
  expect tricks(tab, 1) == "??x."
}

test "no name comes back after another mark" {
  tab = open_tab(monday)
  click_tricks(tab, ["echo", "invert"])
  tab.click(beat(1, "dancer", 2))
  tab.click(trick(1, "invert"))
  expect row(tab, 1, "dancer") == "Xx?X????" and tricks(tab, 1) == "??.?"
}

test "a first click that solves the night isn't taken back by a second" {
  tab = open_tab(monday)
  fill_bar(tab, 1, "xx.x..x.", ".xx.x..x", "invert")
  fill_bar(tab, 2, "x..xxx.x", "x.xxx..x", "reverse")
  click_tricks(tab, ["echo", "echo"])
  expect tricks(tab, 1) == "x???" and tab.is_visible("Monday, solved")
}
