import test_tabs { BrowserTab, css, open_tab, role }
import ./player { Ear, beat, row, solve_monday, trick, tricks }
import ./sound/speaker { Speaker }

with test_tabs, Speaker = Ear {}

const monday = "/?week=1&day=monday"

fn is_asking(tab: BrowserTab) -> Bool { tab.count(css("dialog")) > 0 }

fn marks_on(tab: BrowserTab) -> List<Text> {
  [1, 2].flat_map(bar => [row(tab, bar, "dancer"), row(tab, bar, "broom"), tricks(tab, bar)])
}

test "a slip on Start over costs a solved night nothing, and Undo takes back one that's meant" {
  tab = open_tab(monday)
  solve_monday(tab)
  tab.click("Start over")
  expect tab.has_text(css("dialog"), "light will go out")
  tab.press("enter")
  expect not is_asking(tab)
  tab.reload()
  expect tab.is_visible("Monday, solved")

  tab.click("Start over")
  tab.click("Rub them out")
  expect marks_on(tab) == ["X??X????", "??X????X", "????", "???X????", "??X?????", "????"]
  expect tab.count(css(".night.lit")) == 0
  tab.click("Undo")
  expect tab.has_text(role(:status), "Solved!") and tab.texts(css(".night.lit")) == ["Mon"]
}

test "the question starts on keeping the marks, which Escape chooses too" {
  tab = open_tab(monday)
  tab.click(trick(1, "echo"))
  tab.click("Start over")
  expect tab.texts(css("dialog button")) == ["Keep my marks", "Rub them out"]
  expect tab.is_focused("Keep my marks") and not tab.has_text(css("dialog"), "light")
  if each(true, false) { tab.press("escape") } else { tab.click("Keep my marks") }
  expect not is_asking(tab) and tricks(tab, 1) == "x???" and tab.is_focused("Start over")
}

test "Back takes the question away, and neither night loses a mark" {
  tab = open_tab(monday)
  tab.click(trick(1, "echo"))
  tab.click("Tuesday")
  tab.click(trick(1, "echo"))
  tab.click("Start over")
  tab.back()
  expect tab.texts(css("[aria-current]")) == ["Mon"]
  expect not is_asking(tab) and tricks(tab, 1) == "x???"
  tab.forward()
  expect not is_asking(tab) and tricks(tab, 1) == "x???"
}
