import test_tabs { css, open_tab }
import ./player { Ear, trick, tricks }
import ./sound/speaker { Speaker }

with test_tabs, Speaker = Ear {}

test "a week with no day opens its Monday, and a day may have capitals" {
  (typed, usual, day) = each(
    ("/?week=5", "/?week=5&day=monday", "Mon"),
    ("/?week=5&day=Friday", "/?week=5&day=friday", "Fri"),
  )
  tab = open_tab(typed)
  expect tab.address() == usual
  expect tab.is_visible("Week 5") and tab.texts(css("[aria-current]")) == [day]
}

test "an address that names no night becomes the last marked one's, with no extra step for Back" {
  tab = open_tab("/?week=2&day=friday")
  tab.click(trick(1, "echo"))
  tab.click("Tuesday")
  tab.visit(each("/", "/?day=sunday", "/?week=0&day=monday", "/?week=5&day=funday"))
  expect tab.address() == "/?week=2&day=friday" and tricks(tab, 1) == "x???"
  tab.back()
  expect tab.address() == "/?week=2&day=tuesday"
}

test "the heading leads to the night last marked, or else to the first" {
  tab = open_tab("/?week=2&day=friday")
  tab.click("The Broom Answers Back")
  expect tab.address() == "/?week=1&day=monday"
  tab.back()
  tab.click(trick(1, "echo"))
  tab.visit("/?week=1&day=monday")
  tab.click(css("h1 a"))
  expect tab.address() == "/?week=2&day=friday" and tricks(tab, 1) == "x???"
}
