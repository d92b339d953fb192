import test_tabs { css, open_tab, wait }
import ../player { Ear, beat, solve_monday }
import ../sound/speaker { Speaker }

with test_tabs, Speaker = Ear {}

test "each of the two moves on their own hits" {
  tab = open_tab("/")
  expect tab.count(css(".stepping, .knocking")) == 0
  tab.click("Listen")
  wait(1s)
  expect tab.count(css(".stepping")) == 1 and tab.count(css(".knocking")) == 0
  tab.click(beat(1, "broom", 2))
  expect tab.count(css(".knocking")) == 1
}

test "the neighbor smiles once the night is solved" {
  tab = open_tab("/")
  expect tab.count(css(".frown")) == 1
  solve_monday(tab)
  expect tab.count(css(".smile")) == 1 and tab.count(css(".frown")) == 0
}
