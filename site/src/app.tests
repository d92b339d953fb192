import test_tabs { css, open_tab, role }
import ./player { beat, click_all, fill_bar, monday, row, solve_monday, trick }

with test_tabs

test "the first night shows its known hits, totals and sparks" {
  tab = open_tab("/")
  expect [row(tab, 1, "dancer"), row(tab, 1, "broom")] == ["X??X????", "??X????X"]
  expect [row(tab, 2, "dancer"), row(tab, 2, "broom")] == ["???X????", "??X?????"]
  expect tab.texts(css("#bar-1 .total")) == ["4 taps"]
  expect tab.texts(css("#bar-2 .total")) == ["5 taps", "5 knocks"]
  expect tab.name_of(css("#bar-2 .floor")) == "Sparks on beats: 1, 4, 5, 8"
  expect tab.attribute(css("#bar-1 .spark"), "transform") == "translate(150 42) scale(0.8)"
}

test "clicks make a beat a hit, a rest and then blank again, and its twin follows" {
  tab = open_tab("/")
  for (reply, next_bar) in [
    ("??X?x??X", "x??X????"), ("??X?.??X", ".??X????"), ("??X????X", "???X????"),
  ] {
    tab.click(beat(1, "broom", 5))
    expect row(tab, 1, "broom") == reply and row(tab, 2, "dancer") == next_bar
  }
}

test "a right click marks a rest, and another rubs it out" {
  tab = open_tab("/")
  tab.right_click(beat(1, "dancer", 3))
  expect tab.name_of(beat(1, "dancer", 3)) == "Bar 1, dancer, beat 3: rest"
  tab.right_click(beat(1, "dancer", 3))
  expect tab.name_of(beat(1, "dancer", 3)) == "Bar 1, dancer, beat 3: blank"
}

test "a known hit stays as it is" {
  tab = open_tab("/")
  tab.click(beat(1, "dancer", 1))
  tab.right_click(beat(2, "dancer", 4))
  expect row(tab, 1, "dancer") == "X??X????" and row(tab, 2, "dancer") == "???X????"
}

test "a reply has one name, and a second click crosses it out" {
  tab = open_tab("/")
  tab.click(trick(1, "echo"))
  tab.click(trick(1, "invert"))
  expect tab.texts(css("#bar-1 [aria-pressed=true]")) == ["Invert"]
  tab.click(trick(1, "invert"))
  expect tab.texts(css("#bar-1 [aria-pressed=true]")) == ["Echo"]
  expect tab.is_visible("Bar 1, Invert, crossed out")
}

test "the right hits and tricks solve the night, which then can't be spoiled" {
  tab = open_tab("/")
  solve_monday(tab)
  expect tab.has_text(role(:status), "Solved!")
  tab.click(beat(1, "dancer", 2))
  expect row(tab, 1, "dancer") == "Xx?X??x?"
  tab.click("On to Tuesday")
  expect tab.address() == "/?week=1&day=tuesday"
}

test "README.md's example solves the first night with its last click" {
  tab = open_tab(monday)
  click_all(tab, [beat(1, "dancer", 2), beat(1, "broom", 2)])
  click_all(tab, [trick(1, "echo"), beat(1, "broom", 5), beat(1, "dancer", 7)])
  expect row(tab, 2, "dancer") == "x??X????"
  click_all(tab, [5, 8].map(it => beat(2, "dancer", it)))
  click_all(tab, [1, 4, 5, 8].map(it => beat(2, "broom", it)))
  tab.click(trick(2, "reverse"))
  expect not tab.has_text(role(:status), "Solved!")
  tab.click(beat(2, "dancer", 6))
  expect tab.has_text(role(:status), "Solved!") and tab.count(css(".music")) == 1
}

test "the right hits with a wrong trick don't" {
  tab = open_tab("/")
  fill_bar(tab, 1, "xx.x..x.", ".xx.x..x", "echo")
  fill_bar(tab, 2, "x..xxx.x", "x.xxx..x", "stretch")
  expect not tab.has_text(role(:status), "Solved!")
  tab.click(trick(2, "reverse"))
  expect tab.has_text(role(:status), "Solved!")
}

// This one has the real speaker, as do the others in this file.
test "random clicks and keys break nothing" {
  set_time_limit(240s)
  tab = open_tab(each("/", "/?week=2&day=friday"))
  tab.run_random_steps(80)
  expect tab.count(css(".bar")) >= 2
}
