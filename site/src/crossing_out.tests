import random
import test_tabs { BrowserTab, open_tab, role }
import ./player { Ear, beat, fill_bar, marks_on, monday, row, trick, trick_names, tricks }
import ./sound/speaker { Speaker }

with test_tabs, Speaker = Ear {}

fn click_tricks(tab: BrowserTab, names: [Str]) {
  for name in names { tab.click(trick(1, name)) }
}

test "crossing out a trick by two clicks keeps the name, and each click is a step for Undo" {
  tab = open_tab(monday)
  click_tricks(tab, ["echo", "invert", "invert"])
  expect tricks(tab, 1) == "x?.?"
  expect tab.texts(role(:status)) == ["1 of 2 tricks named. Nothing clashes so far."]
  tab.click("Undo")
  expect tricks(tab, 1) == "??x?"
  tab.click("Redo")
  expect tricks(tab, 1) == "x?.?"
  tab.click(trick(1, "invert"))
  expect tricks(tab, 1) == "x???"
}

test "a tap or Space counts as a click" {
  tab = open_tab(monday)
  tab.click(trick(1, "echo"))
  for _ in 0..2 {
    if each(true, false) {
      tab.tap(trick(1, "invert"))
    } else {
      tab.press_in(trick(1, "invert"), "space")
    }
  }

  expect tricks(tab, 1) == "x?.?"
}

test "it's the latest name that comes back" {
  tab = open_tab(monday)
  click_tricks(tab, ["echo", "invert", "stretch", "stretch"])
  expect tricks(tab, 1) == "??x."
}

test "no name comes back after another mark" {
  tab = open_tab(monday)
  click_tricks(tab, ["echo", "invert"])
  tab.click(beat(1, "dancer", 2))
  tab.click(trick(1, "invert"))
  expect row(tab, 1, "dancer") == "Xx?X????" and tricks(tab, 1) == "??.?"
}

test "a first click that solves the night isn't taken back by a second" {
  tab = open_tab(monday)
  fill_bar(tab, 1, "xx.x..x.", ".xx.x..x", "invert")
  fill_bar(tab, 2, "x..xxx.x", "x.xxx..x", "reverse")
  click_tricks(tab, ["echo", "echo"])
  expect tricks(tab, 1) == "x???" and tab.is_visible("Monday, solved")
}

test "whatever was clicked before, two clicks on a blank trick add its cross and nothing else" {
  set_time_limit(120s)
  tab = open_tab(monday)
  var rng = random.new(each(1, 2, 3)), names_at_risk = 0
  for _ in 0..30 {
    (bar, at) = (1 + rng.below(2), rng.below(4))
    target = trick(bar, trick_names[at])
    (marks, before) = (marks_on(tab), tricks(tab, bar))
    tab.click(target)
    if before[at] != '?' or rng.below(2) == 0 { continue }

    tab.click(target)
    var expected = copy marks
    expected[bar * 3 - 1] = "{before[..at]}.{before[at + 1..]}"
    expect marks_on(tab) == expected
    if before.has('x') { names_at_risk += 1 }
  }

  expect names_at_risk > 0
}

// What may come between the two clicks, and whether the name still comes back after it.
table Interruption     | keeps_name: Bool {
  listen               | true
  look_at_hint         | true
  click_known_hit      | true
  rub_out_blank        | true
  redo_nothing         | true
  other_tabs_night     | true
  mark_other_bar       | false
  mark_and_rub_out     | false
  mark_and_undo        | false
  undo_and_redo        | false
  reload               | false
  visit_tuesday        | false
  other_tab_tonight    | false
  other_tab_and_undone | false
}

fn Interruption.happen(self, tab: BrowserTab, other: BrowserTab) {
  match self {
    :listen => tab.click("Listen")
    :look_at_hint => for button in ["Hint", "Put the hint away"] { tab.click(button) }
    :click_known_hit => tab.click(beat(1, "dancer", 1))
    :rub_out_blank => tab.press_in(beat(1, "dancer", 2), "backspace")
    :redo_nothing => tab.press("ctrl+shift+z")
    :other_tabs_night => for target in ["Tuesday", trick(1, "echo")] { other.click(target) }
    :mark_other_bar => tab.click(trick(2, "invert"))
    :mark_and_rub_out => for _ in 0..2 { tab.right_click(beat(1, "dancer", 2)) }
    :mark_and_undo => for target in [beat(1, "dancer", 2), "Undo"] { tab.click(target) }
    :undo_and_redo => for button in ["Undo", "Redo"] { tab.click(button) }
    :reload => tab.reload()
    :visit_tuesday => for night in ["Tuesday", "Monday"] { tab.click(night) }
    :other_tab_tonight => other.click(beat(1, "dancer", 2))
    :other_tab_and_undone => for target in [beat(1, "dancer", 2), "Undo"] { other.click(target) }
  }
}

test "the name comes back just when nothing has changed between the clicks" {
  set_time_limit(120s)
  (tab, other) = (open_tab(monday), open_tab(monday))
  interruption = Interruption.all[each(0..Interruption.all.size)]
  click_tricks(tab, ["echo", "invert"])
  interruption.happen(tab, other)
  tab.click(trick(1, "invert"))
  expect tricks(tab, 1) == if interruption.keeps_name { "x?.?" } else { "??.?" }
}

test "the keys and the right button write just the mark that they're for" {
  tab = open_tab(monday)
  invert = trick(1, "invert")
  tab.click(trick(1, "echo"))
  (first, second) = each(("click", "."), ("click", "right click"), ("x", "click"))
  for step in [first, second] {
    match step {
      "click" => tab.click(invert)
      "right click" => tab.right_click(invert)
      else => tab.press_in(invert, step)
    }
  }

  expect tricks(tab, 1) == "??.?"
}
