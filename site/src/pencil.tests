import test_tabs { css, open_tab, role }
import ./player { Ear, beat, cell_ids, click_all, fill_bar, fill_row, guess_on, heard, is_trying }
import ./player { letter_on, marks_on, message, monday, pencil_on, row, solve_monday, sunday }
import ./player { trick, tricks }
import ./sound/speaker { Speaker }

with test_tabs, Speaker = Ear {}

test "pencil keeps off the ink, travels along a ribbon, and is dropped or inked in" {
  tab = open_tab(monday)
  click_all(tab, [beat(1, "dancer", 2), trick(1, "echo")])
  (ink, sounds) = (marks_on(tab), heard())
  tab.press("p")
  tab.click(beat(1, "dancer", 2))
  expect tab.texts(css(".message b"))
    == ["Pencil can't go there, since the dancer's beat 2 is in ink."]
  tab.click(trick(1, "reverse"))
  expect tab.texts(css(".message b")) == ["Pencil can't go there, since Echo is named in ink."]
  tab.right_click(trick(1, "invert"))
  expect tab.texts(css(".message b")) == ["Pencil can't go there, since Echo is named in ink."]
  expect marks_on(tab) == ink and heard() == sounds

  tab.click(beat(1, "broom", 5))
  both: List<Text> = ["Xx?X????", "??X?x??X", "x???", "x??X????", "??X?????", "????"]
  expect marks_on(tab) == both and pencil_on(tab) == ["beat-1-broom-5", "beat-2-dancer-1"]
  expect tab.name_of(beat(2, "dancer", 1)) == "Bar 2, dancer, beat 1: tap, in pencil, the guess"
  expect tab.texts(role(:status))
    == ["The guess is that in bar 1, the broom knocks on beat 5. Nothing clashes so far."]

  tab.click("Drop it")
  expect marks_on(tab) == ink and not is_trying(tab)
  click_all(tab, ["Undo", "Ink it in"])
  expect marks_on(tab) == both and pencil_on(tab).is_empty() and not is_trying(tab)
}

test "a refusal is said beside a clash, is no step for Undo, and doesn't come between two clicks" {
  tab = open_tab(monday)
  tab.right_click(trick(1, "stretch"))
  click_all(tab, ["Pencil", beat(1, "dancer", 3), trick(1, "echo"), trick(1, "invert")])
  (target, why) = each(
    (beat(1, "dancer", 1), "the dancer's beat 1 is a known hit"),
    (trick(1, "stretch"), "Stretch is crossed out in ink"),
  )
  tab.press_in(target, each("x", ".", "backspace", "space"))
  clash = "In bar 1, both strike on beat 3, which has no spark."
  expect tab.texts(role(:status)) == ["Pencil can't go there, since {why}. {clash}"]
  tab.click(trick(1, "invert"))
  expect tricks(tab, 1) == "x?.." and tab.texts(role(:status)) == [clash]
  click_all(tab, ["Undo", "Undo"])
  expect tricks(tab, 1) == "x??."
}

test "a name that comes back after two clicks is the guess again" {
  tab = open_tab(monday)
  click_all(tab, ["Pencil", trick(1, "echo"), beat(1, "dancer", 7), trick(1, "invert")])
  expect guess_on(tab) == ["beat-1-dancer-7"]
  tab.click(trick(1, "invert"))
  expect tricks(tab, 1) == "x?.?" and guess_on(tab) == ["trick-1-echo"]
  expect tab.name_of(trick(1, "invert")) == "Bar 1, Invert, crossed out, in pencil"
}

test "totals and threads count pencil as they do ink" {
  tab = open_tab(monday)
  click_all(tab, ["Pencil", beat(1, "dancer", 2), beat(1, "dancer", 7), beat(1, "broom", 2)])
  tab.click(trick(1, "echo"))
  expect tab.texts(css(".total.reached")) == ["4 taps"] and tab.count(css(".thread.taut")) == 3
}

test "the pencil mark that spells the answer inks the try and solves the night, in one step" {
  tab = open_tab(monday)
  fill_bar(tab, 1, "xx.x..x.", ".xx.x..x", "echo")
  tab.click("Pencil")
  fill_row(tab, 2, "dancer", "x..xxx.x")
  fill_row(tab, 2, "broom", "x.xxx..x")
  pencil = pencil_on(tab)
  tab.click(trick(2, "reverse"))
  expect tab.is_visible("Monday, solved") and tab.count(css(".music")) == 1
  expect pencil_on(tab).is_empty() and not is_trying(tab)

  tab.click("Undo")
  expect is_trying(tab) and pencil.size == 7 and pencil_on(tab) == pencil
  expect tricks(tab, 2) == "????" and tab.count(css(".night.lit, .music")) == 0
}

test "rubbing out the one wrong pencil mark solves the night too" {
  tab = open_tab(monday)
  click_all(tab, ["Pencil", beat(1, "dancer", 3)])
  solve_monday(tab)
  expect is_trying(tab)
  tab.press_in(beat(1, "dancer", 3), "backspace")
  tab.reload()
  expect tab.is_visible("Monday, solved") and pencil_on(tab).is_empty()
}

test "a try puts the hint away and gives none, and opening it is a step for Undo" {
  tab = open_tab(monday)
  tab.click("Hint")
  expect tab.count(css(".hint")) == 1
  tab.click("Pencil")
  for _ in 0..2 {
    expect tab.count(css(".hint, .hinted, .hint-button")) == 0
    tab.press("h")
  }

  click_all(tab, [beat(1, "dancer", 2), "Undo"])
  expect is_trying(tab) and row(tab, 1, "dancer") == "X??X????"
  tab.click("Undo")
  expect not is_trying(tab) and tab.is_disabled("Undo") and tab.count(css(".hint")) == 0
}

test "I and D end a try, and a key that doesn't apply does nothing" {
  tab = open_tab(monday)
  tab.click("Hint")
  for key in ["i", "d", "r"] { tab.press(key) }
  expect tab.count(css(".hint")) == 1 and tab.is_disabled("Undo")

  (key, left) = each(("i", "Xx?X????"), ("d", "X??X????"))
  tab.focus(beat(1, "dancer", 2))
  for it in ["p", "x", "p", key] { tab.press(it) }
  expect row(tab, 1, "dancer") == left and not is_trying(tab)
}

test "a solved night takes no try" {
  tab = open_tab(monday)
  solve_monday(tab)
  tab.press("p")
  expect not tab.is_visible("Pencil") and not is_trying(tab)
  tab.click("Undo")
  expect tricks(tab, 2) == "????"
}

test "a refusal is left behind with its night, even for a shorter one that has a try open" {
  tab = open_tab(monday)
  click_all(tab, ["Pencil", "Sunday", "Pencil", beat(6, "broom", 1)])
  expect tab.has_text(role(:status), "the broom's beat 1 is a known hit")
  tab.click("Monday")
  expect tab.texts(role(:status))
    == ["A try is open, and your first mark in pencil will be the guess."]
}

test "pencil goes on every blank of the longest night, and is dropped from them all" {
  set_time_limit(120s)
  tab = open_tab(sunday)
  ids = [1, 2, 3, 4, 5, 6].flat_map(bar => cell_ids(bar))
  before = ids.map(id => letter_on(tab, id))
  expect before.count(it => it == "X") == 7 and before.all(it => it is "X" | "?")

  tab.press("p")
  for id in ids {
    if letter_on(tab, id) != "?" { continue }
    tab.right_click(css("#{id}"))
    expect not message(tab).contains("Pencil can't go there")
  }

  expect ids.map(id => letter_on(tab, id)) == before.map(it => it.replace("?", "."))
  expect pencil_on(tab) == ids.filter(id => letter_on(tab, id) != "X")
  expect tab.count(css(".beat.pencil")) == 89 and tab.count(css(".trick.pencil")) == 24
  expect guess_on(tab) == ["beat-1-dancer-1"]

  tab.click("Drop it")
  expect ids.map(id => letter_on(tab, id)) == before and not is_trying(tab)
}
