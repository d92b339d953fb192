import test_tabs { css, open_tab }
import ./player { Ear, beat, is_trying, message, monday }
import ./sound/speaker { Speaker }

with test_tabs, Speaker = Ear {}

const first_advice = "Click a beat once for a hit, and twice for a rest."

test "a hint stays through a click on a known hit, and goes with Backspace on a blank" {
  tab = open_tab(monday)
  tab.press("h")
  tab.click(beat(1, "dancer", 1))
  expect message(tab) == "Bar 1: beat 2 has a spark, so both strike on it."
  tab.press_in(beat(1, "dancer", 3), "backspace")
  expect message(tab) == first_advice and tab.count(css(".hinted")) == 0
  expect tab.is_disabled("Undo")
}

test "a refusal stays through keys that have nothing to do, and goes with Backspace on a blank" {
  tab = open_tab(monday)
  tab.press("p")
  tab.click(beat(1, "dancer", 1))
  refusal = "Pencil can't go there, since the dancer's beat 1 is a known hit."
  advice = "A try is open, and your first mark in pencil will be the guess."
  expect message(tab) == "{refusal} {advice}"
  for key in ["c", "h", "p", "r"] {
    tab.press(key)
    expect message(tab) == "{refusal} {advice}"
  }

  tab.press_in(beat(1, "dancer", 3), "backspace")
  expect message(tab) == advice
  tab.click("Undo")
  expect not is_trying(tab) and message(tab) == first_advice
  expect tab.count(css(".count, .hint, .hinted")) == 0
}

test "a hint that's asked for on a solved night doesn't appear when Undo unsolves it" {
  tab = open_tab(monday)
  for _ in 0..48 { tab.press("h") }
  expect tab.is_visible("Monday, solved")
  tab.press("h")
  tab.press("ctrl+z")
  expect tab.count(css(".hint, .hinted")) == 0
  expect message(tab)
    == "Every trick is named, but it isn't solved yet. Follow the threads to the blank beats."
}
