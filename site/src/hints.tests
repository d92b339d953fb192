import test_tabs { css, open_tab }
import ./player { Ear, beat, hint_until, message, row, trick }
import ./sound/speaker { Speaker }

with test_tabs, Speaker = Ear {}

test "a hint gives its reason first, and fills nothing in until it's asked to" {
  tab = open_tab("/")
  tab.click("Hint")
  expect message(tab) == "Bar 1: beat 2 has a spark, so both strike on it."
  expect tab.count(css(".hinted")) == 2 and row(tab, 1, "dancer") == "X??X????"
  expect tab.count(css("#beat-1-dancer-2.hinted, #beat-1-broom-2.hinted")) == 2
  tab.click("Fill it in")
  expect row(tab, 1, "dancer") == "Xx?X????" and row(tab, 1, "broom") == "?xX????X"
  expect tab.count(css(".hinted")) == 0
  tab.click("Undo")
  expect row(tab, 1, "dancer") == "X??X????" and row(tab, 1, "broom") == "??X????X"
}

test "a wrong mark is pointed out before anything else, even if it doesn't clash" {
  tab = open_tab("/")
  tab.click(beat(2, "dancer", 7))
  tab.click("Hint")
  expect message(tab) == "Bar 2: the dancer's beat 7 isn't a tap."
  tab.click("Rub it out")
  expect row(tab, 2, "dancer") == "???X????"
  tab.right_click(trick(1, "echo"))
  tab.click("Hint")
  expect message(tab) == "Bar 1: Echo was crossed out too soon."
}

test "a hint goes when it's put away, a mark is made or the night changes" {
  tab = open_tab("/")
  tab.click("Hint")
  tab.click(each("Put the hint away", beat(2, "dancer", 1), "Tuesday"))
  expect tab.count(css(".hinted")) == 0 and tab.is_visible("Hint")
}

test "the hints alone solve a night, and each kind of step is put in words" {
  tab = open_tab("/")
  var said = List<Text>()
  while tab.is_visible("Hint") {
    tab.click("Hint")
    said.push(message(tab))
    tab.click("Fill it in")
  }

  expect tab.is_visible("Monday, solved")
  for expected in [
    "Bar 1: the broom strikes on beat 3 and there's no spark, so the dancer rests.",
    "Bar 1: in an inversion, just one of the two strikes on beat 2. That doesn't fit, so cross out Invert.",
    "Bar 1: only Echo is left.",
    "Bar 1: in an echo, the broom's beat 8 copies the dancer's beat 7, so the dancer taps on beat 7.",
    "Bar 2: all 5 knocks are there, so the broom rests on the other beats.",
    "Bar 2: an echo never knocks on beat 1. That doesn't fit, so cross out Echo.",
    "Bar 2: a stretch can't turn 5 taps into 5 knocks, so it isn't a stretch.",
  ] {
    expect said.has(expected)
  }
}

test "a hint that crosses out a trick points at the beats that don't fit it" {
  tab = open_tab("/")
  hint_until(tab, "cross out Reverse")
  expect tab.count(css(".hinted")) == 3
  expect tab.count(css(".hinted:is(#trick-1-reverse, #beat-1-dancer-2, #beat-1-broom-7)")) == 3
}

test "a hint that says how a row ends fills in the whole of it" {
  tab = open_tab("/?week=1&day=tuesday")
  hint_until(tab, "Bar 2: all 4 taps are there, so the dancer rests on the other beats.")
  expect row(tab, 2, "dancer") == "?xx???XX"
  tab.click("Fill it in")
  expect row(tab, 2, "dancer") == ".xx...XX"
}
