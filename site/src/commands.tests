import test_tabs { css, open_tab, wait }
import ./player { Ear, beat, heard, monday, row, solve_monday, trick }
import ./sound/speaker { Speaker }

with test_tabs, Speaker = Ear {}

test "the arrows go through the beats and the tricks, and stop at the edges" {
  tab = open_tab("/")
  tab.focus(beat(1, "dancer", 1))
  for (key, target) in [
    ("left", beat(1, "dancer", 1)),
    ("up", beat(1, "dancer", 1)),
    ("end", beat(1, "dancer", 8)),
    ("down", beat(1, "broom", 8)),
    ("down", trick(1, "stretch")),
    ("left", trick(1, "invert")),
    ("down", beat(2, "dancer", 5)),
    ("right", beat(2, "dancer", 6)),
  ] {
    tab.press(key)
    expect tab.is_focused(target)
  }
}

test "keys mark the place that has the focus" {
  tab = open_tab("/")
  tab.press_in(beat(1, "dancer", 2), "x")
  tab.press("right")
  tab.press(".")
  expect row(tab, 1, "dancer") == "Xx.X????"
  tab.press("backspace")
  tab.press_in(beat(1, "dancer", 7), "space")
  expect row(tab, 1, "dancer") == "Xx?X??x?"
  tab.press_in("Listen to bar 2", "x")
  expect row(tab, 1, "dancer") == "Xx?X??x?"
}

test "the grid always has one stop for Tab, even after a longer night" {
  tab = open_tab("/?week=1&day=thursday")
  tab.focus(trick(4, "echo"))
  expect tab.attribute(css(".board [tabindex='0']"), "id") == "trick-4-echo"
  tab.click("Monday")
  expect tab.attribute(css(".board [tabindex='0']"), "id") == "beat-1-dancer-1"
}

test "the page's shortcuts do what the help says" {
  tab = open_tab("/")
  tab.press("h")
  tab.press("h")
  expect row(tab, 1, "dancer") == "Xx?X????"
  tab.press("ctrl+z")
  expect row(tab, 1, "dancer") == "X??X????"
  tab.press("ctrl+shift+z")
  expect row(tab, 1, "dancer") == "Xx?X????"
  tab.press("m")
  expect tab.attribute("Mute", "aria-pressed") == "true"
  tab.press("l")
  expect tab.is_visible("Stop")
  tab.press("l")
  expect tab.is_visible("Listen")
}

test "asking for a hint on a solved night does nothing" {
  tab = open_tab("/")
  solve_monday(tab)
  tab.press("h")
  expect tab.count(css(".hinted")) == 0 and tab.is_visible("Monday, solved")
}

test "a key that's held down acts once" {
  tab = open_tab("/")
  tab.focus(beat(1, "dancer", 7))
  for key in ["x", "h"] {
    tab.key_down(key)
    for _ in 0..3 { tab.key_repeat(key) }
    tab.key_up(key)
  }

  expect row(tab, 1, "dancer") == "X??X??x?" and tab.is_visible("Fill it in")
}

test "M mutes the cards in How to play, and H leaves the puzzle alone" {
  tab = open_tab("/")
  tab.click("How to play")
  tab.press("m")
  tab.click(css("dialog .trick-card.echo"))
  wait(10s)
  expect heard().is_empty()
  tab.press("h")
  tab.click("Back to the puzzle")
  expect tab.attribute("Mute", "aria-pressed") == "true" and tab.count(css(".hint, .hinted")) == 0
}

test "wherever the focus is in How to play, M mutes and unmutes, and no other key does anything" {
  set_time_limit(120s)
  tab = open_tab(monday)
  for target in [beat(1, "dancer", 2), beat(1, "dancer", 7), "Undo"] { tab.click(target) }
  before = tab.screen()
  tab.click("How to play")
  tab.focus(css(each("dialog h2", "dialog .trick-card.invert", "dialog footer button")))
  listed = page_keys.map(it => Text(it.keys)) + ["x", ".", "backspace"]
  for keys in listed {
    for is_first in [true, false] {
      tab.press(keys.replace("mod", "ctrl"))
      is_muted = tab.count(css(".options [aria-pressed=true]", text: "Mute")) == 1
      expect is_muted == (keys == "m" and is_first)
      expect row(tab, 1, "dancer") == "Xx?X????" and tab.count(css(".hinted")) == 0
      expect tab.texts(css(".listen")) == ["Listen"]
    }
  }

  tab.click("Back to the puzzle")
  expect tab.screen() == before
}
