// Where the focus goes when the dock's buttons change under it.
import test_tabs { BrowserTab, css, open_tab, wait }
import ./player { Ear, beat, click_all, fill_bar, is_trying, monday, solve_monday, trick }
import ./sound/speaker { Speaker }

with test_tabs, Speaker = Ear {}

// The focus is the browser's own, and measuring something moves a test to a real one.
fn open_in_chromium() -> BrowserTab {
  tab = open_tab(monday)
  expect tab.bounding_box(css(".dock")).height > 0.0
  tab
}

fn open_clashing_try() -> BrowserTab {
  tab = open_in_chromium()
  click_all(tab, ["Pencil", beat(1, "dancer", 3)])
  tab
}

test "opening a try hands on the focus from a button that goes" {
  set_time_limit(120s)
  tab = open_in_chromium()
  tab.press("h")
  (button, key) =
    each(("Pencil", "enter"), ("Check", "p"), ("Fill it in", "p"), ("Put the hint away", "p"))
  tab.press_in(button, key)
  expect tab.is_focused("Ink it in")
}

test "ending a try hands the focus to Pencil" {
  set_time_limit(120s)
  tab = open_clashing_try()
  (button, key) =
    each(("Ink it in", "enter"), ("Drop it", "space"), ("Rule it out", "enter"), ("Drop it", "i"))
  tab.press_in(button, key)
  expect tab.is_focused("Pencil")
  tab.press("ctrl+z")
  expect tab.is_focused("Ink it in")
}

test "the focus isn't left on a button that's disabled as a try changes" {
  set_time_limit(120s)
  tab = open_clashing_try()
  tab.press_in("Rule it out", "ctrl+z")
  expect tab.is_focused("Ink it in")
  tab.press_in("Undo", "enter")
  expect tab.is_focused("Pencil")
  tab.press("p")
  tab.press_in("Start over", "enter")
  tab.press_in("Rub them out", "enter")
  wait(1s)
  expect tab.is_focused("Pencil")
}

test "the focus is handed on when another tab ends the try, or an ending solves the night" {
  set_time_limit(120s)
  tab = open_clashing_try()
  tab.focus("Drop it")
  open_tab(monday).click("Drop it")
  expect tab.is_focused("Pencil")

  fill_bar(tab, 1, "xx.x..x.", ".xx.x..x", "echo")
  fill_bar(tab, 2, "x..xxx..", "x.xxx..x", "reverse")
  tab.press("p")
  tab.right_click(beat(2, "dancer", 8))
  tab.press_in("Rule it out", "enter")
  expect tab.is_visible("Monday, solved") and tab.is_focused("Listen")
}

test "a focus that's elsewhere stays there, and a saved try doesn't take it" {
  set_time_limit(120s)
  tab = open_clashing_try()
  target = each(beat(2, "broom", 4), Text("Listen"))
  tab.focus(target)
  for key in ["r", "p", "d", "p", "i", "p"] {
    tab.press(key)
    expect is_trying(tab) == (key == "p") and tab.is_focused(target)
  }

  tab.reload()
  expect is_trying(tab) and not tab.is_focused("Ink it in")
}

test "solving by hints, or unsolving, hands the focus to Listen, unless it's on a beat" {
  set_time_limit(120s)
  tab = open_in_chromium()
  tab.focus("Hint")
  for _ in 0..48 { tab.press("enter") }
  expect tab.is_visible("Monday, solved") and tab.is_focused("Listen")
  tab.press("tab")
  expect tab.is_focused("Enough")
  tab.press("ctrl+z")
  expect not tab.is_visible("Monday, solved") and tab.is_focused("Listen")
  tab.press_in(beat(1, "dancer", 2), "ctrl+shift+z")
  expect tab.is_visible("Monday, solved") and tab.is_focused(beat(1, "dancer", 2))
}

// Every link and button in the dock, and one of each kind outside it.
const focus_targets: List<Text> = [
  "Listen", "Hint", "Put the hint away", "Pencil", "Check", "Encore", "Enough", "On to Tuesday",
  "Undo", "Redo", "Start over", "The Broom Answers Back", "Friday", "How to play", "Slow",
  "Listen to bar 1",
]

fn can_focus(tab: BrowserTab, target: Str) -> Bool {
  tab.is_visible(target) and tab.is_enabled(target)
}

test "as any tab solves or unsolves the night, the focus stays if it can, or else goes to Listen" {
  set_time_limit(240s)
  tab = open_in_chromium()
  solver = if each(false, true) { open_tab(monday) } else { tab }
  solve_monday(solver)
  for target in focus_targets + [beat(2, "broom", 4), trick(1, "invert")] {
    for key in ["ctrl+z", "ctrl+shift+z"] {
      if target == "Put the hint away" and tab.is_visible("Hint") { tab.press("h") }
      had_focus = can_focus(tab, target)
      if had_focus { tab.focus(target) }
      solver.press(key)
      expect tab.is_visible("Monday, solved") == (key != "ctrl+z")
      if had_focus {
        expect tab.is_focused(if can_focus(tab, target) { target } else { "Listen" })
      }
    }
  }
}

test "starting a solved night over hands the focus to Listen, and reopening its try to Ink it in" {
  set_time_limit(120s)
  tab = open_in_chromium()
  tab.press("p")
  solve_monday(tab)
  tab.press_in("Start over", "enter")
  tab.press_in("Rub them out", "enter")
  wait(1s)
  expect tab.is_focused("Listen")
  tab.press("ctrl+z")
  tab.press_in("On to Tuesday", "ctrl+z")
  expect tab.is_focused("Ink it in")
}

test "Listen doesn't take a focus that was nowhere, or that's lost by going to another night" {
  set_time_limit(120s)
  tab = open_in_chromium()
  solve_monday(tab)
  tab.focus("Undo")
  tab.click(css(".opening"))
  for key in ["ctrl+z", "ctrl+shift+z"] {
    tab.press(key)
    expect tab.is_visible("Monday, solved") == (key != "ctrl+z") and not tab.is_focused("Listen")
  }

  tab.press_in("On to Tuesday", "enter")
  expect tab.is_visible("Hint") and not tab.is_focused("Listen")
  tab.focus("Hint")
  tab.back()
  expect tab.is_visible("On to Tuesday") and not tab.is_focused("Listen")
}
