// Helpers with which the page tests read the board and play on it.
import test_tabs { BrowserTab, css }

// Bars and beats count from 1 here, as they do on the page.
pub fn beat(bar: Int, voice: Str, number: Int) -> Text { css("#beat-{bar}-{voice}-{number}") }

pub fn trick(bar: Int, name: Str) -> Text { css("#trick-{bar}-{name}") }

// A row as it's drawn, with X for a known hit, x for a hit, a dot for a rest and ? for a blank.
pub fn row(tab: BrowserTab, bar: Int, voice: Str) -> Text {
  var text = ""
  for number in 1..=8 {
    is_printed = tab.count(css("#beat-{bar}-{voice}-{number}.printed")) == 1
    text += match tab.attribute(beat(bar, voice, number), "data-mark") else "" {
      "yes" => if is_printed { "X" } else { "x" }
      "no" => "."
      else => "?"
    }
  }

  text
}

// Clicks each hit of the rhythm that's still blank.
pub fn fill_row(tab: BrowserTab, bar: Int, voice: Str, rhythm: Str) {
  shown = row(tab, bar, voice)
  for at in 0..8 {
    if rhythm[at] == 'x' and shown[at] == '?' { tab.click(beat(bar, voice, at + 1)) }
  }
}

pub fn fill_bar(tab: BrowserTab, bar: Int, taps: Str, knocks: Str, trick_name: Str) {
  fill_row(tab, bar, "dancer", taps)
  fill_row(tab, bar, "broom", knocks)
  tab.click(trick(bar, trick_name))
}

// The first Monday's answer, which was worked out by hand from its clues.
pub fn solve_monday(tab: BrowserTab) {
  fill_bar(tab, 1, "xx.x..x.", ".xx.x..x", "echo")
  fill_bar(tab, 2, "x..xxx.x", "x.xxx..x", "reverse")
}
