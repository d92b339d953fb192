import test_tabs { css, open_tab, wait }
import ../player { beat, fill_row, listen, heard, Ear }
import ./speaker { Speaker }

with test_tabs, Speaker = Ear {}

// How long it is from a press to the first beat.
const count_in = 200ms

test "the dancer's bar and then the reply are heard as they're marked, and no more" {
  tab = open_tab("/")
  expect listen(tab, "Listen to bar 1") == "t..t...." + "..k....k"
  fill_row(tab, 1, "dancer", ".x......")
  tab.right_click(beat(1, "broom", 5))
  expect listen(tab, "Listen to bar 1") == "tt.t...." + "..k....k"
}

test "the whole night can be heard with both voices together" {
  tab = open_tab("/")
  fill_row(tab, 2, "broom", "...x....")
  tab.click("Together")
  expect listen(tab, "Listen") == "t.kt...k" + "..kb...."
}

test "marking a hit sounds it, and marking a rest doesn't" {
  tab = open_tab("/")
  tab.click(beat(1, "broom", 2))
  tab.click(beat(1, "broom", 2))
  tab.click(beat(1, "dancer", 2))
  expect heard() == [:knock, :toe]
}

test "the playhead keeps time, and goes when it's over" {
  tab = open_tab("/")
  tab.click("Listen to bar 2")
  wait(count_in + 220ms * 2 + 100ms)
  expect tab.attribute(css(".beat.playing"), "id") == "beat-2-dancer-3"
  wait(220ms * 8)
  expect tab.attribute(css(".beat.playing"), "id") == "beat-2-broom-3"
  wait(220ms * 6)
  expect tab.count(css(".beat.playing")) == 0 and tab.is_visible("Listen to bar 2")
}

test "Slow leaves longer between the beats" {
  tab = open_tab("/")
  tab.click("Slow")
  tab.click("Listen")
  wait(count_in + 380ms * 4 + 100ms)
  expect tab.attribute(css(".beat.playing"), "id") == "beat-1-dancer-5"
}

test "stopping, or hiding the tab, ends the sound" {
  tab = open_tab("/")
  tab.click("Listen")
  wait(1s)
  if each(true, false) { tab.click("Stop") } else { tab.hide() }
  count = heard().size
  wait(2s)
  expect count > 0 and heard().size == count
  expect tab.count(css(".beat.playing")) == 0 and tab.is_visible("Listen")
}

test "starting one bar stops another" {
  tab = open_tab("/")
  tab.click("Listen to bar 1")
  wait(500ms)
  expect listen(tab, "Listen to bar 2") == "...t...." + "..k....."
}

test "with the sound off, the playhead still moves" {
  tab = open_tab("/")
  tab.click("Mute")
  tab.click("Listen")
  wait(1s)
  expect tab.count(css(".beat.playing")) == 1 and heard().is_empty()
}
