import random
import test_tabs { BrowserTab, css, open_tab, wait }
import ../player { Ear, beat, fill_row, heard, listen, trick }
import ./speaker { Speaker }

with test_tabs, Speaker = Ear {}

// How long it is from a press to the first beat.
const count_in = 200ms

test "the dancer's bar and then the reply are heard as they're marked, and no more" {
  tab = open_tab("/")
  expect listen(tab, "Listen to bar 1") == "t..t...." + "..k....k"
  fill_row(tab, 1, "dancer", ".x......")
  tab.right_click(beat(1, "broom", 5))
  expect listen(tab, "Listen to bar 1") == "tt.t...." + "..k....k"
}

test "the whole night can be heard with both voices together" {
  tab = open_tab("/")
  fill_row(tab, 2, "broom", "...x....")
  tab.click("Together")
  expect listen(tab, "Listen") == "t.kt...k" + "..kb...."
}

// What the rows on the screen should sound like, in the letters of `listen`.
fn written_score(tab: BrowserTab, style: Style) -> Text {
  screen = tab.screen().replace("known ", "")
  var score = ""
  for bar in 1..=tab.count(css(".bar")) {
    taps = List.filled_by(8, at => screen.contains("Bar {bar}, dancer, beat {at + 1}: tap"))
    knocks = List.filled_by(8, at => screen.contains("Bar {bar}, broom, beat {at + 1}: knock"))
    if style == :together {
      for at in 0..8 { score += letter_for(taps[at], knocks[at]) }
    } else {
      for is_hit in taps { score += letter_for(is_hit, false) }
      for is_hit in knocks { score += letter_for(false, is_hit) }
    }
  }

  score
}

table letter_for(taps: Bool, knocks: Bool) -> Str {
  true  | true  => "b"
  true  | false => "t"
  false | true  => "k"
  false | false => "."
}

test "marks that are made at random, right or wrong, are heard just as they're written" {
  set_time_limit(120s)
  tab = open_tab("/?week=1&day={each("tuesday", "friday")}")
  chosen = each(Style.all)
  var rng = random.new(each(1, 2, 3))
  for _ in 0..24 {
    bar = rng.below(tab.count(css(".bar"))) + 1
    target = beat(bar, Voice.all[rng.below(2)].name, rng.below(8) + 1)
    match rng.below(5) {
      0 => tab.click(trick(bar, Trick.all[rng.below(4)].name))
      1 => tab.right_click(target)
      else => tab.click(target)
    }
  }

  tab.click(chosen.label)
  expect listen(tab, "Listen") == written_score(tab, chosen)
}

test "a hint isn't heard, and nor are the marks that it only supposes" {
  tab = open_tab("/?week=1&day=saturday")
  var before_hint = written_score(tab, :in_turn)
  tab.click("Hint")
  expect listen(tab, "Listen") == before_hint
  while tab.count(css(".beat.supposed[data-mark=yes]")) == 0 {
    tab.click("Fill it in")
    before_hint = written_score(tab, :in_turn)
    tab.click("Hint")
  }

  expect listen(tab, "Listen") == before_hint
}

test "a wrong hit sounds just as a right one does" {
  tab = open_tab("/")

  // The answer has a tap on 7 but not on 5, and a knock on 5 but not on 6.
  for (voice, number) in [("dancer", 7), ("dancer", 5), ("broom", 5), ("broom", 6)] {
    tab.click(beat(1, voice, number))
  }

  expect heard() == [:heel, :heel, :knock, :knock]
  expect Speaker.play.calls.all(call => call.args.delay == 0ms)
}

test "marking a hit sounds it, and marking a rest doesn't" {
  tab = open_tab("/")
  tab.click(beat(1, "broom", 2))
  tab.click(beat(1, "broom", 2))
  tab.click(beat(1, "dancer", 2))
  expect heard() == [:knock, :toe]
}

test "pencil hits are soft, as they're marked and when they're listened to, until they're inked" {
  tab = open_tab("/")
  tab.click("Pencil")
  tab.click(beat(1, "dancer", 2))
  expect listen(tab, "Listen to bar 1") == "tp.t...." + "..k....k"

  // The answer has a knock on 5, but no tap there.
  before = heard().size
  for voice in ["dancer", "broom"] { tab.click(beat(1, voice, 5)) }
  expect heard()[0] == :soft_toe and heard()[before..] == [:soft_heel, :soft_knock]
  expect listen(tab, "Listen") == "tp.tp..." + "..k.q..k" + "p..t...." + "..k....."
  expect listen(tab, css(".trick-card.echo")) == "tt.t...t" + ".kk.k..."
  tab.click("Ink it in")
  expect listen(tab, "Listen to bar 1") == "tt.tt..." + "..k.k..k"
}

test "the playhead keeps time, and goes when it's over" {
  tab = open_tab("/")
  tab.click("Listen to bar 2")
  wait(count_in + 220ms * 2 + 100ms)
  expect tab.attribute(css(".beat.playing"), "id") == "beat-2-dancer-3"
  wait(220ms * 8)
  expect tab.attribute(css(".beat.playing"), "id") == "beat-2-broom-3"
  wait(220ms * 6)
  expect tab.count(css(".beat.playing")) == 0 and tab.is_visible("Listen to bar 2")
}

test "Slow leaves longer between the beats" {
  tab = open_tab("/")
  tab.click("Slow")
  tab.click("Listen")
  wait(count_in + 380ms * 4 + 100ms)
  expect tab.attribute(css(".beat.playing"), "id") == "beat-1-dancer-5"
}

test "stopping, or hiding the tab, ends the sound" {
  tab = open_tab("/")
  tab.click("Listen")
  wait(1s)
  if each(true, false) { tab.click("Stop") } else { tab.hide() }
  count = heard().size
  wait(2s)
  expect count > 0 and heard().size == count
  expect tab.count(css(".beat.playing")) == 0 and tab.is_visible("Listen")
}

test "starting one bar stops another" {
  tab = open_tab("/")
  tab.click("Listen to bar 1")
  wait(500ms)
  expect listen(tab, "Listen to bar 2") == "...t...." + "..k....."
}

test "with the sound off, the playhead still moves" {
  tab = open_tab("/")
  tab.click("Mute")
  tab.click("Listen")
  wait(1s)
  expect tab.count(css(".beat.playing")) == 1 and heard().is_empty()
}
