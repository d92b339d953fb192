import test_tabs { BrowserTab, css, open_tab, role }
import ../player { Ear, beat, monday, trick }
import ../sound/speaker { Speaker }

with test_tabs, Speaker = Ear {}

// Each thread as the dancer's beat that it starts from, or a dot if it's a stub.
fn thread_sources(tab: BrowserTab) -> Text {
  var text = ""
  for number in 1..=8 {
    path = tab.attribute(css("#bar-1 .thread:nth-of-type({number + 1})"), "d") else ""
    (start, _) = path[1..].cut(' ')
    is_stub = not path.has('C')
    expect is_stub or path.ends_with(" {number * 100 - 50} 87")
    text += if is_stub { "." } else { "{((start.to_int() else 0) + 50) / 100}" }
  }

  text
}

test "naming a trick draws its threads" {
  tab = open_tab("/")
  expect tab.count(css("#bar-1 .thread")) == 0
  for (name, sources) in [
    ("echo", ".1234567"),
    ("reverse", "87654321"),
    ("invert", "12345678"),
    ("stretch", "1.2.3.4."),
  ] {
    tab.click(trick(1, name))
    expect thread_sources(tab) == sources
  }
}

test "a hit on both rows without a spark is pointed out until it's mended" {
  tab = open_tab("/")
  tab.click(beat(1, "dancer", 3))
  expect tab.texts(role(:status)) == ["In bar 1, both strike on beat 3, which has no spark."]
  expect tab.count(css(".clashing")) == 2
  expect tab.count(css("#beat-1-dancer-3.clashing, #beat-1-broom-3.clashing")) == 2
  tab.click(beat(1, "dancer", 3))
  expect tab.texts(role(:status)) == ["0 of 2 tricks named. Nothing clashes so far."]
  expect tab.count(css(".clashing")) == 0
}

test "a total shows when it's reached, and when it's passed" {
  tab = open_tab("/")
  tab.click(beat(1, "dancer", 2))
  expect tab.count(css(".total.reached")) == 0
  tab.click(beat(1, "dancer", 5))
  expect tab.texts(css(".total.reached")) == ["4 taps"]
  tab.click(beat(1, "dancer", 6))
  expect tab.texts(role(:status)) == ["In bar 1, there are more than 4 taps."]
  expect tab.texts(css(".total.clashing")) == ["4 taps"]
}

test "a trick that doesn't fit breaks a thread" {
  tab = open_tab("/")
  tab.click(trick(1, "stretch"))
  expect tab.texts(role(:status))
    == ["In bar 1, a thread breaks, since a stretch never knocks on beat 8."]
  expect tab.count(css(".thread.broken")) == 1
  tab.click(trick(1, "echo"))
  expect tab.texts(role(:status)) == ["1 of 2 tricks named. Nothing clashes so far."]
  tab.right_click(beat(1, "dancer", 7))
  expect tab.has_text(role(:status), "in an echo, the broom's beat 8 copies the dancer's beat 7")
}

test "pointing at a beat lights up its twin, and the other end of its thread" {
  tab = open_tab("/")
  tab.hover(beat(1, "broom", 6))
  expect tab.attribute(css(".tied"), "id") == "beat-2-dancer-2"
  tab.click(trick(1, "reverse"))
  expect tab.count(css(".tied")) == 0
  tab.hover(beat(1, "broom", 6))
  expect tab.count(css(".tied")) == 2 and tab.count(css("#beat-1-dancer-3.tied")) == 1
  tab.click(trick(1, "echo"))
  tab.focus(beat(1, "dancer", 2))
  expect tab.attribute(css(".tied"), "id") == "beat-1-broom-3"
}

test "the pointer puts out no light by crossing a trick, but the focus does by going there" {
  tab = open_tab(monday)
  tab.hover(css("h1"))
  tab.focus(beat(1, "broom", 6))
  expect tab.attribute(css(".tied"), "id") == "beat-2-dancer-2"
  for target in [trick(1, "echo"), css("h1")] {
    tab.hover(target)
    expect tab.attribute(css(".tied"), "id") == "beat-2-dancer-2"
  }

  tab.focus(trick(1, "echo"))
  expect tab.count(css(".tied")) == 0
}

test "with every trick named, the page says that there's more to do" {
  tab = open_tab("/")
  tab.click(trick(1, "echo"))
  tab.click(trick(2, "reverse"))
  expect tab.has_text(role(:status), "Every trick is named, but it isn't solved yet.")
}

test "a thread is lit where it leads to a knock" {
  tab = open_tab("/")
  tab.click(trick(1, "echo"))
  expect tab.count(css(".thread.taut")) == 2
  expect tab.count(css(".thread.taut:is([d$=' 250 87'], [d$=' 750 87'])")) == 2
}

test "a screen reader is told of each ribbon, rug and bare floor" {
  tab = open_tab("/?week=1&day=friday")
  expect tab.name_of(css("#bar-1 .ribbon"))
    == "The next bar opens with the first half of this reply"
  expect tab.name_of(css("#bar-3 .ribbon"))
    == "The next bar opens with the second half of this reply"
  expect tab.name_of(css("#bar-1 .floor")) == "No sparks"
  expect tab.name_of(css("#bar-4 .floor")) == "A rug hides the sparks"
}
