import test_tabs { BrowserTab, css, open_tab }
import ./player { Ear, beat, monday, row, trick, tricks }
import ./sound/speaker { Speaker }

with test_tabs, Speaker = Ear {}

test "a week with no day opens its Monday, and a day may have capitals" {
  (typed, usual, day) = each(
    ("/?week=5", "/?week=5&day=monday", "Mon"),
    ("/?week=5&day=Friday", "/?week=5&day=friday", "Fri"),
  )
  tab = open_tab(typed)
  expect tab.address() == usual
  expect tab.is_visible("Week 5") and tab.texts(css("[aria-current]")) == [day]
}

test "an address that names no night becomes the last marked one's, with no extra step for Back" {
  tab = open_tab("/?week=2&day=friday")
  tab.click(trick(1, "echo"))
  tab.click("Tuesday")
  tab.visit(each("/", "/?day=sunday", "/?week=0&day=monday", "/?week=5&day=funday"))
  expect tab.address() == "/?week=2&day=friday" and tricks(tab, 1) == "x???"
  tab.back()
  expect tab.address() == "/?week=2&day=tuesday"
}

test "the heading leads to the night last marked, or else to the first" {
  tab = open_tab("/?week=2&day=friday")
  tab.click("The Broom Answers Back")
  expect tab.address() == "/?week=1&day=monday"
  tab.back()
  tab.click(trick(1, "echo"))
  tab.visit(monday)
  tab.click(css("h1 a"))
  expect tab.address() == "/?week=2&day=friday" and tricks(tab, 1) == "x???"
}

// Where the heading leads, and where the address with no night does.
fn ways_back(tab: BrowserTab) -> List<Text> {
  heading = tab.attribute(css("h1 a"), "href") else "nowhere"
  tab.visit("/")
  ["/{heading}", tab.address()]
}

test "Backspace on a blank doesn't make a night the last marked, but rubbing out a mark does" {
  tab = open_tab(monday)
  tab.click(beat(1, "dancer", 2))
  tab.click("Friday")
  tab.press_in(beat(1, "dancer", 1), "backspace")
  expect ways_back(tab) == ["/?week=1&day=monday", "/?week=1&day=monday"]
  tab.click("Friday")
  tab.click(beat(1, "dancer", 1))
  tab.press("backspace")
  expect tab.is_disabled("Start over")
  expect ways_back(tab) == ["/?week=1&day=friday", "/?week=1&day=friday"]
}

// What may stand for each part of an address, and what it names, if anything.
const weeks: List<(Text, Int?)> = [
  ("week=3", 3), ("week=03", 3), ("", none), ("week=", none), ("week=-3", none), ("week=3x", none),
]

const days: List<(Text, Text?)> = [
  ("day=tuesday", "tuesday"),
  ("day=TUESday", "tuesday"),
  ("", "monday"),
  ("day=", "monday"),
  ("day=tue", none),
]

// The week, the day and the clues, without the player's marks.
fn puzzle_in(tab: BrowserTab) -> List<Text> {
  tab.texts(css(".weeks, main h2, .total")) + [1, 2].map(bar => row(tab, bar, "dancer"))
}

test "whatever is typed, the address becomes one that opens the same puzzle for anyone" {
  set_time_limit(120s)
  (tab, friend) =
    (open_tab("/?week=2&day=monday"), open_tab("/?week=4&day=monday", browser: "phone"))
  for it in [tab, friend] { it.click(trick(1, "echo")) }
  (week_part, week) = weeks[each(0..weeks.size)]
  for (day_part, day) in days {
    tab.visit("/?{week_part}&{day_part}")
    expect tab.address() == match (week, day) {
      (some(number), some(name)) => "/?week={number}&day={name}"
      else => "/?week=2&day=monday"
    }

    friend.visit(tab.address())
    expect puzzle_in(friend) == puzzle_in(tab) and friend.address() == tab.address()
  }
}

test "a tab stays on its night when another marks a different one, and its heading follows" {
  (tab, other) = (open_tab("/"), open_tab("/?week=2&day=friday"))
  before = puzzle_in(tab)
  other.click(trick(1, "echo"))
  if each(false, true) { tab.reload() }
  expect puzzle_in(tab) == before and tab.address() == "/?week=1&day=monday"
  expect tab.attribute(css("h1 a"), "href") == "?week=2&day=friday"
}
