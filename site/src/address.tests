import test_tabs { css, open_tab }
import ./player { Ear, puzzle_in, trick }
import ./sound/speaker { Speaker }

with test_tabs, Speaker = Ear {}

test "a week with no day opens its Monday, and a day may have capitals" {
  (typed, usual, day) = each(
    ("/?week=5", "/?week=5&day=monday", "Mon"),
    ("/?week=5&day=Friday", "/?week=5&day=friday", "Fri"),
  )
  tab = open_tab(typed)
  expect tab.address() == usual
  expect tab.is_visible("Week 5") and tab.texts(css("[aria-current]")) == [day]
}

// What may stand for each part of an address, and what it names, if anything.
const weeks: List<(Text, Int?)> = [
  ("week=3", 3), ("week=03", 3), ("", none), ("week=", none), ("week=-3", none), ("week=3x", none),
]

const days: List<(Text, Text?)> = [
  ("day=tuesday", "tuesday"),
  ("day=TUESday", "tuesday"),
  ("", "monday"),
  ("day=", "monday"),
  ("day=tue", none),
]

test "whatever is typed, the address becomes one that opens the same puzzle for anyone" {
  set_time_limit(120s)
  (tab, friend) =
    (open_tab("/?week=2&day=monday"), open_tab("/?week=4&day=monday", browser: "phone"))
  for it in [tab, friend] { it.click(trick(1, "echo")) }
  (week_part, week) = weeks[each(0..weeks.size)]
  for (day_part, day) in days {
    tab.visit("/?{week_part}&{day_part}")
    expect tab.address() == match (week, day) {
      (some(number), some(name)) => "/?week={number}&day={name}"
      else => "/?week=2&day=monday"
    }

    friend.visit(tab.address())
    expect puzzle_in(friend) == puzzle_in(tab) and friend.address() == tab.address()
  }
}

test "an address that makes no sense opens the first night" {
  tab = open_tab(each("/?week=0&day=friday", "/?week=x&day=friday", "/?week=2&day=someday"))
  expect tab.is_visible("Week 1") and tab.texts(css("[aria-current]")) == ["Mon"]
}
