import test_tabs { BoundingBox, BrowserTab, css, open_blank_tab, open_tab, wait }
import ./player { Ear, beat, monday, row, solve_monday, sunday, trick, way_to_guess, wednesday }
import ./sound/speaker { Speaker }

with test_tabs, Speaker = Ear {}

fn fits(tab: BrowserTab) -> Bool { not tab.overflows_horizontally(css("html, .dock, .trick")) }

test "nothing spills out of a phone, a tablet or a laptop" {
  set_time_limit(120s)
  tab = open_tab("/?week=12&day=sunday")
  tab.resize(each(360, 740, 1050), 740)
  tab.click("Hint")
  expect fits(tab)
  tab.visit(monday)
  solve_monday(tab)
  expect fits(tab)
}

test "each spark stands between the two beats that it marks" {
  tab = open_tab("/")
  tab.resize(each(360, 1280), 800)
  spark = tab.bounding_box(css("#bar-1 .spark"))
  for voice in ["dancer", "broom"] {
    cell = tab.bounding_box(beat(1, voice, 2))
    expect (spark.x + spark.width / 2.0 - cell.x - cell.width / 2.0).abs() < 1.0
  }
}

test "a hint scrolls its bar clear of the dock" {
  tab = open_tab(sunday)
  tab.resize(360, 740)
  tab.click(beat(6, "dancer", 7))
  tab.focus("Sunday")
  tab.press("h")
  wait(1s)
  hinted = tab.bounding_box(css(".hinted"))
  expect 0.0 < hinted.y < tab.bounding_box(css(".dock")).y - hinted.height
}

fn is_inside(box: BoundingBox, width: Int, height: Int) -> Bool {
  0.0 <= box.x <= F64(width) - box.width and 0.0 <= box.y <= F64(height) - box.height
}

test "on a phone, either way up, each hint is in view with the whole of its bar" {
  set_time_limit(240s)
  (width, height) = each((667, 320), (360, 640))
  tab = open_tab(sunday)
  tab.resize(width, height)
  while tab.is_visible("Hint") {
    tab.press("h")
    bar = tab.texts(css(".hint b"))[0][4..5]
    hint = tab.bounding_boxes(css(".hint, .message button, .hint-button"))
    clues = tab.bounding_boxes(css("#bar-{bar} :is(.beats, .total, .tricks)"))
    dock = tab.bounding_box(css(".dock"))
    expect (hint + clues).all(box => is_inside(box, width, height))
    expect not clues.any(box => box.overlaps(dock))
    expect not hint[1..].any(button => button.overlaps(hint[0]))
    tab.press("h")
  }

  expect tab.is_visible("Sunday, solved")
}

// Scrolling can bring two targets to one spot, where a quick second tap would be taken for a slip.
fn tap_all(tab: BrowserTab, targets: [Text]) {
  for target in targets {
    tab.tap(target)
    wait(1s)
  }
}

// Whether the bar can be in view with the clash's words and the buttons, and nothing covers
// another.
fn shows_dock_with(tab: BrowserTab, bar: Int, width: Int, height: Int) -> Bool {
  tab.scroll_by(css("html"), 0.0, tab.bounding_box(css("#bar-{bar}")).y - 8.0)
  wait(1s)
  clues = tab.bounding_boxes(css("#bar-{bar} :is(.bar-button, .beats, .total, .trick)"))
  controls = tab.bounding_boxes(css(".dock :is(.clash, button)"))
  dock = tab.bounding_box(css(".dock"))
  controls.size == 8
    and (clues + controls).all(box => is_inside(box, width, height))
    and not clues.any(box => box.overlaps(dock))
    and controls.all(box => controls.count(other => box.overlaps(other)) == 1)
    and fits(tab)
}

test "on a phone, either way up, a try's buttons and its clash fit in view with a whole bar" {
  set_time_limit(120s)
  (width, height) = each((667, 320), (360, 640))
  tab = open_blank_tab()
  tab.add_touch_screen()
  tab.resize(width, height)
  tab.visit(wednesday)
  tap_all(tab, way_to_guess() + [beat(1, "broom", 3)])
  expect tab.is_enabled("Rule it out") and shows_dock_with(tab, 1, width, height)

  // A broken thread has the most words, and a refusal adds to them.
  tap_all(tab, [beat(1, "broom", 3), trick(1, "invert"), beat(1, "dancer", 2)])
  expect tab.has_text(
    css(".message"),
    "is in ink. In bar 1, a thread breaks, since in an inversion",
  )
  for bar in 1..=3 { expect shows_dock_with(tab, bar, width, height) }
}

fn shows_count_with(tab: BrowserTab, bar: Int, width: Int, height: Int) -> Bool {
  if not shows_dock_with(tab, bar, width, height) { return false }
  count = tab.bounding_box(css(".count"))
  others = tab.bounding_boxes(css("#bar-{bar} :is(.beats, .tricks), .dock :is(.clash, button)"))
  is_inside(count, width, height) and not others.any(box => box.overlaps(count))
}

// The first Sunday's answer, as each bar's taps and knocks.
const sunday_rows: List<(Text, Text)> = [
  (".xx....x", "..x.x..."),
  ("x....xx.", ".xxxx..x"),
  (".xxx.x..", "..x.xxx."),
  ("xxx..x.x", ".xxx..x."),
  ("..x.x.x.", "...x.x.x"),
  ("...xx..x", "x..xx..."),
]

fn mark_opposite(tab: BrowserTab, bar: Int, voice: Str, answer: Str) {
  shown = row(tab, bar, voice)
  for at in 0..8 {
    if shown[at] == '?' {
      tab.press_in(beat(bar, voice, at + 1), if answer[at] == 'x' { "." } else { "x" })
    }
  }
}

test "on a phone, either way up, Check, its count and a clash fit in view with a whole bar" {
  set_time_limit(240s)
  tab = open_blank_tab()
  tab.add_touch_screen()
  tab.visit(sunday)
  for at, (taps, knocks) in sunday_rows {
    mark_opposite(tab, at + 1, "dancer", taps)
    mark_opposite(tab, at + 1, "broom", knocks)
  }

  for (width, height) in [(667, 320), (360, 640)] {
    tab.resize(width, height)
    tab.reload()
    tab.tap("Check")
    expect tab.texts(css(".count")) == ["69 marks are wrong."]
    expect shows_count_with(tab, 1, width, height)
  }
}

test "on a phone, either way up, the count fits with the longest clash and any bar" {
  set_time_limit(120s)
  (width, height) = each((667, 320), (360, 640))
  tab = open_blank_tab()
  tab.add_touch_screen()
  tab.resize(width, height)
  tab.visit(wednesday)
  tap_all(tab, [beat(1, "dancer", 2), beat(1, "broom", 2), trick(1, "invert"), "Check"])
  expect tab.has_text(css(".message"), "wrong. In bar 1, a thread breaks, since in an inversion")
  for bar in 1..=3 { expect shows_count_with(tab, bar, width, height) }
}

test "the dock's buttons keep to one row, or two on an upright phone, even under a finger" {
  set_time_limit(120s)
  tab = open_blank_tab()
  if each(false, true) { tab.add_touch_screen() }
  tab.visit("/")
  for width in [320, 360, 667, 721, 769, 1041, 1141] {
    tab.resize(width, 640)
    tops = Set.of(tab.bounding_boxes(css(".buttons button")).map(box => box.y.to_int()))
    expect tops.size == if width <= 360 { 2 } else { 1 }
  }
}

test "on an upright phone, no trick covers a ribbon, whichever half it leaves from" {
  tab = open_tab("/?week=1&day=thursday")
  tab.resize(each(320, 360, 600), 640)
  ribbons = tab.bounding_boxes(css(".ribbon > *"))
  expect ribbons.size == 6 and fits(tab)
  for button in tab.bounding_boxes(css(".trick")) {
    expect not ribbons.any(part => part.overlaps(button))
  }
}

test "the next night begins at the top of the page" {
  tab = open_tab("/")
  tab.resize(360, 560)
  solve_monday(tab)
  tab.click("On to Tuesday")
  wait(1s)
  expect tab.bounding_box(css("main h2")).y > 0.0
}

test "a hint that's left behind with its night doesn't scroll the next one" {
  tab = open_tab(monday)
  tab.resize(360, 400)
  tab.press("h")
  wait(1s)
  expect tab.bounding_box(css("h1")).y < 0.0
  tab.click("Sunday")
  wait(1s)
  expect tab.bounding_box(css("h1")).y > 0.0
}
