import test_tabs { BoundingBox, BrowserTab, css, open_tab, wait }
import ./player { Ear, beat, solve_monday }
import ./sound/speaker { Speaker }

with test_tabs, Speaker = Ear {}

fn fits(tab: BrowserTab) -> Bool { not tab.overflows_horizontally(css("html, .dock, .trick")) }

test "nothing spills out of a phone, a tablet or a laptop" {
  set_time_limit(120s)
  tab = open_tab("/?week=12&day=sunday")
  tab.resize(each(360, 740, 1050), 740)
  tab.click("Hint")
  expect fits(tab)
  tab.visit("/?week=1&day=monday")
  solve_monday(tab)
  expect fits(tab)
}

test "each spark stands between the two beats that it marks" {
  tab = open_tab("/")
  tab.resize(each(360, 1280), 800)
  spark = tab.bounding_box(css("#bar-1 .spark"))
  for voice in ["dancer", "broom"] {
    cell = tab.bounding_box(beat(1, voice, 2))
    expect (spark.x + spark.width / 2.0 - cell.x - cell.width / 2.0).abs() < 1.0
  }
}

test "a hint scrolls its bar clear of the dock" {
  tab = open_tab("/?week=1&day=sunday")
  tab.resize(360, 740)
  tab.click(beat(6, "dancer", 7))
  tab.focus("Sunday")
  tab.press("h")
  wait(1s)
  hinted = tab.bounding_box(css(".hinted"))
  expect 0.0 < hinted.y < tab.bounding_box(css(".dock")).y - hinted.height
}

fn is_inside(box: BoundingBox, width: Int, height: Int) -> Bool {
  0.0 <= box.x <= F64(width) - box.width and 0.0 <= box.y <= F64(height) - box.height
}

test "on a phone, either way up, each hint is in view with the whole of its bar" {
  set_time_limit(240s)
  (width, height) = each((667, 320), (360, 640))
  tab = open_tab("/?week=1&day=sunday")
  tab.resize(width, height)
  while tab.is_visible("Hint") {
    tab.press("h")
    bar = tab.texts(css(".hint b"))[0][4..5]
    hint = tab.bounding_boxes(css(".hint, .message button, .hint-button"))
    clues = tab.bounding_boxes(css("#bar-{bar} :is(.beats, .total, .tricks)"))
    dock = tab.bounding_box(css(".dock"))
    expect (hint + clues).all(box => is_inside(box, width, height))
    expect not clues.any(box => box.overlaps(dock))
    expect not hint[1..].any(button => button.overlaps(hint[0]))
    tab.press("h")
  }

  expect tab.is_visible("Sunday, solved")
}

test "the next night begins at the top of the page" {
  tab = open_tab("/")
  tab.resize(360, 560)
  solve_monday(tab)
  tab.click("On to Tuesday")
  wait(1s)
  expect tab.bounding_box(css("main h2")).y > 0.0
}
