// What one tab does when another makes a change.
import random
import test_tabs { BrowserTab, css, open_tab }
import ./player { Ear, beat, clear_night, monday, puzzle_in, row, solve_monday, trick }
import ./sound/speaker { Speaker }

with test_tabs, Speaker = Ear {}

test "two tabs share a sheet, and neither can undo the other's marks" {
  (one, other) = (open_tab("/"), open_tab("/"))
  one.click(beat(1, "dancer", 2))
  other.click(beat(1, "dancer", 7))
  expect row(one, 1, "dancer") == "Xx?X??x?" and row(other, 1, "dancer") == "Xx?X??x?"
  expect one.is_disabled("Undo")
}

test "Start over can be taken back after another tab has marked another night" {
  (one, other) = (open_tab(monday), open_tab("/?week=1&day=tuesday"))
  one.click(beat(1, "dancer", 2))
  clear_night(one)
  other.click(trick(1, "echo"))
  expect one.is_enabled("Undo")
  one.click("Undo")
  expect row(one, 1, "dancer") == "Xx?X????"
}

test "the band goes home when another tab starts the night over" {
  (one, other) = (open_tab("/"), open_tab("/"))
  solve_monday(one)
  expect one.count(css(".music")) == 1
  clear_night(other)
  expect one.count(css(".music")) == 0
}

test "a tab stays on its night when another marks a different one, and its heading follows" {
  (tab, other) = (open_tab("/"), open_tab("/?week=2&day=friday"))
  before = puzzle_in(tab)
  other.click(trick(1, "echo"))
  if each(false, true) { tab.reload() }
  expect puzzle_in(tab) == before and tab.address() == "/?week=1&day=monday"
  expect tab.attribute(css("h1 a"), "href") == "?week=2&day=friday"
}

type Move = click_beat | click_echo | hint | check | undo | redo | start_over

fn make(move: Move, tab: BrowserTab) {
  match move {
    :click_beat => tab.click(beat(1, "broom", 6))
    :click_echo => tab.click(trick(1, "echo"))
    :hint => tab.press("h")
    :check => tab.press("c")
    :undo => tab.press("ctrl+z")
    :redo => tab.press("ctrl+shift+z")
    :start_over => if tab.is_enabled("Start over") { clear_night(tab) }
  }
}

// Pairs of moves, one for each tab.
fn draw_moves(seed: Int) -> List<(Move, Move)> {
  var rng = random.new(seed)
  List.filled_by(12, _ => (Move.all[rng.below(Move.all.size)], Move.all[rng.below(Move.all.size)]))
}

// The marks, and all that hangs on them.
data Play { marks: Text, dock: List<Text>, can_undo: Bool, can_redo: Bool, has_band: Bool }

fn play_in(tab: BrowserTab) -> Play {
  Play {
    marks: tab.screen().lines().filter(line => line.starts_with("[Bar ")).join(" "),
    dock: tab.texts(css(".dock")),
    can_undo: tab.is_enabled("Undo"),
    can_redo: tab.is_enabled("Redo"),
    has_band: tab.count(css(".music")) == 1,
  }
}

test "a tab plays as if it were alone, whatever another does on another night" {
  set_time_limit(120s)
  (tab, other) = (open_tab(monday), open_tab("/?week=1&day=tuesday"))
  alone = open_tab(monday, browser: "phone")
  if each(false, true) {
    for it in [tab, alone] { solve_monday(it) }
  }

  for (own, others) in draw_moves(each(1, 2, 3)) {
    for it in [tab, alone] { make(own, it) }
    make(others, other)
    expect play_in(tab) == play_in(alone)
  }
}

test "a tab is as good as reloaded when another changes its marks, and otherwise carries on" {
  set_time_limit(120s)
  (tab, other, fresh) = (open_tab(monday), open_tab(monday), open_tab(monday))
  if each(false, true) { solve_monday(tab) }
  for (own, others) in draw_moves(each(1, 2, 3)) {
    make(own, tab)
    before = play_in(tab)
    make(others, other)
    fresh.reload()
    reloaded = play_in(fresh)
    expect play_in(tab) == if reloaded.marks == before.marks { before } else { reloaded }
  }
}
