import test_tabs { BrowserTab, css, open_tab }
import ./player { Ear, beat, click_all, guess_on, is_trying, marks_on, monday, pencil_on }
import ./player { solve_monday, trick }
import ./sound/speaker { Speaker }

with test_tabs, Speaker = Ear {}

type Start = blank | marked | hinted | trying | solved

fn Start.open(self) -> BrowserTab {
  tab = open_tab(monday)
  ink = [beat(1, "dancer", 2), trick(1, "echo")]
  match self {
    :blank => {}
    :marked => click_all(tab, ink)
    :hinted => tab.click("Hint")
    :trying => click_all(tab, ink + ["Pencil", beat(1, "broom", 6)])
    :solved => solve_monday(tab)
  }

  tab
}

// The marks and the try, as the page shows them.
fn work_in(tab: BrowserTab) -> (List<Text>, Bool) {
  (marks_on(tab) + pencil_on(tab) + guess_on(tab), is_trying(tab))
}

// Another tab marks Friday first, so Monday has to earn its place with each move.
fn check_move(tab: BrowserTab, friday: BrowserTab, make_move: fn()) {
  friday.right_click(trick(1, "echo"))
  (work, saved) = (work_in(tab), tab.stored(:local, "progress"))
  make_move()
  has_changed = work_in(tab) != work
  expect tab.attribute(css("h1 a"), "href")
    == if has_changed { "?week=1&day=monday" } else { "?week=1&day=friday" }
  expect has_changed or tab.stored(:local, "progress") == saved
}

test "a key or a click makes a night the last marked just when it changes its marks or its try" {
  set_time_limit(240s)
  (tab, friday) = (Start.all[each(0..Start.all.size)].open(), open_tab("/?week=1&day=friday"))

  // A known hit, a beat, a borrowed beat, and two rival tricks.
  beats = [beat(1, "dancer", 1), beat(1, "dancer", 2), beat(1, "broom", 6)]
  for cell in beats[..] + [trick(1, "invert"), trick(1, "echo")] {
    for key in ["backspace", "backspace", "x", "."] {
      check_move(tab, friday, () => tab.press_in(cell, key))
    }

    check_move(tab, friday, () => tab.click(cell))
    check_move(tab, friday, () => tab.right_click(cell))
  }

  // The second press of a key often has nothing left to do.
  for key in "l c h p i d r m ctrl+z ctrl+shift+z".words() {
    for _ in 0..2 { check_move(tab, friday, () => tab.press(key)) }
  }
}
