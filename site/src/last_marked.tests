// Which night is the last marked, and the ways back to it.
import test_tabs { BrowserTab, css, open_tab }
import ./player { Ear, beat, click_all, guess_on, is_trying, marks_on, monday, pencil_on }
import ./player { solve_monday, trick, tricks }
import ./sound/speaker { Speaker }

with test_tabs, Speaker = Ear {}

test "a new visit carries on with the night that was last marked" {
  tab = open_tab("/?week=3&day=tuesday")
  tab.click(trick(1, "echo"))
  tab.visit("/")
  expect tab.is_visible("Week 3") and tab.texts(css("[aria-current]")) == ["Tue"]
}

test "an address that names no night becomes the last marked one's, with no extra step for Back" {
  tab = open_tab("/?week=2&day=friday")
  tab.click(trick(1, "echo"))
  tab.click("Tuesday")
  tab.visit(each("/", "/?day=sunday", "/?week=0&day=monday", "/?week=5&day=funday"))
  expect tab.address() == "/?week=2&day=friday" and tricks(tab, 1) == "x???"
  tab.back()
  expect tab.address() == "/?week=2&day=tuesday"
}

test "the heading leads to the night last marked, or else to the first" {
  tab = open_tab("/?week=2&day=friday")
  tab.click("The Broom Answers Back")
  expect tab.address() == "/?week=1&day=monday"
  tab.back()
  tab.click(trick(1, "echo"))
  tab.visit(monday)
  tab.click(css("h1 a"))
  expect tab.address() == "/?week=2&day=friday" and tricks(tab, 1) == "x???"
}

// Where the heading leads, and where the address with no night does.
fn ways_back(tab: BrowserTab) -> List<Text> {
  heading = tab.attribute(css("h1 a"), "href") else "nowhere"
  tab.visit("/")
  ["/{heading}", tab.address()]
}

test "Backspace on a blank doesn't make a night the last marked, but rubbing out a mark does" {
  tab = open_tab(monday)
  tab.click(beat(1, "dancer", 2))
  tab.click("Friday")
  tab.press_in(beat(1, "dancer", 1), "backspace")
  expect ways_back(tab) == ["/?week=1&day=monday", "/?week=1&day=monday"]
  tab.click("Friday")
  tab.click(beat(1, "dancer", 1))
  tab.press("backspace")
  expect tab.is_disabled("Start over")
  expect ways_back(tab) == ["/?week=1&day=friday", "/?week=1&day=friday"]
}

type Start = blank | marked | hinted | trying | solved

fn Start.open(self) -> BrowserTab {
  tab = open_tab(monday)
  ink = [beat(1, "dancer", 2), trick(1, "echo")]
  match self {
    :blank => {}
    :marked => click_all(tab, ink)
    :hinted => tab.click("Hint")
    :trying => click_all(tab, ink + ["Pencil", beat(1, "broom", 6)])
    :solved => solve_monday(tab)
  }

  tab
}

// The marks and the try, as the page shows them.
fn work_in(tab: BrowserTab) -> (List<Text>, Bool) {
  (marks_on(tab) + pencil_on(tab) + guess_on(tab), is_trying(tab))
}

// Another tab marks Friday first, so Monday has to earn its place with each move.
fn check_move(tab: BrowserTab, friday: BrowserTab, make_move: fn()) {
  friday.right_click(trick(1, "echo"))
  (work, saved) = (work_in(tab), tab.stored(:local, "progress"))
  make_move()
  has_changed = work_in(tab) != work
  expect tab.attribute(css("h1 a"), "href")
    == if has_changed { "?week=1&day=monday" } else { "?week=1&day=friday" }
  expect has_changed or tab.stored(:local, "progress") == saved
}

test "a key or a click makes a night the last marked just when it changes its marks or its try" {
  set_time_limit(240s)
  (tab, friday) = (Start.all[each(0..Start.all.size)].open(), open_tab("/?week=1&day=friday"))

  // A known hit, a beat, a borrowed beat, and two rival tricks.
  beats = [beat(1, "dancer", 1), beat(1, "dancer", 2), beat(1, "broom", 6)]
  for cell in beats[..] + [trick(1, "invert"), trick(1, "echo")] {
    for key in ["backspace", "backspace", "x", "."] {
      check_move(tab, friday, () => tab.press_in(cell, key))
    }

    check_move(tab, friday, () => tab.click(cell))
    check_move(tab, friday, () => tab.right_click(cell))
  }

  // The second press of a key often has nothing left to do.
  for key in "l c h p i d r m ctrl+z ctrl+shift+z".words() {
    for _ in 0..2 { check_move(tab, friday, () => tab.press(key)) }
  }
}
