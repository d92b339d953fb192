import test_tabs { BrowserTab, css, open_tab, role }
import ./player { Ear, beat, clear_night, marks_on, monday, solve_monday, trick, tricks, wednesday }
import ./sound/speaker { Speaker }

with test_tabs, Speaker = Ear {}

fn is_asking(tab: BrowserTab) -> Bool { tab.count(css("dialog")) > 0 }

test "a slip on Start over costs a solved night nothing, and Undo takes back one that's meant" {
  tab = open_tab(monday)
  solve_monday(tab)
  tab.click("Start over")
  expect tab.has_text(css("dialog"), "light will go out")
  tab.press("enter")
  expect not is_asking(tab)
  tab.reload()
  expect tab.is_visible("Monday, solved")

  tab.click("Start over")
  tab.click("Rub them out")
  expect marks_on(tab) == ["X??X????", "??X????X", "????", "???X????", "??X?????", "????"]
  expect tab.count(css(".night.lit")) == 0
  tab.click("Undo")
  expect tab.has_text(role(:status), "Solved!") and tab.texts(css(".night.lit")) == ["Mon"]
}

test "the question starts on keeping the marks, which Escape chooses too" {
  tab = open_tab(monday)
  tab.click(trick(1, "echo"))
  tab.click("Start over")
  expect tab.texts(css("dialog button")) == ["Keep my marks", "Rub them out"]
  expect tab.is_focused("Keep my marks") and not tab.has_text(css("dialog"), "light")
  if each(true, false) { tab.press("escape") } else { tab.click("Keep my marks") }
  expect not is_asking(tab) and tricks(tab, 1) == "x???" and tab.is_focused("Start over")
}

test "Back takes the question away, and neither night loses a mark" {
  tab = open_tab(monday)
  tab.click(trick(1, "echo"))
  tab.click("Tuesday")
  tab.click(trick(1, "echo"))
  tab.click("Start over")
  tab.back()
  expect tab.texts(css("[aria-current]")) == ["Mon"]
  expect not is_asking(tab) and tricks(tab, 1) == "x???"
  tab.forward()
  expect not is_asking(tab) and tricks(tab, 1) == "x???"
}

// What may happen while it's asking, and whether that leaves the question standing.
table Event        | keeps_question: Bool {
  shortcuts        | true
  other_night      | true
  other_tab_marks  | false
  marks_and_undoes | false
  other_tab_clears | false
  back             | false
  reload           | false
}

fn Event.happen(self, tab: BrowserTab, other: BrowserTab) {
  match self {
    :shortcuts => for key in ["h", "h", "ctrl+z", "x"] { tab.press(key) }
    :other_night => for target in ["Tuesday", trick(1, "invert")] { other.click(target) }
    :other_tab_marks => other.click(beat(1, "dancer", 2))
    :marks_and_undoes => for target in [beat(1, "dancer", 2), "Undo"] { other.click(target) }
    :other_tab_clears => clear_night(other)
    :back => tab.back()
    :reload => tab.reload()
  }
}

// Monday's, Tuesday's and Wednesday's, as a new visit finds them.
fn saved_marks() -> List<List<Text>> {
  ["monday", "tuesday", "wednesday"].map(day => marks_on(open_tab("/?week=1&day={day}")))
}

test "whatever happens meanwhile, it rubs out only the marks that it asked about" {
  set_time_limit(120s)
  event = Event.all[each(0..Event.all.size)]
  (tab, other) = (open_tab(wednesday), open_tab(monday))
  blank = marks_on(other)
  for target in [trick(1, "echo"), "Monday", trick(1, "echo"), "Start over"] { tab.click(target) }
  event.happen(tab, other)
  expect is_asking(tab) == event.keeps_question

  before = saved_marks()
  expect before[0][2] == if event == :other_tab_clears { "????" } else { "x???" }
  expect before[2][2] == "x???"
  if event.keeps_question {
    tab.click("Rub them out")
    expect saved_marks() == [blank, before[1], before[2]]
  }
}

test "it spares marks that another tab made meanwhile, even if this one hadn't heard" {
  (tab, other) = (open_tab(monday), open_tab(monday, browser: "phone"))
  for it in [tab, other] { it.click(trick(1, "echo")) }
  tab.click("Start over")
  other.click(trick(2, "reverse"))
  tab.store(:local, "progress", other.stored(:local, "progress"), is_heard: false)
  tab.click("Rub them out")
  expect not is_asking(tab) and marks_on(tab) == marks_on(other)
}

test "it keeps or rubs out marks as it's told to, even if there was no room to save them" {
  tab = open_tab(monday)
  if each(false, true) { tab.click(trick(1, "invert")) }
  tab.set_storage_full(true)
  tab.click(trick(1, "echo"))
  tab.click("Start over")
  tab.click("Keep my marks")
  expect tricks(tab, 1) == "x???"
  clear_night(tab)
  expect tricks(tab, 1) == "????"
  tab.click("Undo")
  expect tricks(tab, 1) == "x???"
}
