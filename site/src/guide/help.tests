import test_tabs { css, open_tab, role }
import ../player { Ear }
import ../sound/speaker { Speaker }

with test_tabs, Speaker = Ear {}

test "the rules open in a dialog, and close again" {
  tab = open_tab("/")
  tab.click("How to play")
  expect tab.has_text(role(:dialog), "both strike on that beat")
  if each(true, false) { tab.click("Back to the puzzle") } else { tab.press("escape") }
  expect not tab.is_visible(role(:dialog))
}

test "the rules say what each kind of clue means" {
  tab = open_tab("/")
  tab.click("How to play")
  expect tab.has_text(role(:dialog), "Each bar has eight beats. The dancer taps the top row")
  expect tab.texts(css("dialog h3 + ul > li")) == [
    "A solid tile is a known hit.",
    "A total counts the hits in its row.",
    "A spark in the floor means that both strike on that beat. Where there's none, they don't "
      + "both strike, unless a rug hides that bar's sparks.",
    "A ribbon shows which half of a reply the dancer borrows to open her next bar. Mark either "
      + "end, and the other follows.",
  ]
}

test "the rules explain the pencil, and list its keys" {
  tab = open_tab("/")
  tab.click("How to play")
  expect tab.has_text(role(:dialog), "Pencil (P) opens a try.")
  expect tab.has_text(role(:dialog), "The oldest pencil mark is the guess")
  expect tab.texts(css("dialog .endings b")) == ["Ink it in", "Drop it", "Rule it out"]
  listed = tab.texts(css("dialog dl > *")).join(" ")
  for line in ["Pencil: open a try P", "Ink it in I", "Drop it D", "Rule it out R"] {
    expect listed.contains(line)
  }
}

test "the rules explain Check, and list its key" {
  tab = open_tab("/")
  tab.click("How to play")
  expect tab.has_text(role(:dialog), "Check (C) says how many of your marks are wrong")
  expect tab.has_text(role(:dialog), "There are no hints or checks until you end the try")
  expect tab.texts(css("dialog dl > *")).join(" ").contains("Check: count the wrong marks C")
}
