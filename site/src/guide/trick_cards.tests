import test_tabs { BrowserTab, css, open_tab, role, wait }
import ../player { Ear, listen }
import ../sound/speaker { Speaker }

with test_tabs, Speaker = Ear {}

// What a card has to show. Each was worked out by hand, from README.md's table of the tricks.
// `threads` has the tap that each beat of the reply is tied to, or a dot if it's tied to none.
table Card | title: Str | reply: Str | threads: Str | rule: Str {
  echo     | "Echo"     | ".kk.k..." | ".1234567"   | "One beat late. Beat 1 is a rest, and a tap on 8 is lost."
  reverse  | "Reverse"  | "k...k.kk" | "87654321"   | "The same bar, played from its end to its start."
  invert   | "Invert"   | "..k.kkk." | "12345678"   | "A knock for each rest, and a rest for each tap."
  stretch  | "Stretch"  | "k.k...k." | "1.2.3.4."   | "The first four beats at half speed, on 1, 3, 5 and 7."
}

const example_bar = "tt.t...t"

fn drawn_row(tab: BrowserTab, card: Card, voice: Str, letter: Text) -> Text {
  List
    .filled_by(8, beat => {
      dot = css(".trick-card.{card.name} .{voice}.hit[x='{beat * 20 + 4}']")
      if tab.count(dot) == 1 { letter } else { "." }
    })
    .join("")
}

fn drawn_threads(tab: BrowserTab, card: Card) -> Text {
  var text = ""
  for knock in 0..8 {
    path = css(".trick-card.{card.name} .diagram path[d$='L{knock * 20 + 10} 42']")
    if tab.count(path) == 0 {
      text += "."
    } else {
      (start, _) = (tab.attribute(path, "d") else "M")[1..].cut(' ')
      text += "{((start.to_int() else 0) + 10) / 20}"
    }
  }

  text
}

test "each card draws and plays its own trick's reply" {
  tab = open_tab("/")
  for card in Card.all {
    expect drawn_row(tab, card, "dancer", "t") == example_bar
    expect drawn_row(tab, card, "broom", "k") == card.reply
    expect drawn_threads(tab, card) == card.threads
    expect listen(tab, css(".trick-card.{card.name}")) == example_bar + card.reply
  }
}

test "each card states its own trick, beside the puzzle and in the rules" {
  tab = open_tab("/")
  place = each("aside", "dialog")
  if place == "dialog" { tab.click("How to play") }
  for card in Card.all {
    expect tab.texts(css("{place} .trick-card.{card.name} .name")) == [card.title]
    expect tab.texts(css("{place} .trick-card.{card.name} .rule")) == [card.rule]
  }
}

test "the rules say what each kind of clue means" {
  tab = open_tab("/")
  tab.click("How to play")
  expect tab.has_text(role(:dialog), "Each bar has eight beats. The dancer taps the top row")
  expect tab.texts(css("dialog h3 + ul > li")) == [
    "A solid tile is a known hit.",
    "A total counts the hits in its row.",
    "A spark in the floor means that both strike on that beat. Where there's none, they don't "
      + "both strike, unless a rug hides that bar's sparks.",
    "A ribbon shows which half of a reply the dancer borrows to open her next bar. Mark either "
      + "end, and the other follows.",
  ]
}

test "the rules explain the pencil, and list its keys" {
  tab = open_tab("/")
  tab.click("How to play")
  expect tab.has_text(role(:dialog), "Pencil (P) opens a try.")
  expect tab.has_text(role(:dialog), "The oldest pencil mark is the guess")
  expect tab.texts(css("dialog .endings b")) == ["Ink it in", "Drop it", "Rule it out"]
  listed = tab.texts(css("dialog dl > *")).join(" ")
  for line in ["Pencil: open a try P", "Ink it in I", "Drop it D", "Rule it out R"] {
    expect listed.contains(line)
  }
}

test "the rules explain Check, and list its key" {
  tab = open_tab("/")
  tab.click("How to play")
  expect tab.has_text(role(:dialog), "Check (C) says how many of your marks are wrong")
  expect tab.has_text(role(:dialog), "There are no hints or checks until you end the try")
  expect tab.texts(css("dialog dl > *")).join(" ").contains("Check: count the wrong marks C")
}

test "a night's advice states the rule that it brings in" {
  (day, rule) = each(
    ("monday", "They strike together on the sparks and nowhere else"),
    ("wednesday", "press Pencil, try a trick"),
    ("thursday", "a ribbon may come from either half of a reply"),
    ("friday", "The rug hides one bar's sparks, so there they may strike together on any beat."),
    ("saturday", "try a single beat. Press Pencil"),
    ("sunday", "There are six bars and two rugs."),
  )
  expect open_tab("/?week=1&day={day}").has_text(css(".advice"), rule)
}

test "an example's playhead is on its card, and not on the board" {
  tab = open_tab("/")
  tab.click(css(".trick-card.invert"))
  wait(500ms)
  expect tab.count(css(".playing")) == 1 and tab.count(css(".trick-card.invert .playing")) == 1
}

test "the rules open in a dialog, and close again" {
  tab = open_tab("/")
  tab.click("How to play")
  expect tab.has_text(role(:dialog), "both strike on that beat")
  if each(true, false) { tab.click("Back to the puzzle") } else { tab.press("escape") }
  expect not tab.is_visible(role(:dialog))
}
