import test_tabs { BrowserTab, css, open_tab, wait }
import ../player { Ear, listen }
import ../sound/speaker { Speaker }

with test_tabs, Speaker = Ear {}

// What a card has to show. Each was worked out by hand, from README.md's table of the tricks.
// `threads` has the tap that each beat of the reply is tied to, or a dot if it's tied to none.
table Card | title: Str | reply: Str | threads: Str | rule: Str {
  echo     | "Echo"     | ".kk.k..." | ".1234567"   | "One beat late. Beat 1 is a rest, and a tap on 8 is lost."
  reverse  | "Reverse"  | "k...k.kk" | "87654321"   | "The same bar, played from its end to its start."
  invert   | "Invert"   | "..k.kkk." | "12345678"   | "A knock for each rest, and a rest for each tap."
  stretch  | "Stretch"  | "k.k...k." | "1.2.3.4."   | "The first four beats at half speed, on 1, 3, 5 and 7."
}

const example_bar = "tt.t...t"

fn drawn_row(tab: BrowserTab, card: Card, voice: Str, letter: Text) -> Text {
  List
    .filled_by(8, beat => {
      dot = css(".trick-card.{card.name} .{voice}.hit[x='{beat * 20 + 4}']")
      if tab.count(dot) == 1 { letter } else { "." }
    })
    .join("")
}

fn drawn_threads(tab: BrowserTab, card: Card) -> Text {
  var text = ""
  for knock in 0..8 {
    path = css(".trick-card.{card.name} .diagram path[d$='L{knock * 20 + 10} 42']")
    if tab.count(path) == 0 {
      text += "."
    } else {
      (start, _) = (tab.attribute(path, "d") else "M")[1..].cut(' ')
      text += "{((start.to_int() else 0) + 10) / 20}"
    }
  }

  text
}

test "each card draws and plays its own trick's reply" {
  tab = open_tab("/")
  for card in Card.all {
    expect drawn_row(tab, card, "dancer", "t") == example_bar
    expect drawn_row(tab, card, "broom", "k") == card.reply
    expect drawn_threads(tab, card) == card.threads
    expect listen(tab, css(".trick-card.{card.name}")) == example_bar + card.reply
  }
}

test "each card states its own trick, beside the puzzle and in the rules" {
  tab = open_tab("/")
  place = each("aside", "dialog")
  if place == "dialog" { tab.click("How to play") }
  for card in Card.all {
    expect tab.texts(css("{place} .trick-card.{card.name} .name")) == [card.title]
    expect tab.texts(css("{place} .trick-card.{card.name} .rule")) == [card.rule]
  }
}

test "an example's playhead is on its card, and not on the board" {
  tab = open_tab("/")
  tab.click(css(".trick-card.invert"))
  wait(500ms)
  expect tab.count(css(".playing")) == 1 and tab.count(css(".trick-card.invert .playing")) == 1
}
