import test_tabs { BrowserTab, css, open_tab, role, wait }
import ../player { Ear, listen }
import ../sound/speaker { Speaker }

with test_tabs, Speaker = Ear {}

fn drawn_reply(tab: BrowserTab, name: Str) -> Text {
  List
    .filled_by(8, beat => {
      dot = css(".trick-card.{name} .broom.hit[x='{beat * 20 + 4}']")
      if tab.count(dot) == 1 { "k" } else { "." }
    })
    .join("")
}

test "each card draws and plays its own trick's reply" {
  tab = open_tab("/")
  for (name, reply) in [
    ("echo", ".kk.k..."),
    ("reverse", "k...k.kk"),
    ("invert", "..k.kkk."),
    ("stretch", "k.k...k."),
  ] {
    expect drawn_reply(tab, name) == reply
    expect listen(tab, css(".trick-card.{name}")) == "tt.t...t" + reply
  }
}

test "an example's playhead is on its card, and not on the board" {
  tab = open_tab("/")
  tab.click(css(".trick-card.invert"))
  wait(500ms)
  expect tab.count(css(".playing")) == 1 and tab.count(css(".trick-card.invert .playing")) == 1
}

test "the rules open in a dialog, and close again" {
  tab = open_tab("/")
  tab.click("How to play")
  expect tab.has_text(role(:dialog), "both strike on that beat")
  if each(true, false) { tab.click("Back to the puzzle") } else { tab.press("escape") }
  expect not tab.is_visible(role(:dialog))
}
