import test_tabs { becomes_true, css, open_tab, wait }
import ../player { Ear, clear_night, heard, listen, solve_monday }
import ./speaker { Speaker }

with test_tabs, Speaker = Ear {}

fn hits_heard(sounds: [Sound]) -> Text {
  sounds
    .filter(it => it is :toe | :heel | :knock)
    .map(it => if it == :knock { "k" } else { "t" })
    .join("")
}

test "solving a night strikes up the band, and the broom has the last word" {
  tab = open_tab("/")
  solve_monday(tab)
  before = heard().size
  expect tab.count(css(".music")) == 1
  wait(20s)
  number = heard()[before..]
  in_turn = "tttt" + "kkkk" + "ttttt" + "kkkkk"
  together = "ttkktktk" + "tkktktkttk"
  expect hits_heard(number) == in_turn + together + "ttttt" + "kk"
  expect number.count(it => it is :bass(_)) == 6 * 4 and not number.has(:clock_tick)
  expect tab.count(css(".music")) == 0
}

test "coming back to a solved night is quiet until an encore is asked for" {
  tab = open_tab("/")
  solve_monday(tab)
  tab.reload()
  before = heard().size
  wait(2s)
  expect heard().size == before
  tab.click("Encore")
  wait(2s)
  expect heard()[before..].any(it => it is :piano(_))
  tab.click("Enough")
  expect listen(tab, "Listen to bar 1") == "tt.t..t." + ".kk.k..k"
}

test "taking back the last mark sends the band home" {
  tab = open_tab("/")
  solve_monday(tab)
  wait(2s)
  if each(true, false) { tab.click("Undo") } else { clear_night(tab) }
  before = heard().size
  wait(2s)
  expect heard().size == before and tab.is_visible("Hint")
}

test "the band swings, with a long beat and then a short one" {
  tab = open_tab("/")
  solve_monday(tab)
  expect becomes_true(2s, () => tab.count(css("#beat-1-dancer-1.playing")) == 1)
  wait(250ms)
  expect tab.attribute(css(".beat.playing"), "id") == "beat-1-dancer-2"
  wait(145ms)
  expect tab.attribute(css(".beat.playing"), "id") == "beat-1-dancer-3"
}
