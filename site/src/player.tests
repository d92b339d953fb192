// Helpers with which the page tests read the board and play on it.
import test_tabs { BrowserTab, css, wait }
import ./sound/speaker { Speaker }
import ./sound/synth { Sound }

// The addresses of nights in week 1.
pub const monday = "/?week=1&day=monday"
pub const wednesday = "/?week=1&day=wednesday"
pub const sunday = "/?week=1&day=sunday"

pub const trick_names: List<Text> = ["echo", "reverse", "invert", "stretch"]

// Bars and beats count from 1 here, as they do on the page.
pub fn beat(bar: Int, voice: Str, number: Int) -> Text { css("#beat-{bar}-{voice}-{number}") }

pub fn trick(bar: Int, name: Str) -> Text { css("#trick-{bar}-{name}") }

fn beat_ids(bar: Int, voice: Str) -> List<Text> {
  List.filled_by(8, at => "beat-{bar}-{voice}-{at + 1}")
}

fn trick_ids(bar: Int) -> List<Text> { trick_names.map(name => "trick-{bar}-{name}") }

// The ids of a bar's taps, knocks and tricks, in that order.
pub fn cell_ids(bar: Int) -> List<Text> {
  beat_ids(bar, "dancer") + beat_ids(bar, "broom") + trick_ids(bar)
}

// An X is a known hit, an x is a hit or a name, a dot is a rest or a cross, and ? is a blank.
pub fn letter_on(tab: BrowserTab, id: Str) -> Text {
  match tab.attribute(css("#{id}"), "data-mark") else "" {
    "yes" => if tab.count(css("#{id}.printed")) == 1 { "X" } else { "x" }
    "no" => "."
    else => "?"
  }
}

fn letters_on(tab: BrowserTab, ids: [Text]) -> Text { ids.map(id => letter_on(tab, id)).join("") }

pub fn row(tab: BrowserTab, bar: Int, voice: Str) -> Text { letters_on(tab, beat_ids(bar, voice)) }

pub fn tricks(tab: BrowserTab, bar: Int) -> Text { letters_on(tab, trick_ids(bar)) }

// The dock's words.
pub fn message(tab: BrowserTab) -> Text { tab.texts(css(".message p")).join(" ") }

// Clicks each hit of the rhythm that's still blank.
pub fn fill_row(tab: BrowserTab, bar: Int, voice: Str, rhythm: Str) {
  shown = row(tab, bar, voice)
  for at in 0..8 {
    if rhythm[at] == 'x' and shown[at] == '?' { tab.click(beat(bar, voice, at + 1)) }
  }
}

pub fn fill_bar(tab: BrowserTab, bar: Int, taps: Str, knocks: Str, trick_name: Str) {
  fill_row(tab, bar, "dancer", taps)
  fill_row(tab, bar, "broom", knocks)
  tab.click(trick(bar, trick_name))
}

// Enters the answer to the first Monday, which stranger.tests finds for itself.
pub fn solve_monday(tab: BrowserTab) {
  fill_bar(tab, 1, "xx.x..x.", ".xx.x..x", "echo")
  fill_bar(tab, 2, "x..xxx.x", "x.xxx..x", "reverse")
}

// On the first Wednesday, inks the sparks of bar 1 and guesses Reverse. A knock on 3 then clashes.
pub fn way_to_guess() -> List<Text> {
  [2, 6, 7].flat_map(number => [beat(1, "dancer", number), beat(1, "broom", number)])
    + ["Pencil", trick(1, "reverse"), beat(1, "dancer", 3)]
}

// Follows hints, and stops with the first that has these words still showing.
pub fn hint_until(tab: BrowserTab, words: Str) {
  tab.click("Hint")
  while not message(tab).contains(words) {
    tab.click("Fill it in")
    tab.click("Hint")
  }
}

pub fn clear_night(tab: BrowserTab) {
  tab.click("Start over")
  tab.click("Rub them out")
}

// The rows and the tricks of the first two bars.
pub fn marks_on(tab: BrowserTab) -> List<Text> {
  [1, 2].flat_map(bar => [row(tab, bar, "dancer"), row(tab, bar, "broom"), tricks(tab, bar)])
}

// The week, the day and the clues, without the player's marks.
pub fn puzzle_in(tab: BrowserTab) -> List<Text> {
  tab.texts(css(".weeks, main h2, .total")) + [1, 2].map(bar => row(tab, bar, "dancer"))
}

// The cells whose label has these words, by their ids.
fn cells_told(tab: BrowserTab, words: Str) -> List<Text> {
  var found = List<Text>()
  for bar in 1..=tab.count(css(".bar")) {
    told = "[aria-label*='{words}']"
    if tab.count(css("#bar-{bar} {told}")) == 0 { continue }
    found.append(cell_ids(bar).filter(id => tab.count(css("#{id}{told}")) == 1))
  }

  found
}

// What a screen reader is told is in pencil, and is the guess.
pub fn pencil_on(tab: BrowserTab) -> List<Text> { cells_told(tab, "in pencil") }

pub fn guess_on(tab: BrowserTab) -> List<Text> { cells_told(tab, "the guess") }

pub fn is_trying(tab: BrowserTab) -> Bool { tab.is_visible("Drop it") }

pub fn click_all(tab: BrowserTab, targets: [Text]) {
  for target in targets { tab.click(target) }
}

// Takes the speaker's place, so that a test can ask what was played.
pub data Ear {}

pub Ear is Speaker {
  fn prepare(self, _sound: Sound) {}

  fn play(self, _sound: Sound, _delay: Duration) {}
}

pub fn heard() -> List<Sound> { Speaker.play.calls.map(call => call.args.sound) }

// Presses a button, and writes down what follows, with a letter for each tick of the clock: t for a
// tap, k for a knock, b for both and a dot for neither. A hit in pencil is a p, for a tap, or a q.
pub fn listen(tab: BrowserTab, button: Str) -> Text {
  before = heard().size
  tab.click(button)
  wait(30s)
  var beats = List<Text>()
  for sound in heard()[before..] {
    match sound {
      :clock_tick => beats.push(".")
      :knock => beats[beats.size - 1] = if beats.last() == "t" { "b" } else { "k" }
      :soft_toe | :soft_heel => beats[beats.size - 1] = "p"
      :soft_knock => beats[beats.size - 1] = "q"
      else => beats[beats.size - 1] = "t"
    }
  }

  beats.join("")
}
