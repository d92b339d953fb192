// A stranger sits down with the sound off, and solves the page by brute force from what it shows.
// This shares no code with the rules, so it checks them as well as the drawing of the clues.
import test_tabs { BrowserTab, css, open_tab, role }
import ./player { Ear, fill_bar, row }
import ./sound/speaker { Speaker }

with test_tabs, Speaker = Ear {}

const trick_names: List<Text> = ["echo", "reverse", "invert", "stretch"]

// Rhythms are text here, as in "x..x.x..".
data Guess { taps: Text, knocks: Text, trick: Text }

data SeenRow { marks: Text, total: Int? }

data SeenBar { dancer: SeenRow, broom: SeenRow, sparks: Text?, lends_from: Int }

fn spell(is_hit: fn(Int) -> Bool) -> Text {
  List.filled_by(8, at => if is_hit(at) { "x" } else { "." }).join("")
}

fn reply(taps: Str, trick: Str) -> Text {
  match trick {
    "echo" => ".{taps[..7]}"
    "reverse" => spell(at => taps[7 - at] == 'x')
    "invert" => spell(at => taps[at] == '.')
    else => "{taps[0..1]}.{taps[1..2]}.{taps[2..3]}.{taps[3..4]}."
  }
}

fn look_at_row(tab: BrowserTab, bar: Int, voice: Str) -> SeenRow {
  total = tab.texts(css("#bar-{bar} .{voice} .total b")).first()?.to_int()
  SeenRow { marks: row(tab, bar, voice), total }
}

fn look_at_bar(tab: BrowserTab, bar: Int) -> SeenBar {
  sparks =
    spell(at => tab.count(css("#bar-{bar} .spark[transform^='translate({at * 100 + 50} ']")) == 1)
  SeenBar {
    dancer: look_at_row(tab, bar, "dancer"),
    broom: look_at_row(tab, bar, "broom"),
    sparks: if tab.count(css("#bar-{bar} .rug")) == 1 { none } else { sparks },
    lends_from: if tab.count(css("#bar-{bar} .ribbon path[d^='M0 ']")) == 1 { 0 } else { 4 },
  }
}

fn SeenRow.fits(self, part: Str) -> Bool {
  spell(at => @marks[at] == 'X' or part[at] == 'x') == part
    and (@total is none or @total == part.bytes.count(letter => letter == 'x'))
}

fn SeenBar.guesses(self) -> List<Guess> {
  var found = List<Guess>()
  for number in 0..256 {
    taps = spell(at => (number >> at) & 1 == 1)
    if not @dancer.fits(taps) { continue }
    for trick in trick_names {
      knocks = reply(taps, trick)
      both = spell(at => taps[at] == 'x' and knocks[at] == 'x')
      if @broom.fits(knocks) and (@sparks is none or @sparks == both) {
        found.push(Guess { taps, knocks, trick })
      }
    }
  }

  found
}

fn every_answer(bars: [SeenBar]) -> List<List<Guess>> {
  var answers: List<List<Guess>> = bars[0].guesses().map(guess => [guess])
  for at in 1..bars.size {
    (from, guesses) = (bars[at - 1].lends_from, bars[at].guesses())
    answers = answers.flat_map(start => {
      opening = start[at - 1].knocks[from..from + 4]
      guesses.filter(guess => guess.taps.starts_with(opening)).map(guess => start + [guess])
    })
  }

  answers
}

test "what's on the screen has one answer, and the page accepts it" {
  set_time_limit(240s)
  day = each("monday", "tuesday", "wednesday", "thursday", "friday", "saturday", "sunday")
  tab = open_tab("/?week={each(1, 40)}&day={day}")
  tab.click("Mute")
  answers = every_answer(List.filled_by(tab.count(css(".bar")), at => look_at_bar(tab, at + 1)))
  expect answers.size == 1

  for at, guess in answers[0] {
    expect Set.of(trick_names.map(trick => reply(guess.taps, trick))).size == 4
    expect not tab.has_text(role(:status), "Solved!")
    fill_bar(tab, at + 1, guess.taps, guess.knocks, guess.trick)
    expect tab.count(css(".clashing")) == 0
  }

  expect tab.has_text(role(:status), "Solved!")
}

test "a screen reader is told of every clue that's drawn" {
  set_time_limit(120s)
  tab = open_tab(each("/?week=1&day=monday", "/?week=1&day=sunday", "/?week=40&day=friday"))
  spoken_bars = tab.screen().split_text("[Listen to bar ").map(it => Text(it))
  for number in 1..=tab.count(css(".bar")) {
    (bar, spoken) = (look_at_bar(tab, number), spoken_bars[number])
    for (voice, noun, seen) in [("dancer", "tap", bar.dancer), ("broom", "knock", bar.broom)] {
      for at in 0..8 {
        expect spoken.contains("{voice}, beat {at + 1}: known {noun}") == (seen.marks[at] == 'X')
      }

      if seen.total is some(total) { expect spoken.contains("{total} {noun}s") }
    }

    expect spoken.contains("({floor_in_words(bar.sparks)})")
    half = if bar.lends_from == 0 { "first" } else { "second" }
    expect spoken.contains("opens with the {half} half") == (number < tab.count(css(".bar")))
  }
}

fn floor_in_words(sparks: Text?) -> Text {
  drawn = sparks else return "A rug hides the sparks"
  beats = List.filled_by(8, at => at).filter(at => drawn[at] == 'x').map(at => "{at + 1}")
  if beats.is_empty() { "No sparks" } else { "Sparks on beats: {beats.join(", ")}" }
}
