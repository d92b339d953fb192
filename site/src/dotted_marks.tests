// The marks that a hint draws on the board to show where a wrong guess would lead.
import test_tabs { BrowserTab, css, open_tab }
import ./player { Ear, cell_ids, hint_until, letter_on, message, sunday, trick }
import ./rules/clash { first_clash }
import ./rules/clues { Clues }
import ./rules/night { Day, Night }
import ./rules/notes { Cell, Mark, Notes, all_cells }
import ./rules/setter { puzzle_for }
import ./sound/speaker { Speaker }

with test_tabs, Speaker = Ear {}

test "a hint that tries a trick shows where it leads, without writing that down" {
  tab = open_tab("/?week=1&day=saturday")
  hint_until(tab, "suppose")
  expect message(tab)
    == "Bar 2: suppose it is a reversal. The dotted marks follow, and then there "
      + "are more than 3 taps. So it isn't a reversal."
  expect tab.count(css(".trick.supposed")) == 1 and tab.count(css(".beat.supposed")) > 0
  expect tab.texts(css(".clashing")) == ["3 taps"]
  tab.click("Put the hint away")
  expect tab.count(css(".supposed, .clashing")) == 0
}

test "a cross that a hint only supposes isn't passed off as the player's" {
  set_time_limit(120s)
  tab = open_tab(sunday)
  hint_until(tab, "Bar 1: suppose the dancer taps on beat 1.")
  expect tab.name_of(trick(1, "reverse")) == "Bar 1, Reverse, crossed out"
  expect tab.name_of(trick(1, "echo")) == "Bar 1, Echo, crossed out, supposed"
}

// What a screen reader says of each beat and trick.
fn spoken(tab: BrowserTab) -> List<Text> {
  tab.screen().split('[').list().filter(it => it.starts_with("Bar ")).map(it => Text(it.cut(']').0))
}

test "whatever a hint adds to the board is read out as supposed, and nothing else is" {
  set_time_limit(120s)
  tab = open_tab("/?week={each(1, 2)}&day=sunday")
  var supposed = 0
  while tab.is_visible("Hint") {
    own = spoken(tab)
    tab.click("Hint")
    for at, words in spoken(tab) {
      expect words.contains(", supposed") == (words != own[at])
      if words != own[at] { supposed += 1 }
    }

    tab.click("Fill it in")
  }

  expect supposed > 0
}

fn is_dotted(tab: BrowserTab, id: Str) -> Bool { tab.count(css("#{id}.supposed")) == 1 }

test "the first Sunday's hint that supposes a tap dots just the marks that follow" {
  set_time_limit(120s)
  tab = open_tab(sunday)
  for _ in 0..109 { tab.press("h") }
  expect message(tab).starts_with("Bar 1: suppose the dancer taps on beat 1.")
  dotted = cell_ids(1).map(id => if is_dotted(tab, id) { letter_on(tab, id) } else { "-" })
  expect dotted.join("") == "x.-....-" + ".-------" + ".--x"
  expect tab.count(css(".supposed")) == 9
}

data Entry { cell: Cell, mark: Mark }

// A bar as the page draws it.
data Drawn { own: Notes = Notes(), dotted: List<Entry> = [] }

fn read_bar(tab: BrowserTab, bar: Int) -> Drawn {
  var drawn = Drawn {}
  for at, id in cell_ids(bar) {
    letter = letter_on(tab, id)
    if letter == "?" { continue }
    entry = Entry { cell: all_cells[at], mark: Mark.of(letter != ".") }
    if is_dotted(tab, id) { drawn.dotted.push(entry) } else { drawn.own = adding(drawn.own, entry) }
  }

  drawn
}

fn adding(take notes: Notes, entry: Entry) -> Notes {
  notes.write(entry.cell, entry.mark)
  notes
}

// How a hint that supposes this mark begins.
fn Entry.supposition(self) -> Text {
  match (@cell, @mark) {
    (:beat(:dancer, beat), :yes) => "suppose the dancer taps on beat {beat + 1}."
    (:beat(:broom, beat), :yes) => "suppose the broom knocks on beat {beat + 1}."
    (:beat(voice, beat), _) => "suppose the {voice.name} rests on beat {beat + 1}."
    (:trick(trick), :yes) => "suppose it is {trick.noun}."
    (:trick(trick), _) => "suppose it isn't {trick.noun}."
  }
}

// Whether the rest can be added in an order in which each is forced, and only the last clashes.
// `tried` has the rests that have been searched already.
fn leads_to_clash(
  clues: Clues,
  notes: Notes,
  rest: List<Entry>,
  edit tried: Set<List<Entry>>,
) -> Bool {
  clashes = first_clash(clues, notes) is not none
  if clashes or rest.is_empty() { return clashes and rest.is_empty() }
  if tried.has(rest) { return false }
  tried.add(rest)

  for next in rest {
    opposite = Entry { ..next, mark: next.mark.opposite() }
    if first_clash(clues, adding(notes, opposite)) is none { continue }
    if leads_to_clash(clues, adding(notes, next), rest.filter(it => it != next), edit tried) {
      return true
    }
  }

  false
}

fn check_dotted_marks(tab: BrowserTab, clues: [Clues]) {
  words = message(tab)
  bar = words[4..5].to_int() else panic("a hint begins with its bar")
  drawn = read_bar(tab, bar)
  expect tab.count(css(".supposed")) == drawn.dotted.size

  first = drawn.dotted.first_where(it => words.contains(it.supposition()))
    else panic("the mark that's supposed isn't dotted")
  var tried = Set<List<Entry>>()
  rest = drawn.dotted.filter(it => it != first)
  expect leads_to_clash(clues[bar - 1], adding(drawn.own, first), rest, edit tried)
}

test "each dotted mark follows from the one that's supposed, and only the last brings a clash" {
  set_time_limit(300s)
  var suppositions = 0
  for week in 1..=3 {
    for day in [Day.saturday, Day.sunday] {
      tab = open_tab("/?week={week}&day={day.name}")
      clues = puzzle_for(Night { week, day }).clues
      while tab.count(css(".hint-button")) == 1 {
        tab.press("h")
        if message(tab).contains("suppose") {
          suppositions += 1
          check_dotted_marks(tab, clues)
        }

        tab.press("h")
      }

      expect tab.is_visible("{day.label}, solved")
      tab.close()
    }
  }

  expect suppositions == 26
}
