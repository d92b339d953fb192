// Plays the first Monday at random, beside a plain model of the pencil and Check that shares no
// code with the rules. Only which bars clash is taken from the page.
import random
import test_tabs { BrowserTab, css, open_tab }
import ./player { Ear, clear_night, guess_on, is_trying, marks_on, pencil_on }
import ./sound/speaker { Speaker }

with test_tabs, Speaker = Ear {}

// A cell is a position in this text, which has each bar's taps, knocks and tricks in turn.
const known = "X??X????" + "??X????X" + "????" + "???X????" + "??X?????" + "????"
const answer = "xx.x..x." + ".xx.x..x" + "x..." + "x..xxx.x" + "x.xxx..x" + ".x.."

// Only these are marked, so that they often clash and are come back to. Cells 12 and 20 are one
// borrowed beat.
const cells_in_play: List<Int> = [0, 1, 2, 8, 12, 16, 17, 18, 20, 36, 37, 38, 39]

fn id_of(cell: Int) -> Text {
  (bar, at) = (cell / 20 + 1, cell % 20)
  if at >= 16 {
    return "trick-{bar}-{["echo", "reverse", "invert", "stretch"][at - 16]}"
  }

  "beat-{bar}-{if at < 8 { "dancer" } else { "broom" }}-{at % 8 + 1}"
}

fn ends_of(cell: Int) -> List<Int> {
  if cell is 12 | 20 { [12, 20] } else { [cell] }
}

fn are_rival_tricks(one: Int, other: Int) -> Bool {
  one != other and one / 20 == other / 20 and one % 20 >= 16 and other % 20 >= 16
}

// `made_at` is the turn on which a pencil mark was made, and is none for ink.
data Entry { letter: u8, made_at: Int? = none }

data Model { entries: List<Entry>, is_open: Bool = false, inked_clashes: List<Bool> = [] }

fn Model.cells(self) -> List<Int> { List.filled_by(@entries.size, cell => cell) }

fn Model.pencil(self) -> List<Int> { @cells().filter(it => @entries[it].made_at is not none) }

fn Model.guess(self) -> List<Int> {
  ends_of(@pencil().min_by(it => @entries[it].made_at else 0) else return [])
}

fn Model.name_beside(self, cell: Int) -> Int? {
  @cells().first_where(it => are_rival_tricks(it, cell) and @entries[it].letter == 'x')
}

fn Model.is_ink(self, cell: Int) -> Bool {
  @entries[cell].letter != '?' and @entries[cell].made_at is none
}

fn Model.mark(edit self, cell: Int, letter: u8, turn: Int) {
  name = @name_beside(cell)
  if known[cell] == 'X' { return }
  if @is_open and (@is_ink(cell) or (name is some(it) and @is_ink(it))) { return }
  if letter == 'x' and name is some(it) { @entries[it] = Entry { letter: '?' } }
  made_at: Int? = if @is_open and letter != '?' { @entries[cell].made_at else turn } else { none }
  for end in ends_of(cell) { @entries[end] = Entry { letter, made_at } }
}

fn Model.close(edit self, keeps_pencil: Bool) {
  for cell in @pencil() {
    @entries[cell] = Entry { letter: if keeps_pencil { @entries[cell].letter } else { '?' } }
  }

  @is_open = false
  @inked_clashes = []
}

fn clashes_on(tab: BrowserTab) -> List<Bool> {
  [1, 2].map(bar => tab.count(css("#bar-{bar} .clashing")) > 0)
}

fn Model.has_new_clash(self, tab: BrowserTab) -> Bool {
  @is_open and [0, 1].any(bar => clashes_on(tab)[bar] and not @inked_clashes[bar])
}

fn Model.press(edit self, key: Str, tab: BrowserTab) {
  match key {
    "p" if not @is_open => self = Model { ..self, is_open: true, inked_clashes: clashes_on(tab) }
    "i" | "d" => @close(key == "i")
    "r" if @has_new_clash(tab) => {
      guess = @guess()[0]
      letter: u8 = if @entries[guess].letter == 'x' { '.' } else { 'x' }
      @close(false)
      for end in ends_of(guess) { @entries[end] = Entry { letter } }
    }
    else => {}
  }

  tab.press(key)
}

// A click that's a second in a row on a trick comes with the model from before the first.
fn Model.click(edit self, cell: Int, turn: Int, before_first: Model?) {
  letter: u8 = match @entries[cell].letter {
    '?' => 'x'
    'x' => '.'
    else => '?'
  }

  @mark(cell, letter, turn)
  if letter == '.' and before_first is some(before) and before.name_beside(cell) is some(name) {
    @entries[name] = before.entries[name]
  }
}

fn Model.check(self, tab: BrowserTab) {
  expect marks_on(tab).join("").bytes == @entries.map(it => it.letter)
  expect pencil_on(tab) == @pencil().map(id_of) and guess_on(tab) == @guess().map(id_of)
  expect is_trying(tab) == @is_open
  if @is_open { expect tab.is_enabled("Rule it out") == @has_new_clash(tab) }
}

fn Model.count_in_words(self) -> Text {
  marked = @cells().filter(it => it == ends_of(it)[0] and @entries[it].letter is 'x' | '.')
  wrong = marked.count(it => @entries[it].letter != answer[it])
  match wrong {
    0 => "Nothing is wrong so far."
    1 => "1 mark is wrong."
    else => "{wrong} marks are wrong."
  }
}

type Move = click | key(Text) | undo | other_tab | reload | start_over

const moves: List<Move> = List.filled(10, Move.click)
  + ["p", "i", "d", "r", "r", "r"].map(key => Move.key(key))
  + [Move.undo, Move.undo, Move.other_tab, Move.reload, Move.start_over]

test "random marks, tries, checks, Undos, reloads and another tab's marks all go as the model says" {
  set_time_limit(240s)
  (tab, other) = (open_tab("/?week=1&day=monday"), open_tab("/?week=1&day=monday"))
  blank = Model { entries: known.bytes.map(letter => Entry { letter }) }
  var rng = random.new(each(1, 2, 3)), model = blank, earlier = List<Model>(), ruled_out = 0
  var last_click: (Int, Model)? = none, cell = 0, turn = 0, shown_count = List<Text>()
  while turn < 80 or ruled_out < 2 {
    turn += 1
    before = copy model
    if rng.below(3) > 0 { cell = cells_in_play[rng.below(cells_in_play.size)] }
    target = css("#{id_of(cell)}")

    // Most marks are made in a try.
    move: Move = if not model.is_open and rng.below(3) > 0 {
      :key("p")
    } else {
      moves[rng.below(moves.size)]
    }

    match move {
      :click => {
        before_first = if last_click is some((it, was)) and it == cell { was } else { none }
        model.click(cell, turn, before_first)
        tab.click(target)
      }
      :key(key) => {
        model.press(key, tab)
        if key == "r" and model != before { ruled_out += 1 }
      }
      :undo => {
        model = earlier.pop() else model
        tab.press("ctrl+z")
      }
      :other_tab => {
        model.mark(cell, if model.entries[cell].letter == '.' { '?' } else { '.' }, turn)
        other.right_click(target)
      }
      :reload => tab.reload()
      :start_over => if model != blank {
        model = blank
        clear_night(tab)
      }
    }

    if model != before or move == :reload {
      shown_count = []
      last_click = if move == :click { (cell, before) } else { none }
      if move is :other_tab | :reload {
        earlier.clear()
      } else if move != :undo {
        earlier.push(before)
      }
    }

    expect tab.texts(css(".count")) == shown_count
    if turn % 3 > 0 {
      tab.press("c")
      if not model.is_open { shown_count = [model.count_in_words()] }
      expect tab.texts(css(".count")) == shown_count
    }

    model.check(tab)
  }

  model.check(other)
}
