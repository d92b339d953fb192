// Solves a sheet as a person would, one step at a time. Every step has the same form: a cell must
// have one mark, because the other leads to a clash. The setter uses this to grade its puzzles, and
// the page uses it for hints.
import ./argument { Exchange, Voice }
import ./clash { Clash, first_clash }
import ./clues { Clues, is_answer }
import ./notes { Cell, Mark, Notes, all_cells }
import ./rhythm { Beat }
import ./sheet { Place, Sheet }

// How far ahead the solver looks, from the least to the most.
pub type Effort =
  // The other mark clashes at once.
  | glance
  // A trick clashes after filling in what follows from it at a glance.
  | try_tricks
  // So does a hit or a rest.
  | try_beats

pub data Deduction {
  cells: List<Cell>,
  mark: Mark,
  clash: Clash,
  // If it takes more than a glance, these are the notes that the other mark leads to.
  dead_end: Notes? = none,
}

pub data Step { bar: Size, deduction: Deduction }

// Whether a cell has this mark in every exchange that fits the clues and the notes so far.
pub spec fn is_forced(clues: Clues, notes: Notes, cell: Cell, mark: Mark) -> Bool {
  opaque

  mark != :blank and every exchange: Exchange {
    if clues.allow(exchange) and notes.agree_with(exchange) {
      (mark == :yes) == cell.is_true_of(exchange)
    }
  }
}

// A total speaks of its whole row, so a step that's seen from one leaves no blank there.
pub spec fn Deduction.finishes_its_row(self, notes: Notes) -> Bool {
  @dead_end is not none or every voice: Voice {
    every beat: Beat {
      is_counted = @clash is :too_many_hits(whose, _) | :too_few_hits(whose, _) and whose == voice
      if is_counted and notes.mark(:beat(voice, beat)) == :blank { @cells.has(:beat(voice, beat)) }
    }
  }
}

// Whether it fills in at least one blank and nothing else, doesn't guess, and gives a true reason.
pub spec fn Deduction.follows_from(self, clues: Clues, notes: Notes) -> Bool {
  @cells.size > 0 and @finishes_its_row(notes) and every cell in @cells {
    notes.mark(cell) == :blank
      and is_forced(clues, notes, cell, @mark)
      and @clash.is_real(clues, @dead_end else supposing(notes, cell, @mark.opposite()))
  }
}

// The easiest step that there is. The sheet has to be free of clashes.
pub fn next_step(sheet: Sheet, limit: Effort) -> Step? {
  claim if result is some(step) {
    step.bar < sheet.clues.size
      and step.deduction.follows_from(sheet.clues[step.bar], sheet.notes[step.bar])
  }

  for effort in Effort.all[..Int(limit) + 1] {
    for bar, clues in sheet.clues {
      if deduce(clues, sheet.notes[bar], effort) is some(deduction) {
        return Step { bar, deduction }
      }
    }
  }

  none
}

pub spec fn Step.is_true_of(self, answer: [Exchange]) -> Bool {
  @bar < answer.size and every cell in @deduction.cells {
    @deduction.mark == if cell.is_true_of(answer[@bar]) { Mark.yes } else { Mark.no }
  }
}

pub fn Step.write_on(self, edit sheet: Sheet) {
  claim sheet.clues == old sheet.clues
  claim every answer: List<Exchange> {
    if is_answer(sheet.clues, answer) and old sheet.agrees_with(answer) and @is_true_of(answer) {
      sheet.agrees_with(answer)
    }
  }

  for cell in @deduction.cells { sheet.write(Place { bar: @bar, cell }, @deduction.mark) }
}

// Whether steps of this effort fill in the whole sheet.
pub fn can_solve(clues: [Clues], limit: Effort) -> Bool {
  var sheet = Sheet(clues)
  while next_step(sheet, limit) is some(step) { step.write_on(edit sheet) }
  sheet.notes.all(notes => not all_cells.any(cell => notes.is_open(cell)))
}

fn deduce(clues: Clues, notes: Notes, effort: Effort) -> Deduction? {
  claim if result is some(deduction) { deduction.follows_from(clues, notes) }

  for cell in all_cells {
    if not notes.is_open(cell) { continue }
    found = match (effort, cell) {
      (:glance, _) => at_a_glance(clues, notes, cell)
      (:try_tricks, :trick(_)) => by_trying(clues, notes, cell, :yes)
      (:try_beats, :beat(_, _)) =>
        by_trying(clues, notes, cell, :yes) else by_trying(clues, notes, cell, :no)
      else => none
    }

    if found is not none { return found }
  }

  none
}

// Cells that are settled by the very same clash make one step, as do all the rests after a total.
fn at_a_glance(clues: Clues, notes: Notes, cell: Cell) -> Deduction? {
  proved require all_cells.has(cell) and notes.is_open(cell)
  claim if result is some(deduction) { deduction.follows_from(clues, notes) }

  (mark, clash) = try forced_mark(clues, notes, cell)
  prove clash.is_real(clues, supposing(notes, cell, mark.opposite()))
  cells = all_cells.filter(
    other => notes.is_open(other)
      and (clash.counts(other) or clash_after(clues, notes, other, mark.opposite()) == clash)
  )
  prove cells.has(cell)
  prove every other in cells { is_settled_by(clues, notes, other, mark, clash) } by {
    if clash.counts(other) {
      blanks_count_alike(clues, notes, cell, other, mark, clash)
    } else {
      prove clash_after(clues, notes, other, mark.opposite()) == clash
    }
  }

  Deduction { cells, mark, clash }
}

// A total that settles one blank settles every blank in its row.
proof fn blanks_count_alike(
  clues: Clues,
  notes: Notes,
  cell: Cell,
  other: Cell,
  mark: Mark,
  clash: Clash,
) {
  require mark != :blank and notes.is_open(cell) and notes.is_open(other) and clash.counts(other)
  require clash.is_real(clues, supposing(notes, cell, mark.opposite()))
  claim is_settled_by(clues, notes, other, mark, clash)

  prove clash.is_real(clues, supposing(notes, other, mark.opposite()))
  prove clash_after(clues, notes, other, mark.opposite()) is not none
}

spec fn is_settled_by(clues: Clues, notes: Notes, cell: Cell, mark: Mark, clash: Clash) -> Bool {
  is_forced(clues, notes, cell, mark)
    and clash.is_real(clues, supposing(notes, cell, mark.opposite()))
}

fn forced_mark(clues: Clues, notes: Notes, cell: Cell) -> (Mark, Clash)? {
  claim if result is some((mark, clash)) {
    mark != :blank and clash_after(clues, notes, cell, mark.opposite()) == clash
  }

  if clash_after(clues, notes, cell, :no) is some(clash) { return (:yes, clash) }
  (:no, try clash_after(clues, notes, cell, :yes))
}

fn clash_after(clues: Clues, notes: Notes, cell: Cell, mark: Mark) -> Clash? {
  claim if result is not none and mark != :blank { is_forced(clues, notes, cell, mark.opposite()) }
  claim if result is some(clash) { clash.is_real(clues, supposing(notes, cell, mark)) }

  first_clash(clues, supposing(notes, cell, mark))
}

fn supposing(take notes: Notes, cell: Cell, mark: Mark) -> Notes {
  notes.write(cell, mark)
  notes
}

// Writes a guess and all that follows at a glance. If that ends in a clash, the guess was wrong.
fn by_trying(clues: Clues, start: Notes, cell: Cell, guess: Mark) -> Deduction? {
  proved require guess != :blank and start.is_open(cell)
  claim if result is some(deduction) { deduction.follows_from(clues, start) }

  var notes = start
  notes.write(cell, guess)
  loop {
    invariant follows_guess(clues, start, cell, guess, notes)

    before = copy notes
    for other in all_cells {
      if not notes.is_open(other) { continue }
      (mark, _) = forced_mark(clues, notes, other) else continue
      notes.write(other, mark)
      if first_clash(clues, notes) is some(clash) {
        return Deduction { cells: [cell], mark: guess.opposite(), clash, dead_end: notes }
      }
    }

    if notes == before { return none }
  }
}

// Whether `notes` are true of every exchange that would make the guess right.
spec fn follows_guess(clues: Clues, start: Notes, cell: Cell, guess: Mark, notes: Notes) -> Bool {
  every exchange: Exchange {
    is_right = start.agree_with(exchange) and guess.allows(cell.is_true_of(exchange))
    if clues.allow(exchange) and is_right { notes.agree_with(exchange) }
  }
}
