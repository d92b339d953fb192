// Solves a sheet as a person would, one step at a time. Every step has the same form: a cell must
// have one mark, because the other leads to a clash. The setter uses this to grade its puzzles, and
// the page uses it for hints.
import ./clash { Clash, first_clash }
import ./clues { Clues }
import ./notes { Cell, Mark, Notes, all_cells }
import ./sheet { Place, Sheet }

// How far ahead the solver looks, from the least to the most.
pub type Effort =
  // The other mark clashes at once.
  | glance
  // A trick clashes after filling in what follows from it at a glance.
  | try_tricks
  // So does a hit or a rest.
  | try_beats

pub data Deduction {
  cells: List<Cell>,
  mark: Mark,
  clash: Clash,
  // If it takes more than a glance, these are the notes that the other mark leads to.
  dead_end: Notes? = none,
}

pub data Step { bar: Size, deduction: Deduction }

// The easiest step that there is. The sheet has to be free of clashes.
pub fn next_step(sheet: Sheet, limit: Effort) -> Step? {
  for effort in Effort.all[..Int(limit) + 1] {
    for bar, clues in sheet.clues {
      if deduce(clues, sheet.notes[bar], effort) is some(deduction) {
        return Step { bar, deduction }
      }
    }
  }

  none
}

pub fn Step.write_on(self, edit sheet: Sheet) {
  for cell in @deduction.cells { sheet.write(Place { bar: @bar, cell }, @deduction.mark) }
}

// Whether steps of this effort fill in the whole sheet.
pub fn can_solve(clues: [Clues], limit: Effort) -> Bool {
  var sheet = Sheet(clues)
  while next_step(sheet, limit) is some(step) { step.write_on(edit sheet) }
  sheet.notes.all(notes => not all_cells.any(cell => notes.is_open(cell)))
}

fn deduce(clues: Clues, notes: Notes, effort: Effort) -> Deduction? {
  for cell in all_cells {
    if not notes.is_open(cell) { continue }
    found = match (effort, cell) {
      (:glance, _) => at_a_glance(clues, notes, cell)
      (:try_tricks, :trick(_)) => by_trying(clues, notes, cell, :yes)
      (:try_beats, :beat(_, _)) =>
        by_trying(clues, notes, cell, :yes) else by_trying(clues, notes, cell, :no)
      else => none
    }

    if found is not none { return found }
  }

  none
}

// Cells that are settled by the very same clash make one step, as do all the rests after a total.
fn at_a_glance(clues: Clues, notes: Notes, cell: Cell) -> Deduction? {
  (mark, clash) = try forced_mark(clues, notes, cell)
  cells = all_cells.filter(
    other => notes.is_open(other) and clash_after(clues, notes, other, mark.opposite()) == clash
  )
  Deduction { cells, mark, clash }
}

fn forced_mark(clues: Clues, notes: Notes, cell: Cell) -> (Mark, Clash)? {
  if clash_after(clues, notes, cell, :no) is some(clash) { return (:yes, clash) }
  (:no, try clash_after(clues, notes, cell, :yes))
}

fn clash_after(clues: Clues, notes: Notes, cell: Cell, mark: Mark) -> Clash? {
  var tried = notes
  tried.write(cell, mark)
  first_clash(clues, tried)
}

// Writes a guess and all that follows at a glance. If that ends in a clash, the guess was wrong.
fn by_trying(clues: Clues, start: Notes, cell: Cell, guess: Mark) -> Deduction? {
  var notes = start
  notes.write(cell, guess)
  loop {
    before = copy notes
    for other in all_cells {
      if not notes.is_open(other) { continue }
      (mark, _) = forced_mark(clues, notes, other) else continue
      notes.write(other, mark)
      if first_clash(clues, notes) is some(clash) {
        return Deduction { cells: [cell], mark: guess.opposite(), clash, dead_end: notes }
      }
    }

    if notes == before { return none }
  }
}
