// A hint points out a wrong mark if there is one, and otherwise gives the easiest next step.
import ./argument { Exchange }
import ./clues { is_answer }
import ./notes { Cell, Mark, Notes, all_cells }
import ./reasoner { Deduction, Step, next_step }
import ./sheet { Place, Sheet }

pub type Hint = mistake(place: Place) | step(step: Step)

// It's none once nothing is left to fill in.
pub fn hint_for(sheet: Sheet, answer: [Exchange]) -> Hint? {
  require answer.size == sheet.notes.size

  // A right mark is never called wrong.
  claim if result is some(:mistake(place)) {
    sheet.mark(place) == if place.cell.is_true_of(answer[place.bar]) { Mark.no } else { Mark.yes }
  }

  // A wrong mark is never passed over.
  claim (result is some(:mistake(_))) == not sheet.agrees_with(answer)

  // A step can be worked out from the page, without the answer.
  claim if result is some(:step(step)) {
    step.deduction.follows_from(sheet.clues[step.bar], sheet.notes[step.bar])
  }

  // Whoever trusts a step is never led astray.
  claim if result is some(:step(step)) and is_answer(sheet.clues, answer) {
    step.is_true_of(answer)
  }

  for bar, notes in sheet.notes {
    if all_cells.first_where(cell => notes.is_wrong(cell, answer[bar])) is some(cell) {
      return :mistake(Place { bar, cell })
    }
  }

  :step(try next_step(sheet, :try_beats))
}

pub fn Hint.bar(self) -> Size {
  match self {
    :mistake(place) => place.bar
    :step(step) => step.bar
  }
}

pub fn Hint.points_at(self, place: Place) -> Bool {
  match self {
    :mistake(wrong) => wrong == place
    :step(step) => step.bar == place.bar and concerns(step.deduction, place.cell)
  }
}

// When a trick is crossed out at a glance, the beats that don't fit it are worth a look too.
fn concerns(deduction: Deduction, cell: Cell) -> Bool {
  is_misfit = deduction.dead_end is none
    and deduction.cells[0] is :trick(_)
    and deduction.clash is :broken_thread(_, _)
  deduction.cells.has(cell) or (is_misfit and deduction.clash.involves(cell))
}

// The notes that show where a wrong guess in this bar would lead.
pub fn Hint.dead_end_in(self, bar: Size) -> Notes? {
  if self is :step(step) and step.bar == bar { step.deduction.dead_end } else { none }
}

pub fn Hint.follow(self, edit sheet: Sheet) {
  claim if self is :mistake(place) { old sheet.is_printed(place) or sheet.mark(place) == :blank }

  // A step that's right leaves right marks right.
  claim every answer: List<Exchange> {
    if self is :step(step) and step.is_true_of(answer) and is_answer(sheet.clues, answer) {
      if old sheet.agrees_with(answer) { sheet.agrees_with(answer) }
    }
  }

  match self {
    :mistake(place) => sheet.write(place, :blank)
    :step(step) => step.write_on(edit sheet)
  }
}
