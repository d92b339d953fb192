// Check says how many marks are wrong, and not which.
import ./argument { Exchange }
import ./clues { is_answer }
import ./notes { Cell, Mark, Notes, all_cells }
import ./sheet { Place, Sheet }
import ./work { Work }

pub fn count_wrong(work: Work, answer: [Exchange]) -> Size? {
  require answer.size == work.sheet.notes.size

  // Nothing that a try shows may depend on the answer, and a solved night has nothing to check.
  claim (result is none) == (work.is_trying() or work.sheet.spells_out(answer))

  claim if result is some(count) {
    count
      == range_list(0, answer.size).sum(bar => wrong_in(work.sheet.notes[bar], answer[bar], bar))
  }

  // Nobody is left to build on a wrong mark, or sent to look for one that isn't there.
  claim if result is some(count) and is_answer(work.sheet.clues, answer) {
    (count == 0) == work.sheet.agrees_with(answer)
  }

  sheet = work.sheet
  if work.is_trying() or sheet.spells_out(answer) { return none }
  var count = 0
  for bar in 0..answer.size {
    invariant count == range_list(0, bar).sum(it => wrong_in(sheet.notes[it], answer[it], it))
    invariant count >= 0
    invariant if is_answer(sheet.clues, answer) {
      (count == 0) == every it in 0..bar { sheet.notes[it].agree_with(answer[it]) }
    }

    count += count_in_bar(sheet, bar, answer)
  }

  count
}

fn count_in_bar(sheet: Sheet, bar: Size, answer: [Exchange]) -> Size {
  require bar < sheet.notes.size and answer.size == sheet.notes.size
  claim result == wrong_in(sheet.notes[bar], answer[bar], bar)

  // A borrowed beat that's left out here was right in the bar before.
  claim if is_answer(sheet.clues, answer)
      and (bar == 0 or sheet.notes[bar - 1].agree_with(answer[bar - 1])) {
    (result == 0) == sheet.notes[bar].agree_with(answer[bar])
  }

  (notes, exchange) = (sheet.notes[bar], answer[bar])
  prove every cell: Cell { all_cells.has(cell) }
  prove if bar > 0
      and is_answer(sheet.clues, answer)
      and sheet.notes[bar - 1].agree_with(answer[bar - 1]) {
    every beat in 0..4 {
      notes.line(:dancer).mark(beat).allows(exchange.taps.has(beat))
    }
  }

  count = all_cells.count(cell => {
    place = Place { bar, cell }
    sheet.first_end(place) == place and notes.is_wrong(cell, exchange)
  })

  // It's 0 just when no cell is counted. Without these steps, the proof takes a long search.
  prove count == wrong_in(notes, exchange, bar)
  prove if count == 0 {
    every cell: Cell { not is_counted(notes, exchange, bar, cell) }
  }

  prove if notes.agree_with(exchange) {
    every cell: Cell { not is_counted(notes, exchange, bar, cell) }
  }

  count
}

spec fn wrong_in(notes: Notes, exchange: Exchange, bar: Int) -> Int {
  all_cells.count(cell => is_counted(notes, exchange, bar, cell))
}

// The opening of each bar but the first is borrowed, and is counted with the reply before it.
spec fn is_counted(notes: Notes, exchange: Exchange, bar: Int, cell: Cell) -> Bool {
  is_borrowed = bar > 0 and cell is :beat(:dancer, beat) and beat < 4
  not is_borrowed and notes.mark(cell) == if cell.is_true_of(exchange) { Mark.no } else { Mark.yes }
}

// So no cell is passed over, or counted twice.
claim every cell: Cell { all_cells.count(it => it == cell) == 1 }
