import ./night { Day, Night }
import ./setter { puzzle_for }

test "from any marks, right or wrong, following the hints leads to the answer" (
  day: Day,
  week: u8,
  marks: List<(u8, Cell, Mark)>,
) {
  set_time_limit(300s)
  puzzle = puzzle_for(Night { week: Int(week) + 1, day })
  var sheet = Sheet(puzzle.clues)
  for (bar, cell, mark) in marks { sheet.write(Place { bar: Int(bar) % day.bars, cell }, mark) }

  // Each cell is rubbed out at most once and filled in at most once.
  for _ in 0..2 * day.bars * all_cells.size {
    hint = hint_for(sheet, puzzle.answer) else break
    hint.follow(edit sheet)
  }

  expect sheet.spells_out(puzzle.answer) and sheet.first_clash() is none
}
