import ./hint { hint_for }
import ./night { Day, Night }
import ./setter { puzzle_for }

// Its answer is xx.x..x. Echo, and then x..xxx.x Reverse.
const monday = Night { week: 1, day: :monday }

fn count_after(marks: [(Size, Cell, Mark)]) -> Size? {
  puzzle = puzzle_for(monday)
  var work = Work(Sheet(puzzle.clues))
  for (bar, cell, mark) in marks { work.write(Place { bar, cell }, mark) }

  count_wrong(work, puzzle.answer)
}

test "a hit, a rest, a name and a cross can each be wrong or right, and a blank is neither" {
  (cell, wrong) = each(
    (Cell.beat(:dancer, 4), Mark.yes),
    (Cell.beat(:broom, 1), Mark.no),
    (Cell.trick(:invert), Mark.yes),
    (Cell.trick(:echo), Mark.no),
  )
  expect count_after([(0, cell, wrong)]) == 1
  expect count_after([(0, cell, wrong.opposite())]) == 0
  expect count_after([(0, cell, :blank)]) == 0
}

test "a wrong name and a cross on the right trick are two marks" {
  expect count_after([(0, :trick(:invert), :yes), (0, :trick(:echo), :no)]) == 2
}

test "a borrowed beat counts once, whichever end was marked" {
  expect count_after([(0, :beat(:broom, 5), :yes)]) == 1
  expect count_after([(1, :beat(:dancer, 1), :yes)]) == 1
}

test "there's no count in a try, even an empty one" {
  puzzle = puzzle_for(monday)
  var work = Work(Sheet(puzzle.clues))
  work.open_try()
  expect count_wrong(work, puzzle.answer) is none
}

test "the count is how many marks Hint would rub out, one by one" (
  day: Day,
  marks: List<(u8, Cell, Mark)>,
) {
  set_time_limit(300s)
  puzzle = puzzle_for(Night { week: 1, day })
  var sheet = Sheet(puzzle.clues), rubbed_out = 0
  for (bar, cell, mark) in marks { sheet.write(Place { bar: Int(bar) % day.bars, cell }, mark) }

  count = count_wrong(Work(sheet), puzzle.answer)
  while hint_for(sheet, puzzle.answer) is some(:mistake(place)) {
    sheet.write(place, :blank)
    rubbed_out += 1
  }

  expect count == rubbed_out
}
