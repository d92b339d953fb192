import ./notation { text_of }

fn describe(puzzle: Puzzle) -> List<Text> {
  List.filled_by(puzzle.clues.size, bar => {
    (exchange, clues) = (puzzle.answer[bar], puzzle.clues[bar])
    "{text_of(exchange.taps)} {exchange.trick.name}: {describe_part(clues.dancer)}, "
      + "{describe_part(clues.broom)}, sparks {clues.sparks.map(text_of) else "hidden"}, "
      + "lends {clues.lends.name}"
  })
}

fn describe_part(clues: PartClues) -> Text {
  "{text_of(clues.known_hits)} {clues.total.map(total => "{total}") else "?"}"
}

// Saved marks and shared links rely on this, so a change to the setter has to be a deliberate one.
test "a night's puzzle is always the same" {
  expect describe(puzzle_for(Night { week: 1, day: :sunday })) == [
    ".xx....x stretch: .......x 3, ........ ?, sparks ..x....., lends second",
    "x....xx. invert: ........ 3, ....x..x ?, sparks ........, lends first",
    ".xxx.x.. reverse: .....x.. 4, ........ ?, sparks hidden, lends second",
    "xxx..x.x echo: ........ 5, ........ ?, sparks .xx....., lends second",
    "..x.x.x. echo: ....x... 3, .......x ?, sparks hidden, lends first",
    "...xx..x reverse: ........ 3, x....... ?, sparks ...xx..., lends first",
  ]
}

test "each night has its day's shape, and some clues of every kind" {
  set_time_limit(120s)
  night = Night { week: each(1, 2, 3, 52, Int.max_value()), day: each(Day.all) }
  (day, clues) = (night.day, puzzle_for(night).clues)
  expect clues.size == day.bars
  expect clues.count(it => it.sparks is none) == day.rugs
  expect day.lends_either or clues.all(it => it.lends == :second)
  expect count_hits(clues) >= day.hits and count_totals(clues) >= day.totals
  expect clues.any(it => it.sparks is some(sparks) and sparks != Rhythm {})
  expect can_solve(clues, day.effort)
  expect can_solve(clues, :glance) == (day is :monday | :tuesday)
}

test "a new week brings a new puzzle" {
  expect puzzle_for(Night { week: 1 }).answer != puzzle_for(Night { week: 2 }).answer
}
