import crc { crc32 }
import ./notation { text_of }

fn describe(puzzle: Puzzle) -> List<Text> {
  List.filled_by(puzzle.clues.size, bar => {
    (exchange, clues) = (puzzle.answer[bar], puzzle.clues[bar])
    "{text_of(exchange.taps)} {exchange.trick.name}: {describe_part(clues.dancer)}, "
      + "{describe_part(clues.broom)}, sparks {clues.sparks.map(text_of) else "hidden"}, "
      + "lends {clues.lends.name}"
  })
}

fn describe_part(clues: PartClues) -> Text {
  "{text_of(clues.known_hits)} {clues.total.map(total => "{total}") else "?"}"
}

// Saved marks and shared links rely on this, so a change to the setter has to be a deliberate one.
test "the first Sunday's puzzle is always the same" {
  expect describe(puzzle_for(Night { week: 1, day: :sunday })) == [
    ".xx....x stretch: .......x 3, ........ ?, sparks ..x....., lends second",
    "x....xx. invert: ........ 3, ....x..x ?, sparks ........, lends first",
    ".xxx.x.. reverse: .....x.. 4, ........ ?, sparks hidden, lends second",
    "xxx..x.x echo: ........ 5, ........ ?, sparks .xx....., lends second",
    "..x.x.x. echo: ....x... 3, .......x ?, sparks hidden, lends first",
    "...xx..x reverse: ........ 3, x....... ?, sparks ...xx..., lends first",
  ]
}

// A checksum of every clue and answer that a day has in the first year, and in two far weeks.
fn fingerprint(day: Day) -> Text {
  weeks: List<Int> = List.filled_by(52, at => at + 1) + [520, Int.max_value()]
  lines = weeks.flat_map(week => describe(puzzle_for(Night { week, day })))
  crc32(0, lines.join("\n")).hex(8)
}

table published_fingerprint(day: Day) -> Str {
  :monday    => "231b2940"
  :tuesday   => "2b0009d5"
  :wednesday => "272f1def"
  :thursday  => "bbf9cded"
  :friday    => "0ba3f576"
  :saturday  => "5aaef474"
  :sunday    => "544c5759"
}

// If this fails, people's saved marks would land on other puzzles. Don't just paste the new sums.
test "every day's puzzles are the ones that were published" {
  set_time_limit(240s)
  day = each(Day.all)
  expect fingerprint(day) == published_fingerprint(day)
}

// `hits` and `totals` are the fewest that are shown.
data Shape { bars: Int, rugs: Int, hits: Int, totals: Int, needs: Effort }

// This is README.md's table of the week. It's written out, so that it checks the setter's own.
table promised_shape(day: Day) -> Shape {
  :monday    => Shape { bars: 2, rugs: 0, hits: 5, totals: 3, needs: :glance }
  :tuesday   => Shape { bars: 3, rugs: 0, hits: 4, totals: 3, needs: :glance }
  :wednesday => Shape { bars: 3, rugs: 0, hits: 3, totals: 3, needs: :try_tricks }
  :thursday  => Shape { bars: 4, rugs: 0, hits: 3, totals: 3, needs: :try_tricks }
  :friday    => Shape { bars: 4, rugs: 1, hits: 3, totals: 4, needs: :try_tricks }
  :saturday  => Shape { bars: 5, rugs: 1, hits: 3, totals: 4, needs: :try_beats }
  :sunday    => Shape { bars: 6, rugs: 2, hits: 3, totals: 5, needs: :try_beats }
}

test "each night has its day's size and difficulty, and some clues of every kind" {
  set_time_limit(120s)
  night = Night { week: each(1, 2, 3, 52, Int.max_value()), day: each(Day.all) }
  (shape, clues) = (promised_shape(night.day), puzzle_for(night).clues)
  parts = clues.flat_map(it => [it.dancer, it.broom])
  expect clues.size == shape.bars
  expect clues.count(it => it.sparks is none) == shape.rugs
  expect night.day is not (:monday | :tuesday | :wednesday) or clues.all(it => it.lends == :second)
  expect parts.sum(it => it.known_hits.total()) >= shape.hits
  expect parts.count(it => it.total is not none) >= shape.totals
  expect clues.any(it => it.sparks is some(sparks) and sparks != Rhythm {})
  for effort in Effort.all {
    expect can_solve(clues, effort) == (Int(effort) >= Int(shape.needs))
  }
}

test "a new week brings a new puzzle" {
  expect puzzle_for(Night { week: 1 }).answer != puzzle_for(Night { week: 2 }).answer
}
