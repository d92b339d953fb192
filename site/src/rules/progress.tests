import json
import ./clues { PartClues }
import ./notation { notes_of, rhythm_of }
import ./notes { Cell }

const three_bars: List<Clues> = [
  Clues { broom: PartClues { known_hits: rhythm_of("x....x..") } },
  Clues { lends: :first },
  Clues {},
]

type BarNumber = Int where 0 <= it < 3

test "any marks come back as they were saved" (marks: List<(BarNumber, Cell, Mark)>, night: Night) {
  var sheet = Sheet(three_bars)
  for (bar, cell, mark) in marks { sheet.write(Place { bar, cell }, mark) }
  var progress = Progress {}
  progress.record(night, Work(sheet), false)

  read_back = json.decode<Progress>(json.encode(progress))
  expect read_back.of_night(night).restore(three_bars) == Work(sheet)
}

test "any try comes back as it was saved, with its ages" (
  ink: List<(BarNumber, Cell, Mark)>,
  pencil: List<(BarNumber, Cell, Mark)>,
) {
  var work = Work(Sheet(three_bars))
  for (bar, cell, mark) in ink { work.write(Place { bar, cell }, mark) }
  work.open_try()
  for (bar, cell, mark) in pencil { work.write(Place { bar, cell }, mark) }
  var progress = Progress {}
  progress.record(Night {}, work, false)

  read_back = json.decode<Progress>(json.encode(progress))
  expect read_back.of_night(Night {}).restore(three_bars) == work
}

test "a damaged save keeps the known hits" (saved: SavedNight) {
  expect saved.restore(three_bars).sheet.notes[0].line(:broom).hits.has(5)
}

// Saving and restoring could change together, and then only an old save would show it.
test "a save from the first release still puts each mark in its place" {
  text = `{"nights":{"3 tuesday":{"bars":["?x.?????x??..x.??x?.",".x.???x???x?????.?x?"],`
    + `"is_solved":true}},"latest":{"week":3,"day":"tuesday"}}`
  progress = json.decode<Progress>(text)
  saved = progress.of_night(Night { week: 3, day: :tuesday })
  expect progress.latest == Night { week: 3, day: :tuesday } and saved.is_solved

  var first = notes_of("?x.?????", "x??..x.?"), second = notes_of(".x.???x?", "??x?????")
  first.write(:trick(:reverse), :yes)
  first.write(:trick(:stretch), :no)
  second.write(:trick(:echo), :no)
  second.write(:trick(:invert), :yes)
  work = saved.restore(three_bars)
  expect work.sheet.notes == [first, second, notes_of("??x?????", "????????")]
  expect not work.is_trying() and json.encode(progress) == text
}

test "a try that was saved by the first release with a pencil still opens as it was" {
  text = `{"nights":{"1 monday":{"bars":["?x"],"is_solved":false,"pencil":[`
    + `{"bar":1,"cell":17,"is_yes":false},{"bar":0,"cell":12,"is_yes":true}]}}}`
  saved = json.decode<Progress>(text).of_night(Night {})
  work = saved.restore(three_bars)
  (cross, knock) =
    (Place { bar: 1, cell: :trick(:reverse) }, Place { bar: 0, cell: :beat(:broom, 4) })
  expect work.pencil() == [cross, knock] and work.sheet.mark(cross) == :no
  expect work.ink().notes[0] == notes_of("?x??????", "x????x??")
  expect work.sheet.notes[0] == notes_of("?x??????", "x???xx??")
}
