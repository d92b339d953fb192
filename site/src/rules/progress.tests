import json
import ./clues { PartClues }
import ./notation { notes_of, rhythm_of }
import ./notes { Cell }

const three_bars: List<Clues> = [
  Clues { broom: PartClues { known_hits: rhythm_of("x....x..") } },
  Clues { lends: :first },
  Clues {},
]

type BarNumber = Int where 0 <= it < 3

test "any marks come back as they were saved" (marks: List<(BarNumber, Cell, Mark)>, night: Night) {
  var sheet = Sheet(three_bars)
  for (bar, cell, mark) in marks { sheet.write(Place { bar, cell }, mark) }
  var progress = Progress {}
  progress.record(night, sheet, false)

  read_back = json.decode<Progress>(json.encode(progress))
  expect read_back.of_night(night).restore(three_bars) == sheet
}

test "a damaged save keeps the known hits" (saved: SavedNight) {
  expect saved.restore(three_bars).notes[0].line(:broom).hits.has(5)
}

// Saving and restoring could change together, and then only an old save would show it.
test "a save from the first release still puts each mark in its place" {
  text = `{"nights":{"3 tuesday":{"bars":["?x.?????x??..x.??x?.",".x.???x???x?????.?x?"],`
    + `"is_solved":true}},"latest":{"week":3,"day":"tuesday"}}`
  progress = json.decode<Progress>(text)
  saved = progress.of_night(Night { week: 3, day: :tuesday })
  expect progress.latest == Night { week: 3, day: :tuesday } and saved.is_solved

  var first = notes_of("?x.?????", "x??..x.?"), second = notes_of(".x.???x?", "??x?????")
  first.write(:trick(:reverse), :yes)
  first.write(:trick(:stretch), :no)
  second.write(:trick(:echo), :no)
  second.write(:trick(:invert), :yes)
  expect saved.restore(three_bars).notes == [first, second, notes_of("??x?????", "????????")]
}
