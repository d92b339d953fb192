import json
import ./clues { PartClues }
import ./notation { rhythm_of }
import ./notes { Cell }

const three_bars: List<Clues> = [
  Clues { broom: PartClues { known_hits: rhythm_of("x....x..") } },
  Clues { lends: :first },
  Clues {},
]

type BarNumber = Int where 0 <= it < 3

test "any marks come back as they were saved" (marks: List<(BarNumber, Cell, Mark)>, night: Night) {
  var sheet = Sheet(three_bars)
  for (bar, cell, mark) in marks { sheet.write(Place { bar, cell }, mark) }
  var progress = Progress {}
  progress.record(night, sheet, false)

  read_back = json.decode<Progress>(json.encode(progress))
  expect read_back.of_night(night).restore(three_bars) == sheet
}

test "a damaged save keeps the known hits" (saved: SavedNight) {
  expect saved.restore(three_bars).notes[0].line(:broom).hits.has(5)
}
