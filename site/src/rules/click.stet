// What a click on a beat or a trick does to the sheet.
import ./notes { Mark }
import ./sheet { Place, Sheet }
import ./trick { Trick }

// A click named the trick at `place`, and so rubbed out the name that its bar had.
pub data Renaming { place: Place, old_name: Trick }

// Once for yes, twice for no, and a third time to rub it out. A trick is named on its way to being
// crossed out, so the click that crosses it out puts the old name back. `previous` is what the last
// click returned, if nothing has changed since.
pub fn click(edit sheet: Sheet, place: Place, previous: Renaming?) -> Renaming? {
  require place.bar < sheet.clues.size

  (mark, old_name) = (sheet.mark(place).next(), sheet.notes[place.bar].named)
  sheet.write(place, mark)
  if mark == :no and previous is some(renaming) and renaming.place == place {
    sheet.write(Place { bar: place.bar, cell: :trick(renaming.old_name) }, :yes)
  }

  if mark == :yes and place.cell is :trick(_) {
    Renaming { place, old_name: try old_name }
  } else {
    none
  }
}

pub proof fn two_clicks_only_cross_out(
  before: Sheet,
  bar: Size,
  trick: Trick,
  previous: Renaming?,
) {
  require bar < before.clues.size and before.mark(Place { bar, cell: :trick(trick) }) == :blank

  spec place = Place { bar, cell: :trick(trick) }
  claim every other: Place {
    if other.bar < before.clues.size {
      clicked_twice(before, place, previous).mark(other)
        == if other == place { Mark.no } else { before.mark(other) }
    }
  }
}

spec fn clicked_twice(before: Sheet, place: Place, previous: Renaming?) -> Sheet {
  var sheet = before
  renaming = click(edit sheet, place, previous)
  _ = click(edit sheet, place, renaming)
  sheet
}
