// What a click on a beat or a trick does to the player's work.
import ./notes { Mark }
import ./sheet { Place }
import ./trick { Trick }
import ./work { Work }

// A click named the trick at `place`, and so rubbed out the name that its bar had. If that was in
// pencil, `rank` is how many pencil marks were older.
pub data Renaming { place: Place, old_name: Trick, rank: Size? }

// Once for yes, twice for no, and a third time to rub it out. A trick is named on its way to being
// crossed out, so the click that crosses it out puts the old name back. `previous` is what the last
// click returned, if nothing has changed since.
pub fn click(edit work: Work, place: Place, previous: Renaming?) -> Renaming? {
  require place.bar < work.sheet.clues.size

  mark = work.sheet.mark(place).next()
  renaming = if mark == :yes { renaming_by(work, place) } else { none }
  work.write(place, mark)
  if mark == :no and previous is some(earlier) and earlier.place == place {
    old_place = Place { bar: place.bar, cell: :trick(earlier.old_name) }
    work.write(old_place, :yes)
    if earlier.rank is some(rank) { work.backdate(old_place, rank) }
  }

  renaming
}

fn renaming_by(work: Work, place: Place) -> Renaming? {
  if place.cell is not :trick(_) { return none }
  old_name = try work.sheet.notes[place.bar].named
  rank = work.pencil().find(Place { bar: place.bar, cell: :trick(old_name) })
  Renaming { place, old_name, rank }
}

pub proof fn two_clicks_only_cross_out(before: Work, bar: Size, trick: Trick, previous: Renaming?) {
  spec place = Place { bar, cell: :trick(trick) }

  require bar < before.sheet.clues.size
  require before.sheet.mark(place) == :blank and not before.refuses(place)

  claim every other: Place {
    if other.bar < before.sheet.clues.size {
      clicked_twice(before, place, previous).sheet.mark(other)
        == if other == place { Mark.no } else { before.sheet.mark(other) }
    }
  }
}

spec fn clicked_twice(before: Work, place: Place, previous: Renaming?) -> Work {
  var work = before
  renaming = click(edit work, place, previous)
  _ = click(edit work, place, renaming)
  work
}
