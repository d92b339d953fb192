// What a click on a beat or a trick does to the player's work.
import ./notes { Mark }
import ./sheet { Place }
import ./trick { Trick }
import ./work { Work }

// A click named the trick at `place`, and so rubbed out any name that its bar had `before`.
pub type Renaming { place: Place, before: Work }
  claim @place.bar < @before.sheet.clues.size

// Once for yes, twice for no, and a third time to rub it out. A trick is named on its way to being
// crossed out, so the click that crosses it out first takes that back, which gives the old name its
// old age too. `previous` is what the last click returned, if nothing has changed since.
pub fn click(edit work: Work, place: Place, previous: Renaming?) -> Renaming? {
  require place.bar < work.sheet.clues.size
  claim if old work.is_trying() { work.is_trying() and work.ink() == old work.ink() }

  mark = work.sheet.mark(place).next()
  renaming = if mark == :yes and place.cell is :trick(_) {
    Renaming { place, before: work }
  } else {
    none
  }

  // Going back must undo that one click and nothing else, even if `previous` is stale, or a click
  // could change a try's ink. So making the click again has to give just the work that's here now.
  if mark == :no
      and previous is some(earlier)
      and earlier.place == place
      and marked(earlier.before, place, :yes) == work {
    work = earlier.before
  }

  work.write(place, mark)
  renaming
}

fn marked(take work: Work, place: Place, mark: Mark) -> Work {
  require place.bar < work.sheet.clues.size

  work.write(place, mark)
  work
}

pub proof fn two_clicks_only_cross_out(before: Work, bar: Size, trick: Trick, previous: Renaming?) {
  spec place = Place { bar, cell: :trick(trick) }

  require bar < before.sheet.clues.size
  require before.sheet.mark(place) == :blank and not before.refuses(place)

  claim every other: Place {
    if other.bar < before.sheet.clues.size {
      clicked_twice(before, place, previous).sheet.mark(other)
        == if other == place { Mark.no } else { before.sheet.mark(other) }
    }
  }

  // In a try, every pencil mark has its old age, and the cross is the newest.
  claim if before.is_trying() {
    clicked_twice(before, place, previous).pencil() == before.pencil() + [place]
  }

  prove marked(before, place, :yes).sheet.mark(place) == :yes
  prove every other: Place {
    if other.bar < before.sheet.clues.size and other != place {
      marked(before, place, :no).sheet.mark(other) == before.sheet.mark(other)
    }
  }
}

spec fn clicked_twice(before: Work, place: Place, previous: Renaming?) -> Work {
  var work = before
  renaming = click(edit work, place, previous)
  _ = click(edit work, place, renaming)
  work
}
