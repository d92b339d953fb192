// What the prover has to be told about `Work.write`. None of this runs.
part of work

// What writing where pencil may go does to the sheet, in the terms of a Work's claim.
proof fn writing_spares_other_marks(work: Work, place: Place, mark: Mark) {
  require place.bar < work.sheet.clues.size and not work.refuses(place)

  spec before = work.sheet
  spec after = written(work.sheet, place, mark)
  spec end = before.first_end(place)

  // A mark's age is kept under its first end, which has the same mark.
  claim end.bar < before.clues.size
    and before.first_end(end) == end
    and before.mark(end) == before.mark(place)

  // Writing moves no ribbon.
  claim every other: Place {
    if other.bar < before.clues.size { after.first_end(other) == before.first_end(other) }
  }

  // The mark is made, and covers no ink.
  claim if work.is_trying() { after.mark(end) == mark and work.ink().mark(end) == :blank }

  // The only other mark that can change is a name in pencil, which is rubbed out.
  claim every other: Place {
    if work.is_trying()
        and other.bar < before.clues.size
        and before.first_end(other) == other
        and other != end {
      after.mark(other) == before.mark(other)
        or (after.mark(other) == :blank and work.ink().mark(other) == :blank)
    }
  }

  // No older pencil mark has ink under it, so one that's rubbed out leaves a blank.
  claim every other in work.pencil() {
    other.bar < before.clues.size and work.ink().mark(other) == :blank
  }

  // A rest or a cross on a blank rubs none of them out.
  claim if before.mark(place) == :blank and mark == :no {
    every other in work.pencil() { other != end and after.mark(other) != :blank }
  }
}

// What's left of the pencil's list once the places that are now blank are taken out of it.
proof fn marked_places_keep_their_ages(pencil: List<Place>, sheet: Sheet) {
  require every place in pencil { place.bar < sheet.clues.size }

  spec kept = pencil.filter(it => sheet.mark(it) != :blank)
  claim every place: Place {
    kept.has(place) == (pencil.has(place) and sheet.mark(place) != :blank)
  }

  // The guess stays first for as long as it's marked.
  claim if pencil.first() is some(guess) and sheet.mark(guess) != :blank { kept.first() == guess }

  // If none is blank, the list is as it was.
  claim if every place in pencil { sheet.mark(place) != :blank } { kept == pencil }
}
