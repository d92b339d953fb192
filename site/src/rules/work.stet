// The player's work on a night: the marks in ink, and any try in pencil. Only `ink_if_solved`
// is told the answer.
import ./argument { Exchange }
import ./clash { Clash, first_clash }
import ./notes { Mark }
import ./sheet { Place, Sheet }
import ./trick { Trick }

part work_lemmas

// `ink` is the sheet as it was when the try was opened. `pencil` has the first end of each mark
// that has been made since, from the oldest to the newest.
data Trial { ink: Sheet, pencil: List<Place> = [] }

// `sheet` has the ink and the pencil together.
pub type Work { pub readonly sheet: Sheet, trial: Trial? = none }
  claim if @trial is some(trial) { trial.lies_under(@sheet) and trial.lists_pencil_on(@sheet) }

// Pencil covers no ink, and is on no trick of a bar that's named in ink.
spec fn Trial.lies_under(self, sheet: Sheet) -> Bool {
  @ink.clues == sheet.clues and every place: Place {
    if place.bar < sheet.clues.size and is_taken(@ink, place) {
      sheet.mark(place) == @ink.mark(place)
    }
  }
}

// Every pencil mark has an age, and nothing else has.
spec fn Trial.lists_pencil_on(self, sheet: Sheet) -> Bool {
  every place: Place {
    @pencil.has(place)
      == (place.bar < sheet.clues.size
        and sheet.first_end(place) == place
        and sheet.mark(place) != @ink.mark(place))
  }
}

fn is_taken(ink: Sheet, place: Place) -> Bool {
  require place.bar < ink.clues.size
  claim result
    == (ink.mark(place) != :blank
      or (place.cell is :trick(_) and any trick: Trick {
        ink.mark(Place { bar: place.bar, cell: :trick(trick) }) == :yes
      }))

  ink.mark(place) != :blank or (place.cell is :trick(_) and ink.notes[place.bar].named is not none)
}

// All of the sheet's marks are in ink.
pub fn Work.new(take sheet: Sheet) -> Work { Work { sheet } }

pub fn Work.is_trying(self) -> Bool { @trial is not none }

pub fn Work.ink(self) -> read Sheet {
  if @trial is some(trial) { trial.ink } else { @sheet }
}

// From the oldest to the newest.
pub fn Work.pencil(self) -> List<Place> {
  if @trial is some(trial) { trial.pencil } else { [] }
}

pub fn Work.is_in_pencil(self, place: Place) -> Bool { @sheet.mark(place) != @ink().mark(place) }

pub fn Work.guess(self) -> Place? { @pencil().first() }

pub fn Work.is_guess(self, place: Place) -> Bool { @guess() == @sheet.first_end(place) }

// Whether a try is open, and ink keeps its pencil from this place.
pub fn Work.refuses(self, place: Place) -> Bool {
  require place.bar < @sheet.clues.size

  @trial is some(trial) and is_taken(trial.ink, place)
}

pub fn Work.open_try(edit self) {
  claim @is_trying() and @sheet == old @sheet
  claim if old @is_trying() { self == old self } else { @ink() == @sheet and @pencil().is_empty() }

  if not @is_trying() { @trial = Trial { ink: @sheet } }
}

// The mark is in pencil if a try is open, and otherwise in ink.
pub fn Work.write(edit self, place: Place, mark: Mark) {
  require place.bar < @sheet.clues.size
  claim never panics
  claim @is_trying() == old @is_trying()

  // While a try is open, no ink changes.
  claim if @is_trying() { @ink() == old @ink() }

  // Unless it's refused, it's marked just as it would be with no try.
  claim if old @refuses(place) {
    self == old self
  } else {
    @sheet == written(old @sheet, place, mark)
  }

  // The marks that are still there keep their order, and a new one comes after them.
  spec was_blank = (old @sheet).mark(place) == :blank
  claim @pencil()
    == (old @pencil()).filter(it => @sheet.mark(it) != :blank)
      + if @is_trying() and was_blank and @sheet.mark(place) != :blank {
        [@sheet.first_end(place)]
      } else {
        []
      }

  // A rest or a cross on a blank is the newest mark, and costs no other its age.
  claim if @is_trying() and was_blank and mark == :no and not old @refuses(place) {
    @pencil() == old @pencil() + [@sheet.first_end(place)]
  }

  // So the guess never moves from a cell that's still marked.
  claim if old @guess() is some(guess) and @sheet.mark(guess) != :blank { @guess() == guess }

  if @refuses(place) { return }
  proof writing_spares_other_marks(self, place, mark)

  is_new = @sheet.mark(place) == :blank and mark != :blank
  @sheet.write(place, mark)
  if edit @trial is some(trial) {
    proof marked_places_keep_their_ages(trial.pencil, @sheet)
    trial.pencil.retain(it => @sheet.mark(it) != :blank)
    if is_new { trial.pencil.push(@sheet.first_end(place)) }
  }
}

spec fn written(before: Sheet, place: Place, mark: Mark) -> Sheet {
  var sheet = before
  sheet.write(place, mark)
  sheet
}

pub fn Work.ink_in(edit self) {
  claim not @is_trying() and @sheet == old @sheet

  @trial = none
}

pub fn Work.ink_if_solved(edit self, answer: [Exchange]) {
  // Short of solving the night, the answer makes no difference.
  claim self == if old @sheet.spells_out(answer) { Work(old @sheet) } else { old self }

  if @sheet.spells_out(answer) { @ink_in() }
}

pub fn Work.drop_try(edit self) {
  claim not @is_trying() and @sheet == old @ink()

  self = Work(@ink())
}

fn has_clash(sheet: Sheet, bar: Size) -> Bool {
  claim result == any clash: Clash { clash.is_real(sheet.clues[bar], sheet.notes[bar]) }

  first_clash(sheet.clues[bar], sheet.notes[bar]) is not none
}

// Whether the pencil has brought a clash to a bar that has none in ink alone.
pub fn Work.can_rule_out(self) -> Bool {
  claim result
    == any bar in 0..@sheet.clues.size { has_clash(@sheet, bar) and not has_clash(@ink(), bar) }

  for bar in 0..@sheet.clues.size {
    if has_clash(@sheet, bar) and not has_clash(@ink(), bar) { return true }
  }

  false
}

// It trusts that the clash follows from the guess.
pub fn Work.rule_out(edit self) {
  claim if old @can_rule_out() { not @is_trying() } else { self == old self }

  // The ink gains the opposite of the guess, at both ends if it's borrowed, and nothing else.
  claim every place: Place {
    if old @can_rule_out() and place.bar < @sheet.clues.size {
      if old @is_guess(place) {
        old @ink().mark(place) == :blank
          and @sheet.mark(place) == if old @sheet.mark(place) == :yes { Mark.no } else { Mark.yes }
      } else {
        @sheet.mark(place) == old @ink().mark(place)
      }
    }
  }

  if not @can_rule_out() { return }
  guess = @guess() else panic("a clash that ink doesn't have needs a pencil mark")
  opposite = @sheet.mark(guess).opposite()
  spec before = @sheet
  prove @pencil().has(guess)
  prove guess.bar < before.clues.size and not is_taken(@ink(), guess) and opposite != :blank
  prove every place: Place {
    if place.bar < before.clues.size and before.first_end(place) == guess {
      before.mark(place) == before.mark(guess) and @ink().mark(place) == :blank
    }
  }

  @drop_try()
  @write(guess, opposite)
  prove every place: Place {
    if place.bar < before.clues.size and before.first_end(place) == guess {
      @sheet.mark(place) == opposite
    }
  }
}
