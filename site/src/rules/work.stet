// The player's work on a night: the marks in ink, and any try in pencil. Only `ink_if_solved`
// is told the answer.
import ./argument { Exchange }
import ./clash { first_clash }
import ./notes { Mark }
import ./sheet { Place, Sheet }

// `ink` is the sheet as it was when the try was opened. `pencil` has the first end of each mark
// that has been made since, from the oldest to the newest.
data Trial { ink: Sheet, pencil: List<Place> = [] }

// `sheet` has the ink and the pencil together.
pub type Work { pub readonly sheet: Sheet, trial: Trial? = none }

// All of the sheet's marks are in ink.
pub fn Work.new(take sheet: Sheet) -> Work { Work { sheet } }

pub fn Work.is_trying(self) -> Bool { @trial is not none }

pub fn Work.ink(self) -> read Sheet {
  if @trial is some(trial) { trial.ink } else { @sheet }
}

// From the oldest to the newest.
pub fn Work.pencil(self) -> List<Place> {
  if @trial is some(trial) { trial.pencil } else { [] }
}

pub fn Work.is_in_pencil(self, place: Place) -> Bool { @sheet.mark(place) != @ink().mark(place) }

pub fn Work.guess(self) -> Place? { @pencil().first() }

pub fn Work.is_guess(self, place: Place) -> Bool { @guess() == @sheet.first_end(place) }

// Whether a try is open, and ink keeps its pencil from this place.
pub fn Work.refuses(self, place: Place) -> Bool {
  trial = @trial else return false
  trial.ink.mark(place) != :blank
    or (place.cell is :trick(_) and trial.ink.notes[place.bar].named is not none)
}

pub fn Work.open_try(edit self) {
  if not @is_trying() { @trial = Trial { ink: @sheet } }
}

// The mark is in pencil if a try is open, and otherwise in ink.
pub fn Work.write(edit self, place: Place, mark: Mark) {
  require place.bar < @sheet.clues.size

  if @refuses(place) { return }
  @sheet.write(place, mark)
  if edit @trial is some(trial) {
    trial.pencil.retain(it => @sheet.mark(it) != :blank)
    end = @sheet.first_end(place)
    if mark != :blank and not trial.pencil.has(end) { trial.pencil.push(end) }
  }
}

// Moves a pencil mark back to where it once stood among the others.
pub fn Work.backdate(edit self, place: Place, rank: Size) {
  if edit @trial is some(trial) and trial.pencil.find(place) is some(at) and rank < at {
    trial.pencil.insert(rank, trial.pencil.remove(at))
  }
}

pub fn Work.ink_in(edit self) { @trial = none }

pub fn Work.ink_if_solved(edit self, answer: [Exchange]) {
  if @sheet.spells_out(answer) { @ink_in() }
}

pub fn Work.drop_try(edit self) { self = Work(@ink()) }

// Whether the pencil has brought a clash to a bar that has none in ink alone.
pub fn Work.can_rule_out(self) -> Bool {
  for bar, clues in @sheet.clues {
    is_clashing = first_clash(clues, @sheet.notes[bar]) is not none
    if is_clashing and first_clash(clues, @ink().notes[bar]) is none { return true }
  }

  false
}

// It trusts that the clash follows from the guess.
pub fn Work.rule_out(edit self) {
  if not @can_rule_out() { return }
  guess = @guess() else panic("a clash that ink doesn't have needs a pencil mark")
  opposite = @sheet.mark(guess).opposite()
  @drop_try()
  @write(guess, opposite)
}
