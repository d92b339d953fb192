// Check says how many marks are wrong, and not which.
import ./argument { Exchange }
import ./notes { all_cells }
import ./sheet { Place }
import ./work { Work }

// It's none if there's nothing to check, or if a try is open, since nothing that a try shows may
// depend on the answer.
pub fn count_wrong(work: Work, answer: [Exchange]) -> Size? {
  require answer.size == work.sheet.notes.size

  sheet = work.sheet
  if work.is_trying() or sheet.spells_out(answer) { return none }
  var count = 0
  for bar, notes in sheet.notes {
    count += all_cells.count(cell => {
      place = Place { bar, cell }
      sheet.first_end(place) == place and notes.is_wrong(cell, answer[bar])
    })
  }

  count
}
