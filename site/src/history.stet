// Undo and Redo, which go through this tab's own changes to the night that's showing.
import extra/undo
import ./game
import ./rules/work { Work }

var steps = undo.History<Work>.new()

pub live can_undo = @steps.can_undo()
pub live can_redo = @steps.can_redo()

pub fn record(before: Work) { @steps.record(before) }

pub fn clear() { @steps.clear() }

pub fn step_back() {
  var earlier = copy game.work
  if @steps.undo(edit earlier) { game.go_to(earlier) }
}

pub fn step_forward() {
  var later = copy game.work
  if @steps.redo(edit later) { game.go_to(later) }
}
