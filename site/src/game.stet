// The player's work on the night that's showing, and the moves that change it.
import ./address
import ./history
import ./remark
import ./rules/check { count_wrong }
import ./rules/click { Renaming, click }
import ./rules/hint { Hint, hint_for }
import ./rules/notes { Mark }
import ./rules/setter { puzzle_for }
import ./rules/sheet { Place, Sheet }
import ./rules/work { Work }
import ./saves
import ./sound/playback
import ./start_over { withdraw_question }

// This holds the answer, so it's private: nothing that draws or sounds can look at it.
live puzzle = puzzle_for(address.night)
pub live work = saves.progress.of_night(address.night).restore(@puzzle.clues)
pub live sheet = @work.sheet
pub live is_trying = @work.is_trying()
pub live is_solved = @sheet.spells_out(@puzzle.answer)
pub live is_untouched = @work == Work(Sheet(@puzzle.clues))

// What the history leads up to. It's the same as `work` until another tab changes that.
var own_work: Work? = none

// If the latest change was a click that named a trick, the next click may put the old name back.
var renaming: Renaming? = none

pub fn next_hint() -> Hint? {
  if @is_solved { none } else { hint_for(@sheet, @puzzle.answer) }
}

pub fn count_wrong_marks() -> Size? { count_wrong(@work, @puzzle.answer) }

pub fn cycle(place: Place) {
  var latest = @renaming
  change_at(place, it => latest = click(edit it, place, latest))
  @renaming = latest
}

pub fn toggle(place: Place, mark: Mark) {
  change_at(place, it => it.write(place, if it.sheet.mark(place) == mark { :blank } else { mark }))
}

// Makes the change if the place can be marked. If it can't in a try, the page says why.
fn change_at(place: Place, make_change: fn(edit Work)) {
  if @work.refuses(place) {
    remark.refuse(place)
  } else if not @is_solved and not @sheet.is_printed(place) {
    change(make_change)
    sound_hit(place)
  }
}

fn sound_hit(place: Place) {
  if @sheet.mark(place) == :yes and place.cell is :beat(voice, beat) {
    playback.strike(voice, beat, @work.is_in_pencil(place))
  }
}

pub fn open_try() {
  if not @is_solved and not @is_trying { change(it => it.open_try()) }
}

pub fn ink_in() {
  if @is_trying { change(it => it.ink_in()) }
}

pub fn drop_try() {
  if @is_trying { change(it => it.drop_try()) }
}

pub fn rule_out() {
  if @work.can_rule_out() { change(it => it.rule_out()) }
}

pub fn follow(hint: Hint) {
  var followed = copy @sheet
  hint.follow(edit followed)
  change(it => it = Work(followed))
}

// app.stet claims that this is only called after a yes.
pub fn start_over() {
  blank = Work(Sheet(@puzzle.clues))
  change(it => it = blank)
}

// Each change is one step for Undo, even one that solves the night and so inks a try.
fn change(make_change: fn(edit Work)) {
  var changed = copy @work
  make_change(edit changed)
  changed.ink_if_solved(@puzzle.answer)

  // Only a real change is saved, since that makes tonight the night last marked.
  if changed == @work {
    remark.clear_unless_count()
  } else {
    history.record(@work)
    go_to(changed)
  }
}

// All that follows when this tab changes the work, whether by a move, an Undo or a Redo.
pub fn go_to(changed: Work) {
  solves = changed.sheet.spells_out(@puzzle.answer)
  saves.record(address.night, changed, solves)
  carry_on_from(changed)
  if solves { playback.play(:finale) } else { playback.stop_band() }
}

// Lets go of whatever was about the work before it.
fn carry_on_from(work: Work) {
  @own_work = work
  @renaming = none
  remark.clear()
}

task begin_night {
  restart on address.night

  playback.stop()
  take_up_work()
}

// Every night is in the one slot, so another tab's save may have nothing to do with tonight.
pub fn notice_other_tab() {
  if @own_work != @work { take_up_work() }
}

// Starts from marks that this tab didn't just make, which Undo or Start over would erase.
fn take_up_work() {
  history.clear()
  withdraw_question()
  carry_on_from(@work)
  playback.stop_band()
}
