// The night that's being played, and the player's marks on it.
import ./address
import ./history
import ./rules/check { count_wrong }
import ./rules/click { Renaming, click }
import ./rules/hint { hint_for }
import ./rules/notes { Mark }
import ./rules/setter { puzzle_for }
import ./rules/sheet { Place, Sheet }
import ./rules/work { Work }
import ./saves
import ./sound/playback
import ./start_over { withdraw_question }

// This holds the answer, so it's private: nothing that draws or sounds can look at it.
live puzzle = puzzle_for(address.night)
pub live work = saves.progress.of_night(address.night).restore(@puzzle.clues)
pub live sheet = @work.sheet
pub live is_trying = @work.is_trying()
pub live is_solved = @sheet.spells_out(@puzzle.answer)
pub live is_untouched = @work == Work(Sheet(@puzzle.clues))

// What the history leads up to. It's the same as `work` until another tab changes that.
var own_work: Work? = none

// If the latest change was a click that named a trick, the next click may put the old name back.
var renaming: Renaming? = none

// Where the pencil was last turned away, if nothing has changed since.
pub var refused: Place? = none

var wants_hint = false
pub live hint = if @wants_hint and not @is_solved { hint_for(@sheet, @puzzle.answer) } else { none }

// The count is worked out from the marks that are showing, so it can't be out of date.
var wants_count = false
pub live wrong_count = if @wants_count { count_wrong(@work, @puzzle.answer) } else { none }

pub var checks_made = 0

task begin_night {
  restart on address.night

  playback.stop()
  take_up_work()
}

// Every night is in the one slot, so another tab's save may have nothing to do with tonight.
pub fn notice_other_tab() {
  if @own_work != @work { take_up_work() }
}

// Carries on from marks that this tab didn't just make, which Undo would erase.
fn take_up_work() {
  history.clear()
  @own_work = @work
  @renaming = none
  @refused = none
  @wants_hint = false
  @wants_count = false
  withdraw_question()
  stop_band()
}

fn stop_band() {
  if playback.playing == :finale { playback.stop() }
}

pub fn cycle(place: Place) {
  if turns_away(place) { return }
  var latest = @renaming
  change(it => latest = click(edit it, place, latest))
  @renaming = latest
  sound_hit(place)
}

pub fn toggle(place: Place, mark: Mark) {
  if turns_away(place) { return }
  change(it => it.write(place, if it.sheet.mark(place) == mark { :blank } else { mark }))
  sound_hit(place)
}

// Whether the place can't be marked. In a try, the page then says why.
fn turns_away(place: Place) -> Bool {
  @refused = if @work.refuses(place) { place } else { none }
  @refused is not none or @is_solved or @sheet.is_printed(place)
}

fn sound_hit(place: Place) {
  if @sheet.mark(place) == :yes and place.cell is :beat(voice, beat) {
    playback.strike(voice, beat, @work.is_in_pencil(place))
  }
}

pub fn open_try() {
  if not @is_solved and not @is_trying { change(it => it.open_try()) }
}

pub fn ink_in() {
  if @is_trying { change(it => it.ink_in()) }
}

pub fn drop_try() {
  if @is_trying { change(it => it.drop_try()) }
}

pub fn rule_out() {
  if @work.can_rule_out() { change(it => it.rule_out()) }
}

// The first press shows a hint, and the second acts on it.
pub fn advance_hint() {
  if @is_trying { return }
  if @hint is some(shown) {
    var followed = copy @sheet
    shown.follow(edit followed)
    change(it => it = Work(followed))
  } else {
    @wants_hint = true
    @wants_count = false
  }
}

pub fn check() {
  @wants_hint = false
  @wants_count = true
  @checks_made += 1
}

pub fn put_hint_away() { @wants_hint = false }

pub fn is_hinted(place: Place) -> Bool { @hint is some(shown) and shown.points_at(place) }

// app.stet claims that this is only called after a yes.
pub fn start_over() {
  blank = Work(Sheet(@puzzle.clues))
  change(it => it = blank)
}

// Each change is one step for Undo, even one that solves the night and so inks a try.
fn change(make_change: fn(edit Work)) {
  var changed = copy @work
  make_change(edit changed)
  changed.ink_if_solved(@puzzle.answer)
  @wants_hint = false
  @refused = none

  // Only a real change is saved, since that makes tonight the night last marked.
  if changed == @work { return }
  history.record(@work)
  go_to(changed)
}

// All that follows when this tab changes the work, whether by a move, an Undo or a Redo.
pub fn go_to(changed: Work) {
  @renaming = none
  @refused = none
  @wants_hint = false
  @wants_count = false

  solves = changed.sheet.spells_out(@puzzle.answer)
  saves.record(address.night, changed, solves)
  @own_work = changed
  if solves { playback.play(:finale) } else { stop_band() }
}
