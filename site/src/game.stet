// The night that's being played, and the player's marks on it.
import router
import storage
import extra/undo
import widgets/dialog
import ./rules/check { count_wrong }
import ./rules/click { Renaming, click }
import ./rules/hint { hint_for }
import ./rules/night { Night, address_of }
import ./rules/notes { Mark }
import ./rules/progress { Progress }
import ./rules/setter { puzzle_for }
import ./rules/sheet { Place, Sheet }
import ./rules/work { Work }
import ./sound/playback

live saved = storage.slot("progress", Progress {}, on.outside_change: notice_other_tab())
pub live progress = @saved.value

// An address that names no night carries on from the last visit.
pub live night = Night.parse(address_part("week"), address_part("day")) else @progress.latest

// This holds the answer, so it's private: nothing that draws or sounds can look at it.
live puzzle = puzzle_for(@night)
pub live work = @progress.of_night(@night).restore(@puzzle.clues)
pub live sheet = @work.sheet
pub live is_trying = @work.is_trying()
pub live is_solved = @sheet.spells_out(@puzzle.answer)
pub live is_untouched = @work == Work(Sheet(@puzzle.clues))

pub var history = undo.History<Work>.new()

// What the history leads up to. It's the same as `work` until another tab changes that.
var own_work: Work? = none

// If the latest change was a click that named a trick, the next click may put the old name back.
var renaming: Renaming? = none

// Where the pencil was last turned away, if nothing has changed since.
pub var refused: Place? = none

var wants_hint = false
pub live hint = if @wants_hint and not @is_solved { hint_for(@sheet, @puzzle.answer) } else { none }

// The count is worked out from the marks that are showing, so it can't be out of date.
var wants_count = false
pub live wrong_count = if @wants_count { count_wrong(@work, @puzzle.answer) } else { none }

pub var checks_made = 0

fn address_part(name: Str) -> Text { router.query(name) else "" }

// Once the address names the night, it opens the same puzzle for anyone, whatever is marked later.
task name_night_in_address {
  restart on router.url

  if address_part("week") != "{@night.week}" or address_part("day") != @night.day.name {
    router.replace(address_of(@night))
  }
}

task begin_night {
  restart on @night

  playback.stop()
  take_up_work()
}

// Every night is in the one slot, so another tab's save may have nothing to do with tonight.
fn notice_other_tab() {
  if @own_work != @work { take_up_work() }
}

// Carries on from marks that this tab didn't just make, which Undo would erase.
fn take_up_work() {
  @history.clear()
  @own_work = @work
  @renaming = none
  @refused = none
  @wants_hint = false
  @wants_count = false
  ask_to_start_over.stop()
  stop_band()
}

fn stop_band() {
  if playback.playing == :finale { playback.stop() }
}

pub fn cycle(place: Place) {
  if turns_away(place) { return }
  var latest = @renaming
  change(it => latest = click(edit it, place, latest))
  @renaming = latest
  sound_hit(place)
}

pub fn toggle(place: Place, mark: Mark) {
  if turns_away(place) { return }
  change(it => it.write(place, if it.sheet.mark(place) == mark { :blank } else { mark }))
  sound_hit(place)
}

// Whether the place can't be marked. In a try, the page then says why.
fn turns_away(place: Place) -> Bool {
  @refused = if @work.refuses(place) { place } else { none }
  @refused is not none or @is_solved or @sheet.is_printed(place)
}

fn sound_hit(place: Place) {
  if @sheet.mark(place) == :yes and place.cell is :beat(voice, beat) {
    playback.strike(voice, beat, @work.is_in_pencil(place))
  }
}

pub fn open_try() {
  if not @is_solved and not @is_trying { change(it => it.open_try()) }
}

pub fn ink_in() {
  if @is_trying { change(it => it.ink_in()) }
}

pub fn drop_try() {
  if @is_trying { change(it => it.drop_try()) }
}

pub fn rule_out() {
  if @work.can_rule_out() { change(it => it.rule_out()) }
}

// The first press shows a hint, and the second acts on it.
pub fn advance_hint() {
  if @is_trying { return }
  if @hint is some(shown) {
    var followed = copy @sheet
    shown.follow(edit followed)
    change(it => it = Work(followed))
  } else {
    @wants_hint = true
    @wants_count = false
  }
}

pub fn check() {
  @wants_hint = false
  @wants_count = true
  @checks_made += 1
}

// Turning a phone moves the bar. The height is left out, since a phone changes it as it's scrolled.
task bring_hint_into_view {
  restart on @hint, Window.size().0

  shown = @hint else return
  Window.scroll_into_view("bar-{shown.bar() + 1}")

  // If there's no room for the whole bar, its rows come first.
  Window.scroll_into_view("beat-{shown.bar() + 1}-dancer-1")
}

pub fn put_hint_away() { @wants_hint = false }

pub fn is_hinted(place: Place) -> Bool { @hint is some(shown) and shown.points_at(place) }

pub action ask_to_start_over() {
  skip if running

  asked_about = (@night, copy @work)
  warning = if @is_solved { " The night's light will go out." } else { "" }
  pencil = if @is_trying { ", in ink and in pencil" } else { "" }
  is_confirmed = await dialog.confirm(
    "Start {@night.day.label} over?",
    detail: "This rubs out all of your marks on this night{pencil}.{warning}",
    accept: "Rub them out",
    decline: "Keep my marks",
    is_destructive: true,
  )

  // Another tab may have saved marks that this one hasn't heard of yet.
  @saved.read_again()
  if is_confirmed and (@night, @work) == asked_about { start_over() }
}

// This is public for the claim in app.stet, that it's only called after a yes.
pub fn start_over() {
  blank = Work(Sheet(@puzzle.clues))
  change(it => it = blank)
}

pub fn step_back() {
  var earlier = copy @work
  if @history.undo(edit earlier) { save(earlier) }
}

pub fn step_forward() {
  var later = copy @work
  if @history.redo(edit later) { save(later) }
}

// Each change is one step for Undo, even one that solves the night and so inks a try.
fn change(make_change: fn(edit Work)) {
  var changed = copy @work
  answer = @puzzle.answer
  @history.change(edit changed, it => {
    make_change(edit it)
    it.ink_if_solved(answer)
  })

  save(changed)
}

fn save(changed: Work) {
  @wants_hint = false
  @refused = none

  // Only a real change is recorded, since that makes tonight the night last marked.
  if changed == @work { return }
  @renaming = none
  @wants_count = false

  (tonight, solves) = (@night, changed.sheet.spells_out(@puzzle.answer))
  @saved.change(it => it.record(tonight, changed, solves))
  @own_work = changed
  if solves { playback.play(:finale) } else { stop_band() }
}
