// What the dock has to say in answer to the player: a hint, a count, or why a mark was refused.
// There's only ever one remark, so each new one puts the last away.
import ./game
import ./rules/sheet { Place }

type Remark = hint | count | refusal(place: Place)

var latest: Remark? = none

// These two are worked out from the marks that are showing, so they can't be out of date.
pub live hint = if @latest == :hint { game.next_hint() } else { none }
pub live wrong_count = if @latest == :count { game.count_wrong_marks() } else { none }

// This tells one check from the next, even if the count is the same.
pub var checks_made = 0

pub live refused: Place? = if @latest is some(:refusal(place)) { place } else { none }

pub fn is_hinted(place: Place) -> Bool { @hint is some(shown) and shown.points_at(place) }

// The first press shows a hint, and the second acts on it.
pub fn advance_hint() {
  if game.is_trying { return }
  if @hint is some(shown) { game.follow(shown) } else { @latest = :hint }
}

pub fn put_hint_away() {
  if @latest == :hint { clear() }
}

pub fn check() {
  if game.is_trying { return }
  @latest = :count
  @checks_made += 1
}

pub fn refuse(place: Place) { @latest = :refusal(place) }

pub fn clear() { @latest = none }

// A count is still right after a move that changes nothing, so it's the one remark that stays.
pub fn clear_unless_count() {
  if @latest != :count { clear() }
}
