// The night that's being played, and the player's marks on it.
import router
import ./rules/night { Night }
import ./rules/notes { Mark }
import ./rules/setter { puzzle_for }
import ./rules/sheet { Place, Sheet }
import ./sound/playback

pub live night = night_in_address() else Night {}
pub live puzzle = puzzle_for(@night)
pub var sheet = Sheet(@puzzle.clues)
pub live is_solved = @sheet.spells_out(@puzzle.answer)

fn night_in_address() -> Night? {
  Night.parse(try router.query("week"), try router.query("day"))
}

task begin_night {
  restart on @night

  playback.stop()
  @sheet = Sheet(@puzzle.clues)
}

pub fn write(place: Place, mark: Mark) {
  if @is_solved or @sheet.is_printed(place) { return }
  @sheet.write(place, mark)
  if mark == :yes and place.cell is :beat(voice, beat) { playback.strike(voice, beat) }
}

// Once for yes, twice for no, and a third time to rub it out.
pub fn cycle(place: Place) { write(place, @sheet.mark(place).next()) }

pub fn toggle(place: Place, mark: Mark) {
  write(place, if @sheet.mark(place) == mark { :blank } else { mark })
}
