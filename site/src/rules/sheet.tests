import ./clues { PartClues }
import ./notation { notes_of, rhythm_of }

const three_bars: List<Clues> = [
  Clues { broom: PartClues { known_hits: rhythm_of("x....x..") }, lends: :second },
  Clues { lends: :first },
  Clues { dancer: PartClues { known_hits: rhythm_of("...x...x") } },
]

fn beat_at(bar: Size, voice: Voice, beat: Beat) -> Place { Place { bar, cell: :beat(voice, beat) } }

test "a known hit that's borrowed is printed in both of its places" {
  expect Sheet(three_bars).notes == [
    notes_of("????????", "x????x??"),
    notes_of("?x??????", "???x????"),
    notes_of("???x???x", "????????"),
  ]
}

test "a printed hit can't be changed from either place" {
  var sheet = Sheet(three_bars)
  sheet.write(each(beat_at(0, :broom, 5), beat_at(1, :dancer, 1), beat_at(1, :broom, 3)), :no)
  expect sheet == Sheet(three_bars)
}

test "a mark on a borrowed beat goes to its twin, and others go nowhere" {
  var sheet = Sheet(three_bars)
  sheet.write(beat_at(0, :broom, 7), :yes)
  sheet.write(beat_at(2, :dancer, 0), :no)
  sheet.write(beat_at(1, :broom, 6), :yes)
  sheet.write(beat_at(2, :broom, 4), :yes)
  expect sheet.notes == [
    notes_of("????????", "x????x?x"),
    notes_of("?x?x????", ".??x??x?"),
    notes_of(".??x???x", "????x???"),
  ]
}

test "an exchange is spelled out by its hits and its trick, with no need for rests" {
  argument = [Exchange { taps: rhythm_of("x......."), trick: :reverse }]
  var sheet = Sheet([Clues {}])
  sheet.write(beat_at(0, :dancer, 0), :yes)
  sheet.write(beat_at(0, :broom, 7), :yes)
  sheet.write(Place { bar: 0, cell: :trick(:echo) }, :yes)
  expect not sheet.spells_out(argument)
  sheet.write(Place { bar: 0, cell: :trick(:reverse) }, :yes)
  expect sheet.spells_out(argument)
  sheet.write(beat_at(0, :broom, 3), :yes)
  expect not sheet.spells_out(argument)
}
