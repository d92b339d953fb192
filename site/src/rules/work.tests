import ./argument { Voice }
import ./clues { Clues, PartClues }
import ./notation { rhythm_of }
import ./rhythm { Beat }
import ./trick { Trick }

const two_bars: List<Clues> = [
  Clues { broom: PartClues { known_hits: rhythm_of(".....x..") } },
  Clues {},
]

fn beat_at(bar: Size, voice: Voice, beat: Beat) -> Place { Place { bar, cell: :beat(voice, beat) } }

fn trick_at(bar: Size, trick: Trick) -> Place { Place { bar, cell: :trick(trick) } }

fn try_on(ink: [(Place, Mark)]) -> Work {
  var work = Work(Sheet(two_bars))
  for (place, mark) in ink { work.write(place, mark) }
  work.open_try()
  work
}

test "pencil doesn't go on ink, on a known hit, or on the tricks of a bar that's named in ink" {
  before =
    try_on([(beat_at(0, :broom, 4), :no), (trick_at(0, :echo), :yes), (trick_at(1, :echo), :no)])
  place = each(
    beat_at(0, :broom, 4),
    beat_at(1, :dancer, 0),
    beat_at(1, :dancer, 1),
    trick_at(0, :echo),
    trick_at(0, :invert),
    trick_at(1, :echo),
  )
  var work = copy before
  work.write(place, each(Mark.all))
  expect before.refuses(place) and work == before
  expect not before.refuses(trick_at(1, :invert)) and not before.refuses(beat_at(0, :dancer, 0))
}

test "a mark keeps its age until it's blank, from either end of a ribbon" {
  (knock, tap, other) = (beat_at(0, :broom, 6), beat_at(1, :dancer, 2), trick_at(1, :echo))
  var work = try_on([])
  work.write(tap, :yes)
  work.write(other, :no)
  work.write(knock, :no)
  expect work.is_guess(knock) and work.is_guess(tap) and not work.is_guess(other)
  work.write(tap, :blank)
  work.write(knock, :yes)
  expect work.pencil() == [other, knock]
}

test "a second try isn't opened over the first, which is inked in or dropped whole" {
  (inked, penciled) = (beat_at(0, :dancer, 0), beat_at(0, :broom, 7))
  var work = try_on([(inked, :yes)])
  before = copy work.sheet
  work.write(penciled, :yes)
  work.open_try()
  expect work.is_in_pencil(penciled) and not work.is_in_pencil(inked)

  both = copy work.sheet
  is_kept = each(true, false)
  if is_kept { work.ink_in() } else { work.drop_try() }
  expect work == Work(if is_kept { both } else { before })
}
