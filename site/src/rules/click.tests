import ./clues { Clues }
import ./sheet { Sheet }

test "a name that comes back after two clicks stands where it did among the pencil marks" {
  (echo, invert) = (Place { bar: 0, cell: :trick(:echo) }, Place { bar: 0, cell: :trick(:invert) })
  var places: List<Place> = [
    Place { bar: 0, cell: :beat(:dancer, 0) },
    Place { bar: 0, cell: :beat(:broom, 0) },
  ]
  places.insert(each(0, 1, 2), echo)

  var work = Work(Sheet([Clues {}])), previous: Renaming? = none
  work.open_try()
  for place in places + [invert, invert] { previous = click(edit work, place, previous) }
  expect work.pencil() == places + [invert]
  expect work.sheet.mark(echo) == :yes and work.sheet.mark(invert) == :no
}
