import ./argument { Exchange }
import ./clues { PartClues }
import ./notation { notes_of, rhythm_of }
import ./rhythm { Rhythm }

test "a spark gives both of its hits in one step" {
  expect deduce(Clues { sparks: rhythm_of("..x.....") }, Notes(), :glance) == Deduction {
    cells: [:beat(:dancer, 2), :beat(:broom, 2)],
    mark: :yes,
    clash: :rest_on_spark(2),
  }
}

test "a total that's reached makes rests of the blanks" {
  clues = Clues { dancer: PartClues { total: 3 } }
  expect deduce(clues, notes_of("x.x?.x?.", "????????"), :glance) == Deduction {
    cells: [:beat(:dancer, 3), :beat(:dancer, 6)],
    mark: :no,
    clash: :too_many_hits(:dancer, 3),
  }
}

test "trying an echo shows that it would knock too often" {
  clues = Clues { broom: PartClues { total: 2 } }
  notes = notes_of("xx?x????", "????????")
  expect deduce(clues, notes, :glance) is none

  deduction = deduce(clues, notes, :try_tricks) else panic("nothing was deduced")
  expect deduction.cells == [Cell.trick(:echo)] and deduction.mark == :no
  expect deduction.dead_end?.named == :echo
}

test "clues that leave a choice aren't solved" {
  expect not can_solve([Clues { sparks: rhythm_of("x......x") }], :try_beats)
}

data Shown { hits: Rhythm, has_total: Bool }

fn Shown.of_part(self, part: Rhythm) -> PartClues {
  PartClues {
    known_hits: part.shared_with(@hits),
    total: if @has_total { part.total() } else { none },
  }
}

// The clues are drawn from any exchange at all, so a step that's a guess is soon a wrong one.
test "no step contradicts an exchange that fits the clues" (
  exchange: Exchange,
  dancer: Shown,
  broom: Shown,
  has_rug: Bool,
) {
  var sheet = Sheet([
    Clues {
      dancer: dancer.of_part(exchange.taps),
      broom: broom.of_part(exchange.knocks()),
      sparks: if has_rug { none } else { exchange.sparks() },
    },
  ])
  while next_step(sheet, :try_beats) is some(step) {
    for cell in step.deduction.cells {
      expect step.deduction.mark == Mark.of(cell.is_true_of(exchange))
    }

    step.write_on(edit sheet)
  }
}
