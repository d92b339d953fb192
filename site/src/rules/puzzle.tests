import ./clues { PartClues }
import ./notation { rhythm_of }

// The reply to the first bar is "x...x.xx", so the second bar opens with "x.xx".
const two_bars: List<Exchange> = [
  Exchange { taps: rhythm_of("xx.x...x"), trick: :reverse },
  Exchange { taps: rhythm_of("x.xx.x.."), trick: :echo },
]

// The second bar's echo is ".x.xx.x.", which meets it on the fourth beat.
const second_clues = Clues {
  dancer: PartClues { known_hits: rhythm_of(".....x.."), total: 4 },
  sparks: rhythm_of("...x...."),
}

const first_clues = Clues {
  dancer: PartClues { known_hits: rhythm_of("xx.x...."), total: 4 },
  sparks: rhythm_of("x......x"),
}

test "clues that only settle a bar with its neighbor's help make a puzzle" {
  expect Puzzle.checked([first_clues, second_clues], two_bars) is not none
  expect Puzzle.checked([second_clues], two_bars[1..]) is none
}

test "clues with a second answer are refused" {
  vague = Clues { ..second_clues, dancer: PartClues {} }
  expect is_answer([first_clues, vague], two_bars)
  expect Puzzle.checked([first_clues, vague], two_bars) is none
}

test "a bar that borrows the wrong half is no answer" {
  expect not is_answer([Clues { ..first_clues, lends: :first }, second_clues], two_bars)
}

test "a spark that's missing or extra rules an exchange out" {
  sparks = rhythm_of(each("x.......", "xx.....x"))
  expect not Clues { ..first_clues, sparks }.allow(two_bars[0])
}

test "a bar is refused if two tricks would answer it alike, even two that aren't used" {
  // An echo, a reversal and an inversion would be alike, but the reply is a stretch.
  exchange = Exchange { taps: rhythm_of("x.x.x.x."), trick: :stretch }
  clues = Clues {
    dancer: PartClues { known_hits: exchange.taps, total: 4 },
    sparks: exchange.sparks(),
  }

  expect candidates([clues]) == [[exchange]]
  expect Puzzle.checked([clues], [exchange]) is none
}
