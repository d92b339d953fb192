// A puzzle is a set of clues with exactly one answer. The setter only proposes one, and this file
// decides whether it's fair.
import ./argument { Exchange }
import ./clues { Clues, is_answer }
import ./rhythm { Rhythm }
import ./trick { Trick, tells_tricks_apart }

pub type Puzzle { pub readonly clues: List<Clues>, pub readonly answer: List<Exchange> }
  claim is_answer(@clues, @answer)
  claim every bar in 0..@clues.size { @clues[bar].show_every_spark(@answer[bar]) }
  // No other rhythms or tricks fit the clues, so a player who fits them is never called wrong.
  claim every other: List<Exchange> {
    if is_answer(@clues, other) { other == @answer }
  }
  claim every exchange in @answer { tells_tricks_apart(exchange.taps) }

// It's none unless the clues lead to this answer alone, and each bar tells the tricks apart.
pub fn Puzzle.checked(clues: [Clues], answer: [Exchange]) -> Puzzle? {
  claim if result is some(puzzle) { puzzle.clues == clues and puzzle.answer == answer }

  if not is_answer(clues, answer) { return none }
  if not answer.all(exchange => tells_tricks_apart(exchange.taps)) { return none }
  if candidates(clues).any(left => left.size != 1) { return none }
  Puzzle { clues, answer }
}

// For each bar, the exchanges that fit its own clues and can be joined to both of its neighbors.
fn candidates(clues: [Clues]) -> List<List<Exchange>> {
  claim result.size == clues.size
  claim every answer: List<Exchange> {
    if is_answer(clues, answer) { keeps(result, answer) }
  }

  var left = clues.map(allowed_by)
  for bar in 1..clues.size {
    half = clues[bar - 1].lends
    left[bar] = left[bar].filter(later => left[bar - 1].any(it => later.borrows(half, it)))
  }

  for bar in reverse 1..clues.size {
    half = clues[bar - 1].lends
    left[bar - 1] = left[bar - 1].filter(earlier => left[bar].any(it => it.borrows(half, earlier)))
  }

  left
}

spec fn keeps(left: [List<Exchange>], answer: [Exchange]) -> Bool {
  left.size == answer.size and every bar in 0..answer.size { left[bar].has(answer[bar]) }
}

fn allowed_by(clues: Clues) -> List<Exchange> {
  claim every exchange: Exchange {
    if clues.allow(exchange) { result.has(exchange) }
  }

  var found = List<Exchange>()
  for bits in 0..256 {
    invariant every it: Exchange {
      if it.taps.bits < bits and clues.allow(it) { found.has(it) }
    }

    taps = Rhythm { bits: u8(bits) }
    found.append(Trick.all.map(trick => Exchange { taps, trick }).filter(it => clues.allow(it)))
  }

  found
}
