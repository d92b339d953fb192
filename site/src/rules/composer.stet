// Makes up the arguments that the setter turns into puzzles.
import random { Rng }
import ./argument { Exchange, Half }
import ./rhythm { Rhythm, beats_in_half }
import ./trick { Trick, tells_tricks_apart }

// There's a bar for each of `halves`, which says what its reply lends. It's none if some reply
// leaves no good way to go on.
pub fn compose(halves: [Half], edit rng: Rng) -> List<Exchange>? {
  var argument = List<Exchange>()
  var opening = Rhythm { bits: u8(rng.below(16)) }
  for bar, trick in deal_tricks(halves.size, edit rng) {
    choices = endings(opening, trick).filter(it => is_lively(it) and is_new(it, argument))
    exchange = try rng.choice(choices)
    opening = halves[bar].lent_by(exchange.knocks())
    argument.push(exchange)
  }

  argument
}

// The tricks are dealt from a pack with two of each. So a night has some variety, but naming three
// tricks doesn't give away the fourth.
fn deal_tricks(count: Size, edit rng: Rng) -> List<Trick> {
  rng.sample(Trick.all[..] + Trick.all, count)
}

fn endings(opening: Rhythm, trick: Trick) -> List<Exchange> {
  List.filled_by(16, ending => Exchange {
    taps: Rhythm { bits: opening.bits | (u8(ending) << beats_in_half) },
    trick,
  })
}

// Parts that are nearly empty, nearly full or all in one clump are dull to hear and to solve.
fn is_lively(exchange: Exchange) -> Bool {
  3 <= exchange.taps.total() <= 5
    and exchange.knocks().total() >= 2
    and not has_four_in_a_row(exchange.taps)
    and tells_tricks_apart(exchange.taps)
}

fn has_four_in_a_row(part: Rhythm) -> Bool {
  bits = part.bits
  bits & (bits >> 1) & (bits >> 2) & (bits >> 3) != 0
}

fn is_new(exchange: Exchange, argument: [Exchange]) -> Bool {
  argument.all(earlier => earlier.taps != exchange.taps)
}
