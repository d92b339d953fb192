// What the player is shown of an argument, and what it means for an answer to fit.
import ./argument { Exchange, Half, Voice }
import ./rhythm { Beat, Rhythm }

// The clues to one voice's part in one exchange.
pub data PartClues { known_hits: Rhythm = Rhythm {}, total: Int? = none }

pub fn PartClues.allow(self, part: Rhythm) -> Bool {
  claim result
    == ((every beat: Beat {
      if @known_hits.has(beat) { part.has(beat) }
    }) and (if @total is some(total) { part.total() == total }))

  part.shared_with(@known_hits) == @known_hits and (@total else part.total()) == part.total()
}

// The clues to one exchange.
pub data Clues {
  dancer: PartClues = PartClues {},
  broom: PartClues = PartClues {},
  // Every beat on which both strike. It's none where a rug hides them.
  sparks: Rhythm? = none,
  // Which half of the reply the next bar borrows, if there's a next bar.
  lends: Half = :second,
}

pub fn Clues.about(self, voice: Voice) -> edit PartClues {
  if voice == :dancer { @dancer } else { @broom }
}

// Other claims find a voice's clues by `about`, which can't have a claim of its own.
pub proof fn each_voice_has_its_own_clues(clues: Clues) {
  claim clues.about(:dancer) == clues.dancer and clues.about(:broom) == clues.broom
}

// Unless a rug hides them, there's a spark wherever both strike, and nowhere else.
pub spec fn Clues.show_every_spark(self, exchange: Exchange) -> Bool {
  sparks = @sparks else return true
  reply = exchange.trick.reply_to(exchange.taps)
  every beat: Beat {
    sparks.has(beat) == (exchange.taps.has(beat) and reply.has(beat))
  }
}

pub fn Clues.allow(self, exchange: Exchange) -> Bool {
  claim result
    == (@dancer.allow(exchange.taps)
      and @broom.allow(exchange.trick.reply_to(exchange.taps))
      and @show_every_spark(exchange))

  @dancer.allow(exchange.taps)
    and @broom.allow(exchange.knocks())
    and (@sparks else exchange.sparks()) == exchange.sparks()
}

// Whether an argument fits every clue, and each of its bars borrows from the reply before.
pub fn is_answer(clues: [Clues], argument: [Exchange]) -> Bool {
  claim result
    == (argument.size == clues.size
      and (every bar in 0..clues.size { clues[bar].allow(argument[bar]) })
      and (every bar in 1..clues.size {
        argument[bar].borrows(clues[bar - 1].lends, argument[bar - 1])
      }))

  if argument.size != clues.size { return false }
  for bar, exchange in argument {
    if not clues[bar].allow(exchange) { return false }
    if bar > 0 and not exchange.borrows(clues[bar - 1].lends, argument[bar - 1]) { return false }
  }

  true
}
