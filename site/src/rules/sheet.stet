// A sheet is a puzzle's clues, with notes on every exchange.
import ./argument { Exchange, Half, Voice }
import ./clash { Clash, first_clash }
import ./clues { Clues, is_answer }
import ./notes { Cell, Mark, Notes }
import ./rhythm { Beat, Rhythm, beats_in_half }
import ./trick { Trick }

pub data Place { bar: Size, cell: Cell }

pub type Sheet { pub readonly clues: List<Clues>, pub readonly notes: List<Notes> }
  claim @notes.size == @clues.size
  // Each bar opens with the marks on the half of the reply that it borrows.
  claim every bar in 1..@clues.size {
    is_joined(@notes[bar - 1], @clues[bar - 1].lends, @notes[bar])
  }
  // A known hit is never rubbed out.
  claim every bar in 0..@clues.size { @notes[bar].keep_known_hits(@clues[bar]) }

spec fn is_joined(before: Notes, half: Half, after: Notes) -> Bool {
  every beat in 0..beats_in_half {
    after.line(:dancer).mark(beat) == before.line(:broom).mark(half.start() + beat)
  }
}

// Whether every mark on the sheet is true of the argument.
pub spec fn Sheet.agrees_with(self, argument: [Exchange]) -> Bool {
  argument.size == @notes.size and every bar, notes in @notes { notes.agree_with(argument[bar]) }
}

pub fn Sheet.new(clues: [Clues]) -> Sheet {
  claim result.clues == clues

  // It starts with the known hits, and gives nothing else away.
  claim every place: Place {
    if place.bar < clues.size {
      result.mark(place) == if result.is_printed(place) { Mark.yes } else { Mark.blank }
    }
  }

  // A mark that can't be changed is never a wrong one.
  claim every answer: List<Exchange> {
    if is_answer(clues, answer) { result.agrees_with(answer) }
  }

  Sheet { clues, notes: List.filled_by(clues.size, bar => printed_notes(clues, bar)) }
}

// The known hits of one exchange, with those that it shares with its neighbors.
fn printed_notes(clues: [Clues], bar: Size) -> Notes {
  require bar < clues.size
  claim every answer: List<Exchange> {
    if is_answer(clues, answer) { result.agree_with(answer[bar]) }
  }

  var taps = clues[bar].dancer.known_hits, knocks = clues[bar].broom.known_hits
  if bar > 0 {
    taps.bits |= clues[bar - 1].lends.lent_by(clues[bar - 1].broom.known_hits).bits
  }

  if bar + 1 < clues.size {
    knocks.bits |= Half.first.lent_by(clues[bar + 1].dancer.known_hits).bits
      << clues[bar].lends.start()
  }

  Notes(taps: taps, knocks: knocks)
}

pub fn Sheet.mark(self, place: Place) -> Mark {
  require place.bar < @clues.size

  @notes[place.bar].mark(place.cell)
}

// Whether one place is a beat of a reply, and the other is where the next bar borrows it.
pub spec fn Sheet.lends_to(self, from: Place, to: Place) -> Bool {
  (:beat(:broom, knock), :beat(:dancer, tap)) = (from.cell, to.cell) else return false
  to.bar == from.bar + 1
    and to.bar < @clues.size
    and tap < 4
    and knock == if @clues[from.bar].lends == :first { tap } else { tap + 4 }
}

// A borrowed beat is on the sheet twice. This is its other place.
pub fn Sheet.twin(self, place: Place) -> Place? {
  require place.bar < @clues.size
  claim every other: Place {
    if place.bar < @clues.size {
      (result == other) == (@lends_to(place, other) or @lends_to(other, place))
    }
  }

  bar = place.bar
  match place.cell {
    :beat(:dancer, beat) if bar > 0 and beat < beats_in_half => Place {
      bar: bar - 1,
      cell: :beat(:broom, @clues[bar - 1].lends.start() + beat),
    }
    :beat(:broom, beat) if bar + 1 < @clues.size => {
      offset = beat - @clues[bar].lends.start()
      if not (0 <= offset < beats_in_half) { return none }
      Place { bar: bar + 1, cell: :beat(:dancer, offset) }
    }
    else => none
  }
}

// Both ends of a borrowed beat are one mark, which goes by its place in the reply.
pub fn Sheet.first_end(self, place: Place) -> Place {
  require place.bar < @clues.size
  claim @lends_to(result, place)
    or (result == place and every from: Place { not @lends_to(from, place) })

  if @twin(place) is some(twin) and twin.bar < place.bar { twin } else { place }
}

// Whether two beats are a borrowed pair, or are the ends of a thread of the trick that's named.
pub fn Sheet.are_tied(self, one: Place, other: Place) -> Bool {
  if one.bar != other.bar { return @twin(one) == other }
  trick = @notes[one.bar].named else return false
  match (one.cell, other.cell) {
    (:beat(:dancer, tap), :beat(:broom, knock)) | (:beat(:broom, knock), :beat(:dancer, tap)) =>
      trick.source(knock) == tap
    else => false
  }
}

// Whether the place came filled in, and so can't be changed.
pub fn Sheet.is_printed(self, place: Place) -> Bool {
  require place.bar < @clues.size

  @is_known_hit(place) or (@twin(place) is some(twin) and @is_known_hit(twin))
}

fn Sheet.is_known_hit(self, place: Place) -> Bool {
  require place.bar < @clues.size

  place.cell is :beat(voice, beat) and @clues[place.bar].about(voice).known_hits.has(beat)
}

pub fn Sheet.write(edit self, place: Place, mark: Mark) {
  require place.bar < @clues.size
  claim @clues == old @clues
  claim if old @is_printed(place) { identical(self, old self) } else { @mark(place) == mark }

  // No other beat changes, but for its twin.
  claim every other: Place {
    if other.bar < @clues.size and other.cell is :beat(_, _) {
      other == place or old @twin(place) == other or @mark(other) == old @mark(other)
    }
  }

  // No other trick changes, but for the name that a new one in the same bar replaces.
  claim every bar in 0..@clues.size {
    every trick: Trick {
      other = Place { bar, cell: :trick(trick) }
      is_renamed =
        bar == place.bar and place.cell is :trick(_) and mark == :yes and old @mark(other) == :yes
      other == place or @mark(other) == if is_renamed { Mark.blank } else { old @mark(other) }
    }
  }

  // A right mark never puts a wrong one anywhere else.
  claim every answer: List<Exchange> {
    if is_answer(@clues, answer) and old @agrees_with(answer) {
      if mark.allows(place.cell.is_true_of(answer[place.bar])) { @agrees_with(answer) }
    }
  }

  if @is_printed(place) { return }
  twin = @twin(place)
  @notes[place.bar].write(place.cell, mark)
  if twin is some(other) { @notes[other.bar].write(other.cell, mark) }
}

// The first bar that has a clash, with that clash.
pub fn Sheet.first_clash(self) -> (Size, Clash)? {
  claim match result {
    some((bar, clash)) => bar < @notes.size and clash.is_real(@clues[bar], @notes[bar])
    none => every bar, notes in @notes { first_clash(@clues[bar], notes) is none }
  }

  for bar, notes in @notes {
    if first_clash(@clues[bar], notes) is some(clash) { return (bar, clash) }
  }

  none
}

pub fn Sheet.count_named(self) -> Size { @notes.count(notes => notes.named is not none) }

pub fn Sheet.spells_out(self, argument: [Exchange]) -> Bool {
  claim result
    == (argument.size == @notes.size and every bar, notes in @notes {
      notes.named == argument[bar].trick
        and every voice: Voice { notes.line(voice).hits == argument[bar].part(voice) }
    })

  if argument.size != @notes.size { return false }
  for bar, notes in @notes {
    if not notes.spell_out(argument[bar]) { return false }
  }

  true
}
