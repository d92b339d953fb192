// A clash is a place where one exchange's notes plainly break a rule. Finding one takes only what's
// on the page, and never the answer.
import ./argument { Exchange, Voice }
import ./clues { Clues }
import ./notes { Cell, Line, Notes }
import ./rhythm { Beat, Rhythm, beats_in_bar }
import ./trick { Trick }

pub type Clash =
  | rest_on_spark(beat: Beat)
  | together_without_spark(beat: Beat)
  | too_many_hits(voice: Voice, total: Int)
  | too_few_hits(voice: Voice, total: Int)
  // This beat of the reply isn't what the named trick makes of the bar.
  | broken_thread(trick: Trick, beat: Beat)
  | wrong_totals(trick: Trick, taps: Int, knocks: Int)
  | no_trick_left

// Whether the page should point at this cell to show the clash.
pub fn Clash.involves(self, cell: Cell) -> Bool {
  match self {
    :rest_on_spark(at) | :together_without_spark(at) => cell is :beat(_, beat) and beat == at
    :too_many_hits(_, _) | :too_few_hits(_, _) => false
    :broken_thread(trick, at) => cell == :trick(trick)
      or cell == :beat(:broom, at)
      or (trick.source(at) is some(from) and cell == :beat(:dancer, from))
    :wrong_totals(trick, _, _) => cell == :trick(trick)
    :no_trick_left => cell is :trick(_)
  }
}

pub fn Clash.involves_total(self, voice: Voice) -> Bool {
  match self {
    :too_many_hits(whose, _) | :too_few_hits(whose, _) => whose == voice
    else => self is :wrong_totals(_, _, _)
  }
}

// Whether this is a clash with a row's total, and the cell is in that row.
pub fn Clash.counts(self, cell: Cell) -> Bool {
  match self {
    :too_many_hits(whose, _) | :too_few_hits(whose, _) => cell is :beat(voice, _) and voice == whose
    else => false
  }
}

spec fn can_be_finished(clues: Clues, notes: Notes) -> Bool {
  any exchange: Exchange { clues.allow(exchange) and notes.agree_with(exchange) }
}

// Whether what the page says of this clash is so.
pub spec fn Clash.is_real(self, clues: Clues, notes: Notes) -> Bool {
  opaque

  match self {
    :rest_on_spark(beat) => clues.sparks is some(sparks)
      and sparks.has(beat)
      and (notes.mark(:beat(:dancer, beat)) == :no or notes.mark(:beat(:broom, beat)) == :no)
    :together_without_spark(beat) => clues.sparks is some(sparks)
      and not sparks.has(beat)
      and notes.mark(:beat(:dancer, beat)) == :yes
      and notes.mark(:beat(:broom, beat)) == :yes
    :too_many_hits(voice, total) =>
      clues.about(voice).total == total and notes.line(voice).hits.total() > total
    :too_few_hits(voice, total) =>
      clues.about(voice).total == total and notes.line(voice).rests.total() + total > 8
    :broken_thread(trick, beat) => notes.named == trick and breaks_thread(notes, trick, beat)
    :wrong_totals(trick, taps, knocks) => notes.named == trick
      and clues.dancer.total == taps
      and clues.broom.total == knocks
      and not trick.suits_totals(taps, knocks)
    :no_trick_left => every trick: Trick { notes.mark(:trick(trick)) == :no }
  }
}

spec fn breaks_thread(notes: Notes, trick: Trick, beat: Beat) -> Bool {
  knock = notes.mark(:beat(:broom, beat))
  from = trick.source(beat) else return knock == :yes
  tap = notes.mark(:beat(:dancer, from))
  tap != :blank and knock != :blank and if trick == :invert { tap == knock } else { tap != knock }
}

pub fn first_clash(clues: Clues, notes: Notes) -> Clash? {
  // There are no false alarms: notes that could still become a fitting exchange have no clash.
  claim if can_be_finished(clues, notes) { result is none }
  claim if result is some(clash) { clash.is_real(clues, notes) }
  claim if result is none {
    every clash: Clash { not clash.is_real(clues, notes) }
  }

  if spark_clash(clues, notes) is some(clash) { return clash }
  if trick_total_clash(clues, notes) is some(clash) { return clash }
  if thread_clash(notes) is some(clash) { return clash }
  if total_clash(clues, notes, :dancer) is some(clash) { return clash }
  if total_clash(clues, notes, :broom) is some(clash) { return clash }
  if Trick.all.all(trick => notes.mark(:trick(trick)) == :no) { :no_trick_left } else { none }
}

// A bar that's filled in and has no clash really does fit, so no kind of clash has been left out.
pub proof fn no_clash_is_left_out(clues: Clues, notes: Notes, trick: Trick) {
  require notes.named == trick
  require every voice: Voice {
    every beat: Beat { notes.line(voice).mark(beat) != :blank }
  }

  require notes.keep_known_hits(clues)
  require first_clash(clues, notes) is none

  exchange = Exchange { taps: notes.line(:dancer).hits, trick }
  claim notes.line(:broom).hits == trick.reply_to(exchange.taps)
  claim clues.allow(exchange)

  (taps, knocks) = (notes.line(:dancer).hits, notes.line(:broom).hits)
  prove every beat: Beat { knocks.has(beat) == exchange.knocks().has(beat) } by {
    prove not Clash.broken_thread(trick, beat).is_real(clues, notes)
  }

  prove every voice: Voice { clues.about(voice).allow(notes.line(voice).hits) } by {
    full_line_adds_up(notes.line(voice))
    if clues.about(voice).total is some(total) {
      prove not Clash.too_many_hits(voice, total).is_real(clues, notes)
      prove not Clash.too_few_hits(voice, total).is_real(clues, notes)
    }
  }

  prove every beat: Beat {
    if clues.sparks is some(sparks) { sparks.has(beat) == (taps.has(beat) and knocks.has(beat)) }
  } by {
    prove not Clash.rest_on_spark(beat).is_real(clues, notes)
    prove not Clash.together_without_spark(beat).is_real(clues, notes)
  }
}

proof fn full_line_adds_up(line: Line) {
  require every beat: Beat { line.mark(beat) != :blank }
  claim line.hits.total() + line.rests.total() == beats_in_bar
}

fn spark_clash(clues: Clues, notes: Notes) -> Clash? {
  claim if can_be_finished(clues, notes) { result is none }
  claim if result is some(clash) { clash.is_real(clues, notes) }
  claim if result is none {
    every beat: Beat {
      not Clash.rest_on_spark(beat).is_real(clues, notes)
        and not Clash.together_without_spark(beat).is_real(clues, notes)
    }
  }

  for beat in 0..beats_in_bar {
    if spark_clash_on(clues, notes, beat) is some(clash) { return clash }
  }

  none
}

fn spark_clash_on(clues: Clues, notes: Notes, beat: Beat) -> Clash? {
  claim if can_be_finished(clues, notes) { result is none }

  sparks = try clues.sparks
  (tap, knock) = (notes.line(:dancer).mark(beat), notes.line(:broom).mark(beat))
  if sparks.has(beat) {
    if tap == :no or knock == :no { return :rest_on_spark(beat) }
  } else if tap == :yes and knock == :yes {
    return :together_without_spark(beat)
  }

  none
}

fn trick_total_clash(clues: Clues, notes: Notes) -> Clash? {
  claim if can_be_finished(clues, notes) { result is none }

  (trick, taps, knocks) = (try notes.named, try clues.dancer.total, try clues.broom.total)
  if trick.suits_totals(taps, knocks) { none } else { :wrong_totals(trick, taps, knocks) }
}

fn thread_clash(notes: Notes) -> Clash? {
  claim every exchange: Exchange {
    if notes.agree_with(exchange) { result is none }
  }

  trick = try notes.named
  for beat in 0..beats_in_bar {
    if is_thread_broken(notes, trick, beat) { return :broken_thread(trick, beat) }
  }

  none
}

pub fn is_thread_broken(notes: Notes, trick: Trick, beat: Beat) -> Bool {
  claim every exchange: Exchange {
    if exchange.trick == trick and notes.agree_with(exchange) { not result }
  }

  claim result == breaks_thread(notes, trick, beat)

  knock = notes.line(:broom).mark(beat)
  from = trick.source(beat) else return knock == :yes
  tap = notes.line(:dancer).mark(from)
  tap != :blank and not knock.allows((tap == :yes) != (trick == :invert))
}

fn total_clash(clues: Clues, notes: Notes, voice: Voice) -> Clash? {
  claim if can_be_finished(clues, notes) { result is none }

  total = try clues.about(voice).total
  line = notes.line(voice)
  prove every exchange: Exchange {
    if notes.agree_with(exchange) { brackets_total(line, exchange.part(voice)) }
  } by {
    marks_bracket_total(line, exchange.part(voice))
  }

  if line.hits.total() > total { return :too_many_hits(voice, total) }
  if beats_in_bar - line.rests.total() < total { return :too_few_hits(voice, total) }
  none
}

spec fn brackets_total(line: Line, part: Rhythm) -> Bool {
  line.hits.total() <= part.total() <= beats_in_bar - line.rests.total()
}

proof fn marks_bracket_total(line: Line, part: Rhythm) {
  require every beat: Beat { line.mark(beat).allows(part.has(beat)) }
  claim brackets_total(line, part)
}
