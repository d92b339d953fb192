// A clash is a place where one exchange's notes plainly break a rule. Finding one takes only what's
// on the page, and never the answer.
import ./argument { Exchange, Voice }
import ./clues { Clues }
import ./notes { Cell, Line, Notes }
import ./rhythm { Beat, Rhythm, beats_in_bar }
import ./trick { Trick }

pub type Clash =
  | rest_on_spark(beat: Beat)
  | together_without_spark(beat: Beat)
  | too_many_hits(voice: Voice, total: Int)
  | too_few_hits(voice: Voice, total: Int)
  // This beat of the reply isn't what the named trick makes of the bar.
  | broken_thread(trick: Trick, beat: Beat)
  | wrong_totals(trick: Trick, taps: Int, knocks: Int)
  | no_trick_left

// Whether the page should point at this cell to show the clash.
pub fn Clash.involves(self, cell: Cell) -> Bool {
  match self {
    :rest_on_spark(at) | :together_without_spark(at) => cell is :beat(_, beat) and beat == at
    :too_many_hits(_, _) | :too_few_hits(_, _) => false
    :broken_thread(trick, at) => cell == :trick(trick)
      or cell == :beat(:broom, at)
      or (trick.source(at) is some(from) and cell == :beat(:dancer, from))
    :wrong_totals(trick, _, _) => cell == :trick(trick)
    :no_trick_left => cell is :trick(_)
  }
}

pub fn Clash.involves_total(self, voice: Voice) -> Bool {
  match self {
    :too_many_hits(whose, _) | :too_few_hits(whose, _) => whose == voice
    else => self is :wrong_totals(_, _, _)
  }
}

spec fn can_be_finished(clues: Clues, notes: Notes) -> Bool {
  any exchange: Exchange { clues.allow(exchange) and notes.agree_with(exchange) }
}

pub fn first_clash(clues: Clues, notes: Notes) -> Clash? {
  // There are no false alarms: notes that could still become a fitting exchange have no clash.
  claim if can_be_finished(clues, notes) { result is none }

  if spark_clash(clues, notes) is some(clash) { return clash }
  if trick_total_clash(clues, notes) is some(clash) { return clash }
  if thread_clash(notes) is some(clash) { return clash }
  if total_clash(clues, notes, :dancer) is some(clash) { return clash }
  if total_clash(clues, notes, :broom) is some(clash) { return clash }
  if Trick.all.all(trick => notes.mark(:trick(trick)) == :no) { :no_trick_left } else { none }
}

fn spark_clash(clues: Clues, notes: Notes) -> Clash? {
  claim if can_be_finished(clues, notes) { result is none }

  for beat in 0..beats_in_bar {
    if spark_clash_on(clues, notes, beat) is some(clash) { return clash }
  }

  none
}

fn spark_clash_on(clues: Clues, notes: Notes, beat: Beat) -> Clash? {
  claim if can_be_finished(clues, notes) { result is none }

  sparks = try clues.sparks
  (tap, knock) = (notes.line(:dancer).mark(beat), notes.line(:broom).mark(beat))
  if sparks.has(beat) {
    if tap == :no or knock == :no { return :rest_on_spark(beat) }
  } else if tap == :yes and knock == :yes {
    return :together_without_spark(beat)
  }

  none
}

fn trick_total_clash(clues: Clues, notes: Notes) -> Clash? {
  claim if can_be_finished(clues, notes) { result is none }

  (trick, taps, knocks) = (try notes.named, try clues.dancer.total, try clues.broom.total)
  if trick.suits_totals(taps, knocks) { none } else { :wrong_totals(trick, taps, knocks) }
}

fn thread_clash(notes: Notes) -> Clash? {
  claim every exchange: Exchange {
    if notes.agree_with(exchange) { result is none }
  }

  trick = try notes.named
  for beat in 0..beats_in_bar {
    if is_thread_broken(notes, trick, beat) { return :broken_thread(trick, beat) }
  }

  none
}

pub fn is_thread_broken(notes: Notes, trick: Trick, beat: Beat) -> Bool {
  claim every exchange: Exchange {
    if exchange.trick == trick and notes.agree_with(exchange) { not result }
  }

  knock = notes.line(:broom).mark(beat)
  from = trick.source(beat) else return knock == :yes
  tap = notes.line(:dancer).mark(from)
  tap != :blank and not knock.allows((tap == :yes) != (trick == :invert))
}

fn total_clash(clues: Clues, notes: Notes, voice: Voice) -> Clash? {
  claim if can_be_finished(clues, notes) { result is none }

  total = try clues.about(voice).total
  line = notes.line(voice)
  prove every exchange: Exchange {
    if notes.agree_with(exchange) { brackets_total(line, exchange.part(voice)) }
  } by {
    marks_bracket_total(line, exchange.part(voice))
  }

  if line.hits.total() > total { return :too_many_hits(voice, total) }
  if beats_in_bar - line.rests.total() < total { return :too_few_hits(voice, total) }
  none
}

spec fn brackets_total(line: Line, part: Rhythm) -> Bool {
  line.hits.total() <= part.total() <= beats_in_bar - line.rests.total()
}

proof fn marks_bracket_total(line: Line, part: Rhythm) {
  require every beat: Beat { line.mark(beat).allows(part.has(beat)) }
  claim brackets_total(line, part)
}
