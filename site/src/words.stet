// How the page names things and explains its reasons.
import ./rules/argument { Voice }
import ./rules/clash { Clash }
import ./rules/hint { Hint }
import ./rules/notes { Cell, Mark }
import ./rules/reasoner { Deduction }
import ./rules/sheet { Place, Sheet }
import ./rules/rhythm { Beat }
import ./rules/trick { Trick }

pub table hit_noun(voice: Voice) -> Str {
  :dancer => "tap"
  :broom  => "knock"
}

pub fn beat_state(voice: Voice, mark: Mark) -> Text {
  match mark {
    :blank => "blank"
    :yes => hit_noun(voice)
    :no => "rest"
  }
}

// How a mark is shown. The guess is in pencil too, and a blank counts as ink. `suffix` ends the
// mark's label, for those who can't see how it's drawn.
pub table Look | suffix: Str {
  ink          | ""
  pencil       | ", in pencil"
  guess        | ", in pencil, the guess"
  supposed     | ", supposed"
}

// Why the pencil can't go here.
pub fn refusal(place: Place, ink: Sheet) -> Text {
  obstacle = match place.cell {
    :beat(voice, beat) => {
      kind = if ink.is_printed(place) { "a known hit" } else { "in ink" }
      "the {voice.name}'s beat {beat + 1} is {kind}"
    }
    :trick(trick) => match ink.notes[place.bar].named {
      some(name) => "{name.label} is named in ink"
      none => "{trick.label} is crossed out in ink"
    }
  }

  "Pencil can't go there, since {obstacle}."
}

pub fn describe_guess(guess: Place, sheet: Sheet) -> Text {
  "The guess is that in bar {guess.bar + 1}, {statement(guess.cell, sheet.mark(guess))}."
}

pub fn report(bar: Size, clash: Clash) -> Text { "In bar {bar + 1}, {complaint(clash)}." }

pub table report_count(wrong_marks: Size) -> Text {
  0    => "Nothing is wrong so far."
  1    => "1 mark is wrong."
  else => "{wrong_marks} marks are wrong."
}

// What's wrong, as a clause that can end a sentence.
pub fn complaint(clash: Clash) -> Text {
  match clash {
    :rest_on_spark(beat) => "someone rests on beat {beat + 1}, which has a spark"
    :together_without_spark(beat) => "both strike on beat {beat + 1}, which has no spark"
    :too_many_hits(voice, total) => "there are more than {total} {hit_noun(voice)}s"
    :too_few_hits(voice, total) => "there's no room for {total} {hit_noun(voice)}s"
    :broken_thread(trick, beat) => "a thread breaks, since {thread_rule(trick, beat)}"
    :wrong_totals(trick, taps, knocks) => "{trick.noun} can't turn {taps} taps into {knocks} knocks"
    :no_trick_left => "every trick is crossed out"
  }
}

fn thread_rule(trick: Trick, beat: Beat) -> Text {
  from = trick.source(beat) else return "{trick.noun} never knocks on beat {beat + 1}"
  if trick == :invert {
    return "in an inversion, just one of the two strikes on beat {beat + 1}"
  }

  "in {trick.noun}, the broom's beat {beat + 1} copies the dancer's beat {from + 1}"
}

// A hint in words, to follow the number of its bar.
pub fn explain(hint: Hint, sheet: Sheet) -> Text {
  match hint {
    :mistake(place) => explain_mistake(place.cell, sheet.mark(place))
    :step(step) if step.deduction.dead_end is none => explain_glance(step.deduction)
    :step(step) => explain_dead_end(step.deduction)
  }
}

fn explain_mistake(cell: Cell, mark: Mark) -> Text {
  match cell {
    :beat(voice, beat) => "the {voice.name}'s beat {beat + 1} isn't a {beat_state(voice, mark)}"
    :trick(trick) if mark == :yes => "this reply isn't {trick.noun}"
    :trick(trick) => "{trick.label} was crossed out too soon"
  }
}

fn explain_glance(deduction: Deduction) -> Text {
  cell = deduction.cells[0]
  match (deduction.clash, cell) {
    (:rest_on_spark(beat), _) => "beat {beat + 1} has a spark, so both strike on it"
    (:together_without_spark(beat), :beat(voice, _)) => "the {voice.other().name} strikes on beat {beat + 1} and there's no spark, so the {voice.name} rests"
    (:too_many_hits(voice, total), _) =>
      "all {total} {hit_noun(voice)}s are there, so the {voice.name} rests on the other beats"
    (:too_few_hits(voice, total), _) =>
      "it takes every blank in the row to make {total} {hit_noun(voice)}s"
    (:broken_thread(trick, beat), :trick(_)) =>
      "{thread_rule(trick, beat)}. That doesn't fit, so cross out {trick.label}"
    (:broken_thread(trick, beat), _) =>
      "{thread_rule(trick, beat)}, so {statement(cell, deduction.mark)}"
    (:no_trick_left, :trick(trick)) => "only {trick.label} is left"
    else => "{complaint(deduction.clash)}, so {statement(cell, deduction.mark)}"
  }
}

fn explain_dead_end(deduction: Deduction) -> Text {
  (cell, mark) = (deduction.cells[0], deduction.mark)
  "suppose {statement(cell, mark.opposite())}. The dotted marks follow, and then "
    + "{complaint(deduction.clash)}. So {statement(cell, mark)}"
}

fn statement(cell: Cell, mark: Mark) -> Text {
  match cell {
    :beat(voice, beat) => "the {voice.name} {beat_state(voice, mark)}s on beat {beat + 1}"
    :trick(trick) => "it {if mark == :yes { "is" } else { "isn't" }} {trick.noun}"
  }
}
