// How the page names things and explains its reasons.
import ./rules/argument { Voice }
import ./rules/clash { Clash }
import ./rules/notes { Mark }
import ./rules/rhythm { Beat }
import ./rules/trick { Trick }

pub table hit_noun(voice: Voice) -> Str {
  :dancer => "tap"
  :broom  => "knock"
}

pub fn beat_state(voice: Voice, mark: Mark) -> Text {
  match mark {
    :blank => "blank"
    :yes => hit_noun(voice)
    :no => "rest"
  }
}

// What's wrong, as a clause that can end a sentence.
pub fn complaint(clash: Clash) -> Text {
  match clash {
    :rest_on_spark(beat) => "someone rests on beat {beat + 1}, which has a spark"
    :together_without_spark(beat) => "both strike on beat {beat + 1}, which has no spark"
    :too_many_hits(voice, total) => "there are more than {total} {hit_noun(voice)}s"
    :too_few_hits(voice, total) => "there's no room for {total} {hit_noun(voice)}s"
    :broken_thread(trick, beat) => "a thread breaks, since {thread_rule(trick, beat)}"
    :wrong_totals(trick, taps, knocks) => "{trick.noun} can't turn {taps} taps into {knocks} knocks"
    :no_trick_left => "every trick is crossed out"
  }
}

fn thread_rule(trick: Trick, beat: Beat) -> Text {
  from = trick.source(beat) else return "{trick.noun} never knocks on beat {beat + 1}"
  if trick == :invert {
    return "in an inversion, just one of the two strikes on beat {beat + 1}"
  }

  "in {trick.noun}, the broom's beat {beat + 1} copies the dancer's beat {from + 1}"
}
