// How the page names things and explains its reasons.
import ./rules/argument { Voice }
import ./rules/notes { Mark }

pub table hit_noun(voice: Voice) -> Str {
  :dancer => "tap"
  :broom  => "knock"
}

pub fn beat_state(voice: Voice, mark: Mark) -> Text {
  match mark {
    :blank => "blank"
    :yes => hit_noun(voice)
    :no => "rest"
  }
}
