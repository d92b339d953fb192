// Tests write a rhythm as text, with an x for each hit, as in "x..x.x..".
import ./rhythm { Rhythm, beats_in_bar }

pub fn rhythm_of(text: Str) -> Rhythm {
  var found = Rhythm {}
  for beat in 0..beats_in_bar {
    if text[beat] == 'x' { found.add(beat) }
  }

  found
}
