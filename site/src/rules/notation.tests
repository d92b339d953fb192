// Tests write a rhythm as text, with an x for each hit, as in "x..x.x..".
import ./notes { Mark, Notes }
import ./rhythm { Rhythm, beats_in_bar }

pub fn rhythm_of(text: Str) -> Rhythm {
  var found = Rhythm {}
  for beat in 0..beats_in_bar { found = found.setting(beat, text[beat] == 'x') }

  found
}

// In notes, a dot is a marked rest and a question mark is a blank.
pub fn notes_of(taps: Text, knocks: Text) -> Notes {
  var notes = Notes()
  for beat in 0..beats_in_bar {
    notes.write(:beat(:dancer, beat), mark_of(taps[beat]))
    notes.write(:beat(:broom, beat), mark_of(knocks[beat]))
  }

  notes
}

table mark_of(letter: u8) -> Mark {
  'x'  => :yes
  '.'  => :no
  else => :blank
}

pub fn text_of(part: Rhythm) -> Text {
  List.filled_by(beats_in_bar, beat => if part.has(beat) { "x" } else { "." }).join("")
}
