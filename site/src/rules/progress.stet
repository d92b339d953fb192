// What's kept in the browser between visits. It holds only marks, since a night's clues can always
// be set again.
import json { Json }
import ./clues { Clues }
import ./night { Night }
import ./notes { Mark, all_cells }
import ./sheet { Place, Sheet }

// Each bar is a line of text, with a letter for each of `all_cells`.
pub data SavedNight { bars: List<Text> = [], is_solved: Bool = false }

pub data Progress { nights: Map<Text, SavedNight> = Map(), latest: Night = Night {} }
Progress is Json

pub fn Progress.of_night(self, night: Night) -> SavedNight {
  @nights.get(key_of(night)) else SavedNight {}
}

pub fn Progress.record(edit self, night: Night, sheet: Sheet, is_solved: Bool) {
  bars = sheet.notes.map(notes => all_cells.map(cell => letter_of(notes.mark(cell))).join(""))
  @nights[key_of(night)] = SavedNight { bars, is_solved }
  @latest = night
}

// The marks are written afresh, so a damaged save can't break the sheet's rules.
pub fn SavedNight.restore(self, clues: [Clues]) -> Sheet {
  var sheet = Sheet(clues)
  for bar in 0..min(@bars.size, clues.size) {
    for at, cell in all_cells {
      if at < @bars[bar].size { sheet.write(Place { bar, cell }, mark_of(@bars[bar][at])) }
    }
  }

  sheet
}

fn key_of(night: Night) -> Text { "{night.week} {night.day.name}" }

table letter_of(mark: Mark) -> Str {
  :yes   => "x"
  :no    => "."
  :blank => "?"
}

table mark_of(letter: u8) -> Mark {
  'x'  => :yes
  '.'  => :no
  else => :blank
}
