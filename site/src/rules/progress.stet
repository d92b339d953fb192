// What's kept in the browser between visits. It holds only marks, since a night's clues can always
// be set again.
import json { Json }
import ./clues { Clues }
import ./night { Night }
import ./notes { Mark, all_cells }
import ./sheet { Place, Sheet }
import ./work { Work }

// Each bar's ink is a line of text, with a letter for each of `all_cells`. While a try is open,
// `pencil` has its marks, from the oldest to the newest.
pub data SavedNight {
  bars: List<Text> = [],
  is_solved: Bool = false,
  pencil: List<SavedMark>? = none,
}

// `cell` is a position in `all_cells`.
pub data SavedMark { bar: Size, cell: Size, is_yes: Bool }

pub data Progress { nights: Map<Text, SavedNight> = Map(), latest: Night = Night {} }
Progress is Json

pub fn Progress.of_night(self, night: Night) -> SavedNight {
  @nights.get(key_of(night)) else SavedNight {}
}

pub fn Progress.record(edit self, night: Night, work: Work, is_solved: Bool) {
  bars = work.ink().notes.map(notes => all_cells.map(cell => letter_of(notes.mark(cell))).join(""))
  pencil = if work.is_trying() { work.pencil().map(it => saved_mark(work.sheet, it)) } else { none }
  @nights[key_of(night)] = SavedNight { bars, is_solved, pencil }
  @latest = night
}

fn saved_mark(sheet: Sheet, place: Place) -> SavedMark {
  cell = all_cells.find(place.cell) else panic("every cell is listed")
  SavedMark { bar: place.bar, cell, is_yes: sheet.mark(place) == :yes }
}

// The marks are written afresh, so a damaged save can't break the rules of a sheet or a try.
pub fn SavedNight.restore(self, clues: [Clues]) -> Work {
  var sheet = Sheet(clues)
  for bar in 0..min(@bars.size, clues.size) {
    for at, cell in all_cells {
      if at < @bars[bar].size { sheet.write(Place { bar, cell }, mark_of(@bars[bar][at])) }
    }
  }

  var work = Work(sheet)
  pencil = @pencil else return work
  work.open_try()
  for it in pencil {
    if it.bar < clues.size and all_cells.get(it.cell) is some(cell) {
      work.write(Place { bar: it.bar, cell }, Mark.of(it.is_yes))
    }
  }

  work
}

fn key_of(night: Night) -> Text { "{night.week} {night.day.name}" }

table letter_of(mark: Mark) -> Str {
  :yes   => "x"
  :no    => "."
  :blank => "?"
}

table mark_of(letter: u8) -> Mark {
  'x'  => :yes
  '.'  => :no
  else => :blank
}
