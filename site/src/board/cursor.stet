// The grid is one stop for Tab, and the arrow keys move about inside it.
import widgets/list_keys
import widgets/shortcuts
import ../game
import ../rules/argument { Voice }
import ../rules/notes { Cell, Mark }
import ../rules/rhythm { beats_in_bar }
import ../rules/sheet { Place }
import ../rules/trick { Trick }

const first_place = Place { bar: 0, cell: :beat(:dancer, 0) }

// Each bar has a row for the dancer, one for the broom and one of tricks.
const rows_in_bar = 3

// As a const, this would stop app.stet's claims, since the prover can't see that "backspace" is a
// key.
pub live marking_keys: List<shortcuts.Command<Mark>> = [
  shortcuts.Command { id: Mark.yes, label: "Mark a hit, or name a trick", keys: "x" },
  shortcuts.Command { id: Mark.no, label: "Mark a rest, or cross out a trick", keys: "." },
  shortcuts.Command { id: Mark.blank, label: "Rub out a mark", keys: "backspace" },
]

var last_focused = first_place
var listener = shortcuts.Listener()

// The last place may have been on a night with more bars.
pub live place = if @last_focused.bar < game.sheet.notes.size { @last_focused } else { first_place }

// The place that the pointer or the focus has just come to.
var pointed_at: Place? = none

pub fn move_to(focused: Place) {
  @last_focused = focused
  @pointed_at = focused
}

pub fn point_at(target: Place?) { @pointed_at = target }

// Threads cross and ribbons bend, so the page lights up whatever is at their other ends.
pub fn is_tied_to_pointer(target: Place) -> Bool {
  @pointed_at is some(other) and game.sheet.are_tied(target, other)
}

pub fn id_of(target: Place) -> HtmlName {
  match target.cell {
    :beat(voice, beat) => "beat-{target.bar + 1}-{voice.name}-{beat + 1}"
    :trick(trick) => "trick-{target.bar + 1}-{trick.name}"
  }
}

pub fn press(event: KeyEvent) {
  if @listener.press(event, @marking_keys) is some(mark) {
    if not event.repeat { game.toggle(@place, mark) }
  } else if not (event.alt or event.ctrl or event.meta) and destination(event.key) is some(next) {
    event.prevent_default()
    Window.focus(id_of(next))
  }
}

fn destination(key: Str) -> Place? {
  (row, column) = position_of(@place)
  if list_keys.move_for(key, :row) is some(move) {
    return place_at(row, try list_keys.item_after(move, column, width_of(row), :stop, _ => true))
  }

  move = try list_keys.move_for(key, :column)
  next_row =
    try list_keys.item_after(move, row, game.sheet.notes.size * rows_in_bar, :stop, _ => true)
  place_at(next_row, column * width_of(next_row) / width_of(row))
}

fn width_of(row: Size) -> Size {
  if row % rows_in_bar < Voice.all.size { beats_in_bar } else { Trick.all.size }
}

fn position_of(target: Place) -> (Size, Size) {
  match target.cell {
    :beat(voice, beat) => (target.bar * rows_in_bar + Int(voice), beat)
    :trick(trick) => (target.bar * rows_in_bar + Voice.all.size, Int(trick))
  }
}

fn place_at(row: Size, column: Size) -> Place {
  cell = match Voice.all.get(row % rows_in_bar) {
    some(voice) => Cell.beat(voice, column)
    none => Cell.trick(Trick.all[column])
  }

  Place { bar: row / rows_in_bar, cell }
}
