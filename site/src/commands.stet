// The shortcuts that work anywhere on the page.
import widgets/shortcuts { Command }
import ./game
import ./history
import ./remark
import ./sound/playback

pub type Action =
  | listen
  | hint
  | check
  | open_try
  | ink_in
  | drop_try
  | rule_out
  | undo
  | redo
  | mute

pub const page_keys: List<Command<Action>> = [
  Command { id: Action.listen, label: "Listen, or stop", keys: "l" },
  Command { id: Action.hint, label: "Show a hint, then follow it", keys: "h" },
  Command { id: Action.check, label: "Check: count the wrong marks", keys: "c" },
  Command { id: Action.open_try, label: "Pencil: open a try", keys: "p" },
  Command { id: Action.ink_in, label: "Ink it in", keys: "i" },
  Command { id: Action.drop_try, label: "Drop it", keys: "d" },
  Command { id: Action.rule_out, label: "Rule it out", keys: "r" },
  Command { id: Action.undo, label: "Undo", keys: "mod+z" },
  Command { id: Action.redo, label: "Redo", keys: "mod+shift+z" },
  Command { id: Action.mute, label: "Mute", keys: "m" },
]

var listener = shortcuts.Listener()

pub fn press(event: KeyEvent) { run_one_of(page_keys, event) }

// How to play covers the puzzle, but its cards make sound.
pub fn press_in_help(event: KeyEvent) { run_one_of(page_keys.filter(it => it.id == :mute), event) }

fn run_one_of(commands: [Command<Action>], event: KeyEvent) {
  chosen = @listener.press(event, commands) else return

  // A key that's held down would otherwise run through every hint, and solve the puzzle.
  if event.repeat and chosen is not (:undo | :redo) { return }
  match chosen {
    :listen => playback.toggle(playback.playing else :whole_night)
    :hint => remark.advance_hint()
    :check => remark.check()
    :open_try => game.open_try()
    :ink_in => game.ink_in()
    :drop_try => game.drop_try()
    :rule_out => game.rule_out()
    :undo => history.step_back()
    :redo => history.step_forward()
    :mute => playback.toggle_mute()
  }
}
