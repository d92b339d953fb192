stet 56 sha384:658c0ceddce032c2ec93ad0d6c2df790ca35b82e3f3ce2910de0543e517042ed50e513aa28f6096ac7d51be6bb79e9c1

// The sites that the page may load from or send to. It checks each address against this as it runs (stet doc NEEDS, Pages).
limits site
  may connect to self

  // Listening gives nothing away. Only the game can get at an answer, or at a step toward one.
  only site/src/game may use site/src/rules/setter.stet, site/src/rules/hint.hint_for
  only site/src/game may use site/src/rules/check.count_wrong
  only site/src/dock may use site/src/game.wrong_count
  only site/src/rules/ may use site/src/rules/reasoner.stet, site/src/rules/puzzle.stet
  only site/src/dock, site/src/board/ may use site/src/game.hint, site/src/game.is_hinted

  // Nor can the sound's code get the game to fill the answer in, or try marks until it's solved.
  only site/src/dock, site/src/commands may use site/src/game.advance_hint, site/src/game.check
  only site/src/dock, site/src/commands may use site/src/game.ink_in, site/src/game.drop_try
  only site/src/dock, site/src/commands may use site/src/game.open_try, site/src/game.rule_out
  only site/src/app may use site/src/commands.press
  only site/src/board/ may use site/src/game.cycle, site/src/game.toggle
  only site/src/board/ may use site/src/board/cursor.press

  // Marks reach the save and Undo only through the game's own moves.
  only site/src/game may use site/src/saves.record
  only site/src/start_over may use site/src/saves.read_again, site/src/game.start_over
  only site/src/game may use site/src/history.record, site/src/history.clear
  only site/src/history may use site/src/game.go_to
  only site/src/saves may use site/src/game.notice_other_tab

  only site/src/sound/playback may use site/src/sound/speaker.Speaker
  only site/src/sound/speaker may use Media

ui site/
