stet 56 sha384:658c0ceddce032c2ec93ad0d6c2df790ca35b82e3f3ce2910de0543e517042ed50e513aa28f6096ac7d51be6bb79e9c1

// The sites that the page may load from or send to. It checks each address against this as it runs (stet doc NEEDS, Pages).
limits site
  may connect to self

  // Listening gives nothing away. Only the game can get at an answer, or at a step toward one.
  only site/src/game may use site/src/rules/setter.stet, site/src/rules/hint.hint_for
  only site/src/game may use site/src/rules/check.count_wrong
  only site/src/remark may use site/src/game.next_hint, site/src/game.count_wrong_marks
  only site/src/dock may use site/src/remark.wrong_count
  only site/src/rules/ may use site/src/rules/reasoner.stet, site/src/rules/puzzle.stet
  only site/src/dock, site/src/board/ may use site/src/remark.hint, site/src/remark.is_hinted

  // Nor can the sound's code get the game to fill the answer in, or try marks until it's solved.
  only site/src/dock, site/src/commands may use site/src/remark.advance_hint, site/src/remark.check
  only site/src/remark may use site/src/game.follow
  only site/src/dock, site/src/commands may use site/src/game.ink_in, site/src/game.drop_try
  only site/src/dock, site/src/commands may use site/src/game.open_try, site/src/game.rule_out
  only site/src/app may use site/src/commands.press
  only site/src/board/ may use site/src/game.cycle, site/src/game.toggle
  only site/src/board/ may use site/src/board/cursor.press

  // The save, Undo and the dock's remark change only in step with the game's own moves.
  only site/src/game may use site/src/saves.record
  only site/src/start_over may use site/src/saves.read_again, site/src/game.start_over
  only site/src/game may use site/src/history.record, site/src/history.clear
  only site/src/game may use site/src/remark.refuse, site/src/remark.clear
  only site/src/game may use site/src/remark.clear_unless_count, site/src/start_over.withdraw_question
  only site/src/history may use site/src/game.go_to
  only site/src/saves may use site/src/game.notice_other_tab

  only site/src/sound/playback may use site/src/sound/speaker.Speaker
  only site/src/sound/speaker may use Media

ui site/
