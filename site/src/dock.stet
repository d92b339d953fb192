// The strip that stays at the foot of the window, with the page's one message.
import icons { Icon }
import ./address
import ./game
import ./history
import ./remark
import ./rules/night { Night, address_of }
import ./sound/controls { EncoreButton, ListenButton }
import ./start_over
import ./story { chapter_for }
import ./words

// The focus is handed on when one of these changes. A hint changes the buttons too, but it's left
// out, since putting one away hands the focus to nothing.
data Stage { night: Night, is_solved: Bool, is_trying: Bool, can_rule_out: Bool }

// The id of the button that gets the focus, if this change removes or disables the one that has it.
fn focus_heir(before: Stage, after: Stage) -> Str? {
  if before.is_trying or after.is_trying {
    if after.is_solved { "listen" } else if after.is_trying { "ink-in" } else { "pencil" }
  } else if before.night == after.night {
    "listen"
  } else {
    none
  }
}

fn is_a_control_focused() -> Bool {
  Window.find("a, button:enabled", "id").any(((_, is_focused)) => is_focused)
}

pub view Dock() {
  live stage = Stage {
    night: address.night,
    is_solved: game.is_solved,
    is_trying: game.is_trying,
    can_rule_out: game.work.can_rule_out(),
  }

  var drawn_stage = @stage

  task keep_focus {
    restart on @stage

    had_focus = is_a_control_focused()
    await next_draw()
    heir = focus_heir(@drawn_stage, @stage)
    @drawn_stage = @stage
    if had_focus and not is_a_control_focused() and heir is some(id) { Window.focus(id) }
  }

  <div class="dock" class.solved={game.is_solved} class.trying={game.is_trying}>
    <div class="message" role="status"><Message/></div>
    <div class="buttons">
      <ListenButton/>
      if game.is_solved {
        <EncoreButton/>
      } else if game.is_trying {
        <Endings/>
      } else {
        <HintButton/>
        <button id="pencil" on.click={game.open_try()}><Icon name={icons.pencil}/>"Pencil"</button>
        <button on.click={remark.check()}><Icon name={icons.check}/>"Check"</button>
      }
      <div class="edits">
        <EditButton
          label="Undo"
          icon={icons.undo_2}
          disabled={not history.can_undo}
          on.click={history.step_back()}
        />
        <EditButton
          label="Redo"
          icon={icons.redo_2}
          disabled={not history.can_redo}
          on.click={history.step_forward()}
        />
        <EditButton
          label="Start over"
          icon={icons.eraser}
          disabled={game.is_untouched}
          on.click={start_over.ask()}
        />
      </div>
    </div>
  </div>
}

view HintButton() {
  <button class="hint-button" on.click={remark.advance_hint()}>
    <Icon name={icons.lightbulb}/>
    match remark.hint {
      none => "Hint"
      some(:mistake(_)) => "Rub it out"
      some(:step(_)) => "Fill it in"
    }
  </button>
}

view Endings() {
  <div class="endings" role="group" aria-label="End the try">
    <button id="ink-in" on.click={game.ink_in()}>"Ink it in"</button>
    <button on.click={game.drop_try()}>"Drop it"</button>
    <button disabled={not game.work.can_rule_out()} on.click={game.rule_out()}>
      "Rule it out"
    </button>
  </div>
}

view EditButton(label: Str, icon: icons.Drawing, ...button) {
  <button class="ghost" aria-label={label} ...>
    <Icon name={icon}/>
    <span class="wide-only">{label}</span>
  </button>
}

view Message() {
  if game.is_solved {
    <p class="ending"><b>"Solved! "</b>{chapter_for(address.night.day).ending}</p>
    if address.night.next() is some(next) {
      <a class="button primary" href={address_of(next)}>
        if next.week == address.night.week {
          "On to {next.day.label}"
        } else {
          "On to week {next.week}"
        }
      </a>
    }
  } else if remark.hint is some(hint) {
    <p class="hint"><b>"Bar {hint.bar() + 1}: "</b>"{words.explain(hint, game.sheet)}."</p>
    <button class="ghost icon" aria-label="Put the hint away" on.click={remark.put_hint_away()}>
      <Icon name={icons.x}/>
    </button>
  } else {
    <Status/>
  }
}

// A count or a refusal goes beside a clash's words, and never in their place.
view Status() {
  // A new key draws the words anew, so that a screen reader says them even if they're the same.
  <p key={(game.is_trying, remark.checks_made)}>
    if remark.wrong_count is some(count) { <b class="count">{words.report_count(count)}</b> }
    if remark.refused is some(place) { <b>"{words.refusal(place, game.work.ink())} "</b> }
    if game.sheet.first_clash() is some((bar, clash)) {
      if remark.wrong_count is not none { " " }
      <span class="clash">{words.report(bar, clash)}</span>
    } else if remark.wrong_count is none {
      {usual_words()}
    }
  </p>
}

fn usual_words() -> Text {
  (named, bars) = (game.sheet.count_named(), game.sheet.notes.size)
  if game.work.guess() is some(guess) {
    "{words.describe_guess(guess, game.sheet)} Nothing clashes so far."
  } else if game.is_trying {
    "A try is open, and your first mark in pencil will be the guess."
  } else if game.is_untouched {
    "Click a beat once for a hit, and twice for a rest."
  } else if named == bars {
    "Every trick is named, but it isn't solved yet. Follow the threads to the blank beats."
  } else {
    "{named} of {bars} tricks named. Nothing clashes so far."
  }
}
