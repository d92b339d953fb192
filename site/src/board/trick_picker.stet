// The buttons with which the player names a reply's trick, or crosses one out.
import ../game
import ../remark
import ../rules/argument { Half }
import ../rules/clash { Clash }
import ../rules/notes { Mark, Notes }
import ../rules/sheet { Place }
import ../rules/trick { Trick }
import ../words
import ./cursor

// `ribbon` is the half of the reply that a ribbon leaves from, if one does.
pub view TrickPicker(bar: Size, notes: Notes, clash: Clash?, ribbon: Half?) {
  <div
    class="tricks"
    data-ribbon={ribbon?.name}
    role="group"
    aria-label="The trick in bar {bar + 1}"
  >
    for trick in Trick.all {
      <TrickButton
        bar={bar}
        trick={trick}
        mark={notes.mark(:trick(trick))}
        is_clashing={clash is some(it) and it.involves(:trick(trick))}
      />
    }
  </div>
}

view TrickButton(bar: Size, trick: Trick, mark: Mark, is_clashing: Bool) {
  live place = Place { bar, cell: :trick(trick) }
  live is_supposed = mark != game.sheet.mark(@place)
  live is_pencil = game.work.is_in_pencil(@place)
  live is_guess = game.work.is_guess(@place)
  live suffix = words.mark_suffix(@is_supposed, @is_pencil, @is_guess)
  live state = if mark == :no { ", crossed out" } else { "" }

  <button
    id={cursor.id_of(@place)}
    tabindex={if cursor.place == @place { 0 } else { -1 }}
    class="plain trick"
    class.clashing={is_clashing}
    class.hinted={remark.is_hinted(@place)}
    class.supposed={@is_supposed}
    class.pencil={@is_pencil}
    class.guess={@is_guess}
    data-mark={mark.name}
    aria-label="Bar {bar + 1}, {trick.label}{@state}{@suffix}"
    aria-pressed={mark == :yes}
    on.focus={cursor.move_to(@place)}
    on.keydown={cursor.press(event)}
    on.click={game.cycle(@place)}
    on.contextmenu.prevent={game.toggle(@place, :no)}
  >
    <TrickIcon trick={trick}/>
    <span>{trick.label}</span>
  </button>
}

// Each icon is a sketch of the threads that its trick draws through the floor.
pub view TrickIcon(trick: Trick) {
  <svg class="icon" viewBox="0 0 24 16" aria-hidden="true">
    match trick {
      :echo => <path d="M3 2l6 12M9 2l6 12M15 2l6 12"/>
      :reverse => <path d="M3 2l18 12M21 2L3 14M12 2v12"/>
      :invert => {
        <circle cx="12" cy="8" r="6.5"/>
        <path d="M12 1.5a6.5 6.5 0 0 1 0 13z" fill="currentColor"/>
      }
      :stretch => <path d="M3 2v12M7.5 2l4.5 12M12 2l9 12"/>
    }
  </svg>
}
