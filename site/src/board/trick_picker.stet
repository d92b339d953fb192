// The buttons with which the player names a reply's trick, or crosses one out.
import ../rules/argument { Half }
import ../rules/clash { Clash }
import ../rules/notes { Mark, Notes }
import ../rules/sheet { Place }
import ../rules/trick { Trick }
import ./cell { CellButton }

// `ribbon` is the half of the reply that a ribbon leaves from, if one does.
pub view TrickPicker(bar: Size, notes: Notes, clash: Clash?, ribbon: Half?) {
  <div
    class="tricks"
    data-ribbon={ribbon?.name}
    role="group"
    aria-label="The trick in bar {bar + 1}"
  >
    for trick in Trick.all {
      <TrickButton
        bar={bar}
        trick={trick}
        mark={notes.mark(:trick(trick))}
        is_clashing={clash is some(it) and it.involves(:trick(trick))}
      />
    }
  </div>
}

view TrickButton(bar: Size, trick: Trick, mark: Mark, is_clashing: Bool) {
  <CellButton
    place={Place { bar, cell: :trick(trick) }}
    mark={mark}
    is_clashing={is_clashing}
    label="{trick.label}{if mark == :no { ", crossed out" } else { "" }}"
    class="trick"
    aria-pressed={mark == :yes}
  >
    <TrickIcon trick={trick}/>
    <span>{trick.label}</span>
  </CellButton>
}

// Each icon is a sketch of the threads that its trick draws through the floor.
pub view TrickIcon(trick: Trick) {
  <svg class="icon" viewBox="0 0 24 16" aria-hidden="true">
    match trick {
      :echo => <path d="M3 2l6 12M9 2l6 12M15 2l6 12"/>
      :reverse => <path d="M3 2l18 12M21 2L3 14M12 2v12"/>
      :invert => {
        <circle cx="12" cy="8" r="6.5"/>
        <path d="M12 1.5a6.5 6.5 0 0 1 0 13z" fill="currentColor"/>
      }
      :stretch => <path d="M3 2v12M7.5 2l4.5 12M12 2l9 12"/>
    }
  </svg>
}
