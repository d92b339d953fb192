// What a beat's button and a trick's have in common.
import ../game
import ../remark
import ../rules/notes { Mark }
import ../rules/sheet { Place }
import ../words { Look }
import ./cursor

fn look_of(place: Place, shown: Mark) -> Look {
  if shown != game.sheet.mark(place) { return :supposed }
  if game.work.is_guess(place) { return :guess }
  if game.work.is_in_pencil(place) { :pencil } else { :ink }
}

// `mark` is the one to show, which isn't the player's if a hint supposes it.
pub view CellButton(
  place: Place,
  mark: Mark,
  is_clashing: Bool,
  label: Str,
  children: view(),
  ...button,
) {
  live look = look_of(place, mark)

  <button
    id={cursor.id_of(place)}
    tabindex={if cursor.place == place { 0 } else { -1 }}
    class="plain"
    class.clashing={is_clashing}
    class.hinted={remark.is_hinted(place)}
    class.supposed={@look == :supposed}
    class.pencil={@look is :pencil | :guess}
    class.guess={@look == :guess}
    data-mark={mark.name}
    aria-label="Bar {place.bar + 1}, {label}{@look.suffix}"
    on.focus={cursor.move_to(place)}
    on.keydown={cursor.press(event)}
    on.click={game.cycle(place)}
    on.contextmenu.prevent={game.toggle(place, :no)}
    ...
  >
    children()
  </button>
}
