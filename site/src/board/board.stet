// The puzzle's grid. Each bar is a slice of the building, with the dancer's row above the floor and
// the broom's row below it.
import icons { Icon }
import ../game
import ../rules/clash { first_clash }
import ../rules/clues { Clues }
import ../rules/notes { Notes }
import ../sound/controls { BarButton }
import ./floor { Floor, Ribbon }
import ./part { Part }
import ./trick_picker { TrickPicker }

pub view Board() {
  <div class="board keeps-colors" class.trying={game.is_trying}>
    if game.is_trying {
      <p class="tag"><Icon name={icons.pencil}/>"A try is open"</p>
    }
    for bar, clues in game.sheet.clues key bar {
      <Bar bar={bar} clues={clues} notes={game.hint?.dead_end_in(bar) else game.sheet.notes[bar]}/>
    }
  </div>
}

// While a hint shows where a guess would lead, `notes` has more on it than the player's sheet.
view Bar(bar: Size, clues: Clues, notes: Notes) {
  live clash = first_clash(clues, notes)
  live ribbon = if bar + 1 < game.sheet.clues.size { clues.lends } else { none }

  <section class="bar" id="bar-{bar + 1}" aria-label="Bar {bar + 1}">
    <BarButton bar={bar}/>
    <Part bar={bar} voice={:dancer} clues={clues} notes={notes} clash={@clash}/>
    <Floor clues={clues} notes={notes}/>
    <Part bar={bar} voice={:broom} clues={clues} notes={notes} clash={@clash}/>
    <TrickPicker bar={bar} notes={notes} clash={@clash} ribbon={@ribbon}/>
    if @ribbon is some(half) { <Ribbon half={half}/> }
  </section>
}
