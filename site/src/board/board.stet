// The puzzle's grid. Each bar is a slice of the building, with the dancer's row above the floor and
// the broom's row below it.
import icons { Icon }
import ../game
import ../remark
import ../rules/clash { first_clash }
import ../rules/clues { Clues }
import ../rules/notes { Notes }
import ../rules/sheet { Place }
import ../sound/controls { BarButton }
import ./cursor
import ./floor { Floor, Ribbon }
import ./part { Part }
import ./trick_picker { TrickPicker }

fn id_of_bar(bar: Size) -> HtmlName { "bar-{bar + 1}" }

// Turning a phone moves the bar. The height is left out, since a phone changes it as it's scrolled.
task bring_hint_into_view {
  restart on remark.hint, Window.size().0

  bar = remark.hint?.bar() else return
  Window.scroll_into_view(id_of_bar(bar))

  // If there's no room for the whole bar, its rows come first.
  Window.scroll_into_view(cursor.id_of(Place { bar, cell: :beat(:dancer, 0) }))
}

pub view Board() {
  <div class="board keeps-colors" class.trying={game.is_trying}>
    if game.is_trying {
      <p class="tag"><Icon name={icons.pencil}/>"A try is open"</p>
    }
    for bar, clues in game.sheet.clues key bar {
      <Bar
        bar={bar}
        clues={clues}
        notes={remark.hint?.dead_end_in(bar) else game.sheet.notes[bar]}
      />
    }
  </div>
}

// While a hint shows where a guess would lead, `notes` has more on it than the player's sheet.
view Bar(bar: Size, clues: Clues, notes: Notes) {
  live clash = first_clash(clues, notes)
  live ribbon = if bar + 1 < game.sheet.clues.size { clues.lends } else { none }

  <section class="bar" id={id_of_bar(bar)} aria-label="Bar {bar + 1}">
    <BarButton bar={bar}/>
    <Part bar={bar} voice={:dancer} clues={clues} notes={notes} clash={@clash}/>
    <Floor clues={clues} notes={notes}/>
    <Part bar={bar} voice={:broom} clues={clues} notes={notes} clash={@clash}/>
    <TrickPicker bar={bar} notes={notes} clash={@clash} ribbon={@ribbon}/>
    if @ribbon is some(half) { <Ribbon half={half}/> }
  </section>
}
