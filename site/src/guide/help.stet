// The rules of the puzzle, in a dialog.
import widgets/dialog
import widgets/shortcuts
import ../board/cursor
import ../commands { page_keys }
import ./trick_cards { TrickCards }

pub view Help(on.close) {
  <dialog.Dialog
    class="help"
    aria-label="How to play"
    on.close={on.close()}
    on.keydown={commands.press_in_help(event)}
  >
    <h2 tabindex="-1" autofocus>"How to play"</h2>
    <p>
      "Each bar has eight beats. The dancer " <b class="dancer">"taps"</b>
      " the top row, and the broom " <b class="broom">"knocks"</b>
      " its reply in the row below. Find every hit, and name the trick in every reply. "
      "There's just one answer, and you can reason it out, even with the sound off."
    </p>
    <h3>"Each reply is one of four tricks"</h3>
    <TrickCards/>
    <h3>"The clues"</h3>
    <ul>
      <li><b>"A solid tile"</b>" is a known hit."</li>
      <li><b>"A total"</b>" counts the hits in its row."</li>
      <li>
        <b class="spark">"A spark"</b>
        " in the floor means that both strike on that beat. Where there's none, they don't both "
        "strike, unless a rug hides that bar's sparks."
      </li>
      <li>
        <b class="ribbon">"A ribbon"</b>
        " shows which half of a reply the dancer borrows to open her next bar. "
        "Mark either end, and the other follows."
      </li>
    </ul>
    <h3>"Marking"</h3>
    <p>
      "Click a beat once for a hit, twice for a rest and again to rub it out. "
      "Tricks work the same way: once to name one, and twice to cross it out. "
      "A right click goes straight to a rest or a cross. Those are only notes, so you can leave them out."
    </p>
    <h3>"Checking your marks"</h3>
    <p>
      <b>"Check"</b>
      " (C) says how many of your marks are wrong, but not which. Rests and crosses count too, "
      "blanks don't, and both ends of a borrowed beat are one mark."
    </p>
    <h3>"Trying a guess in pencil"</h3>
    <p>
      <b>"Pencil"</b>
      " (P) opens a try. Your marks so far are ink, and new ones are in pencil, which is shaded "
      "and sounds softer. It goes only where there's no ink. The oldest pencil mark is the guess, "
      "and wears a question mark. There are no hints or checks until you end the try, in one of "
      "three ways."
    </p>
    <ul class="endings">
      <li><b>"Ink it in"</b>" (I) turns the pencil to ink."</li>
      <li><b>"Drop it"</b>" (D) rubs out the pencil."</li>
      <li>
        <b>"Rule it out"</b>
        " (R) rubs out the pencil, and inks the opposite of the guess. It needs a clash in a "
        "bar that has none in ink alone, and it trusts your reasoning."
      </li>
    </ul>
    <div class="wide-only">
      <h3>"Keys"</h3>
      <p>"The arrow keys move about the grid, and Space is a click."</p>
      <shortcuts.Sheet commands={cursor.marking_keys}/>
      <shortcuts.Sheet commands={page_keys}/>
    </div>
    <footer><button class="primary" on.click={on.close()}>"Back to the puzzle"</button></footer>
  </dialog.Dialog>
}
