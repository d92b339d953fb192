// The strip that stays at the foot of the window, with the page's one message.
import ./game
import ./sound/controls { ListenButton }
import ./words

pub view Dock() {
  <div class="dock">
    <div class="message" role="status"><Message/></div>
    <div class="buttons">
      <ListenButton/>
    </div>
  </div>
}

view Message() {
  if game.is_solved {
    <p>"Solved!"</p>
  } else if game.sheet.first_clash() is some((bar, clash)) {
    <p class="clash">"In bar {bar + 1}, {words.complaint(clash)}."</p>
  } else {
    <p>
      "{game.sheet.count_named()} of {game.sheet.notes.size} tricks named. Nothing clashes so far."
    </p>
  }
}
