import ./board/board { Board }
import ./dock { Dock }
import ./scene/scene { Scene }
import ./sound/controls { ListeningOptions }
import ./sound/speaker { Speaker, WebAudio }

with Speaker = WebAudio {}

view Page() {
  <div class="page dark">
    <header class="masthead">
      <h1>"The Broom " <em>"Answers Back"</em></h1>
    </header>
    <aside>
      <div class="picture"><Scene/></div>
      <div class="listening"><ListeningOptions/></div>
    </aside>
    <main>
      <Board/>
      <Dock/>
    </main>
  </div>
}
