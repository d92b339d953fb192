import ./board/board { Board }
import ./dock { Dock }
import ./sound/controls { ListeningOptions }
import ./sound/speaker { Speaker, WebAudio }

with Speaker = WebAudio {}

view Page() {
  <div class="page dark">
    <header>
      <h1>"The Broom Answers Back"</h1>
    </header>
    <main>
      <Board/>
      <Dock/>
    </main>
    <ListeningOptions/>
  </div>
}
