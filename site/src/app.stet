import ./board/board { Board }
import ./dock { Dock }

view Page() {
  <div class="page dark">
    <header>
      <h1>"The Broom Answers Back"</h1>
    </header>
    <main>
      <Board/>
      <Dock/>
    </main>
  </div>
}
