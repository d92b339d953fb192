import ./board/board { Board }
import ./game

view Page() {
  <div class="page dark">
    <header>
      <h1>"The Broom Answers Back"</h1>
    </header>
    <main>
      <Board/>
      <p role="status">
        if game.is_solved { "Solved!" }
      </p>
    </main>
  </div>
}
