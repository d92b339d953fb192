import ./board/board { Board }
import ./dock { Dock }
import ./game
import ./story { chapter_for }
import ./week_nav { WeekNav }
import ./scene/scene { Scene }
import ./sound/controls { ListeningOptions }
import ./sound/speaker { Speaker, WebAudio }

with Speaker = WebAudio {}

view Page() {
  <div class="page dark">
    <header class="masthead">
      <h1>"The Broom " <em>"Answers Back"</em></h1>
      <WeekNav/>
    </header>
    <aside>
      <div class="picture"><Scene/></div>
      <div class="listening"><ListeningOptions/></div>
    </aside>
    <main>
      <Introduction/>
      <Board/>
      <Dock/>
    </main>
  </div>
}

view Introduction() {
  live chapter = chapter_for(game.night.day)

  <title>"{game.night.day.label} · The Broom Answers Back"</title>
  <header class="introduction">
    <h2><span>"{game.night.day.label}: "</span>{@chapter.title}</h2>
    <p class="opening">{@chapter.opening}</p>
    <p>{@chapter.advice}</p>
  </header>
}
