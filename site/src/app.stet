import icons { Icon }
import site
import widgets/dialog
import ./address
import ./board/board { Board }
import ./commands
import ./dock { Dock }
import ./game
import ./guide/help { Help }
import ./guide/trick_cards { TrickCards }
import ./rules/night { address_of }
import ./saves
import ./story { chapter_for }
import ./week_nav { WeekNav }
import ./scene/scene { Scene }
import ./sound/controls { ListeningOptions }
import ./sound/playback
import ./sound/speaker { Speaker, WebAudio }

const config = site.Config { base: "./" }

with Speaker = WebAudio {}

// There's no other way to make a sound, so these two's claims cover all that's heard.
claim never uses Speaker.play except [playback.sound_beat, playback.strike]

// Whichever button or key leads there, a night is started over only once the player has said so.
claim before game.start_over() { dialog.confirm returned true }

var shows_help = false

view Page() {
  <div class="page dark" on.keydown={commands.press(event)}>
    <header class="masthead">
      <h1><a href={address_of(saves.progress.latest)}>"The Broom " <em>"Answers Back"</em></a></h1>
      <WeekNav/>
      <button aria-label="How to play" on.click={@shows_help = true}>
        <Icon name={icons.circle_question_mark}/>
        <span class="wide-only">"How to play"</span>
      </button>
    </header>
    <aside>
      <div class="picture"><Scene/></div>
      <div class="listening"><ListeningOptions/><TrickCards/></div>
    </aside>
    <main>
      <Introduction/>
      <Board/>
      <Dock/>
    </main>
    if @shows_help { <Help on.close={@shows_help = false}/> }
    <dialog.ConfirmDialog/>
  </div>
}

view Introduction() {
  live chapter = chapter_for(address.night.day)

  <title>"{address.night.day.label} · The Broom Answers Back"</title>
  <header class="introduction">
    <h2><span>"{address.night.day.label}: "</span>{@chapter.title}</h2>
    <p class="opening">{@chapter.opening}</p>
    <p class="advice">{@chapter.advice}</p>
  </header>
}
