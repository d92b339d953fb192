// The buttons for listening.
import icons { Icon }
import ../game
import ./playback
import ./score { Style }

pub view ListenButton() {
  <button
    id="listen"
    class="listen"
    class.primary={not game.is_solved}
    on.click={playback.toggle(:whole_night)}
  >
    if playback.playing == :whole_night {
      <Icon name={icons.square}/>
      "Stop"
    } else {
      <Icon name={icons.play}/>
      "Listen"
    }
  </button>
}

pub view EncoreButton() {
  <button class="encore" on.click={playback.toggle(:finale)}>
    <Icon name={icons.music}/>
    if playback.playing == :finale { "Enough" } else { "Encore" }
  </button>
}

pub view BarButton(bar: Size) {
  live is_playing = playback.playing == :bar(bar)

  <button
    class="plain bar-button"
    aria-label="{if @is_playing { "Stop" } else { "Listen to" }} bar {bar + 1}"
    on.click={playback.toggle(:bar(bar))}
  >
    <Icon name={if @is_playing { icons.square } else { icons.play }}/>
    "{bar + 1}"
  </button>
}

pub view ListeningOptions() {
  <div class="options" role="group" aria-label="Listening">
    <div class="segmented">
      for style in Style.all {
        <button aria-pressed={playback.style == style} on.click={playback.choose_style(style)}>
          {style.label}
        </button>
      }
    </div>
    <button class="ghost" aria-pressed={playback.is_slow} on.click={playback.toggle_slow()}>
      <Icon name={icons.snail}/>
      "Slow"
    </button>
    <button class="ghost" aria-pressed={playback.is_muted} on.click={playback.toggle_mute()}>
      <Icon name={icons.volume_x}/>
      "Mute"
    </button>
  </div>
}
