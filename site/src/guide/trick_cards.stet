// A card for each trick, which draws an example and plays it.
import icons { Icon }
import ../board/trick_picker { TrickIcon }
import ../rules/argument { Voice }
import ../rules/rhythm { Beat, beats_in_bar }
import ../rules/trick { Trick }
import ../sound/playback
import ./example { example }

table rule_of(trick: Trick) -> Str {
  :echo    => "One beat late. Beat 1 is a rest, and a tap on 8 is lost."
  :reverse => "The same bar, played from its end to its start."
  :invert  => "A knock for each rest, and a rest for each tap."
  :stretch => "The first four beats at half speed, on 1, 3, 5 and 7."
}

pub view TrickCards() {
  <div class="cards keeps-colors" role="group" aria-label="The four tricks">
    for trick in Trick.all { <TrickCard trick={trick}/> }
  </div>
}

view TrickCard(trick: Trick) {
  live is_playing = playback.playing == :example(trick)

  <button
    class="plain trick-card {trick.name}"
    aria-pressed={@is_playing}
    on.click={playback.toggle(:example(trick))}
  >
    <span class="name">
      <TrickIcon trick={trick}/>
      <b>{trick.label}</b>
      <Icon name={if @is_playing { icons.square } else { icons.volume_2 }}/>
    </span>
    <Diagram trick={trick}/>
    <span class="rule">{rule_of(trick)}</span>
  </button>
}

fn middle_of(beat: Beat) -> Int { beat * 20 + 10 }

view Diagram(trick: Trick) {
  <svg class="diagram" viewBox="0 0 160 50" aria-hidden="true">
    for beat in 0..beats_in_bar {
      if trick.source(beat) is some(from) {
        <path
          class.taut={example(trick).knocks().has(beat)}
          d="M{middle_of(from)} 8L{middle_of(beat)} 42"
        />
      }
    }
    for voice in Voice.all {
      for beat in 0..beats_in_bar { <Dot trick={trick} voice={voice} beat={beat}/> }
    }
  </svg>
}

view Dot(trick: Trick, voice: Voice, beat: Beat) {
  <rect
    class={voice.name}
    class.hit={example(trick).part(voice).has(beat)}
    class.playing={playback.playing == :example(trick) and playback.is_at(0, voice, beat)}
    x={middle_of(beat) - 6}
    y={if voice == :dancer { 2 } else { 36 }}
    width="12"
    height="12"
    rx={if voice == :dancer { 6 } else { 2 }}
  />
}
