// One voice's row of beats, and its total.
import ../game
import ../rules/argument { Voice }
import ../rules/clash { Clash }
import ../rules/clues { Clues }
import ../rules/notes { Mark, Notes }
import ../rules/rhythm { Beat, beats_in_bar }
import ../rules/sheet { Place }
import ../sound/playback
import ../words
import ./cell { CellButton }
import ./cursor

pub view Part(bar: Size, voice: Voice, clues: Clues, notes: Notes, clash: Clash?) {
  <div class="part {voice.name}">
    <VoiceIcon voice={voice}/>
    <div class="beats">
      for beat in 0..beats_in_bar {
        <BeatButton
          bar={bar}
          voice={voice}
          beat={beat}
          mark={notes.line(voice).mark(beat)}
          is_clashing={clash is some(it) and it.involves(:beat(voice, beat))}
        />
      }
    </div>
    if clues.about(voice).total is some(total) {
      <p
        class="total"
        class.reached={notes.line(voice).hits.total() == total}
        class.clashing={clash is some(it) and it.involves_total(voice)}
      >
        <b>"{total}"</b>
        " "
        <small>"{words.hit_noun(voice)}s"</small>
      </p>
    }
  </div>
}

view BeatButton(bar: Size, voice: Voice, beat: Beat, mark: Mark, is_clashing: Bool) {
  live place = Place { bar, cell: :beat(voice, beat) }
  live is_printed = game.sheet.is_printed(@place)
  live is_playing = playback.playing is not some(:example(_)) and playback.is_at(bar, voice, beat)
  live state = "{if @is_printed { "known " } else { "" }}{words.beat_state(voice, mark)}"

  <CellButton
    place={@place}
    mark={mark}
    is_clashing={is_clashing}
    label="{voice.name}, beat {beat + 1}: {@state}"
    class="beat"
    class.printed={@is_printed}
    class.settled={game.is_solved}
    class.borrowed={game.sheet.twin(@place) is not none}
    class.tied={cursor.is_tied_to_pointer(@place)}
    class.playing={@is_playing}
    data-beat={beat + 1}
    on.blur={cursor.point_at(none)}
    on.pointerenter={cursor.point_at(@place)}
    on.pointerleave={cursor.point_at(none)}
  >
    <span class="tile"></span>
  </CellButton>
}

view VoiceIcon(voice: Voice) {
  <svg class="voice" viewBox="0 0 32 32" role="img" aria-label="The {voice.name}">
    match voice {
      :dancer => {
        <path d="M3 9c3 2.5 7 2.5 10 0c2 4 6 6 12 7.5c3 .8 4.5 2.5 4.5 5H14l-4-2v2H3.5C2 17 2 13 3 9z"/>
        <path d="M3.5 23H10v2H3.5zM20 23h9.5v2H20z" opacity=".65"/>
      }
      :broom => {
        <path d="M14.7 2h2.6v14h-2.6zM11.5 16h9v3h-9z"/>
        <path d="M11.3 20h9.4L25 30h-4l-1.5-5l-.3 5h-2.4L16 25l-.8 5h-2.4l-.3-5L11 30H7z"/>
      }
    }
  </svg>
}
