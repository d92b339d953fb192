// A slice through the building, in which the two act out whatever is heard. It adds nothing that's
// needed to solve a puzzle.
import ../game
import ../sound/playback
import ./downstairs { Downstairs }
import ./upstairs { Upstairs }

pub view Scene() {
  <svg
    class="scene"
    viewBox="0 0 400 372"
    role="img"
    aria-label="A tap dancer upstairs, and below her a neighbor with a broom"
  >
    <Upstairs taps={playback.taps_struck} knocks={playback.knocks_struck}/>
    <Downstairs
      taps={playback.taps_struck}
      knocks={playback.knocks_struck}
      is_happy={game.is_solved}
    />
    <rect y="176" width="400" height="14" fill="#5b3d35"/>
    <path d="M0 183H400M60 176v7M200 176v7M330 176v7M120 183v7M270 183v7" stroke="#3a2527"/>
    if playback.playing == :finale { <Music/> }

    // A new key replaces the element, which starts its animation again.
    if playback.taps_struck > 0 {
      <text
        key={playback.taps_struck}
        class="noise tap"
        x={if playback.taps_struck % 2 == 0 { 118 } else { 252 }}
        y="160"
      >
        if playback.taps_struck % 2 == 0 { "tip!" } else { "tap!" }
      </text>
    }
    if playback.knocks_struck > 0 {
      <text key={playback.knocks_struck} class="noise knock" x="268" y="216">"THUMP"</text>
    }
  </svg>
}

// Notes drift out of the gramophone while the band plays.
view Music() {
  <g class="music" transform="translate(300 62)">
    for _ in 0..4 {
      <path d="M0 0a5 4 0 1 1-2-3v-15l14-3v18a5 4 0 1 1-2-3v-10l-10 2z"/>
    }
  </g>
}
