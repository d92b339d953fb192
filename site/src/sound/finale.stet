// The reward for solving a night. The argument is played again as a swing number with a band, and
// signs off with "shave and a haircut".
import ../rules/notes { Notes }
import ../rules/rhythm { Beat, Rhythm, beats_in_bar }
import ./score { Cue, cues_for }
import ./synth { Pitch, Sound }

// A walking bass line, and the piano's chord over it.
data Harmony { bass: [Pitch; 4], chord: [Pitch; 3] }

// These are F6, D7, Gm7 and C7, which lead back round to F.
const changes = [
  Harmony { bass: [41, 45, 48, 49], chord: [57, 62, 67] },
  Harmony { bass: [50, 48, 45, 42], chord: [54, 60, 64] },
  Harmony { bass: [43, 45, 46, 47], chord: [58, 62, 65] },
  Harmony { bass: [48, 46, 45, 43], chord: [58, 64, 69] },
]

// The dancer has "shave and a haircut", and the broom has "two bits".
pub const sign_off: List<Notes> = [
  Notes(taps: Rhythm { bits: 0b0101_1101 }),
  Notes(knocks: Rhythm { bits: 0b0001_0100 }),
]

// The cues for a night's bars with `sign_off` after them. The two take turns, and then play
// together.
pub fn finale_cues(bar_count: Size) -> List<Cue> {
  bars: List<Size> = List.filled_by(bar_count, bar => bar)
  var cues = cues_for(bars, :in_turn) + cues_for(bars, :together)
  measures = cues.size / beats_in_bar
  for at, edit cue in cues {
    // The changes are counted from the end, so that the last one leads into the sign-off.
    harmony = changes[(at / beats_in_bar - measures).floor_mod(changes.size)]
    cue.backing = harmony.sounds_on(cue.beat)
  }

  for at, cue in cues_for([bar_count, bar_count + 1], :together) {
    cues.push(Cue { ..cue, backing: sign_off_tune(at).map(pitch => Sound.piano(pitch)) })
  }

  for edit cue in cues {
    cue.percent = if cue.beat % 2 == 0 { 112 } else { 64 }
  }

  cues
}

// The bass walks on every other beat, and the piano plays a Charleston.
fn Harmony.sounds_on(self, beat: Beat) -> List<Sound> {
  var sounds = List<Sound>()
  if beat % 2 == 0 { sounds.push(:bass(@bass[beat / 2])) }
  if beat is 0 | 3 { sounds.append(@chord.map(pitch => Sound.piano(pitch))) }
  sounds
}

table sign_off_tune(beat: Int) -> List<Pitch> {
  0           => [65, 77]
  2 or 3 or 6 => [60, 72]
  4           => [62, 74]
  10          => [58, 64, 76]
  12          => [53, 57, 65, 77]
  else        => []
}
