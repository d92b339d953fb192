// The drawings between the rows. A beat is 100 units wide in both.
import ../rules/argument { Half }
import ../rules/clash { is_thread_broken }
import ../rules/clues { Clues }
import ../rules/notes { Notes }
import ../rules/trick { Trick }
import ../rules/rhythm { Beat, Rhythm, beats_in_bar }

fn middle_of(beat: Beat) -> Int { beat * 100 + 50 }

pub view Floor(clues: Clues, notes: Notes) {
  <svg class="floor" viewBox="0 0 800 84" role="img" aria-label={describe(clues.sparks)}>
    <rect class="boards" y="25" width="800" height="34" rx="5"/>
    <path class="joints" d="M0 42H800M130 25v17M400 25v17M690 25v17M230 42v17M510 42v17"/>
    if clues.sparks is none { <Rug/> }
    if notes.named is some(trick) {
      for beat in 0..beats_in_bar { <Thread trick={trick} beat={beat} notes={notes}/> }
    }
    if clues.sparks is some(sparks) {
      for beat in 0..beats_in_bar if sparks.has(beat) { <Spark beat={beat}/> }
    }
  </svg>
}

fn describe(sparks: Rhythm?) -> Text {
  shown = sparks else return "A rug hides the sparks"
  beats = List.filled_by(beats_in_bar, beat => beat).filter(beat => shown.has(beat))
  if beats.is_empty() { return "No sparks" }
  "Sparks on beats: {beats.map(beat => "{beat + 1}").join(", ")}"
}

// Ties a beat of the reply to the dancer's beat that decides it. Where the trick always rests, it's
// only a stub.
pub view Thread(trick: Trick, beat: Beat, notes: Notes) {
  live end = middle_of(beat)
  live path = match trick.source(beat) {
    some(from) => "M{middle_of(from)} -3C{middle_of(from)} 26 {@end} 58 {@end} 87"
    none => "M{@end - 13} 72h26M{@end} 72v15"
  }

  <path
    class="thread"
    class.inverting={trick == :invert}
    class.taut={notes.line(:broom).mark(beat) == :yes}
    class.broken={is_thread_broken(notes, trick, beat)}
    d={@path}
  />
}

view Spark(beat: Beat) {
  <path
    class="spark"
    transform="translate({middle_of(beat)} 42) scale(0.8)"
    d="M0-37L7-15L22-22L15-7L35 0L15 7L22 22L7 15L0 37L-7 15L-22 22L-15 7L-35 0L-15-7L-22-22L-7-15z"
  />
}

view Rug() {
  <g class="rug">
    <path class="fringe" d="M4 22H796M4 32H796M4 42H796M4 52H796M4 62H796"/>
    <rect x="20" y="16" width="760" height="52" rx="4"/>
    <rect class="trim" x="28" y="23" width="744" height="38"/>
    for beat in 0..beats_in_bar {
      <text x={middle_of(beat).clamp(56, 744)} y="52">"?"</text>
    }
  </g>
}

// Runs from the half of a reply that's lent to the opening of the next bar. Where it has tricks
// to get past, it drops straight down before it bends.
pub view Ribbon(half: Half) {
  live left = half.start() * 100
  live right = @left + 400

  <div
    class="ribbon"
    role="img"
    aria-label="The next bar opens with the {half.name} half of this reply"
  >
    <div class="drop from-{half.name}"></div>
    <svg viewBox="0 0 800 100" preserveAspectRatio="none" aria-hidden="true">
      <path d="M{@left} 0C{@left} 70 0 10 0 100H400C400 30 {@right} 90 {@right} 0z"/>
    </svg>
  </div>
}
