// Plays the player's marks in time, and says which beat is being played.
import ../game
import ../rules/argument { Voice }
import ../rules/rhythm { Beat }
import ../guide/example { example_notes }
import ../rules/trick { Trick }
import ../rules/notes { Notes }
import ./finale { finale_cues, sign_off }
import ./score { Cue, Style, cues_for, sound_of }
import ./speaker { Speaker }
import ./synth { Sound }

// A sound is handed over this long before it's due, so that a late timer doesn't move it.
const lead = 60ms

pub type Selection = whole_night | bar(bar: Size) | example(trick: Trick) | finale

pub var style = Style.in_turn
pub var is_slow = false
pub var is_muted = false

pub var playing: Selection? = none
var playhead: Cue? = none

// How many times each has struck, which is what the picture moves to.
pub var taps_struck = 0
pub var knocks_struck = 0

live beat_length = if @is_slow { 380ms } else { 220ms }

live bars = bars_in(@playing, game.sheet.notes)
live inked_bars = bars_in(@playing, game.work.ink().notes)

fn bars_in(selection: Selection?, marks: List<Notes>) -> List<Notes> {
  match selection {
    some(:example(trick)) => [example_notes(trick)]
    some(:finale) => marks + sign_off
    else => marks
  }
}

pub fn is_at(bar: Size, voice: Voice, beat: Beat) -> Bool {
  @playhead is some(cue) and cue.bar == bar and cue.beat == beat and cue.includes(voice)
}

pub fn toggle_slow() { @is_slow = not @is_slow }

pub fn toggle_mute() { @is_muted = not @is_muted }

// Whatever is playing starts again in the new style, except for the finale, which has its own.
pub fn choose_style(chosen: Style) {
  @style = chosen
  if @playing is some(selection) and selection != :finale { play(selection) }
}

pub fn toggle(selection: Selection) {
  if @playing == selection { stop() } else { play(selection) }
}

pub fn stop() {
  play.stop()
  @playing = none
  @playhead = none
}

pub fn stop_band() {
  if @playing == :finale { stop() }
}

// Sounds one hit at once, as it's marked.
pub fn strike(voice: Voice, beat: Beat, is_pencil: Bool) {
  claim before Speaker.play(sound, _) { sound == sound_of(voice, beat, is_pencil) }

  emit(sound_of(voice, beat, is_pencil), 0ms)
  act_out(voice)
}

fn act_out(voice: Voice) {
  if voice == :dancer { @taps_struck += 1 } else { @knocks_struck += 1 }
}

pub action play(selection: Selection) {
  restart if running

  @playing = selection
  @playhead = none
  cues = cues_in(selection)
  await warm_up(cues)
  await perform(cues)
  @playing = none
  @playhead = none
}

fn cues_in(selection: Selection) -> List<Cue> {
  match selection {
    :whole_night => cues_for(List.filled_by(game.sheet.notes.size, bar => bar), @style)
    :bar(bar) => cues_for([bar], @style)
    :example(_) => cues_for([0], @style)
    :finale => finale_cues(game.sheet.notes.size)
  }
}

// The waits let the page draw between one sound and the next, and let the browser's audio start.
fn warm_up(cues: [Cue]) {
  for sound in Set.of(cues.flat_map(cue => cue.backing)) {
    Speaker.prepare(sound)
    await sleep(10ms)
  }

  await sleep(130ms)
}

// The marks are read afresh on each beat, so a change is heard even while it's playing.
fn perform(cues: [Cue]) {
  var due = Clock.monotonic() + lead
  for cue in cues {
    // A hidden tab's timers are too slow to keep time.
    if not Window.is_visible() { return }

    // After a stall, the music carries on from here, and doesn't rush to catch up.
    now = Clock.monotonic()
    if due < now { due = now }
    strikers = sound_beat(cue, @bars, @inked_bars, due - now)

    await sleep_until(due)
    @playhead = cue
    for voice in strikers { act_out(voice) }
    due = due + @beat_length * cue.percent / 100
    await sleep_until(due - lead)
  }
}

// Returns those who strike on it.
fn sound_beat(cue: Cue, marks: [Notes], ink: [Notes], delay: Duration) -> List<Voice> {
  // Only the backing and the marked hits are heard, and all at the same moment. A hit is soft
  // just when it isn't in ink.
  claim before Speaker.play(sound, lateness) {
    lateness == delay
      and (cue.backing.has(sound) or any voice: Voice {
        cue.calls_for(voice, marks)
          and sound == sound_of(voice, cue.beat, not cue.calls_for(voice, ink))
      })
  }

  for sound in cue.backing { emit(sound, delay) }
  (strikers, inked) = (cue.strikers(marks), cue.strikers(ink))
  for voice in strikers { emit(sound_of(voice, cue.beat, not inked.has(voice)), delay) }
  strikers
}

fn sleep_until(time: MonotonicTime) { await sleep(max(time - Clock.monotonic(), 0ms)) }

fn emit(sound: Sound, delay: Duration) {
  if not @is_muted { Speaker.play(sound, delay) }
}
