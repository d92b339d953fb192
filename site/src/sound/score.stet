// Turns notes into what's heard. It never sees the answer, so the ear learns nothing that the eye
// can't.
import ../rules/argument { Voice }
import ../rules/rhythm { Beat, beats_in_bar }
import ../rules/notes { Notes }
import ./synth { Sound }

pub table Style | label: Str {
  in_turn       | "In turn"
  together      | "Together"
}

// One beat of a performance.
pub data Cue {
  bar: Size,
  beat: Beat,
  // Both voices play unless one has a solo.
  solo: Voice?,
  // With no band, a clock ticks, so that the rests can be counted.
  backing: List<Sound> = [:clock_tick],
  // How long it lasts, beside a plain beat.
  percent: Int = 100,
}

pub fn Cue.includes(self, voice: Voice) -> Bool { (@solo else voice) == voice }

pub fn cues_for(bars: [Size], style: Style) -> List<Cue> {
  // Every beat has the same tick and the same length, so neither can hint at anything.
  claim every cue in result { cue.backing == [Sound.clock_tick] and cue.percent == 100 }

  passes: List<Voice?> = if style == :together { [none] } else { [:dancer, :broom] }
  bars.flat_map(bar => passes.flat_map(solo => List.filled_by(beats_in_bar, beat => Cue {
    bar,
    beat,
    solo,
  })))
}

// Whether it's this voice's turn, and the beat is marked with a hit.
pub spec fn Cue.calls_for(self, voice: Voice, bars: [Notes]) -> Bool {
  (@solo is none or @solo == voice) and bars[@bar].mark(:beat(voice, @beat)) == :yes
}

pub fn Cue.strikers(self, bars: [Notes]) -> List<Voice> {
  claim every voice: Voice { result.has(voice) == @calls_for(voice, bars) }

  Voice.all.filter(voice => @includes(voice) and bars[@bar].line(voice).hits.has(@beat))
}

// The dancer goes from heel to toe, so that a run of taps doesn't sound like a machine.
pub fn sound_of(voice: Voice, beat: Beat, is_pencil: Bool) -> Sound {
  claim match (voice, is_pencil) {
    (:broom, false) => result == :knock
    (:broom, true) => result == :soft_knock
    (:dancer, false) => result is :heel | :toe
    (:dancer, true) => result is :soft_heel | :soft_toe
  }

  (inked, penciled) = match voice {
    :broom => (Sound.knock, Sound.soft_knock)
    :dancer if beat % 2 == 0 => (Sound.heel, Sound.soft_heel)
    :dancer => (Sound.toe, Sound.soft_toe)
  }

  if is_pencil { penciled } else { inked }
}
