// The four ways in which the broom can answer a bar.
import ./rhythm { Beat, Rhythm, beats_in_bar, beats_in_half }

pub table Trick | label: Str | noun: Str {
  echo          | "Echo"     | "an echo"
  reverse       | "Reverse"  | "a reversal"
  invert        | "Invert"   | "an inversion"
  stretch       | "Stretch"  | "a stretch"
}

pub fn Trick.reply_to(self, bar: Rhythm) -> Rhythm {
  claim every beat: Beat {
    result.has(beat) == match self {
      :echo => beat > 0 and bar.has(beat - 1)
      :reverse => bar.has(7 - beat)
      :invert => not bar.has(beat)
      :stretch => beat % 2 == 0 and bar.has(beat / 2)
    }
  }

  bits = bar.bits
  Rhythm {
    bits: match self {
      :echo => bits <<% 1
      :reverse => bits.reverse_bits()
      :invert => ~bits
      :stretch => (bits & 1) | ((bits & 2) << 1) | ((bits & 4) << 2) | ((bits & 8) << 3)
    },
  }
}

// The dancer's beat that decides this beat of the reply. It's none where the trick always rests.
pub fn Trick.source(self, beat: Beat) -> Beat? {
  claim every bar: Rhythm {
    @reply_to(bar).has(beat) == (result is some(from) and bar.has(from) != (self == :invert))
  }

  match self {
    :echo => if beat > 0 { beat - 1 } else { none }
    :reverse => 7 - beat
    :invert => beat
    :stretch => if beat % 2 == 0 { beat / 2 } else { none }
  }
}

// Whether a bar with this many taps might get a reply with this many knocks.
pub fn Trick.suits_totals(self, taps: Int, knocks: Int) -> Bool {
  claim every bar: Rhythm {
    if bar.total() == taps and @reply_to(bar).total() == knocks { result }
  }

  match self {
    :echo => knocks == taps or knocks + 1 == taps
    :reverse => knocks == taps
    :invert => knocks + taps == beats_in_bar
    :stretch => knocks <= min(taps, beats_in_half)
  }
}

// Whether the four tricks give four different replies, so that a reply has only one name.
pub fn tells_tricks_apart(bar: Rhythm) -> Bool {
  claim result == every a: Trick {
    every b: Trick { a == b or a.reply_to(bar) != b.reply_to(bar) }
  }

  Trick.all.all(a => Trick.all.all(b => a == b or a.reply_to(bar) != b.reply_to(bar)))
}
