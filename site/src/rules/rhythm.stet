// A rhythm is one bar of eight beats, each of which is a hit or a rest.

pub const beats_in_bar = 8
pub const beats_in_half = 4

// Beats count from 0 in the code, and from 1 on the page.
pub type Beat = Int where 0 <= it < beats_in_bar

// The lowest bit is the first beat.
pub data Rhythm { bits: u8 = 0 }

pub fn Rhythm.has(self, beat: Beat) -> Bool { (@bits >> beat) & 1 == 1 }

// This rhythm with one beat made a hit or a rest.
pub fn Rhythm.setting(self, beat: Beat, is_hit: Bool) -> Rhythm {
  claim every other: Beat {
    result.has(other) == if other == beat { is_hit } else { @has(other) }
  }

  bit = u8(1) << beat
  Rhythm { bits: if is_hit { @bits | bit } else { @bits & ~bit } }
}

// How many hits there are.
pub fn Rhythm.total(self) -> Int {
  claim result == range_list(0, beats_in_bar).count(beat => @has(beat))

  @bits.count_ones()
}

// The beats that both rhythms hit.
pub fn Rhythm.shared_with(self, other: Rhythm) -> Rhythm {
  claim every beat: Beat { result.has(beat) == (@has(beat) and other.has(beat)) }

  Rhythm { bits: @bits & other.bits }
}
