// An argument is a list of exchanges, each of which is a tapped bar and the broom's reply.
import ./rhythm { Beat, Rhythm, beats_in_half }
import ./trick { Trick }

pub type Voice = dancer | broom

pub fn Voice.other(self) -> Voice {
  if self == :dancer { :broom } else { :dancer }
}

// The reply isn't stored, so it can't be anything but the trick's reply to the bar.
pub data Exchange { taps: Rhythm, trick: Trick }

pub fn Exchange.knocks(self) -> Rhythm { @trick.reply_to(@taps) }

pub fn Exchange.part(self, voice: Voice) -> Rhythm {
  claim result == match voice {
    :dancer => @taps
    :broom => @trick.reply_to(@taps)
  }

  if voice == :dancer { @taps } else { @knocks() }
}

// The beats on which both strike together. The page marks them with sparks.
pub fn Exchange.sparks(self) -> Rhythm { @taps.shared_with(@knocks()) }

// The half of a reply with which the dancer's next bar opens.
pub type Half = first | second

pub fn Half.start(self) -> Beat {
  if self == :first { 0 } else { beats_in_half }
}

// The opening that this half of a reply gives the next bar. Its last four beats are rests.
pub fn Half.lent_by(self, reply: Rhythm) -> Rhythm {
  Rhythm { bits: (reply.bits >> @start()) & 0b1111 }
}

pub fn Exchange.borrows(self, half: Half, before: Exchange) -> Bool {
  claim result == every beat in 0..beats_in_half {
    @taps.has(beat) == before.knocks().has(if half == :first { beat } else { beat + 4 })
  }

  Half.first.lent_by(@taps) == half.lent_by(before.knocks())
}
