// The one bar with which the page shows off each trick.
import ../rules/argument { Exchange }
import ../rules/notes { Notes }
import ../rules/rhythm { Rhythm }
import ../rules/trick { Trick }

// It has taps on beats 1, 2, 4 and 8, so it shows what an echo and a stretch leave out.
pub fn example(trick: Trick) -> Exchange { Exchange { taps: Rhythm { bits: 0b1000_1011 }, trick } }

pub fn example_notes(trick: Trick) -> Notes {
  Notes(taps: example(trick).taps, knocks: example(trick).knocks())
}
