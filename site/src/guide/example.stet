// The one bar with which the page shows off each trick.
import ../rules/argument { Exchange }
import ../rules/clues { Clues, PartClues }
import ../rules/rhythm { Rhythm }
import ../rules/sheet { Sheet }
import ../rules/trick { Trick }

// It has taps on beats 1, 2, 4 and 8, so it shows what an echo and a stretch leave out.
pub fn example(trick: Trick) -> Exchange { Exchange { taps: Rhythm { bits: 0b1000_1011 }, trick } }

pub fn example_sheet(trick: Trick) -> Sheet {
  exchange = example(trick)
  Sheet([
    Clues {
      dancer: PartClues { known_hits: exchange.taps },
      broom: PartClues { known_hits: exchange.knocks() },
    },
  ])
}
