// Sets each night's puzzle. It starts with every clue to an argument, and takes clues away for as
// long as the reasoner can do without them.
import random { Rng }
import ./argument { Exchange, Half, Voice }
import ./clues { Clues, PartClues }
import ./composer { compose }
import ./night { Day, Night }
import ./puzzle { Puzzle }
import ./reasoner { Effort, can_solve }
import ./rhythm { Beat, Rhythm, beats_in_bar }

// The same night always gets the same puzzle.
pub fn puzzle_for(night: Night) -> Puzzle {
  claim result.clues.size == night.day.bars

  // Nobody has to guess.
  claim can_solve(result.clues, night.day.effort)

  var rng = random.stream(night.week, Int(night.day))
  loop {
    if attempt(night.day, edit rng) is some(puzzle) { return puzzle }
  }
}

fn attempt(day: Day, edit rng: Rng) -> Puzzle? {
  halves = List.filled_by(day.bars, _ => if day.lends_either and rng.below(2) == 0 {
    Half.first
  } else {
    Half.second
  })

  answer = try compose(halves, edit rng)

  var clues = List.filled_by(day.bars, bar => full_clues(answer[bar], halves[bar]))
  for bar in rng.sample(List.filled_by(day.bars, bar => bar), day.rugs) { clues[bar].sparks = none }
  if not clues.any(it => (it.sparks?.total() else 0) > 0) { return none }

  thin_out(edit clues, day, edit rng)
  if not needs_effort(clues, day.effort) or count_hits(clues) < day.hits { return none }
  Puzzle.checked(clues, answer)
}

fn full_clues(exchange: Exchange, lends: Half) -> Clues {
  Clues {
    dancer: PartClues { known_hits: exchange.taps, total: exchange.taps.total() },
    broom: PartClues { known_hits: exchange.knocks(), total: exchange.knocks().total() },
    sparks: exchange.sparks(),
    lends,
  }
}

// One known hit, or a total if it has no beat.
data Clue { bar: Size, voice: Voice, beat: Beat? }

fn thin_out(edit clues: List<Clues>, day: Day, edit rng: Rng) {
  var order = list_clues(clues)
  rng.shuffle(edit order)

  // A known hit on a spark says nothing new, so those go first.
  order.sort_by(clue => not is_on_spark(clue, clues))

  for clue in order {
    is_scarce = if clue.beat is none {
      count_totals(clues) <= day.totals
    } else {
      count_hits(clues) <= day.hits
    }

    if is_scarce { continue }
    fewer = without(clues, clue)
    if can_solve(fewer, day.effort) { clues = fewer }
  }
}

fn list_clues(clues: [Clues]) -> List<Clue> {
  var found = List<Clue>()
  for bar, shown in clues {
    for voice in Voice.all {
      found.push(Clue { bar, voice, beat: none })
      for beat in 0..beats_in_bar {
        if shown.about(voice).known_hits.has(beat) { found.push(Clue { bar, voice, beat }) }
      }
    }
  }

  found
}

fn is_on_spark(clue: Clue, clues: [Clues]) -> Bool {
  clue.beat is some(beat) and clues[clue.bar].sparks is some(sparks) and sparks.has(beat)
}

fn without(take clues: List<Clues>, clue: Clue) -> List<Clues> {
  edit part = clues[clue.bar].about(clue.voice)
  match clue.beat {
    some(beat) => part.known_hits = part.known_hits.setting(beat, false)
    none => part.total = none
  }

  clues
}

fn count_hits(clues: [Clues]) -> Int {
  clues.sum(it => it.dancer.known_hits.total() + it.broom.known_hits.total())
}

fn count_totals(clues: [Clues]) -> Int {
  clues.sum(it => Voice.all.count(voice => it.about(voice).total is not none))
}

// Whether this effort solves the puzzle, and the one below it doesn't.
fn needs_effort(clues: [Clues], effort: Effort) -> Bool {
  can_solve(clues, effort)
    and (effort == :glance or not can_solve(clues, Effort.all[Int(effort) - 1]))
}
