import ./clues { PartClues }
import ./notation { notes_of, rhythm_of }
import ./notes { Mark }

const blank = "????????"

test "a spark needs both hits, and both hits need a spark" {
  clues = Clues { sparks: rhythm_of("..x.....") }
  expect first_clash(clues, notes_of("??x??x??", "?????.??")) is none
  expect first_clash(clues, notes_of(blank, "??.?????")) == Clash.rest_on_spark(2)
  expect first_clash(clues, notes_of("?????x??", "?????x??")) == Clash.together_without_spark(5)
}

test "under a rug, the two may strike together anywhere" {
  expect first_clash(Clues {}, notes_of("?????x??", "?????x??")) is none
}

test "a total clashes once it's passed, or can't be reached" {
  clues = Clues { broom: PartClues { total: 2 } }
  expect first_clash(clues, notes_of("xxx?????", "xx......")) is none
  expect first_clash(clues, notes_of(blank, "??......")) is none
  expect first_clash(clues, notes_of(blank, "xx?????x")) == Clash.too_many_hits(:broom, 2)
  expect first_clash(clues, notes_of(blank, "?.......")) == Clash.too_few_hits(:broom, 2)
}

test "an echo can't knock on the first beat" {
  var notes = notes_of(blank, "x???????")
  notes.write(:trick(:echo), :yes)
  expect first_clash(Clues {}, notes) == Clash.broken_thread(:echo, 0)
}

test "three taps and five knocks can only be an inversion" {
  clues = Clues { dancer: PartClues { total: 3 }, broom: PartClues { total: 5 } }
  for trick in Trick.all {
    var notes = Notes()
    notes.write(:trick(trick), :yes)
    expected = if trick == :invert { none } else { some(Clash.wrong_totals(trick, 3, 5)) }
    expect first_clash(clues, notes) == expected
  }
}

test "one trick has to be left" {
  var notes = Notes()
  for trick in Trick.all {
    expect first_clash(Clues {}, notes) is none
    notes.write(:trick(trick), :no)
  }

  expect first_clash(Clues {}, notes) == Clash.no_trick_left
}

test "full notes clash just when the reply isn't the named trick's" (
  taps: Rhythm,
  trick: Trick,
  played: Trick,
  slip: Beat?,
) {
  var knocks = played.reply_to(taps)
  if slip is some(beat) { knocks = knocks.setting(beat, not knocks.has(beat)) }
  var notes = Notes()
  notes.write(:trick(trick), :yes)
  for beat in 0..beats_in_bar {
    notes.write(:beat(:dancer, beat), Mark.of(taps.has(beat)))
    notes.write(:beat(:broom, beat), Mark.of(knocks.has(beat)))
  }

  expect (first_clash(Clues {}, notes) is none) == (knocks == trick.reply_to(taps))
}
