test "each clash is put in words, with beats counted from 1" {
  expect complaint(:rest_on_spark(0)) == "someone rests on beat 1, which has a spark"
  expect complaint(:too_few_hits(:broom, 4)) == "there's no room for 4 knocks"
  expect complaint(:wrong_totals(:echo, 3, 5)) == "an echo can't turn 3 taps into 5 knocks"
  expect complaint(:no_trick_left) == "every trick is crossed out"
}

test "a total that needs every blank is explained" {
  deduction = Deduction { cells: [:beat(:dancer, 2)], mark: :yes, clash: :too_few_hits(:dancer, 5) }
  expect explain_glance(deduction) == "it takes every blank in the row to make 5 taps"
}

test "a beat that was tried is given the other mark" {
  deduction = Deduction { cells: [:beat(:broom, 3)], mark: :yes, clash: :together_without_spark(6) }
  expect explain_dead_end(deduction)
    == "suppose the broom rests on beat 4. The dotted marks follow, and then both strike on beat 7, "
      + "which has no spark. So the broom knocks on beat 4"
}

test "a wrong name or a wrong rest is pointed out" {
  expect explain_mistake(:trick(:invert), :yes) == "this reply isn't an inversion"
  expect explain_mistake(:beat(:broom, 7), :no) == "the broom's beat 8 isn't a rest"
}
