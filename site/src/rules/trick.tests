import ./notation { rhythm_of }

test "each trick answers the same bar in its own way" {
  bar = rhythm_of("xx.x...x")
  expect Trick.echo.reply_to(bar) == rhythm_of(".xx.x...")
  expect Trick.reverse.reply_to(bar) == rhythm_of("x...x.xx")
  expect Trick.invert.reply_to(bar) == rhythm_of("..x.xxx.")
  expect Trick.stretch.reply_to(bar) == rhythm_of("x.x...x.")
  expect tells_tricks_apart(bar)
}

test "some bars get the same reply from two tricks" {
  // An echo, a reversal and an inversion of this one are all alike.
  expect not tells_tricks_apart(rhythm_of("x.x.x.x."))

  // So are an echo and a stretch of this one.
  expect not tells_tricks_apart(rhythm_of(".x......"))
  expect not tells_tricks_apart(rhythm_of("........"))
}

// The claims about clashes rely on this for whether a trick's totals are wrong.
test "a trick suits just those totals that some bar gives it, of the ones that a puzzle can show" {
  (trick, taps, knocks) = (each(Trick.all), each(3..=5), each(2..=5))
  bars = List.filled_by(256, bits => Rhythm { bits: u8(bits) })
  expect trick.suits_totals(taps, knocks)
    == bars.any(bar => bar.total() == taps and trick.reply_to(bar).total() == knocks)
}
