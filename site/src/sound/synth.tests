fn peak(samples: [F32]) -> F64 {
  var highest = 0.0
  for sample in samples { highest = max(highest, F64(sample).abs()) }
  highest
}

// How often the wave crosses zero in its first 50 ms, which rises with its pitch.
fn crossings(samples: [F32]) -> Int {
  var count = 0
  for at in 1..sample_rate / 20 {
    if (samples[at - 1] < 0.0) != (samples[at] < 0.0) { count += 1 }
  }

  count
}

test "each sound can be heard, doesn't clip, and has died away by its end" {
  samples = samples_of(
    each(Sound.toe, Sound.heel, Sound.knock, Sound.clock_tick, Sound.bass(41), Sound.piano(77))
  )
  expect 0.02 < peak(samples) < 0.7
  expect peak(samples[samples.size - 100..]) < 0.002
}

test "a tap is far brighter than a knock, and both are far louder than the clock" {
  (tap, knock) = (samples_of(each(Sound.toe, Sound.heel)), samples_of(:knock))
  expect crossings(tap) > 5 * crossings(knock)
  expect min(peak(tap), peak(knock)) > 5.0 * peak(samples_of(:clock_tick))
}

test "a hit in pencil is less than half as loud as in ink, and twice as loud as the clock" {
  (soft, loud) = each(
    (Sound.soft_toe, Sound.toe),
    (Sound.soft_heel, Sound.heel),
    (Sound.soft_knock, Sound.knock),
  )
  expect 2.0 * peak(samples_of(:clock_tick)) < peak(samples_of(soft)) < peak(samples_of(loud)) / 2.0
  expect crossings(samples_of(soft)) == crossings(samples_of(loud))
}

test "the A above middle C has 440 waves a second" {
  // The hammer's noise crosses zero too, so this listens once that has gone.
  expect 43 <= crossings(samples_of(:piano(69))[sample_rate / 20..]) <= 45
}
