fn peak(samples: [F32]) -> F32 {
  samples.map(sample => sample.abs()).max() else panic("no samples")
}

// Counts how often a sound rises through zero in its second tenth of a second, as a rough pitch.
fn pitch(drum: Drum) -> Int {
  samples = synthesize(drum, false, 0)[4410..8820]
  var crossings = 0
  for at in 1..samples.size {
    if samples[at - 1] < 0.0 and samples[at] >= 0.0 { crossings += 1 }
  }

  crossings * 10
}

test "every drum speaks at once, and dies away to silence" {
  samples = synthesize(each(Drum.all), each(false, true), 0)
  expect 0.1 < peak(samples[..441]) and peak(samples) < 1.5
  expect peak(samples.last_items(441)) < 0.001 and samples.last() == 0.0
}

test "the drums go up in pitch from the kick to the hat" {
  pitches =
    [Drum.kick, Drum.floor, Drum.tom2, Drum.tom1, Drum.snare, Drum.hat].map(drum => pitch(drum))
  for at in 1..pitches.size { expect pitches[at - 1] < pitches[at] }
}

test "an open hat rings on after a closed one has stopped" {
  expect peak(synthesize(:hat, true, 0)[8820..]) > 20.0 * peak(synthesize(:hat, false, 0)[8820..])
}
