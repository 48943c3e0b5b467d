fn peak(samples: [F32]) -> F32 {
  samples.map(sample => sample.abs()).max() else panic("no samples")
}

// Counts how often a sound rises through zero in its second tenth of a second, as a rough pitch.
fn pitch_of(sound: [F32]) -> Int {
  samples = sound[4410..8820]
  var crossings = 0
  for at in 1..samples.size {
    if samples[at - 1] < 0.0 and samples[at] >= 0.0 { crossings += 1 }
  }

  crossings * 10
}

test "every drum speaks at once, and dies away to silence" {
  samples = synthesize(each(Drum.all), each(false, true), 0)
  expect 0.1 < peak(samples[..441]) and peak(samples) < 1.5
  expect peak(samples.last_items(441)) < 0.001 and samples.last() == 0.0
}

test "the drums go up in pitch from the kick to the hat" {
  pitches = [Drum.kick, Drum.floor, Drum.tom2, Drum.tom1, Drum.snare, Drum.hat].map(
    drum => pitch_of(synthesize(drum, false, 0))
  )
  for at in 1..pitches.size { expect pitches[at - 1] < pitches[at] }
}

test "an open hat rings on after a closed one has stopped" {
  expect peak(synthesize(:hat, true, 0)[8820..]) > 20.0 * peak(synthesize(:hat, false, 0)[8820..])
}

// Returns a sound's average level between two times.
fn level(samples: [F32], from_ms: Int, to_ms: Int) -> F64 {
  var sum = 0.0
  for at in from_ms * 441 / 10..to_ms * 441 / 10 { sum += F64((samples.get(at) else 0.0).abs()) }

  sum / F64((to_ms - from_ms) * 441 / 10)
}

// Returns a rough frequency for a sound's first 20 ms.
fn brightness(samples: [F32]) -> Int {
  List.filled_by(882, at => samples[at] < 0.0 and samples[at + 1] >= 0.0).count(rises => rises) * 50
}

// Names a drum from its sound alone, by how bright it is and how long it rings.
fn identify(samples: [F32]) -> Drum {
  if brightness(samples) > 4000 {
    if level(samples, 900, 1000) > 0.001 {
      return if level(samples, 100, 200) > level(samples, 0, 20) / 2.0 { :crash } else { :ride }
    }

    return if brightness(samples) > 8000 { :hat } else { :pedal }
  }

  if brightness(samples) > 1000 { return :snare }
  match pitch_of(samples) {
    0..=70 => :kick
    71..=105 => :floor
    106..=145 => :tom2
    else => :tom1
  }
}

test "each drum can be told from the others, in each of its recordings" {
  drum = each(Drum.all)
  expect identify(synthesize(drum, false, each(0..3))) == drum
}
