import ./helpers { marks_of }
import ./rehearsal
import ./song
import ./timing { Tempo }

fn rock(settings: Str, from: Energy = 2, to: Energy = 5) -> Song {
  song.read("""
    {settings}
    hat xx xx xx xx
    snare . X . X
    kick x . x .
    section Verse, 2 bars, energy {from}
    section Chorus, 2 bars, energy {to}
    """)
}

fn filled(tune: Song) -> Bar {
  var bar = copy tune.sections[0].groove.bars[0]
  lead_into(tune, edit bar, tune.sections[0], tune.sections[1])
  bar
}

test "a bigger lift has a longer fill" {
  expect marks_of(filled(rock("tempo 100", from: 2, to: 4)), :hat, 4) == "x.x. .... .... ...."
  expect marks_of(filled(rock("tempo 100", from: 3, to: each(3, 4))), :hat, 4)
    == "x.x. x.x. .... ...."
  expect marks_of(filled(rock("tempo 100", from: 3, to: 2)), :hat, 4) == "x.x. x.x. x.x. ...."
}

// Returns the volumes of the hands' strokes in a fill, in order.
fn volumes_of_fill(tune: Song) -> List<Int> {
  bar = filled(tune)
  var volumes = List<Int>()
  for step in 0..bar.steps.size {
    for drum in way_down(Context(tune, tune.sections[0])) {
      if bar.get(step, drum) is some(hit) and hit.role == :ornament { volumes.push(hit.volume) }
    }
  }

  volumes
}

test "a fill swells out of a break, and fades into one" {
  out_of = volumes_of_fill(rock("tempo 100", from: 0, to: 2))
  expect out_of[0] < out_of[out_of.size - 1]
  into = volumes_of_fill(rock("tempo 100", from: 1, to: 0))
  expect into[0] > into[into.size - 1]
}

test "a fill's volume only moves the way that the energy does" (
  tempo: Tempo,
  seed: Int,
  from: Energy,
  to: Energy,
) {
  volumes = volumes_of_fill(rock("tempo {tempo}\nseed {seed}", from, to))
  for at in 1..volumes.size {
    change = (volumes[at] - volumes[at - 1]).sign()
    expect change == 0 or change == (to - from).sign()
  }
}

test "a fill spares the bar's first beat, and has an ornament on its last" (
  tempo: Tempo,
  seed: Int,
  from: Energy,
  to: Energy,
) {
  row = each("x x", "xx xx xx", "xxx xxx xxx xxx", "xxxx x x x x x x")
  tune = song.read("""
    tempo {tempo}
    seed {seed}
    hat {row}
    section A, 1 bar, energy {from}
    section B, 1 bar, energy {to}
    """)
  bar = filled(tune)
  per_beat = tune.meter.steps_per_beat()
  expect bar.steps[..per_beat] == tune.sections[0].groove.bars[0].steps[..per_beat]
  expect way_down(Context(tune, tune.sections[0]))
    .any(drum => bar.get(bar.steps.size - per_beat, drum)?.role == :ornament)
}

test "the seed chooses among many fills" {
  var seen = Set<Text>()
  for seed in 0..40 {
    bar = filled(rock("tempo 100\nseed {seed}"))
    seen.add(Drum.all.map(drum => marks_of(bar, drum, 4)).join("\n"))
  }

  expect seen.size >= 12
}

test "a shuffle's fills are in threes" (seed: Int) {
  bar = filled(rock("tempo 100\nswing 66\nseed {seed}"))
  expect not Drum.all.any(drum => [3, 7, 11, 15].any(step => bar.has(step, drum)))
}

test "fills suit the tempo, so that they aren't left with holes" {
  swing = each("50", "56", "66", "58 sixteenths")
  for tempo in 60..=220 by 8 {
    for seed in 0..8 {
      tune = rock("tempo {tempo}\nswing {swing}\nseed {seed}", from: 1, to: 3)
      played = rehearsal.rehearse(tune).played
      for at, note in played.notes {
        // In a shuffle above 204 bpm, the groove's own hi-hats are too fast for one hand.
        is_too_fast = swing == "66" and tempo > 204 and note.drum == :hat
        expect played.limbs[at] is not none or is_too_fast
      }
    }
  }
}

test "a crash takes over the hat's role, and is an ornament where there was no hat" {
  var bar = copy rock("tempo 100").sections[0].groove.bars[0]
  land(edit bar, 0, 3, may_stand_in: true)
  land(edit bar, 1, 3, may_stand_in: true)
  expect not bar.has(0, :hat) and bar.get(0, :crash)?.role == :main
  expect bar.get(1, :crash)?.role == :ornament and bar.get(1, :kick)?.role == :ornament
}
