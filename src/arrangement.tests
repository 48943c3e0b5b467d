import ./helpers { compose_freely }
import ./song

const two_bar_groove = """
  tempo 60
  swing 75
  kick  x. .. | .x ..
  section A, 3 bars, energy 3
  section B, 2 bars, energy 3
  """

test "each section starts the groove again" {
  rows = compose_freely(song.read(two_bar_groove))
    .map(passage => passage.bars.map(bar => bar.row(:kick, 4)).join("|"))
  expect rows == ["x... ....|..x. ....|x... x...", "x... ....|..x. X..."]
}

test "bars are counted through the sections, and notes are swung" {
  tune = song.read(two_bar_groove)
  played = play(tune, compose_freely(tune), _ => :optional)
  main_beats = played.notes.filter(note => note.hit.role == :main)
  expect main_beats.map(note => (note.bar, note.time / 1000))
    == [(0, 0), (1, 2750), (2, 4000), (3, 6000), (4, 8750)]
  expect played.limbs.all(limb => limb is not none)
}

test "each section leads into the next, apart from a count-in, and the last one ends the song" {
  tune = song.read("""
    tempo 100
    hat x x x x
    section Count-in, 1 bar, energy 0
    section Verse, 2 bars, energy 2
    section Break, 2 bars, energy 0
    section Chorus, 1 bar, energy 4
    """)
  passages = compose_freely(tune)
  expect passages.map(passage => passage.cue)
    == [:groove, :fill_into("Break"), :fill_into("Chorus"), :ending]
  expect passages.map(passage => passage.bars[0].has(0, :crash)) == [false, true, false, true]
  expect passages.flat_map(passage => passage.bars.map(bar => bar.plays(:snare)))
    == [false, false, true, false, true, true]
}

test "a single bar of energy 0 is a count-in in mid-song too" {
  passages = compose_freely(song.read("""
    tempo 100
    hat xx xx xx xx
    section Verse, 2 bars, energy 2
    section Break, 1 bar, energy 0
    section Chorus, 1 bar, energy 4
    """))
  bar = passages[1].bars[0]
  expect passages[1].cue == :groove and bar.row(:hat, 4) == "X... x... x... x..."
  expect Drum.all.filter(drum => bar.plays(drum)) == [:hat]
}

fn compose_sections(sections: Str) -> List<Passage> {
  compose_freely(song.read("tempo 100\nhat x x x x\n{sections}"))
}

test "a section with no cue has no fill before it and no arrival, and keeps all else" {
  passages = compose_sections("""
    section Intro, 1 bar, energy 3, no cue
    section Verse, 1 bar, energy 3, no cue
    section Chorus, 5 bars, energy 5, no cue
    section Count-in, 1 bar, energy 0
    section Outro, 1 bar, energy 3, no cue
    """)
  expect passages.map(passage => passage.cue)
    == [:groove, :groove, :fill_into("Count-in"), :groove, :ending]
  expect Drum.all.filter(drum => passages[1].bars[0].plays(drum)) == [:hat]
  expect passages[2].bars[0].row(:kick, 4) == "x... x.x. x... x..."
  expect passages[2].bars.map(bar => bar.has(0, :crash)) == [false, false, false, false, true]
}

test "on the first section, no cue does nothing" {
  rest = "\nsection B, 2 bars, energy 4"
  expect compose_sections("section A, 2 bars, energy 3, no cue{rest}")
    == compose_sections("section A, 2 bars, energy 3{rest}")
}

// Returns a row of three bars of two beats, with a mark for each step.
fn row_of(per_beat: Int, mark_at: fn(Int) -> Text) -> Text {
  beats =
    List.filled_by(6 * per_beat, step => mark_at(step)).chunks(per_beat).map(beat => beat.join(""))
  beats.chunks(2).map(bar => bar.join(" ")).join(" | ")
}

test "at energy 5, a hat moves to the ride unless its bar has one or its groove is busy" {
  (per_beat, between_eighths) = each((3, ".x."), (4, ".x.x"))
  (extra, mark) = (each(0..6 * per_beat), each("x", "g"))
  ride_bar = each(0..=3)  // The last of these is past the groove's end.
  hat = row_of(per_beat, step => if step == extra {
    mark
  } else if step % per_beat == 0 {
    "x"
  } else {
    "."
  })

  ride = row_of(per_beat, step => if step == 2 * per_beat * ride_bar { "x" } else { "." })
  is_busy = between_eighths[extra % per_beat] == 'x'

  passages = compose_freely(song.read("""
    tempo 60
    hat {hat}
    ride {ride}
    groove even
    hat xx xx
    section A, {each(1, 3, 4)} bars, energy 5
    section B, 2 bars, energy 5, groove even
    """))
  for position, bar in passages[0].bars {
    has_ride = position % 3 == ride_bar
    moves = not is_busy and not has_ride
    expect (bar.plays(:hat), bar.plays(:ride), bar.plays(:pedal))
      == (not moves, moves or has_ride, moves)
  }

  expect passages[1].bars.all(bar => bar.plays(:ride) and not bar.plays(:hat))
}
