import ./song

fn compose_freely(tune: Song) -> List<Passage> {
  compose(tune, List.filled(tune.sections.size, Freedom.full))
}

const two_bar_groove = """
  tempo 60
  swing 75
  kick  x. .. | .x ..
  section A, 3 bars, energy 3
  section B, 2 bars, energy 3
  """

test "each section starts the groove again" {
  rows = compose_freely(song.read(two_bar_groove))
    .map(passage => passage.bars.map(bar => bar.row(:kick, 4)).join("|"))
  expect rows == ["x... ....|..x. ....|x... x...", "x... ....|..x. X..."]
}

test "bars are counted through the sections, and notes are swung" {
  tune = song.read(two_bar_groove)
  played = play(tune, compose_freely(tune), _ => :optional)
  main_beats = played.notes.filter(note => note.hit.role == :main)
  expect main_beats.map(note => (note.bar, note.time / 1000))
    == [(0, 0), (1, 2750), (2, 4000), (3, 6000), (4, 8750)]
  expect played.limbs.all(limb => limb is not none)
}

test "each section leads into the next, apart from a count-in, and the last one ends the song" {
  tune = song.read("""
    tempo 100
    hat x x x x
    section Count-in, 1 bar, energy 0
    section Verse, 2 bars, energy 2
    section Break, 2 bars, energy 0
    section Chorus, 1 bar, energy 4
    """)
  passages = compose_freely(tune)
  expect passages.map(passage => passage.cue)
    == [:groove, :fill_into("Break"), :fill_into("Chorus"), :ending]
  expect passages.map(passage => passage.bars[0].has(0, :crash)) == [false, true, false, true]
  expect passages.flat_map(passage => passage.bars.map(bar => bar.plays(:snare)))
    == [false, false, true, false, true, true]
}

test "a single bar of energy 0 is a count-in in mid-song too" {
  passages = compose_freely(song.read("""
    tempo 100
    hat xx xx xx xx
    section Verse, 2 bars, energy 2
    section Break, 1 bar, energy 0
    section Chorus, 1 bar, energy 4
    """))
  bar = passages[1].bars[0]
  expect passages[1].cue == :groove and bar.row(:hat, 4) == "X... x... x... x..."
  expect Drum.all.filter(drum => bar.plays(drum)) == [:hat]
}

fn compose_sections(sections: Str) -> List<Passage> {
  compose_freely(song.read("tempo 100\nhat x x x x\n{sections}"))
}

test "a section with no cue has no fill before it and no arrival, and keeps all else" {
  passages = compose_sections("""
    section Intro, 1 bar, energy 3, no cue
    section Verse, 1 bar, energy 3, no cue
    section Chorus, 5 bars, energy 5, no cue
    section Count-in, 1 bar, energy 0
    section Outro, 1 bar, energy 3, no cue
    """)
  expect passages.map(passage => passage.cue)
    == [:groove, :groove, :fill_into("Count-in"), :groove, :ending]
  expect Drum.all.filter(drum => passages[1].bars[0].plays(drum)) == [:hat]
  expect passages[2].bars[0].row(:kick, 4) == "x... x.x. x... x..."
  expect passages[2].bars.map(bar => bar.has(0, :crash)) == [false, false, false, false, true]
}

test "on the first section, no cue does nothing" {
  rest = "\nsection B, 2 bars, energy 4"
  expect compose_sections("section A, 2 bars, energy 3, no cue{rest}")
    == compose_sections("section A, 2 bars, energy 3{rest}")
}
