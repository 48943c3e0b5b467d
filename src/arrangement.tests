import ./song

const two_bar_groove = """
  tempo 60
  swing 75
  kick  x. .. | .x ..
  section A, 3 bars, energy 3
  section B, 1 bar, energy 3
  """

test "each section starts the groove again" {
  rows = compose(song.read(two_bar_groove))
    .map(passage => passage.bars.map(bar => bar.row(:kick, 4)).join("|"))
  expect rows == ["x... ....|..x. ....|x... ....", "x... ...."]
}

test "bars are counted through the sections, and notes are swung" {
  tune = song.read(two_bar_groove)
  played = play(tune, compose(tune))
  expect played.notes.map(note => (note.bar, note.time / 1000))
    == [(0, 0), (1, 2750), (2, 4000), (3, 6000)]
  expect played.limbs.all(limb => limb == :right_foot)
}
