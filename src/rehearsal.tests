import ./song

// Returns the marks that are played on one drum in a bar, with "!" for a note that's dropped.
fn Part.row(self, bar: Size, drum: Drum) -> Text {
  var marks: List<Str> = List.filled(@passages[0].bars[0].steps.size, ".")
  for at, note in @played.notes {
    if note.bar != bar or note.drum != drum { continue }
    marks[note.step] = if @played.limbs[at] is none { "!" } else { note.hit.touch.mark }
  }

  marks.chunks(4).map(beat => beat.join("")).join(" ")
}

fn into_the_chorus(tempo: Int) -> Part {
  rehearse(song.read("""
    tempo {tempo}
    hat xx xx xx xx
    snare X X X X
    kick x . x .
    section Verse, 2 bars, energy 3
    section Chorus, 4 bars, energy 5
    """))
}

test "the crash stands in for the ride when there's time to get back" {
  part = into_the_chorus(160)
  expect part.row(2, :crash) == "X... .... .... ...."
  expect part.row(2, :ride) == "..x. x.x. x.x. x.x."
}

test "the crash is dropped when it would cost the stroke after it" {
  part = into_the_chorus(190)
  expect part.row(2, :crash) == "!... .... .... ...."
  expect part.row(2, :ride) == "x.x. x.x. x.x. x.x."
  expect part.lost_beats().is_empty()
}

test "a section stays on the hat when the ride is too far, and keeps its crash" {
  part = rehearse(song.read("""
    tempo 190
    hat .. x.
    snare .XxX ..x.
    section Verse, 1 bar, energy 0
    section Chorus, 3 bars, energy 5
    """))
  expect part.row(1, :crash) == "X... ...."
  expect part.row(1, :hat) == "..!. x.x." and part.row(1, :ride) == ".... ...."
  expect part.lost_beats().is_empty()
}

test "only the section that loses a stroke gives up its crash" {
  part = rehearse(song.read("""
    tempo 190
    hat xx xx xx xx
    snare X X X X
    section Intro, 2 bars, energy 3
    section Verse, 2 bars, energy 3
    section Chorus, 2 bars, energy 5
    """))
  expect part.row(2, :crash) == "X... .... .... ...."
  expect part.row(2, :hat) == "..x. x.x. x.x. x.x."
  expect part.row(4, :crash) == "!... .... .... ...."
}

test "a stroke that can't be played anyway doesn't cost the crash or the ride" {
  part = rehearse(song.read("""
    tempo 160
    hat xx xx xx xx
    kick xx.. . . .
    section Verse, 2 bars, energy 3
    section Chorus, 2 bars, energy 5
    """))
  expect part.row(2, :kick) == "x!.. x.x. x... x..."
  expect part.row(2, :crash) == "X... .... .... ...."
  expect part.row(2, :ride) == "..x. x.x. x.x. x.x."
}
