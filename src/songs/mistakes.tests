// Songs that the command refuses.
import server/scenarios
import /src/main { expect_mistake }

test "a flam on the hat is a mistake" with scenarios {
  text = """
    tempo 100
    hat   x f x x
    snare . X . X
    section Verse, 2 bars, energy 3
    """
  expect_mistake(text, ":2: a flam (f) can only go on snare, tom1, tom2 or floor")
}

test "a flam on the kick is a mistake" with scenarios {
  text = """
    tempo 100
    snare . f . f
    kick  x . f .
    section Verse, 2 bars, energy 3
    """
  expect_mistake(text, ":3: a flam (f) can only go on snare, tom1, tom2 or floor")
}

test "the pedal can't close an open hat, even from a row after the sections" with scenarios {
  text = """
    tempo 100
    hat   xx xx xx xo
    snare . X . X
    section Verse, 2 bars, energy 3
    pedal . . . .x
    """
  expect_mistake(text, ":5: the hat can't be open while the pedal closes it")
}

test "a dot that's left out is named beside the row that it clashes with" with scenarios {
  text = """
    tempo 100
    hat   xx xx xx xx
    snare . X . X
    kick  x... .... x.. ....
    section Verse, 4 bars, energy 3
    """
  expect_mistake(
    text,
    ":2: a groove with triplets can't have a beat of 2 marks (the first triplet is 'x..' on line 4)",
  )
}

test "a section's groove has to be there, in the same case" with scenarios {
  text = """
    tempo 100
    hat xx xx xx xx
    snare . X . X
    kick x . x .
    groove half
    snare . . X .
    section Verse, 4 bars, energy 2
    section Bridge, 4 bars, energy 3, groove Half
    """
  expect_mistake(text, ":8: there's no groove named Half")
}

test "a section can't swing its triplets" with scenarios {
  text = """
    tempo 100
    hat xx xx xx xx
    snare . X . X
    kick x . x .
    groove blues
    ride xxx xxx xxx xxx
    section Verse, 4 bars, energy 2, swing 66
    section Solo, 4 bars, energy 3, groove blues, swing 66
    """
  expect_mistake(text, ":8: a groove in triplets can't also be swung")
}

test "the six hours go by each section's own tempo" with scenarios {
  text = """
    tempo 400
    hat xx xx xx xx
    snare . X . X
    kick x . x .
    section Slow, 1800 bars, energy 1, tempo 20
    section Fast, 1 bar, energy 1
    """
  expect_mistake(text, ": the song is over 6 hours, too long for a WAV")
}
