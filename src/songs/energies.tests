// Whole charts that show how each energy thins or thickens a groove.
import server/scenarios
import /src/main { expect_output }

test "energy 0 is a click, with a fill into it and out of it" with scenarios {
  text = """
    tempo 90
    hat   xx xx xx xx
    snare . X . X
    kick  x . x .
    section Verse, 1 bar, energy 3
    section Break, 2 bars, energy 0
    section Chorus, 1 bar, energy 3
    section Click, 2 bars, energy 0
    """
  expect_output(
    text,
    "90 bpm, 4 beats to the bar, straight",
    """
      Verse: 1 bar, energy 3
        Bar 1: fill into Break
                 1e&a 2e&a 3e&a 4e&a   1e&a 2e&a 3e&a 4e&a
          hat    x.x. x.x. x.x. ....   R.R. R.R. R.R. ....
          snare  .... X... .... Xx..   .... L... .... RL..
          floor  .... .... .... ..xx   .... .... .... ..RR
          kick   x... .... x... x...   R... .... R... R...

      Break: 2 bars, energy 0
        Bar 2
                 1e&a 2e&a 3e&a 4e&a   1e&a 2e&a 3e&a 4e&a
          hat    X... x... x... x...   L... R... R... R...
        Bar 3: fill into Chorus
                 1e&a 2e&a 3e&a 4e&a   1e&a 2e&a 3e&a 4e&a
          hat    X... .... .... ....   R... .... .... ....
          snare  .... Xxx. X.xx Xx..   .... RLR. L.RL RL..
          floor  .... .... .... ..xx   .... .... .... ..RR
          kick   .... x... x... x...   .... R... R... R...

      Chorus: 1 bar, energy 3
        Bar 4: fill into Click
                 1e&a 2e&a 3e&a 4e&a   1e&a 2e&a 3e&a 4e&a
          crash  X... .... .... ....   L... .... .... ....
          hat    ..x. x.x. x.x. ....   ..R. R.R. R.R. ....
          tom1   .... .... .... .x..   .... .... .... .L..
          tom2   .... .... .... ..x.   .... .... .... ..L.
          snare  .... X... .... X...   .... L... .... R...
          floor  .... .... .... ...x   .... .... .... ...R
          kick   x... .... x... x...   R... .... R... R...

      Click: 2 bars, energy 0
        Bar 5
                 1e&a 2e&a 3e&a 4e&a   1e&a 2e&a 3e&a 4e&a
          hat    X... x... x... x...   L... R... R... R...
        Bar 6
                 1e&a 2e&a 3e&a 4e&a   1e&a 2e&a 3e&a 4e&a
          hat    X... x... x... x...   R... R... R... R...

      6 bars in 0:16. Dropped: 0 ornaments and 0 main beats.
      """,
  )
}

test "energy 1 keeps a hat that's only off the beat" with scenarios {
  text = """
    tempo 110
    hat   .x .x
    snare . X..g
    kick  x..x .x
    section Skank, 3 bars, energy 1
    """
  expect_output(
    text,
    "110 bpm, 2 beats to the bar, straight",
    """
      Skank: 3 bars, energy 1
        Bars 1-2
                 1e&a 2e&a   1e&a 2e&a
          hat    ..x. ..x.   ..R. ..R.
          snare  .... X...   .... L...
          kick   x... ....   R... ....
        Bar 3: ending
                 1e&a 2e&a   1e&a 2e&a
          crash  .... X...   .... R...
          hat    ..x. ....   ..R. ....
          kick   x... X...   R... R...

      3 bars in 0:03. Dropped: 0 ornaments and 0 main beats.
      """,
  )
}

test "thinning leaves an open hat open" with scenarios {
  text = """
    tempo 100
    hat xx xx xx xo
    snare . X . X
    kick x . x .
    section Verse, 2 bars, energy 2
    """
  expect_output(
    text,
    "100 bpm, 4 beats to the bar, straight",
    """
      Verse: 2 bars, energy 2
        Bar 1
                 1e&a 2e&a 3e&a 4e&a   1e&a 2e&a 3e&a 4e&a
          hat    x.x. x.x. x.x. x.o.   R.R. R.R. R.R. R.R.
          snare  .... X... .... X...   .... L... .... L...
          kick   x... .... x... ....   R... .... R... ....
        Bar 2: ending
                 1e&a 2e&a 3e&a 4e&a   1e&a 2e&a 3e&a 4e&a
          crash  .... .... .... X...   .... .... .... L...
          hat    x.x. x.x. .... ....   R.R. R.R. .... ....
          snare  .... X... Xx.. ....   .... L... RL.. ....
          floor  .... .... ..xx ....   .... .... ..RR ....
          kick   x... .... x... X...   R... .... R... R...

      2 bars in 0:04. Dropped: 0 ornaments and 0 main beats.
      """,
  )
}

test "one stroke of ride in a hat groove stays one stroke" with scenarios {
  text = """
    tempo 110
    ride . . . .x
    hat xx xx xx x.
    snare . X . X
    kick x . x .
    section Chorus, 3 bars, energy 4
    """
  expect_output(
    text,
    "110 bpm, 4 beats to the bar, straight",
    """
      Chorus: 3 bars, energy 4
        Bars 1-2
                 1e&a 2e&a 3e&a 4e&a   1e&a 2e&a 3e&a 4e&a
          ride   .... .... .... ..x.   .... .... .... ..R.
          hat    x.x. x.x. x.x. x...   R.R. R.R. R.R. R...
          snare  .... X..g .... X..g   .... L..L .... L..L
          kick   x... ..x. x... ....   R... ..R. R... ....
        Bar 3: ending
                 1e&a 2e&a 3e&a 4e&a   1e&a 2e&a 3e&a 4e&a
          crash  .... .... .... X...   .... .... .... R...
          hat    x.x. x.x. .... ....   R.R. R.R. .... ....
          snare  .... X..g Xx.. ....   .... L..L RL.. ....
          floor  .... .... ..xx ....   .... .... ..RL ....
          kick   x... ..x. x... X...   R... ..R. R... R...

      3 bars in 0:06. Dropped: 0 ornaments and 0 main beats.
      """,
  )
}

test "on a tie the ride is filled out, around the hat" with scenarios {
  text = """
    tempo 100
    ride . . x x
    hat x x . .
    snare . X . X
    kick x . x .
    section Chorus, 2 bars, energy 4
    """
  expect_output(
    text,
    "100 bpm, 4 beats to the bar, straight",
    """
      Chorus: 2 bars, energy 4
        Bar 1
                 1e&a 2e&a 3e&a 4e&a   1e&a 2e&a 3e&a 4e&a
          ride   ..x. ..x. x.x. x.x.   ..R. ..R. R.R. R.R.
          hat    x... x... .... ....   R... R... .... ....
          snare  .... X..g .... X..g   .... L..L .... L..L
          kick   x... ..x. x... ....   R... ..R. R... ....
        Bar 2: ending
                 1e&a 2e&a 3e&a 4e&a   1e&a 2e&a 3e&a 4e&a
          crash  .... .... .... X...   .... .... .... L...
          ride   ..x. ..x. .... ....   ..R. ..R. .... ....
          hat    x... x... .... ....   R... R... .... ....
          snare  .... X..g Xx.. ....   .... L..L RL.. ....
          floor  .... .... ..xx ....   .... .... ..RR ....
          kick   x... ..x. x... X...   R... ..R. R... R...

      2 bars in 0:04. Dropped: 0 ornaments and 0 main beats.
      """,
  )
}

test "each bar of the groove chooses its own cymbal" with scenarios {
  text = """
    tempo 100
    ride . . . x | x x x .
    hat x x x . | . . . x
    snare . X . X
    kick x . x .
    section Chorus, 3 bars, energy 4
    """
  expect_output(
    text,
    "100 bpm, 4 beats to the bar, straight",
    """
      Chorus: 3 bars, energy 4
        Bar 1
                 1e&a 2e&a 3e&a 4e&a   1e&a 2e&a 3e&a 4e&a
          ride   .... .... .... x...   .... .... .... R...
          hat    x.x. x.x. x.x. ..x.   R.R. R.R. R.R. ..R.
          snare  .... X..g .... X..g   .... L..L .... L..L
          kick   x... ..x. x... ....   R... ..R. R... ....
        Bar 2
                 1e&a 2e&a 3e&a 4e&a   1e&a 2e&a 3e&a 4e&a
          ride   x.x. x.x. x.x. ..x.   R.R. R.R. R.R. ..R.
          hat    .... .... .... x...   .... .... .... R...
          snare  .... X..g .... X..g   .... L..L .... L..L
          kick   x... ..x. x... ....   R... ..R. R... ....
        Bar 3: ending
                 1e&a 2e&a 3e&a 4e&a   1e&a 2e&a 3e&a 4e&a
          crash  .... .... .... X...   .... .... .... L...
          hat    x.x. x.x. .... ....   R.R. R.R. .... ....
          snare  .... X..g Xx.. ....   .... L..L RL.. ....
          floor  .... .... ..xx ....   .... .... ..RR ....
          kick   x... ..x. x... X...   R... ..R. R... R...

      3 bars in 0:07. Dropped: 0 ornaments and 0 main beats.
      """,
  )
}

test "the hat is filled out around the ride, and still opens every other bar" with scenarios {
  text = """
    tempo 100
    ride X . . .
    hat . x x x
    snare . X . X
    kick x . x .
    section Chorus, 3 bars, energy 5
    """
  expect_output(
    text,
    "100 bpm, 4 beats to the bar, straight",
    """
      Chorus: 3 bars, energy 5
        Bar 1
                 1e&a 2e&a 3e&a 4e&a   1e&a 2e&a 3e&a 4e&a
          ride   X... .... .... ....   R... .... .... ....
          hat    ..x. x.x. x.x. x.x.   ..R. R.R. R.R. R.R.
          snare  .... X..g .... X..g   .... L..L .... L..L
          kick   x... x.x. x... x...   R... R.R. R... R...
        Bar 2
                 1e&a 2e&a 3e&a 4e&a   1e&a 2e&a 3e&a 4e&a
          ride   X... .... .... ....   R... .... .... ....
          hat    ..x. x.x. x.x. x.o.   ..R. R.R. R.R. R.R.
          snare  .... X..g .... X..g   .... L..L .... L..L
          kick   x... x.x. x... x...   R... R.R. R... R...
        Bar 3: ending
                 1e&a 2e&a 3e&a 4e&a   1e&a 2e&a 3e&a 4e&a
          crash  .... .... .... X...   .... .... .... L...
          ride   X... .... .... ....   R... .... .... ....
          hat    ..x. x.x. .... ....   ..R. R.R. .... ....
          snare  .... X..g Xx.. ....   .... L..L RL.. ....
          floor  .... .... ..xx ....   .... .... ..RR ....
          kick   x... x.x. x... x...   R... R.R. R... R...

      3 bars in 0:07. Dropped: 0 ornaments and 0 main beats.
      """,
  )
}

test "a hat keeps its mark on the ride, where an open one is an accent" with scenarios {
  text = """
    tempo 100
    hat Xx Xx Xx Xo
    snare . X . X
    kick x . x .
    section Chorus, 2 bars, energy 5
    """
  expect_output(
    text,
    "100 bpm, 4 beats to the bar, straight",
    """
      Chorus: 2 bars, energy 5
        Bar 1
                 1e&a 2e&a 3e&a 4e&a   1e&a 2e&a 3e&a 4e&a
          ride   X.x. X.x. X.x. X.X.   R.R. R.R. R.R. R.R.
          snare  .... X..g .... X..g   .... L..L .... L..L
          kick   x... x.x. x... x...   R... R.R. R... R...
          pedal  .... x... .... x...   .... L... .... L...
        Bar 2: ending
                 1e&a 2e&a 3e&a 4e&a   1e&a 2e&a 3e&a 4e&a
          crash  .... .... .... X...   .... .... .... L...
          ride   X.x. X.x. .... ....   R.R. R.R. .... ....
          snare  .... X..g Xx.. ....   .... L..L RL.. ....
          floor  .... .... ..xx ....   .... .... ..RR ....
          kick   x... x.x. x... x...   R... R.R. R... R...
          pedal  .... x... .... x...   .... L... .... L...

      2 bars in 0:04. Dropped: 0 ornaments and 0 main beats.
      """,
  )
}

test "one sixteenth keeps every bar of its groove on the hat" with scenarios {
  text = """
    tempo 100
    hat   xx xx xx xx | xx xx xx x.xx
    snare . X . X
    kick  x . x .
    section Chorus, 4 bars, energy 5
    """
  expect_output(
    text,
    "100 bpm, 4 beats to the bar, straight",
    """
      Chorus: 4 bars, energy 5
        Bars 1, 3
                 1e&a 2e&a 3e&a 4e&a   1e&a 2e&a 3e&a 4e&a
          hat    x.x. x.x. x.x. x.x.   R.R. R.R. R.R. R.R.
          snare  .... X..g .... X..g   .... L..L .... L..L
          kick   x... x.x. x... x...   R... R.R. R... R...
        Bar 2
                 1e&a 2e&a 3e&a 4e&a   1e&a 2e&a 3e&a 4e&a
          hat    x.x. x.x. x.x. x.ox   R.R. R.R. R.R. R.RR
          snare  .... X..g .... X..g   .... L..L .... L..L
          kick   x... x.x. x... x...   R... R.R. R... R...
        Bar 4: ending
                 1e&a 2e&a 3e&a 4e&a   1e&a 2e&a 3e&a 4e&a
          crash  .... .... .... X...   .... .... .... L...
          hat    x.x. x.x. .... ....   R.R. R.R. .... ....
          snare  .... X..g Xx.. ....   .... L..L RL.. ....
          floor  .... .... ..xx ....   .... .... ..RR ....
          kick   x... x.x. x... x...   R... R.R. R... R...

      4 bars in 0:09. Dropped: 0 ornaments and 0 main beats.
      """,
  )
}

test "a ghost note that's never reached keeps its own groove on the hat, and no other"
    with scenarios {
  text = """
    tempo 90
    hat   xx xx xx xx | xx xx xx xx | xx xx xx x.xg
    snare . X . X
    groove even
    hat   xx xx xx xx
    snare . X . X
    section Chorus, 2 bars, energy 5
    section Outro, 2 bars, energy 5, groove even
    """
  expect_output(
    text,
    "90 bpm, 4 beats to the bar, straight",
    """
      Chorus: 2 bars, energy 5
        Bar 1
                 1e&a 2e&a 3e&a 4e&a   1e&a 2e&a 3e&a 4e&a
          hat    x.x. x.x. x.x. x.x.   R.R. R.R. R.R. R.R.
          snare  .... X..g .... X..g   .... L..L .... L..L
          kick   x... x.x. x... x...   R... R.R. R... R...
        Bar 2: fill into Outro
                 1e&a 2e&a 3e&a 4e&a   1e&a 2e&a 3e&a 4e&a
          hat    x.x. x.x. .... ....   R.R. R.R. .... ....
          snare  .... X..g Xxxx Xx..   .... L..L RLRL RL..
          floor  .... .... .... ..xx   .... .... .... ..RR
          kick   x... x.x. x... x...   R... R.R. R... R...

      Outro: 2 bars, energy 5, groove even
        Bar 3
                 1e&a 2e&a 3e&a 4e&a   1e&a 2e&a 3e&a 4e&a
          crash  X... .... .... ....   L... .... .... ....
          ride   ..x. x.x. x.x. x.x.   ..R. R.R. R.R. R.R.
          snare  .... X..g .... X..g   .... L..L .... L..L
          kick   x... x.x. x... x...   R... R.R. R... R...
          pedal  .... x... .... x...   .... L... .... L...
        Bar 4: ending
                 1e&a 2e&a 3e&a 4e&a   1e&a 2e&a 3e&a 4e&a
          crash  .... .... .... X...   .... .... .... L...
          ride   x.x. x.x. .... ....   R.R. R.R. .... ....
          snare  .... X..g Xx.. ....   .... L..L RL.. ....
          floor  .... .... ..xx ....   .... .... ..RR ....
          kick   x... x.x. x... x...   R... R.R. R... R...
          pedal  .... x... .... x...   .... L... .... L...

      4 bars in 0:10. Dropped: 0 ornaments and 0 main beats.
      """,
  )
}

test "a ghost note on the ride keeps its own bar on the hat" with scenarios {
  text = """
    tempo 100
    hat   xx xx xx xx
    ride  . . . . | . .g . .
    snare . X . X
    kick  x . x .
    section Chorus, 3 bars, energy 5
    """
  expect_output(
    text,
    "100 bpm, 4 beats to the bar, straight",
    """
      Chorus: 3 bars, energy 5
        Bar 1
                 1e&a 2e&a 3e&a 4e&a   1e&a 2e&a 3e&a 4e&a
          ride   x.x. x.x. x.x. x.x.   R.R. R.R. R.R. R.R.
          snare  .... X..g .... X..g   .... L..L .... L..L
          kick   x... x.x. x... x...   R... R.R. R... R...
          pedal  .... x... .... x...   .... L... .... L...
        Bar 2
                 1e&a 2e&a 3e&a 4e&a   1e&a 2e&a 3e&a 4e&a
          ride   .... ..g. .... ....   .... ..R. .... ....
          hat    x.x. x.x. x.x. x.o.   R.R. R.L. R.R. R.R.
          snare  .... X..g .... X..g   .... L..L .... L..L
          kick   x... x.x. x... x...   R... R.R. R... R...
        Bar 3: ending
                 1e&a 2e&a 3e&a 4e&a   1e&a 2e&a 3e&a 4e&a
          crash  .... .... .... X...   .... .... .... L...
          ride   x.x. x.x. .... ....   R.R. R.R. .... ....
          snare  .... X..g Xx.. ....   .... L..L RL.. ....
          floor  .... .... ..xx ....   .... .... ..RR ....
          kick   x... x.x. x... x...   R... R.R. R... R...
          pedal  .... x... .... x...   .... L... .... L...

      3 bars in 0:07. Dropped: 0 ornaments and 0 main beats.
      """,
  )
}

test "a chorus of 16 bars has a crash in bars 5, 9 and 13" with scenarios {
  text = """
    tempo 80
    hat xx xx xx xx
    snare . X . X
    kick x . x .
    section Chorus, 16 bars, energy 5
    """
  expect_output(
    text,
    "80 bpm, 4 beats to the bar, straight",
    """
      Chorus: 16 bars, energy 5
        Bars 1, 3, 7, 11, 15
                 1e&a 2e&a 3e&a 4e&a   1e&a 2e&a 3e&a 4e&a
          ride   x.x. x.x. x.x. x.x.   R.R. R.R. R.R. R.R.
          snare  .... X..g .... X..g   .... L..L .... L..L
          kick   x... x.x. x... x...   R... R.R. R... R...
          pedal  .... x... .... x...   .... L... .... L...
        Bars 2, 4, 6, 8, 10, 12, 14
                 1e&a 2e&a 3e&a 4e&a   1e&a 2e&a 3e&a 4e&a
          ride   x.x. x.x. x.x. x.X.   R.R. R.R. R.R. R.R.
          snare  .... X..g .... X..g   .... L..L .... L..L
          kick   x... x.x. x... x...   R... R.R. R... R...
          pedal  .... x... .... x...   .... L... .... L...
        Bars 5, 9, 13
                 1e&a 2e&a 3e&a 4e&a   1e&a 2e&a 3e&a 4e&a
          crash  x... .... .... ....   L... .... .... ....
          ride   x.x. x.x. x.x. x.x.   R.R. R.R. R.R. R.R.
          snare  .... X..g .... X..g   .... L..L .... L..L
          kick   x... x.x. x... x...   R... R.R. R... R...
          pedal  .... x... .... x...   .... L... .... L...
        Bar 16: ending
                 1e&a 2e&a 3e&a 4e&a   1e&a 2e&a 3e&a 4e&a
          crash  .... .... .... X...   .... .... .... L...
          ride   x.x. x.x. .... ....   R.R. R.R. .... ....
          snare  .... X..g Xx.. ....   .... L..L RL.. ....
          floor  .... .... ..xx ....   .... .... ..RR ....
          kick   x... x.x. x... x...   R... R.R. R... R...
          pedal  .... x... .... x...   .... L... .... L...

      16 bars in 0:48. Dropped: 0 ornaments and 0 main beats.
      """,
  )
}
