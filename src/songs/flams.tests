// Whole charts of songs whose flams can all be played.
import server/scenarios
import /src/main { expect_output }

test "a flam is one f, with the hand of its accent" with scenarios {
  text = """
    tempo 90
    hat   xx .x xx .x
    snare .  f  .  f
    kick  x  .  x  .
    section Intro, 2 bars, energy 3
    """
  expect_output(
    text,
    "90 bpm, 4 beats to the bar, straight",
    """
      Intro: 2 bars, energy 3
        Bar 1
                 1e&a 2e&a 3e&a 4e&a   1e&a 2e&a 3e&a 4e&a
          hat    x.x. ..x. x.x. ..x.   R.R. ..R. R.R. ..R.
          snare  .... f... .... f...   .... L... .... L...
          kick   x... .... x... ....   R... .... R... ....
        Bar 2: ending
                 1e&a 2e&a 3e&a 4e&a   1e&a 2e&a 3e&a 4e&a
          crash  .... .... .... X...   .... .... .... L...
          hat    x.x. ..x. .... ....   R.R. ..R. .... ....
          snare  .... f... Xx.. ....   .... L... RL.. ....
          floor  .... .... ..xx ....   .... .... ..RR ....
          kick   x... .... x... X...   R... .... R... R...

      2 bars in 0:05. Dropped: 0 ornaments and 0 main beats.
      """,
    has_flam: true,
  )
}

test "a flam on each drum has the hand that an accent would" with scenarios {
  text = """
    tempo 80
    snare .f . . .
    tom1  .  f . .
    tom2  .  . f .
    floor .  . . f
    kick  x  . . .
    section Break, 2 bars, energy 3
    """
  expect_output(
    text,
    "80 bpm, 4 beats to the bar, straight",
    """
      Break: 2 bars, energy 3
        Bar 1
                 1e&a 2e&a 3e&a 4e&a   1e&a 2e&a 3e&a 4e&a
          tom1   .... f... .... ....   .... L... .... ....
          tom2   .... .... f... ....   .... .... R... ....
          snare  ..f. .... .... ....   ..L. .... .... ....
          floor  .... .... .... f...   .... .... .... R...
          kick   x... .... .... ....   R... .... .... ....
        Bar 2: ending
                 1e&a 2e&a 3e&a 4e&a   1e&a 2e&a 3e&a 4e&a
          crash  .... .... .... X...   .... .... .... L...
          tom1   .... f... .... ....   .... L... .... ....
          snare  ..f. .... Xx.. ....   ..L. .... RL.. ....
          floor  .... .... ..xx ....   .... .... ..RR ....
          kick   x... .... x... X...   R... .... R... R...

      2 bars in 0:06. Dropped: 0 ornaments and 0 main beats.
      """,
    has_flam: true,
  )
}

test "energy 1 and 2 keep a flam, though they remove ghost notes" with scenarios {
  text = """
    tempo 80
    hat   x  x  x  x
    snare .g X  .f .
    kick  x  .  x  .
    section Intro, 1 bar, energy 1
    section Verse, 1 bar, energy 2, no cue
    section Click, 2 bars, energy 0, no cue
    """
  expect_output(
    text,
    "80 bpm, 4 beats to the bar, straight",
    """
      Intro: 1 bar, energy 1
        Bar 1
                 1e&a 2e&a 3e&a 4e&a   1e&a 2e&a 3e&a 4e&a
          hat    x... x... x... x...   R... R... R... R...
          snare  .... X... ..f. ....   .... L... ..L. ....
          kick   x... .... x... ....   R... .... R... ....

      Verse: 1 bar, energy 2
        Bar 2
                 1e&a 2e&a 3e&a 4e&a   1e&a 2e&a 3e&a 4e&a
          hat    x... x... x... x...   R... R... R... R...
          snare  .... X... ..f. ....   .... L... ..L. ....
          kick   x... .... x... ....   R... .... R... ....

      Click: 2 bars, energy 0
        Bars 3-4
                 1e&a 2e&a 3e&a 4e&a   1e&a 2e&a 3e&a 4e&a
          hat    X... x... x... x...   R... R... R... R...

      4 bars in 0:12. Dropped: 0 ornaments and 0 main beats.
      """,
    has_flam: true,
  )
}

test "thickening and fills treat a flam as an accent" with scenarios {
  text = """
    tempo 60
    snare . f . f
    kick  x . x .
    section Verse, 2 bars, energy 4
    section Chorus, 2 bars, energy 5
    """
  expect_output(
    text,
    "60 bpm, 4 beats to the bar, straight",
    """
      Verse: 2 bars, energy 4
        Bar 1
                 1e&a 2e&a 3e&a 4e&a   1e&a 2e&a 3e&a 4e&a
          snare  .... f..g .... f..g   .... L..L .... L..L
          kick   x... ..x. x... ....   R... ..R. R... ....
        Bar 2: fill into Chorus
                 1e&a 2e&a 3e&a 4e&a   1e&a 2e&a 3e&a 4e&a
          snare  .... f..g Xxx. Xx..   .... L..L RLR. LR..
          floor  .... .... .... ..xx   .... .... .... ..LR
          kick   x... ..x. x... x...   R... ..R. R... R...

      Chorus: 2 bars, energy 5
        Bar 3
                 1e&a 2e&a 3e&a 4e&a   1e&a 2e&a 3e&a 4e&a
          crash  X... .... .... ....   R... .... .... ....
          snare  .... f..g .... f..g   .... L..L .... L..L
          kick   x... x.x. x... x...   R... R.R. R... R...
        Bar 4: ending
                 1e&a 2e&a 3e&a 4e&a   1e&a 2e&a 3e&a 4e&a
          crash  .... .... .... X...   .... .... .... R...
          snare  .... f..g Xx.. ....   .... L..L RL.. ....
          floor  .... .... ..xx ....   .... .... ..RL ....
          kick   x... x.x. x... x...   R... R.R. R... R...

      4 bars in 0:16. Dropped: 0 ornaments and 0 main beats.
      """,
    has_flam: true,
  )
}

test "a flam may be swung or in triplets" with scenarios {
  text = """
    tempo 70
    swing 60
    hat   x x x
    snare . .f .

    groove stop
    floor ... ..f ...
    kick  x . .

    section Verse, 1 bar, energy 3
    section Stop, 1 bar, energy 3, groove stop, tempo 50, no cue
    section Click, 2 bars, energy 0, no cue
    """
  expect_output(
    text,
    "70 bpm, 3 beats to the bar, eighths swung 60%",
    """
      Verse: 1 bar, energy 3 (70 bpm, 3 beats to the bar, eighths swung 60%)
        Bar 1
                 1e&a 2e&a 3e&a   1e&a 2e&a 3e&a
          hat    x... x... x...   R... R... R...
          snare  .... ..f. ....   .... ..L. ....

      Stop: 1 bar, energy 3, groove stop (50 bpm, 3 beats to the bar, in triplets)
        Bar 2
                 1&a 2&a 3&a   1&a 2&a 3&a
          floor  ... ..f ...   ... ..R ...
          kick   x.. ... ...   R.. ... ...

      Click: 2 bars, energy 0 (70 bpm, 3 beats to the bar, eighths swung 60%)
        Bars 3-4
                 1e&a 2e&a 3e&a   1e&a 2e&a 3e&a
          hat    X... x... x...   R... R... R...

      4 bars in 0:11. Dropped: 0 ornaments and 0 main beats.
      """,
    has_flam: true,
  )
}

test "the legend has the flam of a groove that isn't used" with scenarios {
  text = """
    tempo 100
    hat   x x x x
    snare . X . X

    groove spare
    snare . f

    section Verse, 2 bars, energy 3
    """
  expect_output(
    text,
    "100 bpm, 4 beats to the bar, straight",
    """
      Verse: 2 bars, energy 3
        Bar 1
                 1e&a 2e&a 3e&a 4e&a   1e&a 2e&a 3e&a 4e&a
          hat    x... x... x... x...   R... R... R... R...
          snare  .... X... .... X...   .... L... .... L...
        Bar 2: ending
                 1e&a 2e&a 3e&a 4e&a   1e&a 2e&a 3e&a 4e&a
          crash  .... .... .... X...   .... .... .... L...
          hat    x... x... .... ....   R... R... .... ....
          snare  .... X... Xx.. ....   .... L... RL.. ....
          floor  .... .... ..xx ....   .... .... ..RR ....
          kick   .... .... x... X...   .... .... R... R...

      2 bars in 0:04. Dropped: 0 ornaments and 0 main beats.
      """,
    has_flam: true,
  )
}
