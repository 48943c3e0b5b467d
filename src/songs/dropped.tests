// Whole charts that show what gives way when the limbs have no time for it all.
import server/scenarios
import /src/main { expect_output }

test "a kick that can't keep up keeps its accent and its eighths, with a warning" with scenarios {
  text = """
    tempo 140
    hat   xx xx xx xx
    snare . X . X
    kick  xxxx . ..xX .
    section Verse, 2 bars, energy 3
    """
  expect_output(
    text,
    "140 bpm, 4 beats to the bar, straight",
    """
      Verse: 2 bars, energy 3
        Bar 1
                 1e&a 2e&a 3e&a 4e&a   1e&a 2e&a 3e&a 4e&a
          hat    x.x. x.x. x.x. x.x.   R.R. R.R. R.R. R.R.
          snare  .... X... .... X...   .... L... .... L...
          kick   x!x! .... ..!X ....   R.R. .... ...R ....
        Bar 2: ending
                 1e&a 2e&a 3e&a 4e&a   1e&a 2e&a 3e&a 4e&a
          crash  .... .... .... X...   .... .... .... R...
          hat    x.x. x.x. .... ....   R.R. R.R. .... ....
          snare  .... X... Xx.. ....   .... L... RL.. ....
          floor  .... .... ..xx ....   .... .... ..RL ....
          kick   x!x! .... x... X...   R.R. .... R... R...

      2 bars in 0:03. Dropped: 0 ornaments and 5 main beats.
      """,
    lost: 5,
  )
}

test "slow limbs get slower fills, and lose a ghost note" with scenarios {
  text = """
    # A slow drummer, in five.
    tempo 100
    hand-limit 280  # milliseconds
    foot-limit 350
    seed 7
    hat   x x x x x
    snare - - X - X
    kick  x - - x -
    section Riff in F#, 2 bars, energy 3
    section Chorus, 2 bars, energy 4
    """
  expect_output(
    text,
    "100 bpm, 5 beats to the bar, straight",
    """
      Riff in F#: 2 bars, energy 3
        Bar 1
                 1e&a 2e&a 3e&a 4e&a 5e&a   1e&a 2e&a 3e&a 4e&a 5e&a
          hat    x... x... x... x... x...   R... R... R... R... R...
          snare  .... .... X... .... X...   .... .... L... .... L...
          kick   x... .... .... x... ....   R... .... .... R... ....
        Bar 2: fill into Chorus
                 1e&a 2e&a 3e&a 4e&a 5e&a   1e&a 2e&a 3e&a 4e&a 5e&a
          hat    x... x... x... .... ....   R... R... R... .... ....
          snare  .... .... X... X.x. ....   .... .... L... R.L. ....
          floor  .... .... .... .... X.x.   .... .... .... .... R.R.
          kick   x... .... .... x... x...   R... .... .... R... R...

      Chorus: 2 bars, energy 4
        Bar 3
                 1e&a 2e&a 3e&a 4e&a 5e&a   1e&a 2e&a 3e&a 4e&a 5e&a
          crash  X... .... .... .... ....   L... .... .... .... ....
          hat    ..x. x.x. x.x. x.x. x.x.   ..R. L.R. R.R. R.R. R.R.
          snare  .... .... X..g .... X..g   .... .... L..L .... L..L
          kick   x... ..x. .... x... ....   R... ..R. .... R... ....
        Bar 4: ending
                 1e&a 2e&a 3e&a 4e&a 5e&a   1e&a 2e&a 3e&a 4e&a 5e&a
          crash  .... .... .... .... X...   .... .... .... .... R...
          hat    x.x. x.x. x.x. .... ....   R.L. R.L. L.L. .... ....
          snare  .... .... X..! X.x. ....   .... .... R... R.L. ....
          kick   x... ..x. .... x... X...   R... ..R. .... R... R...

      4 bars in 0:12. Dropped: 1 ornament and 0 main beats.
      """,
  )
}

test "a ghost note is dropped only where the tempo leaves no time for it" with scenarios {
  text = """
    tempo 80
    hat x x x x
    snare . X . X
    kick x . x ...g
    section Slow, 2 bars, energy 3
    section Fast, 2 bars, energy 3, tempo 140, no cue
    section Slow, 2 bars, energy 3, no cue
    """
  expect_output(
    text,
    "80 bpm, 4 beats to the bar, straight",
    """
      Slow: 2 bars, energy 3 (80 bpm, 4 beats to the bar, straight)
        Bars 1-2
                 1e&a 2e&a 3e&a 4e&a   1e&a 2e&a 3e&a 4e&a
          hat    x... x... x... x...   R... R... R... R...
          snare  .... X... .... X...   .... L... .... L...
          kick   x... .... x... ...g   R... .... R... ...R

      Fast: 2 bars, energy 3 (140 bpm, 4 beats to the bar, straight)
        Bars 3-4
                 1e&a 2e&a 3e&a 4e&a   1e&a 2e&a 3e&a 4e&a
          hat    x... x... x... x...   R... R... R... R...
          snare  .... X... .... X...   .... L... .... L...
          kick   x... .... x... ...!   R... .... R... ....

      Slow: 2 bars, energy 3 (80 bpm, 4 beats to the bar, straight)
        Bar 5
                 1e&a 2e&a 3e&a 4e&a   1e&a 2e&a 3e&a 4e&a
          hat    x... x... x... x...   R... R... R... R...
          snare  .... X... .... X...   .... L... .... L...
          kick   x... .... x... ...g   R... .... R... ...R
        Bar 6: ending
                 1e&a 2e&a 3e&a 4e&a   1e&a 2e&a 3e&a 4e&a
          crash  .... .... .... X...   .... .... .... L...
          hat    x... x... .... ....   R... R... .... ....
          snare  .... X... Xx.. ....   .... L... RL.. ....
          floor  .... .... ..xx ....   .... .... ..RR ....
          kick   x... .... x... X...   R... .... R... R...

      6 bars in 0:15. Dropped: 2 ornaments and 0 main beats.
      """,
  )
}

test "a ghost note gives way to a written stroke on the ride" with scenarios {
  text = """
    tempo 222
    hat   xx . x .
    tom2  . .x .g.. .
    snare .X.. X..x .x.. .
    section Verse, 2 bars, energy 5
    section Chorus, 2 bars, energy 3
    """
  expect_output(
    text,
    "222 bpm, 4 beats to the bar, straight",
    """
      Verse: 2 bars, energy 5
        Bar 1
                 1e&a 2e&a 3e&a 4e&a   1e&a 2e&a 3e&a 4e&a
          ride   x.x. x.!. x.x. x.x.   R.R. R... R.R. R.L.
          tom2   .... ..x. .!.. ....   .... ..R. .... ....
          snare  .X.. X..x .x.. ....   .L.. L..L .L.. ....
          kick   x... x.x. x... x...   R... R.R. R... R...
          pedal  .... x... .... x...   .... L... .... L...
        Bar 2: fill into Chorus
                 1e&a 2e&a 3e&a 4e&a   1e&a 2e&a 3e&a 4e&a
          ride   x.x. x.!. x.x. ....   R.R. R... R.R. ....
          tom2   .... ..x. .!.. ..x.   .... ..R. .... ..R.
          snare  .X.. X..x .x.. X...   .L.. L..L .L.. L...
          kick   x... x.x. x... x...   R... R.R. R... R...
          pedal  .... x... .... x...   .... L... .... L...

      Chorus: 2 bars, energy 3
        Bar 3
                 1e&a 2e&a 3e&a 4e&a   1e&a 2e&a 3e&a 4e&a
          crash  !... .... .... ....   .... .... .... ....
          hat    x.x. .... !... ....   L.L. .... .... ....
          tom2   .... ..x. .g.. ....   .... ..L. .L.. ....
          snare  .X.. X..x .x.. ....   .R.. R..R .R.. ....
          kick   X... .... .... ....   R... .... .... ....
        Bar 4: ending
                 1e&a 2e&a 3e&a 4e&a   1e&a 2e&a 3e&a 4e&a
          crash  .... .... .... X...   .... .... .... R...
          hat    x.x. .... .... ....   R.R. .... .... ....
          tom2   .... ..x. .... ....   .... ..R. .... ....
          snare  .X.. X..x !.x. ....   .L.. L..L ..L. ....
          kick   .... .... x... X...   .... .... R... R...

      4 bars in 0:04. Dropped: 6 ornaments and 1 main beat.
      """,
    lost: 1,
  )
}

test "a grace note gives way to a written accent on the ride" with scenarios {
  text = """
    tempo 181
    swing 60 sixteenths
    hat   ..X. . . .
    tom2  .X.f . . .
    floor XX.. . . .
    section Verse, 2 bars, energy 5
    section Chorus, 2 bars, energy 3, no cue
    """
  expect_output(
    text,
    "181 bpm, 4 beats to the bar, sixteenths swung 60%",
    """
      Verse: 2 bars, energy 5
        Bar 1
                 1e&a 2e&a 3e&a 4e&a   1e&a 2e&a 3e&a 4e&a
          ride   !.X. x.x. x.x. x.x.   ..R. R.R. R.R. R.R.
          tom2   .X.X .... .... ....   .L.L .... .... ....
          floor  X!.. .... .... ....   R... .... .... ....
          kick   x... x.x. x... x...   R... R.R. R... R...
          pedal  .... x... .... x...   .... L... .... L...
        Bar 2
                 1e&a 2e&a 3e&a 4e&a   1e&a 2e&a 3e&a 4e&a
          ride   !.X. x.x. x.x. x.X.   ..R. R.R. R.R. R.R.
          tom2   .X.X .... .... ....   .L.L .... .... ....
          floor  X!.. .... .... ....   R... .... .... ....
          kick   x... x.x. x... x...   R... R.R. R... R...
          pedal  .... x... .... x...   .... L... .... L...

      Chorus: 2 bars, energy 3
        Bar 3
                 1e&a 2e&a 3e&a 4e&a   1e&a 2e&a 3e&a 4e&a
          hat    ..!. .... .... ....   .... .... .... ....
          tom2   .X.f .... .... ....   .L.R .... .... ....
          floor  X!.. .... .... ....   R... .... .... ....
        Bar 4: ending
                 1e&a 2e&a 3e&a 4e&a   1e&a 2e&a 3e&a 4e&a
          crash  .... .... .... X...   .... .... .... R...
          hat    ..!. .... .... ....   .... .... .... ....
          tom2   .X.f .... ..xx ....   .L.R .... ..RL ....
          snare  .... .... Xx.. ....   .... .... RL.. ....
          floor  X!.. .... .... ....   R... .... .... ....
          kick   .... .... x... X...   .... .... R... R...

      4 bars in 0:05. Dropped: 4 ornaments and 6 main beats.
      """,
    has_flam: true,
    lost: 6,
  )
}

test "a fill gives up its last note for the crash, though a flam isn't heard" with scenarios {
  text = """
    tempo 247
    swing 74
    hat   .  .  x .
    tom1  .x x. . .
    floor xx f. . .
    section Verse, 1 bar, energy 5
    section Verse, 2 bars, energy 3
    """
  expect_output(
    text,
    "247 bpm, 4 beats to the bar, eighths swung 74%",
    """
      Verse: 1 bar, energy 5
        Bar 1: fill into Verse
                 1e&a 2e&a 3e&a 4e&a   1e&a 2e&a 3e&a 4e&a
          ride   x.!. !.x. x.x. ....   R... ..R. L.R. ....
          tom1   ..!. x... .... ....   .... L... .... ....
          snare  .... .... .... X.!.   .... .... .... L...
          floor  x.!. X... .... ....   L... R... .... ....
          kick   x... x.!. x... x...   R... R... R... R...
          pedal  .... x... .... x...   .... L... .... L...

      Verse: 2 bars, energy 3
        Bar 2
                 1e&a 2e&a 3e&a 4e&a   1e&a 2e&a 3e&a 4e&a
          crash  X... .... .... ....   L... .... .... ....
          hat    .... .... x... ....   .... .... R... ....
          tom1   ..!. x... .... ....   .... L... .... ....
          floor  x.!. X... .... ....   R... R... .... ....
          kick   X... .... .... ....   R... .... .... ....
        Bar 3: ending
                 1e&a 2e&a 3e&a 4e&a   1e&a 2e&a 3e&a 4e&a
          crash  .... .... .... X...   .... .... .... R...
          tom1   ..!. x... .... ....   .... L... .... ....
          snare  .... .... X.x. ....   .... .... R.L. ....
          floor  x.!. X... .... ....   R... R... .... ....
          kick   .... .... x... X...   .... .... R... R...

      3 bars in 0:02. Dropped: 7 ornaments and 6 main beats.
      """,
    has_flam: true,
    lost: 6,
  )
}

test "flams that aren't heard leave earlier sections their crashes" with scenarios {
  text = """
    tempo 132
    hat   .x .x .x .x
    snare X X X X
    groove toms
    hat   . . .g
    snare x..f . .
    tom2  ...f . .
    section Verse, 2 bars, energy 3
    section Chorus, 2 bars, energy 4
    section Solo, 6 bars, energy 5, groove toms, tempo 180, swing 66
    """
  expect_output(
    text,
    "132 bpm, 4 beats to the bar, straight",
    """
      Verse: 2 bars, energy 3 (132 bpm, 4 beats to the bar, straight)
        Bar 1
                 1e&a 2e&a 3e&a 4e&a   1e&a 2e&a 3e&a 4e&a
          hat    ..x. ..x. ..x. ..x.   ..R. ..R. ..R. ..R.
          snare  X... X... X... X...   L... L... L... L...
        Bar 2: fill into Chorus
                 1e&a 2e&a 3e&a 4e&a   1e&a 2e&a 3e&a 4e&a
          hat    ..x. ..x. .... ....   ..R. ..R. .... ....
          snare  X... X... Xxx. Xx..   L... L... RLR. RL..
          floor  .... .... .... ..x!   .... .... .... ..R.
          kick   .... .... x... x...   .... .... R... R...

      Chorus: 2 bars, energy 4 (132 bpm, 4 beats to the bar, straight)
        Bar 3
                 1e&a 2e&a 3e&a 4e&a   1e&a 2e&a 3e&a 4e&a
          crash  X... .... .... ....   R... .... .... ....
          hat    ..x. x.x. x.x. x.x.   ..R. R.R. R.R. R.R.
          snare  X..g X..g X..g X..g   L..L L..L L..L L..L
          kick   X... ..x. .... ....   R... ..R. .... ....
        Bar 4: fill into Solo
                 1e&a 2e&a 3e&a 4e&a   1e&a 2e&a 3e&a 4e&a
          hat    x.x. x.x. .... ....   R.R. R.R. .... ....
          snare  X..g X..g Xxx. Xx..   L..L L..L RLR. RL..
          floor  .... .... .... ..x!   .... .... .... ..R.
          kick   .... ..x. x... x...   .... ..R. R... R...

      Solo: 6 bars, energy 5, groove toms (180 bpm, 3 beats to the bar, eighths swung 66%)
        Bar 5
                 1e&a 2e&a 3e&a   1e&a 2e&a 3e&a
          crash  X... .... ....   R... .... ....
          ride   ..!. !.x. x.g.   .... ..R. L.R.
          tom2   ...X .... ....   ...R .... ....
          snare  xg.X .... ....   LL.L .... ....
          kick   x.!. x... x...   R... R... R...
          pedal  .... x... ....   .... L... ....
        Bar 6
                 1e&a 2e&a 3e&a   1e&a 2e&a 3e&a
          ride   x.!. !.x. x.X.   R... ..R. L.R.
          tom2   ...X .... ....   ...R .... ....
          snare  xg.X .... ....   LL.L .... ....
          kick   x.!. x... x...   R... R... R...
          pedal  .... x... ....   .... L... ....
        Bar 7
                 1e&a 2e&a 3e&a   1e&a 2e&a 3e&a
          ride   x.!. !.x. x.g.   R... ..R. L.R.
          tom2   ...X .... ....   ...R .... ....
          snare  xg.X .... ....   LL.L .... ....
          kick   x.!. x... x...   R... R... R...
          pedal  .... x... ....   .... L... ....
        Bar 8
                 1e&a 2e&a 3e&a   1e&a 2e&a 3e&a
          ride   x.!. !.x. x.!.   R... ..R. L...
          tom2   ...X .... ....   ...R .... ....
          snare  xg.X .... ....   LL.L .... ....
          kick   x.!. x... x...   R... R... R...
          pedal  .... x... ....   .... L... ....
        Bar 9
                 1e&a 2e&a 3e&a   1e&a 2e&a 3e&a
          crash  x... .... ....   R... .... ....
          ride   !.!. !.x. x.g.   .... ..R. L.R.
          tom2   ...X .... ....   ...R .... ....
          snare  xg.X .... ....   LL.L .... ....
          kick   x.!. x... x...   R... R... R...
          pedal  .... x... ....   .... L... ....
        Bar 10: ending
                 1e&a 2e&a 3e&a   1e&a 2e&a 3e&a
          crash  .... .... X...   .... .... L...
          ride   x.!. .... ....   R... .... ....
          tom2   ...X .... ....   ...R .... ....
          snare  xg.X !x.. ....   LL.L .L.. ....
          floor  .... ..x. ....   .... ..R. ....
          kick   x.!. x... x...   R... R... R...
          pedal  .... x... ....   .... L... ....

      10 bars in 0:13. Dropped: 34 ornaments and 0 main beats.
      """,
    has_flam: true,
  )
}

test "slow sections keep their crashes and their ride after a fast passage" with scenarios {
  text = """
    tempo 186
    swing 60
    hat   xx xx xx xx
    snare X X X X
    kick  x . x .
    section Verse, 2 bars, energy 3
    section Chorus, 2 bars, energy 5, no cue
    section Solo, 2 bars, energy 5, no cue
    section Bridge, 2 bars, energy 3, tempo 80
    section Outro, 2 bars, energy 5, tempo 80
    """
  expect_output(
    text,
    "186 bpm, 4 beats to the bar, eighths swung 60%",
    """
      Verse: 2 bars, energy 3 (186 bpm, 4 beats to the bar, eighths swung 60%)
        Bars 1-2
                 1e&a 2e&a 3e&a 4e&a   1e&a 2e&a 3e&a 4e&a
          hat    x.x. x.x. x.x. x.x.   R.R. R.R. R.R. R.R.
          snare  X... X... X... X...   L... L... L... L...
          kick   x... .... x... ....   R... .... R... ....

      Chorus: 2 bars, energy 5 (186 bpm, 4 beats to the bar, eighths swung 60%)
        Bar 3
                 1e&a 2e&a 3e&a 4e&a   1e&a 2e&a 3e&a 4e&a
          hat    x.x. x.x. x.x. x.x.   R.R. R.R. R.R. R.R.
          snare  X!.. X!.. X!.. X!..   L... L... L... L...
          kick   x... x.!. x... x...   R... R... R... R...
        Bar 4
                 1e&a 2e&a 3e&a 4e&a   1e&a 2e&a 3e&a 4e&a
          hat    x.x. x.x. x.x. x.o.   R.R. R.R. R.R. R.R.
          snare  X!.. X!.. X!.. X!..   L... L... L... L...
          kick   x... x.!. x... x...   R... R... R... R...

      Solo: 2 bars, energy 5 (186 bpm, 4 beats to the bar, eighths swung 60%)
        Bar 5
                 1e&a 2e&a 3e&a 4e&a   1e&a 2e&a 3e&a 4e&a
          hat    x.x. x.x. x.x. x.x.   R.R. R.R. R.R. R.R.
          snare  X!.. X!.. X!.. X!..   L... L... L... L...
          kick   x... x.!. x... x...   R... R... R... R...
        Bar 6: fill into Bridge
                 1e&a 2e&a 3e&a 4e&a   1e&a 2e&a 3e&a 4e&a
          hat    x.x. x.x. x.x. ....   R.R. R.R. R.L. ....
          tom1   .... .... .... .x..   .... .... .... .L..
          tom2   .... .... .... ..!.   .... .... .... ....
          snare  X!.. X!.. X!.. X...   L... L... L... R...
          kick   x... x.!. x... x...   R... R... R... R...

      Bridge: 2 bars, energy 3 (80 bpm, 4 beats to the bar, eighths swung 60%)
        Bar 7
                 1e&a 2e&a 3e&a 4e&a   1e&a 2e&a 3e&a 4e&a
          crash  X... .... .... ....   R... .... .... ....
          hat    ..x. x.x. x.x. x.x.   ..R. R.R. R.R. R.R.
          snare  X... X... X... X...   L... L... L... L...
          kick   x... .... x... ....   R... .... R... ....
        Bar 8: fill into Outro
                 1e&a 2e&a 3e&a 4e&a   1e&a 2e&a 3e&a 4e&a
          hat    x.x. .... .... ....   R.R. .... .... ....
          tom1   .... .... .... .x..   .... .... .... .L..
          tom2   .... .... .... ..x.   .... .... .... ..R.
          snare  X... X.x. X.x. X...   L... L.L. L.L. R...
          floor  .... X.x. X.x. ....   .... R.R. R.R. ....
          kick   x... x... x... x...   R... R... R... R...

      Outro: 2 bars, energy 5 (80 bpm, 4 beats to the bar, eighths swung 60%)
        Bar 9
                 1e&a 2e&a 3e&a 4e&a   1e&a 2e&a 3e&a 4e&a
          crash  X... .... .... ....   R... .... .... ....
          ride   ..x. x.x. x.x. x.x.   ..R. R.R. R.R. R.R.
          snare  Xg.. Xg.. Xg.. Xg..   LL.. LL.. LL.. LL..
          kick   x... x.x. x... x...   R... R.R. R... R...
          pedal  .... x... .... x...   .... L... .... L...
        Bar 10: ending
                 1e&a 2e&a 3e&a 4e&a   1e&a 2e&a 3e&a 4e&a
          crash  .... .... .... X...   .... .... .... R...
          ride   x.x. x.x. .... ....   R.R. R.R. .... ....
          snare  Xg.. Xg.. Xx.. ....   LL.. LL.. RL.. ....
          floor  .... .... ..x. ....   .... .... ..R. ....
          kick   x... x.x. x... x...   R... R.R. R... R...
          pedal  .... x... .... x...   .... L... .... L...

      10 bars in 0:19. Dropped: 20 ornaments and 0 main beats.
      """,
  )
}

test "a main beat just across the bar line outranks an easy section's crash" with scenarios {
  text = """
    tempo 360
    hand-limit 180
    hat   ...x .
    snare ...x .
    groove slow
    kick  x . x .
    section Rush, 1 bar, energy 3
    section Outro, 2 bars, energy 3, groove slow, tempo 60
    """
  expect_output(
    text,
    "360 bpm, 2 beats to the bar, straight",
    """
      Rush: 1 bar, energy 3 (360 bpm, 2 beats to the bar, straight)
        Bar 1: fill into Outro
                 1e&a 2e&a   1e&a 2e&a
          hat    ...x ....   ...R ....
          snare  ...x !...   ...L ....
          kick   .... x...   .... R...

      Outro: 2 bars, energy 3, groove slow (60 bpm, 4 beats to the bar, straight)
        Bar 2
                 1e&a 2e&a 3e&a 4e&a   1e&a 2e&a 3e&a 4e&a
          crash  !... .... .... ....   .... .... .... ....
          kick   x... .... x... ....   R... .... R... ....
        Bar 3: ending
                 1e&a 2e&a 3e&a 4e&a   1e&a 2e&a 3e&a 4e&a
          crash  .... .... .... X...   .... .... .... L...
          snare  .... .... Xx.. ....   .... .... RL.. ....
          floor  .... .... ..xx ....   .... .... ..RR ....
          kick   x... .... x... X...   R... .... R... R...

      3 bars in 0:08. Dropped: 2 ornaments and 0 main beats.
      """,
  )
}
