// Whole charts of songs that change their groove, meter, tempo or swing, or leave out a cue.
import server/scenarios { run_command }
import /src/main { expect_output, with_song }

test "a half-time bridge has its own groove" with scenarios {
  text = """
    tempo 110
    hat xx xx xx xx
    snare . X . X
    kick x . x .
    section Verse, 2 bars, energy 3
    section Bridge, 3 bars, energy 4, groove half-time
    section Chorus, 2 bars, energy 5
    groove half-time
    ride x x x x
    snare . . X .
    kick x . . . | x . . .x
    """
  expect_output(
    text,
    "110 bpm, 4 beats to the bar, straight",
    """
      Verse: 2 bars, energy 3
        Bar 1
                 1e&a 2e&a 3e&a 4e&a   1e&a 2e&a 3e&a 4e&a
          hat    x.x. x.x. x.x. x.x.   R.R. R.R. R.R. R.R.
          snare  .... X... .... X...   .... L... .... L...
          kick   x... .... x... ....   R... .... R... ....
        Bar 2: fill into Bridge
                 1e&a 2e&a 3e&a 4e&a   1e&a 2e&a 3e&a 4e&a
          hat    x.x. x.x. .... ....   R.R. R.R. .... ....
          snare  .... X... Xx.x Xx..   .... L... RL.R LR..
          floor  .... .... .... ..xx   .... .... .... ..LR
          kick   x... .... x... x...   R... .... R... R...

      Bridge: 3 bars, energy 4, groove half-time
        Bar 3
                 1e&a 2e&a 3e&a 4e&a   1e&a 2e&a 3e&a 4e&a
          crash  X... .... .... ....   L... .... .... ....
          ride   ..x. x.x. x.x. x.x.   ..R. R.R. R.R. R.R.
          snare  .... .... X..g ....   .... .... L..L ....
          kick   x... ..x. .... ....   R... ..R. .... ....
        Bar 4
                 1e&a 2e&a 3e&a 4e&a   1e&a 2e&a 3e&a 4e&a
          ride   x.x. x.x. x.x. x.x.   R.R. R.R. R.R. R.R.
          snare  .... .... X..g ....   .... .... L..L ....
          kick   x... ..x. .... ..x.   R... ..R. .... ..R.
        Bar 5: fill into Chorus
                 1e&a 2e&a 3e&a 4e&a   1e&a 2e&a 3e&a 4e&a
          ride   x.x. x.x. .... ....   R.R. R.R. .... ....
          snare  .... .... Xxx. Xx..   .... .... RLR. LR..
          floor  .... .... .... ..xx   .... .... .... ..LR
          kick   x... ..x. x... x...   R... ..R. R... R...

      Chorus: 2 bars, energy 5
        Bar 6
                 1e&a 2e&a 3e&a 4e&a   1e&a 2e&a 3e&a 4e&a
          crash  X... .... .... ....   L... .... .... ....
          ride   ..x. x.x. x.x. x.x.   ..R. R.R. R.R. R.R.
          snare  .... X..g .... X..g   .... L..L .... L..L
          kick   x... x.x. x... x...   R... R.R. R... R...
          pedal  .... x... .... x...   .... L... .... L...
        Bar 7: ending
                 1e&a 2e&a 3e&a 4e&a   1e&a 2e&a 3e&a 4e&a
          crash  .... .... .... X...   .... .... .... R...
          ride   x.x. x.x. .... ....   R.R. R.R. .... ....
          snare  .... X..g Xx.. ....   .... L..L RL.. ....
          floor  .... .... ..xx ....   .... .... ..RL ....
          kick   x... x.x. x... x...   R... R.R. R... R...
          pedal  .... x... .... x...   .... L... .... L...

      7 bars in 0:15. Dropped: 0 ornaments and 0 main beats.
      """,
  )
}

test "triplets ignore the song's swing, and a section may straighten it" with scenarios {
  text = """
    tempo 100
    groove shuffle
    hat xx xx xx xx
    snare . X . X
    kick x . x .
    groove slow-blues
    ride xxx xxx xxx xxx
    swing 66
    snare . X . X
    kick x ..x x .
    section Verse, 2 bars, energy 4
    section Solo, 2 bars, energy 3, groove slow-blues, tempo 60
    section Outro, 2 bars, energy 4, swing 50, groove shuffle
    """
  expect_output(
    text,
    "100 bpm, 4 beats to the bar, eighths swung 66%",
    """
      Verse: 2 bars, energy 4 (100 bpm, 4 beats to the bar, eighths swung 66%)
        Bar 1
                 1e&a 2e&a 3e&a 4e&a   1e&a 2e&a 3e&a 4e&a
          hat    x.x. x.x. x.x. x.x.   R.R. R.R. R.R. R.R.
          snare  .... Xg.. .... Xg..   .... LL.. .... LL..
          kick   x... ..x. x... ....   R... ..R. R... ....
        Bar 2: fill into Solo
                 1e&a 2e&a 3e&a 4e&a   1e&a 2e&a 3e&a 4e&a
          hat    x.x. x.x. x.x. ....   R.R. R.R. R.R. ....
          tom1   .... .... .... .x..   .... .... .... .L..
          tom2   .... .... .... ..x.   .... .... .... ..R.
          snare  .... Xg.. .... X...   .... LL.. .... R...
          kick   x... ..x. x... x...   R... ..R. R... R...

      Solo: 2 bars, energy 3, groove slow-blues (60 bpm, 4 beats to the bar, in triplets)
        Bar 3
                 1&a 2&a 3&a 4&a   1&a 2&a 3&a 4&a
          crash  X.. ... ... ...   R.. ... ... ...
          ride   .xx xxx xxx xxx   .RR RRR RRR RRR
          snare  ... X.. ... X..   ... L.. ... L..
          kick   x.. ..x x.. ...   R.. ..R R.. ...
        Bar 4: fill into Outro
                 1&a 2&a 3&a 4&a   1&a 2&a 3&a 4&a
          ride   xxx xxx ... ...   RRR RRR ... ...
          tom1   ... ... ... .x.   ... ... ... .L.
          tom2   ... ... ... ..x   ... ... ... ..R
          snare  ... X.. X.x X..   ... L.. L.L R..
          floor  ... ... X.x ...   ... ... R.R ...
          kick   x.. ..x x.. x..   R.. ..R R.. R..

      Outro: 2 bars, energy 4, groove shuffle (100 bpm, 4 beats to the bar, straight)
        Bar 5
                 1e&a 2e&a 3e&a 4e&a   1e&a 2e&a 3e&a 4e&a
          crash  X... .... .... ....   R... .... .... ....
          hat    ..x. x.x. x.x. x.x.   ..R. R.R. R.R. R.R.
          snare  .... X..g .... X..g   .... L..L .... L..L
          kick   x... ..x. x... ....   R... ..R. R... ....
        Bar 6: ending
                 1e&a 2e&a 3e&a 4e&a   1e&a 2e&a 3e&a 4e&a
          crash  .... .... .... X...   .... .... .... L...
          hat    x.x. x.x. .... ....   R.R. R.R. .... ....
          snare  .... X..g Xx.. ....   .... L..L RL.. ....
          floor  .... .... ..xx ....   .... .... ..RR ....
          kick   x... ..x. x... X...   R... ..R. R... R...

      6 bars in 0:17. Dropped: 0 ornaments and 0 main beats.
      """,
  )
}

test "a count-in counts in what follows" with scenarios {
  text = """
    tempo 190
    hat xx xx xx xx
    snare . X . X
    kick x . x .
    groove waltz
    hat x x x
    snare . x x
    kick x . .
    section Count-in, 1 bar, energy 0
    section Intro, 4 bars, energy 3, tempo 70, groove waltz
    section Count-in, 1 bar, energy 0
    section Verse, 16 bars, energy 2
    section Outro, 2 bars, energy 2, tempo 90
    """
  expect_output(
    text,
    "190 bpm, 4 beats to the bar, straight",
    """
      Count-in: 1 bar, energy 0 (70 bpm, 3 beats to the bar, straight)
        Bar 1
                 1e&a 2e&a 3e&a   1e&a 2e&a 3e&a
          hat    X... x... x...   R... R... R...

      Intro: 4 bars, energy 3, groove waltz (70 bpm, 3 beats to the bar, straight)
        Bar 2
                 1e&a 2e&a 3e&a   1e&a 2e&a 3e&a
          crash  X... .... ....   R... .... ....
          hat    .... x... x...   .... R... R...
          snare  .... x... x...   .... L... L...
          kick   x... .... ....   R... .... ....
        Bars 3-4
                 1e&a 2e&a 3e&a   1e&a 2e&a 3e&a
          hat    x... x... x...   R... R... R...
          snare  .... x... x...   .... L... L...
          kick   x... .... ....   R... .... ....
        Bar 5: fill into Count-in
                 1e&a 2e&a 3e&a   1e&a 2e&a 3e&a
          hat    x... x... ....   R... R... ....
          snare  .... x... Xx..   .... L... RL..
          floor  .... .... ..xx   .... .... ..RR
          kick   x... .... x...   R... .... R...

      Count-in: 1 bar, energy 0 (190 bpm, 4 beats to the bar, straight)
        Bar 6
                 1e&a 2e&a 3e&a 4e&a   1e&a 2e&a 3e&a 4e&a
          hat    X... x... x... x...   L... R... R... R...

      Verse: 16 bars, energy 2 (190 bpm, 4 beats to the bar, straight)
        Bar 7
                 1e&a 2e&a 3e&a 4e&a   1e&a 2e&a 3e&a 4e&a
          crash  X... .... .... ....   L... .... .... ....
          hat    ..x. x.x. x.x. x.x.   ..R. R.R. R.R. R.R.
          snare  .... X... .... X...   .... L... .... L...
          kick   x... .... x... ....   R... .... R... ....
        Bars 8-21
                 1e&a 2e&a 3e&a 4e&a   1e&a 2e&a 3e&a 4e&a
          hat    x.x. x.x. x.x. x.x.   R.R. R.R. R.R. R.R.
          snare  .... X... .... X...   .... L... .... L...
          kick   x... .... x... ....   R... .... R... ....
        Bar 22: fill into Outro
                 1e&a 2e&a 3e&a 4e&a   1e&a 2e&a 3e&a 4e&a
          hat    x.x. x.x. .... ....   R.R. R.R. .... ....
          snare  .... X... X.x. ....   .... L... L.L. ....
          floor  .... .... .... X.x.   .... .... .... R.R.
          kick   x... .... x... x...   R... .... R... R...

      Outro: 2 bars, energy 2 (90 bpm, 4 beats to the bar, straight)
        Bar 23
                 1e&a 2e&a 3e&a 4e&a   1e&a 2e&a 3e&a 4e&a
          crash  X... .... .... ....   L... .... .... ....
          hat    ..x. x.x. x.x. x.x.   ..R. R.R. R.R. R.R.
          snare  .... X... .... X...   .... L... .... L...
          kick   x... .... x... ....   R... .... R... ....
        Bar 24: ending
                 1e&a 2e&a 3e&a 4e&a   1e&a 2e&a 3e&a 4e&a
          crash  .... .... .... X...   .... .... .... L...
          hat    x.x. x.x. .... ....   R.R. R.R. .... ....
          snare  .... X... Xx.. ....   .... L... RL.. ....
          floor  .... .... ..xx ....   .... .... ..RR ....
          kick   x... .... x... X...   R... .... R... R...

      24 bars in 0:39. Dropped: 0 ornaments and 0 main beats.
      """,
  )
}

test "a short bar and a stop come with no cue" with scenarios {
  text = """
    tempo 120
    hat xx xx xx xx
    snare . X . X
    kick x . x .
    groove short
    hat xx xx
    snare . X
    kick x .
    groove stop
    crash X . . .
    kick X . . .
    section Verse, 2 bars, energy 2
    section Turn, 1 bar, energy 2, groove short, no cue
    section Chorus, 2 bars, energy 5
    section Stop, 1 bar, energy 3, no cue, groove stop
    section Outro, 2 bars, energy 1, no cue
    """
  expect_output(
    text,
    "120 bpm, 4 beats to the bar, straight",
    """
      Verse: 2 bars, energy 2 (120 bpm, 4 beats to the bar, straight)
        Bars 1-2
                 1e&a 2e&a 3e&a 4e&a   1e&a 2e&a 3e&a 4e&a
          hat    x.x. x.x. x.x. x.x.   R.R. R.R. R.R. R.R.
          snare  .... X... .... X...   .... L... .... L...
          kick   x... .... x... ....   R... .... R... ....

      Turn: 1 bar, energy 2, groove short (120 bpm, 2 beats to the bar, straight)
        Bar 3: fill into Chorus
                 1e&a 2e&a   1e&a 2e&a
          hat    x.x. ....   R.R. ....
          snare  .... Xx..   .... RL..
          floor  .... ..xx   .... ..RL
          kick   x... x...   R... R...

      Chorus: 2 bars, energy 5 (120 bpm, 4 beats to the bar, straight)
        Bar 4
                 1e&a 2e&a 3e&a 4e&a   1e&a 2e&a 3e&a 4e&a
          crash  X... .... .... ....   R... .... .... ....
          ride   ..x. x.x. x.x. x.x.   ..R. R.R. R.R. R.R.
          snare  .... X..g .... X..g   .... L..L .... L..L
          kick   x... x.x. x... x...   R... R.R. R... R...
          pedal  .... x... .... x...   .... L... .... L...
        Bar 5
                 1e&a 2e&a 3e&a 4e&a   1e&a 2e&a 3e&a 4e&a
          ride   x.x. x.x. x.x. x.X.   R.R. R.R. R.R. R.R.
          snare  .... X..g .... X..g   .... L..L .... L..L
          kick   x... x.x. x... x...   R... R.R. R... R...
          pedal  .... x... .... x...   .... L... .... L...

      Stop: 1 bar, energy 3, groove stop (120 bpm, 4 beats to the bar, straight)
        Bar 6
                 1e&a 2e&a 3e&a 4e&a   1e&a 2e&a 3e&a 4e&a
          crash  X... .... .... ....   R... .... .... ....
          kick   X... .... .... ....   R... .... .... ....

      Outro: 2 bars, energy 1 (120 bpm, 4 beats to the bar, straight)
        Bar 7
                 1e&a 2e&a 3e&a 4e&a   1e&a 2e&a 3e&a 4e&a
          hat    x... x... x... x...   R... R... R... R...
          snare  .... X... .... X...   .... L... .... L...
          kick   x... .... x... ....   R... .... R... ....
        Bar 8: ending
                 1e&a 2e&a 3e&a 4e&a   1e&a 2e&a 3e&a 4e&a
          crash  .... .... .... X...   .... .... .... R...
          hat    x... x... .... ....   R... R... .... ....
          snare  .... X... Xx.. ....   .... L... RL.. ....
          floor  .... .... ..xx ....   .... .... ..RL ....
          kick   x... .... x... X...   R... .... R... R...

      8 bars in 0:15. Dropped: 0 ornaments and 0 main beats.
      """,
  )
}

test "16 seconds print as 0:15 if a change of tempo has rounded a bar line down" with scenarios {
  text = """
    tempo 90
    hat x x x x
    section A, 1 bar, energy 3
    section B, 10 bars, energy 3, tempo 180
    """
  with_song(text, () => {
    expect run_command("song").stdout.contains("11 bars in 0:15.")
  })
}
