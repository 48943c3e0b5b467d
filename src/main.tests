// These tests run the real main on a simulated machine.
import server/scenarios { CommandResult, read_file, read_file_bytes, run_command }
import ./kit { Drum }
import ./listener
import ./plans { Plan, read_chart }

fn with_song(text: Str, scene: fn()) {
  scenarios.run(main, autostart: false, files: [("song", text)], scene)
}

const rock = """
  tempo 120
  hat   xx xx xx xo
  snare .. X. ...g X.
  kick  x. .. xx ..
  section Verse, 4 bars, energy 3
  """

test "prints the pattern with its sticking" with scenarios {
  expected = """
    120 bpm, 4 beats to the bar, straight
    x stroke, X accent, g ghost note, o open hat, ! dropped since no limb is free
    R right, L left: feet on the kick and the pedal, and hands on the rest

    Verse: 4 bars, energy 3
      Bars 1-3
               1e&a 2e&a 3e&a 4e&a   1e&a 2e&a 3e&a 4e&a
        hat    x.x. x.x. x.x. x.o.   R.R. R.R. R.R. R.R.
        snare  .... X... ...g X...   .... L... ...L L...
        kick   x... .... x.x. ....   R... .... R.R. ....
      Bar 4: ending
               1e&a 2e&a 3e&a 4e&a   1e&a 2e&a 3e&a 4e&a
        crash  .... .... .... X...   .... .... .... R...
        hat    x.x. x.x. .... ....   R.R. R.R. .... ....
        snare  .... X... Xx.. ....   .... L... RL.. ....
        floor  .... .... ..xx ....   .... .... ..RL ....
        kick   x... .... x... X...   R... .... R... R...

    4 bars in 0:08. Dropped: 0 ornaments and 0 main beats.

    """
  with_song(rock, () => {
    expect run_command("song") == CommandResult { stdout: expected }
  })
}

test "at speed, the ghost note goes and the backbeat stays" with scenarios {
  with_song(rock.replace("120", "190"), () => {
    run = run_command("song")
    expect run.stdout.contains("snare  .... X... ...! X...   .... L... .... L...")
    expect run.stderr == ""
  })
}

test "warns of main beats that can't be played" with scenarios {
  with_song("tempo 200\nkick xx.. . . .\nsection A, 1 bar, energy 3", () => {
    run = run_command("song")
    expect run.exit_code == 0 and run.stdout.contains("kick   x!..")
    expect run.stderr == "drummer: dropped 1 main beat that no limb is free for (marked !)\n"
  })
}

test "each failure has a message and an exit code" with scenarios {
  with_song("\ntempo 0", () => {
    expect run_command("song") == CommandResult {
      exit_code: 1,
      stderr: "drummer: song:2: the tempo must be a whole number from 20 to 400\n",
    }

    expect run_command("x")
      == CommandResult { exit_code: 2, stderr: "drummer: \"x\": no such file or folder\n" }
    expect run_command("").exit_code == 2
    expect run_command("--help").stdout.contains("usage")
  })
}

test "saves the song's bars and three seconds of ring as a WAV" with scenarios {
  with_song(rock, () => {
    expect run_command("song {each("-o", "--wav")} out.wav") == run_command("song")
    expect read_file_bytes("out.wav")?.size == 44 + (8 + 3) * 44_100 * 4
  })
}

test "never saves over the song" with scenarios {
  with_song(rock, () => {
    run = run_command("song -o ./song")
    expect run.exit_code == 2 and run.stderr.contains("the WAV would overwrite the song")
    expect read_file("song") == rock
  })
}

// Runs the command, checks its WAV against its chart, and returns the chart.
fn listen_to(plan: Plan, text: Str) -> Text {
  notes = rehearsal.rehearse(song.read(text)).played.notes.filter(note => not note.is_grace)
  volumes = Map.of(notes, note => ((note.bar, note.step, note.drum), note.hit.volume))
  var printed = ""
  with_song(text, () => {
    printed = run_command("song -o out.wav").stdout
    listener.expect_to_hear(
      plan,
      read_chart(plan, printed).played(plan),
      stroke => volumes[(stroke.bar, stroke.step, stroke.drum)],
      read_file_bytes("out.wav") else panic("no WAV was saved"),
    )
  })

  printed
}

// Slower songs would only take longer to mix. test/listen.py has one.
type Brisk = Int where 120 <= it <= 400

test "the WAV has each printed stroke, on its drum, and nothing else" (plan: Plan, tempo: Brisk)
    with scenarios {
  set_time_limit(120s)
  brisk = Plan { ..plan, tempo }
  _ = listen_to(brisk, brisk.text())
}

test "so it does with every drum and mark, and with bars that are drawn once for several"
    with scenarios {
  plan = Plan {
    tempo: 150,
    swing: 58,
    pairing: :sixteenths,
    beats_after_first: 2,
    groove_bars: 2,
    style: :scatter,
    hand: 60,
    foot: 130,
    seed: 1,
    sections: [(5, 3), (1, 0), (5, 5)],
  }

  printed = listen_to(plan, plan.text_with("""
    crash x . .     | . . .
    ride  . . .     | x X g
    hat   . o. xo   | . . .
    tom1  . . x     | . . .
    tom2  . . .     | .X . .
    floor . . .     | . .x .
    snare . X..g .  | . . Xf
    kick  xx.. . x  | X . .
    pedal . .x .    | x . .
    """))
  strokes = read_chart(plan, printed).strokes
  expect printed.contains("Bars 1, 3") and printed.contains("Bars 2, 4")
  expect Drum.all.all(drum => strokes.any(stroke => stroke.drum == drum and stroke.mark != '!'))
  expect "xXfgo!".bytes.all(mark => strokes.any(stroke => stroke.mark == mark))
}

// Expects all that's printed for a song. `sections` is what follows the legend, and `lost` is how
// many main beats are warned of.
fn expect_output(text: Str, first_line: Str, sections: Str, has_flam: Bool = false, lost: Int = 0) {
  flam = if has_flam { "f flam, " } else { "" }
  expected = """
    {first_line}
    x stroke, X accent, {flam}g ghost note, o open hat, ! dropped since no limb is free
    R right, L left: feet on the kick and the pedal, and hands on the rest

    {sections}

    """
  beats = lost.with_noun("main beat", "main beats")
  warning = "drummer: dropped {beats} that no limb is free for (marked !)\n"
  with_song("{text}\n", () => {
    expect run_command("song")
      == CommandResult { stdout: expected, stderr: if lost > 0 { warning } else { "" } }
  })
}

// The same, for a straight song in four.
fn expect_chart(tempo: Int, text: Str, sections: Str) {
  expect_output("tempo {tempo}\n{text}", "{tempo} bpm, 4 beats to the bar, straight", sections)
}

test "one stroke of ride in a hat groove stays one stroke" with scenarios {
  text = """
    ride . . . .x
    hat xx xx xx x.
    snare . X . X
    kick x . x .
    section Chorus, 3 bars, energy 4
    """
  expect_chart(110, text, """
    Chorus: 3 bars, energy 4
      Bars 1-2
               1e&a 2e&a 3e&a 4e&a   1e&a 2e&a 3e&a 4e&a
        ride   .... .... .... ..x.   .... .... .... ..R.
        hat    x.x. x.x. x.x. x...   R.R. R.R. R.R. R...
        snare  .... X..g .... X..g   .... L..L .... L..L
        kick   x... ..x. x... ....   R... ..R. R... ....
      Bar 3: ending
               1e&a 2e&a 3e&a 4e&a   1e&a 2e&a 3e&a 4e&a
        crash  .... .... .... X...   .... .... .... R...
        hat    x.x. x.x. .... ....   R.R. R.R. .... ....
        snare  .... X..g Xx.. ....   .... L..L RL.. ....
        floor  .... .... ..xx ....   .... .... ..RL ....
        kick   x... ..x. x... X...   R... ..R. R... R...

    3 bars in 0:06. Dropped: 0 ornaments and 0 main beats.
    """)
}

test "the hat is filled out around the ride, and still opens every other bar" with scenarios {
  text = """
    ride X . . .
    hat . x x x
    snare . X . X
    kick x . x .
    section Chorus, 3 bars, energy 5
    """
  expect_chart(100, text, """
    Chorus: 3 bars, energy 5
      Bar 1
               1e&a 2e&a 3e&a 4e&a   1e&a 2e&a 3e&a 4e&a
        ride   X... .... .... ....   R... .... .... ....
        hat    ..x. x.x. x.x. x.x.   ..R. R.R. R.R. R.R.
        snare  .... X..g .... X..g   .... L..L .... L..L
        kick   x... x.x. x... x...   R... R.R. R... R...
      Bar 2
               1e&a 2e&a 3e&a 4e&a   1e&a 2e&a 3e&a 4e&a
        ride   X... .... .... ....   R... .... .... ....
        hat    ..x. x.x. x.x. x.o.   ..R. R.R. R.R. R.R.
        snare  .... X..g .... X..g   .... L..L .... L..L
        kick   x... x.x. x... x...   R... R.R. R... R...
      Bar 3: ending
               1e&a 2e&a 3e&a 4e&a   1e&a 2e&a 3e&a 4e&a
        crash  .... .... .... X...   .... .... .... L...
        ride   X... .... .... ....   R... .... .... ....
        hat    ..x. x.x. .... ....   ..R. R.R. .... ....
        snare  .... X..g Xx.. ....   .... L..L RL.. ....
        floor  .... .... ..xx ....   .... .... ..RR ....
        kick   x... x.x. x... x...   R... R.R. R... R...

    3 bars in 0:07. Dropped: 0 ornaments and 0 main beats.
    """)
}

test "on a tie the ride is filled out, around the hat" with scenarios {
  text = """
    ride . . x x
    hat x x . .
    snare . X . X
    kick x . x .
    section Chorus, 2 bars, energy 4
    """
  expect_chart(100, text, """
    Chorus: 2 bars, energy 4
      Bar 1
               1e&a 2e&a 3e&a 4e&a   1e&a 2e&a 3e&a 4e&a
        ride   ..x. ..x. x.x. x.x.   ..R. ..R. R.R. R.R.
        hat    x... x... .... ....   R... R... .... ....
        snare  .... X..g .... X..g   .... L..L .... L..L
        kick   x... ..x. x... ....   R... ..R. R... ....
      Bar 2: ending
               1e&a 2e&a 3e&a 4e&a   1e&a 2e&a 3e&a 4e&a
        crash  .... .... .... X...   .... .... .... L...
        ride   ..x. ..x. .... ....   ..R. ..R. .... ....
        hat    x... x... .... ....   R... R... .... ....
        snare  .... X..g Xx.. ....   .... L..L RL.. ....
        floor  .... .... ..xx ....   .... .... ..RR ....
        kick   x... ..x. x... X...   R... ..R. R... R...

    2 bars in 0:04. Dropped: 0 ornaments and 0 main beats.
    """)
}

test "each bar of the groove chooses its own cymbal" with scenarios {
  text = """
    ride . . . x | x x x .
    hat x x x . | . . . x
    snare . X . X
    kick x . x .
    section Chorus, 3 bars, energy 4
    """
  expect_chart(100, text, """
    Chorus: 3 bars, energy 4
      Bar 1
               1e&a 2e&a 3e&a 4e&a   1e&a 2e&a 3e&a 4e&a
        ride   .... .... .... x...   .... .... .... R...
        hat    x.x. x.x. x.x. ..x.   R.R. R.R. R.R. ..R.
        snare  .... X..g .... X..g   .... L..L .... L..L
        kick   x... ..x. x... ....   R... ..R. R... ....
      Bar 2
               1e&a 2e&a 3e&a 4e&a   1e&a 2e&a 3e&a 4e&a
        ride   x.x. x.x. x.x. ..x.   R.R. R.R. R.R. ..R.
        hat    .... .... .... x...   .... .... .... R...
        snare  .... X..g .... X..g   .... L..L .... L..L
        kick   x... ..x. x... ....   R... ..R. R... ....
      Bar 3: ending
               1e&a 2e&a 3e&a 4e&a   1e&a 2e&a 3e&a 4e&a
        crash  .... .... .... X...   .... .... .... L...
        hat    x.x. x.x. .... ....   R.R. R.R. .... ....
        snare  .... X..g Xx.. ....   .... L..L RL.. ....
        floor  .... .... ..xx ....   .... .... ..RR ....
        kick   x... ..x. x... X...   R... ..R. R... R...

    3 bars in 0:07. Dropped: 0 ornaments and 0 main beats.
    """)
}

test "a hat keeps its mark on the ride, where an open one is an accent" with scenarios {
  text = """
    hat Xx Xx Xx Xo
    snare . X . X
    kick x . x .
    section Chorus, 2 bars, energy 5
    """
  expect_chart(100, text, """
    Chorus: 2 bars, energy 5
      Bar 1
               1e&a 2e&a 3e&a 4e&a   1e&a 2e&a 3e&a 4e&a
        ride   X.x. X.x. X.x. X.X.   R.R. R.R. R.R. R.R.
        snare  .... X..g .... X..g   .... L..L .... L..L
        kick   x... x.x. x... x...   R... R.R. R... R...
        pedal  .... x... .... x...   .... L... .... L...
      Bar 2: ending
               1e&a 2e&a 3e&a 4e&a   1e&a 2e&a 3e&a 4e&a
        crash  .... .... .... X...   .... .... .... L...
        ride   X.x. X.x. .... ....   R.R. R.R. .... ....
        snare  .... X..g Xx.. ....   .... L..L RL.. ....
        floor  .... .... ..xx ....   .... .... ..RR ....
        kick   x... x.x. x... x...   R... R.R. R... R...
        pedal  .... x... .... x...   .... L... .... L...

    2 bars in 0:04. Dropped: 0 ornaments and 0 main beats.
    """)
}

test "thinning leaves an open hat open" with scenarios {
  text = """
    hat xx xx xx xo
    snare . X . X
    kick x . x .
    section Verse, 2 bars, energy 2
    """
  expect_chart(100, text, """
    Verse: 2 bars, energy 2
      Bar 1
               1e&a 2e&a 3e&a 4e&a   1e&a 2e&a 3e&a 4e&a
        hat    x.x. x.x. x.x. x.o.   R.R. R.R. R.R. R.R.
        snare  .... X... .... X...   .... L... .... L...
        kick   x... .... x... ....   R... .... R... ....
      Bar 2: ending
               1e&a 2e&a 3e&a 4e&a   1e&a 2e&a 3e&a 4e&a
        crash  .... .... .... X...   .... .... .... L...
        hat    x.x. x.x. .... ....   R.R. R.R. .... ....
        snare  .... X... Xx.. ....   .... L... RL.. ....
        floor  .... .... ..xx ....   .... .... ..RR ....
        kick   x... .... x... X...   R... .... R... R...

    2 bars in 0:04. Dropped: 0 ornaments and 0 main beats.
    """)
}

test "a chorus of 16 bars has a crash in bars 5, 9 and 13" with scenarios {
  text = """
    hat xx xx xx xx
    snare . X . X
    kick x . x .
    section Chorus, 16 bars, energy 5
    """
  expect_chart(80, text, """
    Chorus: 16 bars, energy 5
      Bars 1, 3, 7, 11, 15
               1e&a 2e&a 3e&a 4e&a   1e&a 2e&a 3e&a 4e&a
        ride   x.x. x.x. x.x. x.x.   R.R. R.R. R.R. R.R.
        snare  .... X..g .... X..g   .... L..L .... L..L
        kick   x... x.x. x... x...   R... R.R. R... R...
        pedal  .... x... .... x...   .... L... .... L...
      Bars 2, 4, 6, 8, 10, 12, 14
               1e&a 2e&a 3e&a 4e&a   1e&a 2e&a 3e&a 4e&a
        ride   x.x. x.x. x.x. x.X.   R.R. R.R. R.R. R.R.
        snare  .... X..g .... X..g   .... L..L .... L..L
        kick   x... x.x. x... x...   R... R.R. R... R...
        pedal  .... x... .... x...   .... L... .... L...
      Bars 5, 9, 13
               1e&a 2e&a 3e&a 4e&a   1e&a 2e&a 3e&a 4e&a
        crash  x... .... .... ....   L... .... .... ....
        ride   x.x. x.x. x.x. x.x.   R.R. R.R. R.R. R.R.
        snare  .... X..g .... X..g   .... L..L .... L..L
        kick   x... x.x. x... x...   R... R.R. R... R...
        pedal  .... x... .... x...   .... L... .... L...
      Bar 16: ending
               1e&a 2e&a 3e&a 4e&a   1e&a 2e&a 3e&a 4e&a
        crash  .... .... .... X...   .... .... .... L...
        ride   x.x. x.x. .... ....   R.R. R.R. .... ....
        snare  .... X..g Xx.. ....   .... L..L RL.. ....
        floor  .... .... ..xx ....   .... .... ..RR ....
        kick   x... x.x. x... x...   R... R.R. R... R...
        pedal  .... x... .... x...   .... L... .... L...

    16 bars in 0:48. Dropped: 0 ornaments and 0 main beats.
    """)
}

// Expects a song to be refused, with no chart and no WAV. `complaint` follows the file's name.
fn expect_mistake(text: Str, complaint: Str) {
  with_song(text, () => {
    expect run_command(each("song", "song -o out.wav"))
      == CommandResult { exit_code: 1, stderr: "drummer: song{complaint}\n" }
    expect read_file_bytes("out.wav") is none
  })
}

test "the six hours go by each section's own tempo" with scenarios {
  text = """
    tempo 400
    hat xx xx xx xx
    snare . X . X
    kick x . x .
    section Slow, 1800 bars, energy 1, tempo 20
    section Fast, 1 bar, energy 1
    """
  expect_mistake(text, ": the song is over 6 hours, too long for a WAV")
}

test "a half-time bridge has its own groove" with scenarios {
  text = """
    tempo 110
    hat xx xx xx xx
    snare . X . X
    kick x . x .
    section Verse, 2 bars, energy 3
    section Bridge, 3 bars, energy 4, groove half-time
    section Chorus, 2 bars, energy 5
    groove half-time
    ride x x x x
    snare . . X .
    kick x . . . | x . . .x
    """
  expect_output(
    text,
    "110 bpm, 4 beats to the bar, straight",
    """
      Verse: 2 bars, energy 3
        Bar 1
                 1e&a 2e&a 3e&a 4e&a   1e&a 2e&a 3e&a 4e&a
          hat    x.x. x.x. x.x. x.x.   R.R. R.R. R.R. R.R.
          snare  .... X... .... X...   .... L... .... L...
          kick   x... .... x... ....   R... .... R... ....
        Bar 2: fill into Bridge
                 1e&a 2e&a 3e&a 4e&a   1e&a 2e&a 3e&a 4e&a
          hat    x.x. x.x. .... ....   R.R. R.R. .... ....
          snare  .... X... Xx.x Xx..   .... L... RL.R LR..
          floor  .... .... .... ..xx   .... .... .... ..LR
          kick   x... .... x... x...   R... .... R... R...

      Bridge: 3 bars, energy 4, groove half-time
        Bar 3
                 1e&a 2e&a 3e&a 4e&a   1e&a 2e&a 3e&a 4e&a
          crash  X... .... .... ....   L... .... .... ....
          ride   ..x. x.x. x.x. x.x.   ..R. R.R. R.R. R.R.
          snare  .... .... X..g ....   .... .... L..L ....
          kick   x... ..x. .... ....   R... ..R. .... ....
        Bar 4
                 1e&a 2e&a 3e&a 4e&a   1e&a 2e&a 3e&a 4e&a
          ride   x.x. x.x. x.x. x.x.   R.R. R.R. R.R. R.R.
          snare  .... .... X..g ....   .... .... L..L ....
          kick   x... ..x. .... ..x.   R... ..R. .... ..R.
        Bar 5: fill into Chorus
                 1e&a 2e&a 3e&a 4e&a   1e&a 2e&a 3e&a 4e&a
          ride   x.x. x.x. .... ....   R.R. R.R. .... ....
          snare  .... .... Xxx. Xx..   .... .... RLR. LR..
          floor  .... .... .... ..xx   .... .... .... ..LR
          kick   x... ..x. x... x...   R... ..R. R... R...

      Chorus: 2 bars, energy 5
        Bar 6
                 1e&a 2e&a 3e&a 4e&a   1e&a 2e&a 3e&a 4e&a
          crash  X... .... .... ....   L... .... .... ....
          ride   ..x. x.x. x.x. x.x.   ..R. R.R. R.R. R.R.
          snare  .... X..g .... X..g   .... L..L .... L..L
          kick   x... x.x. x... x...   R... R.R. R... R...
          pedal  .... x... .... x...   .... L... .... L...
        Bar 7: ending
                 1e&a 2e&a 3e&a 4e&a   1e&a 2e&a 3e&a 4e&a
          crash  .... .... .... X...   .... .... .... R...
          ride   x.x. x.x. .... ....   R.R. R.R. .... ....
          snare  .... X..g Xx.. ....   .... L..L RL.. ....
          floor  .... .... ..xx ....   .... .... ..RL ....
          kick   x... x.x. x... x...   R... R.R. R... R...
          pedal  .... x... .... x...   .... L... .... L...

      7 bars in 0:15. Dropped: 0 ornaments and 0 main beats.
      """,
  )
}

test "triplets ignore the song's swing, and a section may straighten it" with scenarios {
  text = """
    tempo 100
    groove shuffle
    hat xx xx xx xx
    snare . X . X
    kick x . x .
    groove slow-blues
    ride xxx xxx xxx xxx
    swing 66
    snare . X . X
    kick x ..x x .
    section Verse, 2 bars, energy 4
    section Solo, 2 bars, energy 3, groove slow-blues, tempo 60
    section Outro, 2 bars, energy 4, swing 50, groove shuffle
    """
  expect_output(
    text,
    "100 bpm, 4 beats to the bar, eighths swung 66%",
    """
      Verse: 2 bars, energy 4 (100 bpm, 4 beats to the bar, eighths swung 66%)
        Bar 1
                 1e&a 2e&a 3e&a 4e&a   1e&a 2e&a 3e&a 4e&a
          hat    x.x. x.x. x.x. x.x.   R.R. R.R. R.R. R.R.
          snare  .... Xg.. .... Xg..   .... LL.. .... LL..
          kick   x... ..x. x... ....   R... ..R. R... ....
        Bar 2: fill into Solo
                 1e&a 2e&a 3e&a 4e&a   1e&a 2e&a 3e&a 4e&a
          hat    x.x. x.x. x.x. ....   R.R. R.R. R.R. ....
          tom1   .... .... .... .x..   .... .... .... .L..
          tom2   .... .... .... ..x.   .... .... .... ..R.
          snare  .... Xg.. .... X...   .... LL.. .... R...
          kick   x... ..x. x... x...   R... ..R. R... R...

      Solo: 2 bars, energy 3, groove slow-blues (60 bpm, 4 beats to the bar, in triplets)
        Bar 3
                 1&a 2&a 3&a 4&a   1&a 2&a 3&a 4&a
          crash  X.. ... ... ...   R.. ... ... ...
          ride   .xx xxx xxx xxx   .RR RRR RRR RRR
          snare  ... X.. ... X..   ... L.. ... L..
          kick   x.. ..x x.. ...   R.. ..R R.. ...
        Bar 4: fill into Outro
                 1&a 2&a 3&a 4&a   1&a 2&a 3&a 4&a
          ride   xxx xxx ... ...   RRR RRR ... ...
          tom1   ... ... ... .x.   ... ... ... .L.
          tom2   ... ... ... ..x   ... ... ... ..R
          snare  ... X.. X.x X..   ... L.. L.L R..
          floor  ... ... X.x ...   ... ... R.R ...
          kick   x.. ..x x.. x..   R.. ..R R.. R..

      Outro: 2 bars, energy 4, groove shuffle (100 bpm, 4 beats to the bar, straight)
        Bar 5
                 1e&a 2e&a 3e&a 4e&a   1e&a 2e&a 3e&a 4e&a
          crash  X... .... .... ....   R... .... .... ....
          hat    ..x. x.x. x.x. x.x.   ..R. R.R. R.R. R.R.
          snare  .... X..g .... X..g   .... L..L .... L..L
          kick   x... ..x. x... ....   R... ..R. R... ....
        Bar 6: ending
                 1e&a 2e&a 3e&a 4e&a   1e&a 2e&a 3e&a 4e&a
          crash  .... .... .... X...   .... .... .... L...
          hat    x.x. x.x. .... ....   R.R. R.R. .... ....
          snare  .... X..g Xx.. ....   .... L..L RL.. ....
          floor  .... .... ..xx ....   .... .... ..RR ....
          kick   x... ..x. x... X...   R... ..R. R... R...

      6 bars in 0:17. Dropped: 0 ornaments and 0 main beats.
      """,
  )
}

test "a section's groove has to be there, in the same case" with scenarios {
  text = """
    tempo 100
    hat xx xx xx xx
    snare . X . X
    kick x . x .
    groove half
    snare . . X .
    section Verse, 4 bars, energy 2
    section Bridge, 4 bars, energy 3, groove Half
    """
  expect_mistake(text, ":8: there's no groove named Half")
}

test "a section can't swing its triplets" with scenarios {
  text = """
    tempo 100
    hat xx xx xx xx
    snare . X . X
    kick x . x .
    groove blues
    ride xxx xxx xxx xxx
    section Verse, 4 bars, energy 2, swing 66
    section Solo, 4 bars, energy 3, groove blues, swing 66
    """
  expect_mistake(text, ":8: a groove in triplets can't also be swung")
}

test "a count-in counts in what follows" with scenarios {
  text = """
    tempo 190
    hat xx xx xx xx
    snare . X . X
    kick x . x .
    groove waltz
    hat x x x
    snare . x x
    kick x . .
    section Count-in, 1 bar, energy 0
    section Intro, 4 bars, energy 3, tempo 70, groove waltz
    section Count-in, 1 bar, energy 0
    section Verse, 16 bars, energy 2
    section Outro, 2 bars, energy 2, tempo 90
    """
  expect_output(
    text,
    "190 bpm, 4 beats to the bar, straight",
    """
      Count-in: 1 bar, energy 0 (70 bpm, 3 beats to the bar, straight)
        Bar 1
                 1e&a 2e&a 3e&a   1e&a 2e&a 3e&a
          hat    X... x... x...   R... R... R...

      Intro: 4 bars, energy 3, groove waltz (70 bpm, 3 beats to the bar, straight)
        Bar 2
                 1e&a 2e&a 3e&a   1e&a 2e&a 3e&a
          crash  X... .... ....   R... .... ....
          hat    .... x... x...   .... R... R...
          snare  .... x... x...   .... L... L...
          kick   x... .... ....   R... .... ....
        Bars 3-4
                 1e&a 2e&a 3e&a   1e&a 2e&a 3e&a
          hat    x... x... x...   R... R... R...
          snare  .... x... x...   .... L... L...
          kick   x... .... ....   R... .... ....
        Bar 5: fill into Count-in
                 1e&a 2e&a 3e&a   1e&a 2e&a 3e&a
          hat    x... x... ....   R... R... ....
          snare  .... x... Xx..   .... L... RL..
          floor  .... .... ..xx   .... .... ..RR
          kick   x... .... x...   R... .... R...

      Count-in: 1 bar, energy 0 (190 bpm, 4 beats to the bar, straight)
        Bar 6
                 1e&a 2e&a 3e&a 4e&a   1e&a 2e&a 3e&a 4e&a
          hat    X... x... x... x...   L... R... R... R...

      Verse: 16 bars, energy 2 (190 bpm, 4 beats to the bar, straight)
        Bar 7
                 1e&a 2e&a 3e&a 4e&a   1e&a 2e&a 3e&a 4e&a
          crash  X... .... .... ....   L... .... .... ....
          hat    ..x. x.x. x.x. x.x.   ..R. R.R. R.R. R.R.
          snare  .... X... .... X...   .... L... .... L...
          kick   x... .... x... ....   R... .... R... ....
        Bars 8-21
                 1e&a 2e&a 3e&a 4e&a   1e&a 2e&a 3e&a 4e&a
          hat    x.x. x.x. x.x. x.x.   R.R. R.R. R.R. R.R.
          snare  .... X... .... X...   .... L... .... L...
          kick   x... .... x... ....   R... .... R... ....
        Bar 22: fill into Outro
                 1e&a 2e&a 3e&a 4e&a   1e&a 2e&a 3e&a 4e&a
          hat    x.x. x.x. .... ....   R.R. R.R. .... ....
          snare  .... X... X.x. ....   .... L... L.L. ....
          floor  .... .... .... X.x.   .... .... .... R.R.
          kick   x... .... x... x...   R... .... R... R...

      Outro: 2 bars, energy 2 (90 bpm, 4 beats to the bar, straight)
        Bar 23
                 1e&a 2e&a 3e&a 4e&a   1e&a 2e&a 3e&a 4e&a
          crash  X... .... .... ....   L... .... .... ....
          hat    ..x. x.x. x.x. x.x.   ..R. R.R. R.R. R.R.
          snare  .... X... .... X...   .... L... .... L...
          kick   x... .... x... ....   R... .... R... ....
        Bar 24: ending
                 1e&a 2e&a 3e&a 4e&a   1e&a 2e&a 3e&a 4e&a
          crash  .... .... .... X...   .... .... .... L...
          hat    x.x. x.x. .... ....   R.R. R.R. .... ....
          snare  .... X... Xx.. ....   .... L... RL.. ....
          floor  .... .... ..xx ....   .... .... ..RR ....
          kick   x... .... x... X...   R... .... R... R...

      24 bars in 0:39. Dropped: 0 ornaments and 0 main beats.
      """,
  )
}

test "a short bar and a stop come with no cue" with scenarios {
  text = """
    tempo 120
    hat xx xx xx xx
    snare . X . X
    kick x . x .
    groove short
    hat xx xx
    snare . X
    kick x .
    groove stop
    crash X . . .
    kick X . . .
    section Verse, 2 bars, energy 2
    section Turn, 1 bar, energy 2, groove short, no cue
    section Chorus, 2 bars, energy 5
    section Stop, 1 bar, energy 3, no cue, groove stop
    section Outro, 2 bars, energy 1, no cue
    """
  expect_output(
    text,
    "120 bpm, 4 beats to the bar, straight",
    """
      Verse: 2 bars, energy 2 (120 bpm, 4 beats to the bar, straight)
        Bars 1-2
                 1e&a 2e&a 3e&a 4e&a   1e&a 2e&a 3e&a 4e&a
          hat    x.x. x.x. x.x. x.x.   R.R. R.R. R.R. R.R.
          snare  .... X... .... X...   .... L... .... L...
          kick   x... .... x... ....   R... .... R... ....

      Turn: 1 bar, energy 2, groove short (120 bpm, 2 beats to the bar, straight)
        Bar 3: fill into Chorus
                 1e&a 2e&a   1e&a 2e&a
          hat    x.x. ....   R.R. ....
          snare  .... Xx..   .... RL..
          floor  .... ..xx   .... ..RL
          kick   x... x...   R... R...

      Chorus: 2 bars, energy 5 (120 bpm, 4 beats to the bar, straight)
        Bar 4
                 1e&a 2e&a 3e&a 4e&a   1e&a 2e&a 3e&a 4e&a
          crash  X... .... .... ....   R... .... .... ....
          ride   ..x. x.x. x.x. x.x.   ..R. R.R. R.R. R.R.
          snare  .... X..g .... X..g   .... L..L .... L..L
          kick   x... x.x. x... x...   R... R.R. R... R...
          pedal  .... x... .... x...   .... L... .... L...
        Bar 5
                 1e&a 2e&a 3e&a 4e&a   1e&a 2e&a 3e&a 4e&a
          ride   x.x. x.x. x.x. x.X.   R.R. R.R. R.R. R.R.
          snare  .... X..g .... X..g   .... L..L .... L..L
          kick   x... x.x. x... x...   R... R.R. R... R...
          pedal  .... x... .... x...   .... L... .... L...

      Stop: 1 bar, energy 3, groove stop (120 bpm, 4 beats to the bar, straight)
        Bar 6
                 1e&a 2e&a 3e&a 4e&a   1e&a 2e&a 3e&a 4e&a
          crash  X... .... .... ....   R... .... .... ....
          kick   X... .... .... ....   R... .... .... ....

      Outro: 2 bars, energy 1 (120 bpm, 4 beats to the bar, straight)
        Bar 7
                 1e&a 2e&a 3e&a 4e&a   1e&a 2e&a 3e&a 4e&a
          hat    x... x... x... x...   R... R... R... R...
          snare  .... X... .... X...   .... L... .... L...
          kick   x... .... x... ....   R... .... R... ....
        Bar 8: ending
                 1e&a 2e&a 3e&a 4e&a   1e&a 2e&a 3e&a 4e&a
          crash  .... .... .... X...   .... .... .... R...
          hat    x... x... .... ....   R... R... .... ....
          snare  .... X... Xx.. ....   .... L... RL.. ....
          floor  .... .... ..xx ....   .... .... ..RL ....
          kick   x... .... x... X...   R... .... R... R...

      8 bars in 0:15. Dropped: 0 ornaments and 0 main beats.
      """,
  )
}

test "a ghost note is dropped only where the tempo leaves no time for it" with scenarios {
  text = """
    tempo 80
    hat x x x x
    snare . X . X
    kick x . x ...g
    section Slow, 2 bars, energy 3
    section Fast, 2 bars, energy 3, tempo 140, no cue
    section Slow, 2 bars, energy 3, no cue
    """
  expect_output(
    text,
    "80 bpm, 4 beats to the bar, straight",
    """
      Slow: 2 bars, energy 3 (80 bpm, 4 beats to the bar, straight)
        Bars 1-2
                 1e&a 2e&a 3e&a 4e&a   1e&a 2e&a 3e&a 4e&a
          hat    x... x... x... x...   R... R... R... R...
          snare  .... X... .... X...   .... L... .... L...
          kick   x... .... x... ...g   R... .... R... ...R

      Fast: 2 bars, energy 3 (140 bpm, 4 beats to the bar, straight)
        Bars 3-4
                 1e&a 2e&a 3e&a 4e&a   1e&a 2e&a 3e&a 4e&a
          hat    x... x... x... x...   R... R... R... R...
          snare  .... X... .... X...   .... L... .... L...
          kick   x... .... x... ...!   R... .... R... ....

      Slow: 2 bars, energy 3 (80 bpm, 4 beats to the bar, straight)
        Bar 5
                 1e&a 2e&a 3e&a 4e&a   1e&a 2e&a 3e&a 4e&a
          hat    x... x... x... x...   R... R... R... R...
          snare  .... X... .... X...   .... L... .... L...
          kick   x... .... x... ...g   R... .... R... ...R
        Bar 6: ending
                 1e&a 2e&a 3e&a 4e&a   1e&a 2e&a 3e&a 4e&a
          crash  .... .... .... X...   .... .... .... L...
          hat    x... x... .... ....   R... R... .... ....
          snare  .... X... Xx.. ....   .... L... RL.. ....
          floor  .... .... ..xx ....   .... .... ..RR ....
          kick   x... .... x... X...   R... .... R... R...

      6 bars in 0:15. Dropped: 2 ornaments and 0 main beats.
      """,
  )
}

test "16 seconds print as 0:15 if a change of tempo has rounded a bar line down" with scenarios {
  text = """
    tempo 90
    hat x x x x
    section A, 1 bar, energy 3
    section B, 10 bars, energy 3, tempo 180
    """
  with_song(text, () => {
    expect run_command("song").stdout.contains("11 bars in 0:15.")
  })
}

test "a flam is one f, with the hand of its accent" with scenarios {
  text = """
    tempo 90
    hat   xx .x xx .x
    snare .  f  .  f
    kick  x  .  x  .
    section Intro, 2 bars, energy 3
    """
  expect_output(
    text,
    "90 bpm, 4 beats to the bar, straight",
    """
      Intro: 2 bars, energy 3
        Bar 1
                 1e&a 2e&a 3e&a 4e&a   1e&a 2e&a 3e&a 4e&a
          hat    x.x. ..x. x.x. ..x.   R.R. ..R. R.R. ..R.
          snare  .... f... .... f...   .... L... .... L...
          kick   x... .... x... ....   R... .... R... ....
        Bar 2: ending
                 1e&a 2e&a 3e&a 4e&a   1e&a 2e&a 3e&a 4e&a
          crash  .... .... .... X...   .... .... .... L...
          hat    x.x. ..x. .... ....   R.R. ..R. .... ....
          snare  .... f... Xx.. ....   .... L... RL.. ....
          floor  .... .... ..xx ....   .... .... ..RR ....
          kick   x... .... x... X...   R... .... R... R...

      2 bars in 0:05. Dropped: 0 ornaments and 0 main beats.
      """,
    has_flam: true,
  )
}

test "a flam on each drum has the hand that an accent would" with scenarios {
  text = """
    tempo 80
    snare .f . . .
    tom1  .  f . .
    tom2  .  . f .
    floor .  . . f
    kick  x  . . .
    section Break, 2 bars, energy 3
    """
  expect_output(
    text,
    "80 bpm, 4 beats to the bar, straight",
    """
      Break: 2 bars, energy 3
        Bar 1
                 1e&a 2e&a 3e&a 4e&a   1e&a 2e&a 3e&a 4e&a
          tom1   .... f... .... ....   .... L... .... ....
          tom2   .... .... f... ....   .... .... R... ....
          snare  ..f. .... .... ....   ..L. .... .... ....
          floor  .... .... .... f...   .... .... .... R...
          kick   x... .... .... ....   R... .... .... ....
        Bar 2: ending
                 1e&a 2e&a 3e&a 4e&a   1e&a 2e&a 3e&a 4e&a
          crash  .... .... .... X...   .... .... .... L...
          tom1   .... f... .... ....   .... L... .... ....
          snare  ..f. .... Xx.. ....   ..L. .... RL.. ....
          floor  .... .... ..xx ....   .... .... ..RR ....
          kick   x... .... x... X...   R... .... R... R...

      2 bars in 0:06. Dropped: 0 ornaments and 0 main beats.
      """,
    has_flam: true,
  )
}

test "energy 1 and 2 keep a flam, though they remove ghost notes" with scenarios {
  text = """
    tempo 80
    hat   x  x  x  x
    snare .g X  .f .
    kick  x  .  x  .
    section Intro, 1 bar, energy 1
    section Verse, 1 bar, energy 2, no cue
    section Click, 2 bars, energy 0, no cue
    """
  expect_output(
    text,
    "80 bpm, 4 beats to the bar, straight",
    """
      Intro: 1 bar, energy 1
        Bar 1
                 1e&a 2e&a 3e&a 4e&a   1e&a 2e&a 3e&a 4e&a
          hat    x... x... x... x...   R... R... R... R...
          snare  .... X... ..f. ....   .... L... ..L. ....
          kick   x... .... x... ....   R... .... R... ....

      Verse: 1 bar, energy 2
        Bar 2
                 1e&a 2e&a 3e&a 4e&a   1e&a 2e&a 3e&a 4e&a
          hat    x... x... x... x...   R... R... R... R...
          snare  .... X... ..f. ....   .... L... ..L. ....
          kick   x... .... x... ....   R... .... R... ....

      Click: 2 bars, energy 0
        Bars 3-4
                 1e&a 2e&a 3e&a 4e&a   1e&a 2e&a 3e&a 4e&a
          hat    X... x... x... x...   R... R... R... R...

      4 bars in 0:12. Dropped: 0 ornaments and 0 main beats.
      """,
    has_flam: true,
  )
}

test "thickening and fills treat a flam as an accent" with scenarios {
  text = """
    tempo 60
    snare . f . f
    kick  x . x .
    section Verse, 2 bars, energy 4
    section Chorus, 2 bars, energy 5
    """
  expect_output(
    text,
    "60 bpm, 4 beats to the bar, straight",
    """
      Verse: 2 bars, energy 4
        Bar 1
                 1e&a 2e&a 3e&a 4e&a   1e&a 2e&a 3e&a 4e&a
          snare  .... f..g .... f..g   .... L..L .... L..L
          kick   x... ..x. x... ....   R... ..R. R... ....
        Bar 2: fill into Chorus
                 1e&a 2e&a 3e&a 4e&a   1e&a 2e&a 3e&a 4e&a
          snare  .... f..g Xxx. Xx..   .... L..L RLR. LR..
          floor  .... .... .... ..xx   .... .... .... ..LR
          kick   x... ..x. x... x...   R... ..R. R... R...

      Chorus: 2 bars, energy 5
        Bar 3
                 1e&a 2e&a 3e&a 4e&a   1e&a 2e&a 3e&a 4e&a
          crash  X... .... .... ....   R... .... .... ....
          snare  .... f..g .... f..g   .... L..L .... L..L
          kick   x... x.x. x... x...   R... R.R. R... R...
        Bar 4: ending
                 1e&a 2e&a 3e&a 4e&a   1e&a 2e&a 3e&a 4e&a
          crash  .... .... .... X...   .... .... .... R...
          snare  .... f..g Xx.. ....   .... L..L RL.. ....
          floor  .... .... ..xx ....   .... .... ..RL ....
          kick   x... x.x. x... x...   R... R.R. R... R...

      4 bars in 0:16. Dropped: 0 ornaments and 0 main beats.
      """,
    has_flam: true,
  )
}

test "a flam may be swung or in triplets" with scenarios {
  text = """
    tempo 70
    swing 60
    hat   x x x
    snare . .f .

    groove stop
    floor ... ..f ...
    kick  x . .

    section Verse, 1 bar, energy 3
    section Stop, 1 bar, energy 3, groove stop, tempo 50, no cue
    section Click, 2 bars, energy 0, no cue
    """
  expect_output(
    text,
    "70 bpm, 3 beats to the bar, eighths swung 60%",
    """
      Verse: 1 bar, energy 3 (70 bpm, 3 beats to the bar, eighths swung 60%)
        Bar 1
                 1e&a 2e&a 3e&a   1e&a 2e&a 3e&a
          hat    x... x... x...   R... R... R...
          snare  .... ..f. ....   .... ..L. ....

      Stop: 1 bar, energy 3, groove stop (50 bpm, 3 beats to the bar, in triplets)
        Bar 2
                 1&a 2&a 3&a   1&a 2&a 3&a
          floor  ... ..f ...   ... ..R ...
          kick   x.. ... ...   R.. ... ...

      Click: 2 bars, energy 0 (70 bpm, 3 beats to the bar, eighths swung 60%)
        Bars 3-4
                 1e&a 2e&a 3e&a   1e&a 2e&a 3e&a
          hat    X... x... x...   R... R... R...

      4 bars in 0:11. Dropped: 0 ornaments and 0 main beats.
      """,
    has_flam: true,
  )
}

test "the legend has the flam of a groove that isn't used" with scenarios {
  text = """
    tempo 100
    hat   x x x x
    snare . X . X

    groove spare
    snare . f

    section Verse, 2 bars, energy 3
    """
  expect_output(
    text,
    "100 bpm, 4 beats to the bar, straight",
    """
      Verse: 2 bars, energy 3
        Bar 1
                 1e&a 2e&a 3e&a 4e&a   1e&a 2e&a 3e&a 4e&a
          hat    x... x... x... x...   R... R... R... R...
          snare  .... X... .... X...   .... L... .... L...
        Bar 2: ending
                 1e&a 2e&a 3e&a 4e&a   1e&a 2e&a 3e&a 4e&a
          crash  .... .... .... X...   .... .... .... L...
          hat    x... x... .... ....   R... R... .... ....
          snare  .... X... Xx.. ....   .... L... RL.. ....
          floor  .... .... ..xx ....   .... .... ..RR ....
          kick   .... .... x... X...   .... .... R... R...

      2 bars in 0:04. Dropped: 0 ornaments and 0 main beats.
      """,
    has_flam: true,
  )
}

test "a flam on the hat is a mistake" with scenarios {
  text = """
    tempo 100
    hat   x f x x
    snare . X . X
    section Verse, 2 bars, energy 3
    """
  expect_mistake(text, ":2: a flam (f) can only go on snare, tom1, tom2 or floor")
}

test "a flam on the kick is a mistake" with scenarios {
  text = """
    tempo 100
    snare . f . f
    kick  x . f .
    section Verse, 2 bars, energy 3
    """
  expect_mistake(text, ":3: a flam (f) can only go on snare, tom1, tom2 or floor")
}

test "a ghost note gives way to a written stroke on the ride" with scenarios {
  text = """
    tempo 222
    hat   xx . x .
    tom2  . .x .g.. .
    snare .X.. X..x .x.. .
    section Verse, 2 bars, energy 5
    section Chorus, 2 bars, energy 3
    """
  expect_output(
    text,
    "222 bpm, 4 beats to the bar, straight",
    """
      Verse: 2 bars, energy 5
        Bar 1
                 1e&a 2e&a 3e&a 4e&a   1e&a 2e&a 3e&a 4e&a
          ride   x.x. x.!. x.x. x.x.   R.R. R... R.R. R.L.
          tom2   .... ..x. .!.. ....   .... ..R. .... ....
          snare  .X.. X..x .x.. ....   .L.. L..L .L.. ....
          kick   x... x.x. x... x...   R... R.R. R... R...
          pedal  .... x... .... x...   .... L... .... L...
        Bar 2: fill into Chorus
                 1e&a 2e&a 3e&a 4e&a   1e&a 2e&a 3e&a 4e&a
          ride   x.x. x.!. x.x. ....   R.R. R... R.R. ....
          tom2   .... ..x. .!.. ..x.   .... ..R. .... ..R.
          snare  .X.. X..x .x.. X...   .L.. L..L .L.. L...
          kick   x... x.x. x... x...   R... R.R. R... R...
          pedal  .... x... .... x...   .... L... .... L...

      Chorus: 2 bars, energy 3
        Bar 3
                 1e&a 2e&a 3e&a 4e&a   1e&a 2e&a 3e&a 4e&a
          crash  !... .... .... ....   .... .... .... ....
          hat    x.x. .... !... ....   L.L. .... .... ....
          tom2   .... ..x. .g.. ....   .... ..L. .L.. ....
          snare  .X.. X..x .x.. ....   .R.. R..R .R.. ....
          kick   X... .... .... ....   R... .... .... ....
        Bar 4: ending
                 1e&a 2e&a 3e&a 4e&a   1e&a 2e&a 3e&a 4e&a
          crash  .... .... .... X...   .... .... .... R...
          hat    x.x. .... .... ....   R.R. .... .... ....
          tom2   .... ..x. .... ....   .... ..R. .... ....
          snare  .X.. X..x !.x. ....   .L.. L..L ..L. ....
          kick   .... .... x... X...   .... .... R... R...

      4 bars in 0:04. Dropped: 6 ornaments and 1 main beat.
      """,
    lost: 1,
  )
}

test "a grace note gives way to a written accent on the ride" with scenarios {
  text = """
    tempo 181
    swing 60 sixteenths
    hat   ..X. . . .
    tom2  .X.f . . .
    floor XX.. . . .
    section Verse, 2 bars, energy 5
    section Chorus, 2 bars, energy 3, no cue
    """
  expect_output(
    text,
    "181 bpm, 4 beats to the bar, sixteenths swung 60%",
    """
      Verse: 2 bars, energy 5
        Bar 1
                 1e&a 2e&a 3e&a 4e&a   1e&a 2e&a 3e&a 4e&a
          ride   !.X. x.x. x.x. x.x.   ..R. R.R. R.R. R.R.
          tom2   .X.X .... .... ....   .L.L .... .... ....
          floor  X!.. .... .... ....   R... .... .... ....
          kick   x... x.x. x... x...   R... R.R. R... R...
          pedal  .... x... .... x...   .... L... .... L...
        Bar 2
                 1e&a 2e&a 3e&a 4e&a   1e&a 2e&a 3e&a 4e&a
          ride   !.X. x.x. x.x. x.X.   ..R. R.R. R.R. R.R.
          tom2   .X.X .... .... ....   .L.L .... .... ....
          floor  X!.. .... .... ....   R... .... .... ....
          kick   x... x.x. x... x...   R... R.R. R... R...
          pedal  .... x... .... x...   .... L... .... L...

      Chorus: 2 bars, energy 3
        Bar 3
                 1e&a 2e&a 3e&a 4e&a   1e&a 2e&a 3e&a 4e&a
          hat    ..!. .... .... ....   .... .... .... ....
          tom2   .X.f .... .... ....   .L.R .... .... ....
          floor  X!.. .... .... ....   R... .... .... ....
        Bar 4: ending
                 1e&a 2e&a 3e&a 4e&a   1e&a 2e&a 3e&a 4e&a
          crash  .... .... .... X...   .... .... .... R...
          hat    ..!. .... .... ....   .... .... .... ....
          tom2   .X.f .... ..xx ....   .L.R .... ..RL ....
          snare  .... .... Xx.. ....   .... .... RL.. ....
          floor  X!.. .... .... ....   R... .... .... ....
          kick   .... .... x... X...   .... .... R... R...

      4 bars in 0:05. Dropped: 4 ornaments and 6 main beats.
      """,
    has_flam: true,
    lost: 6,
  )
}

test "flams that aren't heard leave earlier sections their crashes" with scenarios {
  text = """
    tempo 132
    hat   .x .x .x .x
    snare X X X X
    groove toms
    hat   . . .g
    snare x..f . .
    tom2  ...f . .
    section Verse, 2 bars, energy 3
    section Chorus, 2 bars, energy 4
    section Solo, 6 bars, energy 5, groove toms, tempo 180, swing 66
    """
  expect_output(
    text,
    "132 bpm, 4 beats to the bar, straight",
    """
      Verse: 2 bars, energy 3 (132 bpm, 4 beats to the bar, straight)
        Bar 1
                 1e&a 2e&a 3e&a 4e&a   1e&a 2e&a 3e&a 4e&a
          hat    ..x. ..x. ..x. ..x.   ..R. ..R. ..R. ..R.
          snare  X... X... X... X...   L... L... L... L...
        Bar 2: fill into Chorus
                 1e&a 2e&a 3e&a 4e&a   1e&a 2e&a 3e&a 4e&a
          hat    ..x. ..x. .... ....   ..R. ..R. .... ....
          snare  X... X... Xxx. Xx..   L... L... RLR. RL..
          floor  .... .... .... ..x!   .... .... .... ..R.
          kick   .... .... x... x...   .... .... R... R...

      Chorus: 2 bars, energy 4 (132 bpm, 4 beats to the bar, straight)
        Bar 3
                 1e&a 2e&a 3e&a 4e&a   1e&a 2e&a 3e&a 4e&a
          crash  X... .... .... ....   R... .... .... ....
          hat    ..x. x.x. x.x. x.x.   ..R. R.R. R.R. R.R.
          snare  X..g X..g X..g X..g   L..L L..L L..L L..L
          kick   X... ..x. .... ....   R... ..R. .... ....
        Bar 4: fill into Solo
                 1e&a 2e&a 3e&a 4e&a   1e&a 2e&a 3e&a 4e&a
          hat    x.x. x.x. .... ....   R.R. R.R. .... ....
          snare  X..g X..g Xxx. Xx..   L..L L..L RLR. RL..
          floor  .... .... .... ..x!   .... .... .... ..R.
          kick   .... ..x. x... x...   .... ..R. R... R...

      Solo: 6 bars, energy 5, groove toms (180 bpm, 3 beats to the bar, eighths swung 66%)
        Bar 5
                 1e&a 2e&a 3e&a   1e&a 2e&a 3e&a
          crash  X... .... ....   R... .... ....
          ride   ..!. !.x. x.g.   .... ..R. L.R.
          tom2   ...X .... ....   ...R .... ....
          snare  xg.X .... ....   LL.L .... ....
          kick   x.!. x... x...   R... R... R...
          pedal  .... x... ....   .... L... ....
        Bar 6
                 1e&a 2e&a 3e&a   1e&a 2e&a 3e&a
          ride   x.!. !.x. x.X.   R... ..R. L.R.
          tom2   ...X .... ....   ...R .... ....
          snare  xg.X .... ....   LL.L .... ....
          kick   x.!. x... x...   R... R... R...
          pedal  .... x... ....   .... L... ....
        Bar 7
                 1e&a 2e&a 3e&a   1e&a 2e&a 3e&a
          ride   x.!. !.x. x.g.   R... ..R. L.R.
          tom2   ...X .... ....   ...R .... ....
          snare  xg.X .... ....   LL.L .... ....
          kick   x.!. x... x...   R... R... R...
          pedal  .... x... ....   .... L... ....
        Bar 8
                 1e&a 2e&a 3e&a   1e&a 2e&a 3e&a
          ride   x.!. !.x. x.!.   R... ..R. L...
          tom2   ...X .... ....   ...R .... ....
          snare  xg.X .... ....   LL.L .... ....
          kick   x.!. x... x...   R... R... R...
          pedal  .... x... ....   .... L... ....
        Bar 9
                 1e&a 2e&a 3e&a   1e&a 2e&a 3e&a
          crash  x... .... ....   R... .... ....
          ride   !.!. !.x. x.g.   .... ..R. L.R.
          tom2   ...X .... ....   ...R .... ....
          snare  xg.X .... ....   LL.L .... ....
          kick   x.!. x... x...   R... R... R...
          pedal  .... x... ....   .... L... ....
        Bar 10: ending
                 1e&a 2e&a 3e&a   1e&a 2e&a 3e&a
          crash  .... .... X...   .... .... L...
          ride   x.!. .... ....   R... .... ....
          tom2   ...X .... ....   ...R .... ....
          snare  xg.X !x.. ....   LL.L .L.. ....
          floor  .... ..x. ....   .... ..R. ....
          kick   x.!. x... x...   R... R... R...
          pedal  .... x... ....   .... L... ....

      10 bars in 0:13. Dropped: 34 ornaments and 0 main beats.
      """,
    has_flam: true,
  )
}

test "a fill gives up its last note for the crash, though a flam isn't heard" with scenarios {
  text = """
    tempo 247
    swing 74
    hat   .  .  x .
    tom1  .x x. . .
    floor xx f. . .
    section Verse, 1 bar, energy 5
    section Verse, 2 bars, energy 3
    """
  expect_output(
    text,
    "247 bpm, 4 beats to the bar, eighths swung 74%",
    """
      Verse: 1 bar, energy 5
        Bar 1: fill into Verse
                 1e&a 2e&a 3e&a 4e&a   1e&a 2e&a 3e&a 4e&a
          ride   x.!. !.x. x.x. ....   R... ..R. L.R. ....
          tom1   ..!. x... .... ....   .... L... .... ....
          snare  .... .... .... X.!.   .... .... .... L...
          floor  x.!. X... .... ....   L... R... .... ....
          kick   x... x.!. x... x...   R... R... R... R...
          pedal  .... x... .... x...   .... L... .... L...

      Verse: 2 bars, energy 3
        Bar 2
                 1e&a 2e&a 3e&a 4e&a   1e&a 2e&a 3e&a 4e&a
          crash  X... .... .... ....   L... .... .... ....
          hat    .... .... x... ....   .... .... R... ....
          tom1   ..!. x... .... ....   .... L... .... ....
          floor  x.!. X... .... ....   R... R... .... ....
          kick   X... .... .... ....   R... .... .... ....
        Bar 3: ending
                 1e&a 2e&a 3e&a 4e&a   1e&a 2e&a 3e&a 4e&a
          crash  .... .... .... X...   .... .... .... R...
          tom1   ..!. x... .... ....   .... L... .... ....
          snare  .... .... X.x. ....   .... .... R.L. ....
          floor  x.!. X... .... ....   R... R... .... ....
          kick   .... .... x... X...   .... .... R... R...

      3 bars in 0:02. Dropped: 7 ornaments and 6 main beats.
      """,
    has_flam: true,
    lost: 6,
  )
}

test "slow sections keep their crashes and their ride after a fast passage" with scenarios {
  text = """
    tempo 186
    swing 60
    hat   xx xx xx xx
    snare X X X X
    kick  x . x .
    section Verse, 2 bars, energy 3
    section Chorus, 2 bars, energy 5, no cue
    section Solo, 2 bars, energy 5, no cue
    section Bridge, 2 bars, energy 3, tempo 80
    section Outro, 2 bars, energy 5, tempo 80
    """
  expect_output(
    text,
    "186 bpm, 4 beats to the bar, eighths swung 60%",
    """
      Verse: 2 bars, energy 3 (186 bpm, 4 beats to the bar, eighths swung 60%)
        Bars 1-2
                 1e&a 2e&a 3e&a 4e&a   1e&a 2e&a 3e&a 4e&a
          hat    x.x. x.x. x.x. x.x.   R.R. R.R. R.R. R.R.
          snare  X... X... X... X...   L... L... L... L...
          kick   x... .... x... ....   R... .... R... ....

      Chorus: 2 bars, energy 5 (186 bpm, 4 beats to the bar, eighths swung 60%)
        Bar 3
                 1e&a 2e&a 3e&a 4e&a   1e&a 2e&a 3e&a 4e&a
          hat    x.x. x.x. x.x. x.x.   R.R. R.R. R.R. R.R.
          snare  X!.. X!.. X!.. X!..   L... L... L... L...
          kick   x... x.!. x... x...   R... R... R... R...
        Bar 4
                 1e&a 2e&a 3e&a 4e&a   1e&a 2e&a 3e&a 4e&a
          hat    x.x. x.x. x.x. x.o.   R.R. R.R. R.R. R.R.
          snare  X!.. X!.. X!.. X!..   L... L... L... L...
          kick   x... x.!. x... x...   R... R... R... R...

      Solo: 2 bars, energy 5 (186 bpm, 4 beats to the bar, eighths swung 60%)
        Bar 5
                 1e&a 2e&a 3e&a 4e&a   1e&a 2e&a 3e&a 4e&a
          hat    x.x. x.x. x.x. x.x.   R.R. R.R. R.R. R.R.
          snare  X!.. X!.. X!.. X!..   L... L... L... L...
          kick   x... x.!. x... x...   R... R... R... R...
        Bar 6: fill into Bridge
                 1e&a 2e&a 3e&a 4e&a   1e&a 2e&a 3e&a 4e&a
          hat    x.x. x.x. x.x. ....   R.R. R.R. R.L. ....
          tom1   .... .... .... .x..   .... .... .... .L..
          tom2   .... .... .... ..!.   .... .... .... ....
          snare  X!.. X!.. X!.. X...   L... L... L... R...
          kick   x... x.!. x... x...   R... R... R... R...

      Bridge: 2 bars, energy 3 (80 bpm, 4 beats to the bar, eighths swung 60%)
        Bar 7
                 1e&a 2e&a 3e&a 4e&a   1e&a 2e&a 3e&a 4e&a
          crash  X... .... .... ....   R... .... .... ....
          hat    ..x. x.x. x.x. x.x.   ..R. R.R. R.R. R.R.
          snare  X... X... X... X...   L... L... L... L...
          kick   x... .... x... ....   R... .... R... ....
        Bar 8: fill into Outro
                 1e&a 2e&a 3e&a 4e&a   1e&a 2e&a 3e&a 4e&a
          hat    x.x. .... .... ....   R.R. .... .... ....
          tom1   .... .... .... .x..   .... .... .... .L..
          tom2   .... .... .... ..x.   .... .... .... ..R.
          snare  X... X.x. X.x. X...   L... L.L. L.L. R...
          floor  .... X.x. X.x. ....   .... R.R. R.R. ....
          kick   x... x... x... x...   R... R... R... R...

      Outro: 2 bars, energy 5 (80 bpm, 4 beats to the bar, eighths swung 60%)
        Bar 9
                 1e&a 2e&a 3e&a 4e&a   1e&a 2e&a 3e&a 4e&a
          crash  X... .... .... ....   R... .... .... ....
          ride   ..x. x.x. x.x. x.x.   ..R. R.R. R.R. R.R.
          snare  Xg.. Xg.. Xg.. Xg..   LL.. LL.. LL.. LL..
          kick   x... x.x. x... x...   R... R.R. R... R...
          pedal  .... x... .... x...   .... L... .... L...
        Bar 10: ending
                 1e&a 2e&a 3e&a 4e&a   1e&a 2e&a 3e&a 4e&a
          crash  .... .... .... X...   .... .... .... R...
          ride   x.x. x.x. .... ....   R.R. R.R. .... ....
          snare  Xg.. Xg.. Xx.. ....   LL.. LL.. RL.. ....
          floor  .... .... ..x. ....   .... .... ..R. ....
          kick   x... x.x. x... x...   R... R.R. R... R...
          pedal  .... x... .... x...   .... L... .... L...

      10 bars in 0:19. Dropped: 20 ornaments and 0 main beats.
      """,
  )
}

test "one sixteenth keeps every bar of its groove on the hat" with scenarios {
  text = """
    tempo 100
    hat   xx xx xx xx | xx xx xx x.xx
    snare . X . X
    kick  x . x .
    section Chorus, 4 bars, energy 5
    """
  expect_output(
    text,
    "100 bpm, 4 beats to the bar, straight",
    """
      Chorus: 4 bars, energy 5
        Bars 1, 3
                 1e&a 2e&a 3e&a 4e&a   1e&a 2e&a 3e&a 4e&a
          hat    x.x. x.x. x.x. x.x.   R.R. R.R. R.R. R.R.
          snare  .... X..g .... X..g   .... L..L .... L..L
          kick   x... x.x. x... x...   R... R.R. R... R...
        Bar 2
                 1e&a 2e&a 3e&a 4e&a   1e&a 2e&a 3e&a 4e&a
          hat    x.x. x.x. x.x. x.ox   R.R. R.R. R.R. R.RR
          snare  .... X..g .... X..g   .... L..L .... L..L
          kick   x... x.x. x... x...   R... R.R. R... R...
        Bar 4: ending
                 1e&a 2e&a 3e&a 4e&a   1e&a 2e&a 3e&a 4e&a
          crash  .... .... .... X...   .... .... .... L...
          hat    x.x. x.x. .... ....   R.R. R.R. .... ....
          snare  .... X..g Xx.. ....   .... L..L RL.. ....
          floor  .... .... ..xx ....   .... .... ..RR ....
          kick   x... x.x. x... x...   R... R.R. R... R...

      4 bars in 0:09. Dropped: 0 ornaments and 0 main beats.
      """,
  )
}

test "a ghost note that's never reached keeps its own groove on the hat, and no other"
    with scenarios {
  text = """
    tempo 90
    hat   xx xx xx xx | xx xx xx xx | xx xx xx x.xg
    snare . X . X
    groove even
    hat   xx xx xx xx
    snare . X . X
    section Chorus, 2 bars, energy 5
    section Outro, 2 bars, energy 5, groove even
    """
  expect_output(
    text,
    "90 bpm, 4 beats to the bar, straight",
    """
      Chorus: 2 bars, energy 5
        Bar 1
                 1e&a 2e&a 3e&a 4e&a   1e&a 2e&a 3e&a 4e&a
          hat    x.x. x.x. x.x. x.x.   R.R. R.R. R.R. R.R.
          snare  .... X..g .... X..g   .... L..L .... L..L
          kick   x... x.x. x... x...   R... R.R. R... R...
        Bar 2: fill into Outro
                 1e&a 2e&a 3e&a 4e&a   1e&a 2e&a 3e&a 4e&a
          hat    x.x. x.x. .... ....   R.R. R.R. .... ....
          snare  .... X..g Xxxx Xx..   .... L..L RLRL RL..
          floor  .... .... .... ..xx   .... .... .... ..RR
          kick   x... x.x. x... x...   R... R.R. R... R...

      Outro: 2 bars, energy 5, groove even
        Bar 3
                 1e&a 2e&a 3e&a 4e&a   1e&a 2e&a 3e&a 4e&a
          crash  X... .... .... ....   L... .... .... ....
          ride   ..x. x.x. x.x. x.x.   ..R. R.R. R.R. R.R.
          snare  .... X..g .... X..g   .... L..L .... L..L
          kick   x... x.x. x... x...   R... R.R. R... R...
          pedal  .... x... .... x...   .... L... .... L...
        Bar 4: ending
                 1e&a 2e&a 3e&a 4e&a   1e&a 2e&a 3e&a 4e&a
          crash  .... .... .... X...   .... .... .... L...
          ride   x.x. x.x. .... ....   R.R. R.R. .... ....
          snare  .... X..g Xx.. ....   .... L..L RL.. ....
          floor  .... .... ..xx ....   .... .... ..RR ....
          kick   x... x.x. x... x...   R... R.R. R... R...
          pedal  .... x... .... x...   .... L... .... L...

      4 bars in 0:10. Dropped: 0 ornaments and 0 main beats.
      """,
  )
}

test "a dot that's left out is named beside the row that it clashes with" with scenarios {
  text = """
    tempo 100
    hat   xx xx xx xx
    snare . X . X
    kick  x... .... x.. ....
    section Verse, 4 bars, energy 3
    """
  expect_mistake(
    text,
    ":2: a groove with triplets can't have a beat of 2 marks (the first triplet is 'x..' on line 4)",
  )
}
