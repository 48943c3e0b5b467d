// These tests run the real main on a simulated machine. So do those in songs/, which hold whole
// charts by subject, and use the helpers here.
import server/scenarios { CommandResult, read_file, read_file_bytes, run_command }
import ./kit { Drum }
import ./listener
import ./plans { Plan }
import ./reader { read_chart }

pub fn with_song(text: Str, scene: fn()) {
  scenarios.run(main, autostart: false, files: [("song", text)], scene)
}

// Expects all that's printed for a song. `sections` is what follows the legend, and `lost` is how
// many main beats are warned of.
pub fn expect_output(
  text: Str,
  first_line: Str,
  sections: Str,
  has_flam: Bool = false,
  lost: Int = 0,
) {
  flam = if has_flam { "f flam, " } else { "" }
  expected = """
    {first_line}
    x stroke, X accent, {flam}g ghost note, o open hat, ! dropped since no limb is free
    R right, L left: feet on the kick and the pedal, and hands on the rest

    {sections}

    """
  beats = lost.with_noun("main beat", "main beats")
  warning = "drummer: dropped {beats} that no limb is free for (marked !)\n"
  with_song("{text}\n", () => {
    expect run_command("song")
      == CommandResult { stdout: expected, stderr: if lost > 0 { warning } else { "" } }
  })
}

// Expects a song to be refused, with no chart and no WAV. `complaint` follows the file's name.
pub fn expect_mistake(text: Str, complaint: Str) {
  with_song(text, () => {
    expect run_command(each("song", "song -o out.wav"))
      == CommandResult { exit_code: 1, stderr: "drummer: song{complaint}\n" }
    expect read_file_bytes("out.wav") is none
  })
}

// Runs the command, checks its WAV against its chart, and returns the chart.
fn listen_to(plan: Plan, text: Str) -> Text {
  notes = rehearsal.rehearse(song.read(text)).played.notes.filter(note => not note.is_grace)
  volumes = Map.of(notes, note => ((note.bar, note.step, note.drum), note.hit.volume))
  var printed = ""
  with_song(text, () => {
    printed = run_command("song -o out.wav").stdout
    listener.expect_to_hear(
      plan,
      read_chart(plan, printed).played(plan),
      stroke => volumes[(stroke.bar, stroke.step, stroke.drum)],
      read_file_bytes("out.wav") else panic("no WAV was saved"),
    )
  })

  printed
}

const rock = """
  tempo 120
  hat   xx xx xx xo
  snare .. X. ...g X.
  kick  x. .. xx ..
  section Verse, 4 bars, energy 3
  """

test "prints the pattern with its sticking" with scenarios {
  expected = """
    120 bpm, 4 beats to the bar, straight
    x stroke, X accent, g ghost note, o open hat, ! dropped since no limb is free
    R right, L left: feet on the kick and the pedal, and hands on the rest

    Verse: 4 bars, energy 3
      Bars 1-3
               1e&a 2e&a 3e&a 4e&a   1e&a 2e&a 3e&a 4e&a
        hat    x.x. x.x. x.x. x.o.   R.R. R.R. R.R. R.R.
        snare  .... X... ...g X...   .... L... ...L L...
        kick   x... .... x.x. ....   R... .... R.R. ....
      Bar 4: ending
               1e&a 2e&a 3e&a 4e&a   1e&a 2e&a 3e&a 4e&a
        crash  .... .... .... X...   .... .... .... R...
        hat    x.x. x.x. .... ....   R.R. R.R. .... ....
        snare  .... X... Xx.. ....   .... L... RL.. ....
        floor  .... .... ..xx ....   .... .... ..RL ....
        kick   x... .... x... X...   R... .... R... R...

    4 bars in 0:08. Dropped: 0 ornaments and 0 main beats.

    """
  with_song(rock, () => {
    expect run_command("song") == CommandResult { stdout: expected }
  })
}

test "at speed, the ghost note goes and the backbeat stays" with scenarios {
  with_song(rock.replace("120", "190"), () => {
    run = run_command("song")
    expect run.stdout.contains("snare  .... X... ...! X...   .... L... .... L...")
    expect run.stderr == ""
  })
}

test "warns of main beats that can't be played" with scenarios {
  with_song("tempo 200\nkick xx.. . . .\nsection A, 1 bar, energy 3", () => {
    run = run_command("song")
    expect run.exit_code == 0 and run.stdout.contains("kick   x!..")
    expect run.stderr == "drummer: dropped 1 main beat that no limb is free for (marked !)\n"
  })
}

test "each failure has a message and an exit code" with scenarios {
  with_song("\ntempo 0", () => {
    expect run_command("song") == CommandResult {
      exit_code: 1,
      stderr: "drummer: song:2: the tempo must be a whole number from 20 to 400\n",
    }

    expect run_command("x")
      == CommandResult { exit_code: 2, stderr: "drummer: \"x\": no such file or folder\n" }
    expect run_command("").exit_code == 2
    expect run_command("--help").stdout.contains("usage")
  })
}

test "saves the song's bars and three seconds of ring as a WAV" with scenarios {
  with_song(rock, () => {
    expect run_command("song {each("-o", "--wav")} out.wav") == run_command("song")
    expect read_file_bytes("out.wav")?.size == 44 + (8 + 3) * 44_100 * 4
  })
}

test "never saves over the song" with scenarios {
  text =
    each(rock, "tempo 100\nhat   xx xx xx xo\nsnare . X . X\nsection Verse, 2 bars, energy 3\n")
  with_song(text, () => {
    run = run_command("song -o ./song")
    expect run.exit_code == 2 and run.stderr.contains("the WAV would overwrite the song")
    expect run.stdout == "" and read_file("song") == text
  })
}

// Slower songs would only take longer to mix. test/listen.py has one.
type Brisk = Int where 120 <= it <= 400

test "the WAV has each printed stroke, on its drum, and nothing else" (plan: Plan, tempo: Brisk)
    with scenarios {
  set_time_limit(120s)
  brisk = Plan { ..plan, tempo }
  _ = listen_to(brisk, brisk.text())
}

test "so it does with every drum and mark, and with bars that are drawn once for several"
    with scenarios {
  plan = Plan {
    tempo: 150,
    swing: 58,
    pairing: :sixteenths,
    beats_after_first: 2,
    groove_bars: 2,
    style: :scatter,
    hand: 60,
    foot: 130,
    seed: 1,
    sections: [(5, 3), (1, 0), (5, 5)],
  }

  printed = listen_to(plan, plan.text_with("""
    crash x . .     | . . .
    ride  . . .     | x X g
    hat   . o. xo   | . . .
    tom1  . . x     | . . .
    tom2  . . .     | .X . .
    floor . . .     | . .x .
    snare . X..g .  | . . Xf
    kick  xx.. . x  | X . .
    pedal . .x .    | x . .
    """))
  strokes = read_chart(plan, printed).strokes
  expect printed.contains("Bars 1, 3") and printed.contains("Bars 2, 4")
  expect Drum.all.all(drum => strokes.any(stroke => stroke.drum == drum and stroke.mark != '!'))
  expect "xXfgo!".bytes.all(mark => strokes.any(stroke => stroke.mark == mark))
}
