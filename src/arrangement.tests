import ./helpers { compose_freely, marks_of }
import ./note { Touch }
import ./plans { Plan }
import ./rehearsal { rehearse }
import ./song { Energy }
import ./written { added_eighths }

const two_bar_groove = """
  tempo 60
  swing 75
  kick  x. .. | .x ..
  section A, 3 bars, energy 3
  section B, 2 bars, energy 3
  """

test "each section starts the groove again" {
  rows = compose_freely(song.read(two_bar_groove))
    .map(passage => passage.bars.map(bar => marks_of(bar, :kick, 4)).join("|"))
  expect rows == ["x... ....|..x. ....|x... x...", "x... ....|..x. X..."]
}

test "bars are counted through the sections, and notes are swung" {
  tune = song.read(two_bar_groove)
  played = play(tune, compose_freely(tune), _ => :optional)
  main_beats = played.notes.filter(note => note.hit.role == :main)
  expect main_beats.map(note => (note.bar, note.time / 1000))
    == [(0, 0), (1, 2750), (2, 4000), (3, 6000), (4, 8750)]
  expect played.limbs.all(limb => limb is not none)
}

test "each section leads into the next, apart from a count-in, and the last one ends the song" {
  tune = song.read("""
    tempo 100
    hat x x x x
    section Count-in, 1 bar, energy 0
    section Verse, 2 bars, energy 2
    section Break, 2 bars, energy 0
    section Chorus, 1 bar, energy 4
    """)
  passages = compose_freely(tune)
  expect passages.map(passage => passage.cue)
    == [:groove, :fill_into("Break"), :fill_into("Chorus"), :ending]
  expect passages.map(passage => passage.bars[0].has(0, :crash)) == [false, true, false, true]
  expect passages.flat_map(passage => passage.bars.map(bar => bar.plays(:snare)))
    == [false, false, true, false, true, true]
}

test "a single bar of energy 0 is a count-in in mid-song too" {
  passages = compose_freely(song.read("""
    tempo 100
    hat xx xx xx xx
    section Verse, 2 bars, energy 2
    section Break, 1 bar, energy 0
    section Chorus, 1 bar, energy 4
    """))
  bar = passages[1].bars[0]
  expect passages[1].cue == :groove and marks_of(bar, :hat, 4) == "X... x... x... x..."
  expect Drum.all.filter(drum => bar.plays(drum)) == [:hat]
}

fn compose_sections(sections: Str) -> List<Passage> {
  compose_freely(song.read("tempo 100\nhat x x x x\n{sections}"))
}

test "a section with no cue has no fill before it and no arrival, and keeps all else" {
  passages = compose_sections("""
    section Intro, 1 bar, energy 3, no cue
    section Verse, 1 bar, energy 3, no cue
    section Chorus, 5 bars, energy 5, no cue
    section Count-in, 1 bar, energy 0
    section Outro, 1 bar, energy 3, no cue
    """)
  expect passages.map(passage => passage.cue)
    == [:groove, :groove, :fill_into("Count-in"), :groove, :ending]
  expect Drum.all.filter(drum => passages[1].bars[0].plays(drum)) == [:hat]
  expect marks_of(passages[2].bars[0], :kick, 4) == "x... x.x. x... x..."
  expect passages[2].bars.map(bar => bar.has(0, :crash)) == [false, false, false, false, true]
}

test "on the first section, no cue does nothing" {
  rest = "\nsection B, 2 bars, energy 4"
  expect compose_sections("section A, 2 bars, energy 3, no cue{rest}")
    == compose_sections("section A, 2 bars, energy 3{rest}")
}

// Returns a row of three bars of two beats, with a mark for each step.
fn row_of(per_beat: Int, mark_at: fn(Int) -> Text) -> Text {
  beats =
    List.filled_by(6 * per_beat, step => mark_at(step)).chunks(per_beat).map(beat => beat.join(""))
  beats.chunks(2).map(bar => bar.join(" ")).join(" | ")
}

test "at energy 5, a hat moves to the ride unless its bar has one or its groove is busy" {
  (per_beat, between_eighths) = each((3, ".x."), (4, ".x.x"))
  (extra, mark) = (each(0..6 * per_beat), each("x", "g"))
  ride_bar = each(0..=3)  // The last of these is past the groove's end.
  hat = row_of(per_beat, step => if step == extra {
    mark
  } else if step % per_beat == 0 {
    "x"
  } else {
    "."
  })

  ride = row_of(per_beat, step => if step == 2 * per_beat * ride_bar { "x" } else { "." })
  is_busy = between_eighths[extra % per_beat] == 'x'

  passages = compose_freely(song.read("""
    tempo 60
    hat {hat}
    ride {ride}
    groove even
    hat xx xx
    section A, {each(1, 3, 4)} bars, energy 5
    section B, 2 bars, energy 5, groove even
    """))
  for position, bar in passages[0].bars {
    has_ride = position % 3 == ride_bar
    moves = not is_busy and not has_ride
    expect (bar.plays(:hat), bar.plays(:ride), bar.plays(:pedal))
      == (not moves, moves or has_ride, moves)
  }

  expect passages[1].bars.all(bar => bar.plays(:ride) and not bar.plays(:hat))
}

test "eighths are added on a bar's busier cymbal, wherever neither has a mark" (plan: Plan) {
  var added = List<(Int, Int, Drum)>()
  for note in rehearse(song.read(plan.text())).played.notes {
    own = note.hit.as_written(note.drum)
    if note.hit.role == :ornament and own.drum is :hat | :ride and own.touch != :ghost {
      added.push((note.bar, note.step, own.drum))
    }
  }

  expect added == added_eighths(plan)
}

test "a section with no cue is composed as the first is, and the one before it runs to its end" (
  plan: Plan,
) {
  tune = song.read(plan.text())
  passages = compose_freely(tune)
  for at in 1..tune.sections.size {
    if not plan.change(at).no_cue { continue }
    expect passages[at].bars[0].steps[0] == played_alone(plan, at)[0].steps[0]

    // The first step is left out, since the section before may have its own arrival there.
    last = passages[at - 1].bars.size - 1
    expect passages[at - 1].bars[last].steps[1..] == played_alone(plan, at - 1)[last].steps[1..]
  }
}

// Returns a section's bars from a song that has its groove and settings, and goes on for longer.
fn played_alone(plan: Plan, section: Int) -> List<Bar> {
  (bars, energy) = plan.sections[section]
  tune = song.read("section A, {bars + 1} bars, energy {energy}\n{plan.in_section(section).text()}")
  compose_freely(tune)[0].bars
}

type LongSection = Int where 5 <= it <= 40

test "inside a section, the only crash that's added is energy 5's, every four bars" (
  plan: Plan,
  bars: LongSection,
) {
  level: Energy = each(1..=5)
  first = "section Intro, {plan.sections[0].0} bars, energy {plan.sections[0].1}"
  tune = song.read("{first}\nsection Long, {bars} bars, energy {level}\n{plan.text()}")
  groove = tune.sections[1].groove.bars

  var added = List<(Int, Int, Touch)>()
  for note in rehearse(tune).played.notes {
    position = note.bar - tune.sections[0].bars
    if note.drum != :crash or not 0 < position < bars { continue }
    if not groove[position % groove.size].has(note.step, :crash) {
      added.push((position, note.step, note.hit.touch))
    }
  }

  var due = List<(Int, Int, Touch)>()
  for position in 4..bars by 4 {
    if level == 5 and not groove[position % groove.size].has(0, :crash) {
      due.push((position, 0, :normal))
    }
  }

  expect added == due
}
