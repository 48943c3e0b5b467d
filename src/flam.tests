import ./arrangement
import ./helpers { chart_of, compose_freely }
import ./plans { Plan, rushed_plans }
import ./reader { reading_of }
import ./rehearsal { rehearse }
import ./song

// Returns the time, hand, mark and volume of each stroke that's played on the snare.
fn snare_strokes(text: Str) -> List<Text> {
  played = rehearse(song.read(text)).played
  var strokes = List<Text>()
  for at, note in played.notes {
    if note.drum == :snare and played.limbs[at] is some(limb) {
      strokes.push("{note.time} {limb.name} {note.hit.touch.mark} {note.hit.volume}")
    }
  }

  strokes
}

// With this last, a song has no ending to take the place of its groove.
const click = "section Click, 1 bar, energy 0, no cue"
const one_bar = "section A, 1 bar, energy 3\n{click}"

test "the other hand plays a ghost note 30 ms early, at any tempo, swing and energy" {
  (tempo, swing, due) = each((20, 50, 4_500_000), (100, 50, 900_000), (400, 75, 262_500))
  (energy, volume) = each((1, 55), (2, 68), (3, 80), (4, 90), (5, 100))
  text = "tempo {tempo}\nswing {swing}\nsnare . .f .\nsection A, 1 bar, energy {energy}\n{click}"
  expect snare_strokes(text)
    == ["{due - 30_000} right_hand g {volume}", "{due} left_hand f {volume}"]
}

test "a grace note that sounds in the section before belongs to its own" {
  text = """
    tempo 60
    kick x x
    groove stop
    snare f .
    section A, 1 bar, energy 1
    section B, 1 bar, energy 3, groove stop, tempo 200, no cue
    {click}
    """
  expect snare_strokes(text) == ["1970000 right_hand g 80", "2000000 left_hand f 80"]
  expect chart_of(text).count("snare") == 1
    and chart_of(text).contains("snare  f... ....   L... ....")
}

test "a flam on the song's first beat is on time, and only has its grace note after a count-in" {
  text = "tempo 60\nsnare f .\n{one_bar}"
  expect snare_strokes(text) == ["0 left_hand f 80"]
  expect chart_of(text).contains("snare  X... ....   L... ....")
  expect chart_of(text).ends_with("Dropped: 1 ornament and 0 main beats.\n")
  expect chart_of("section In, 1 bar, energy 0\n{text.replace("energy 3", "energy 3, no cue")}")
    .contains("snare  f... ....   L... ....")
}

test "a flam under a written hat loses its grace note, and prints as the accent that's heard" {
  text = "tempo 60\nhat x x .\nsnare . f f\n{one_bar}"
  expect snare_strokes(text)
    == ["1000000 left_hand f 80", "1970000 right_hand g 80", "2000000 left_hand f 80"]
  expect chart_of(text).contains("hat    x... x... ....   R... R... ....")
  expect chart_of(text).contains("snare  .... X... f...   .... L... L...")
  expect chart_of(text).ends_with("Dropped: 1 ornament and 0 main beats.\n")
}

test "a hand that's quick enough for both notes still leaves the grace note to the other" {
  text = "tempo 60\nhand-limit {each(1, 30)}\nhat . x .\nsnare . f f\n{one_bar}"
  expect snare_strokes(text)
    == ["1000000 left_hand f 80", "1970000 right_hand g 80", "2000000 left_hand f 80"]
}

test "a fill or an ending that replaces a flam takes its grace note too" {
  text = "tempo 60\nsnare . . f f\nsection A, 1 bar, energy 3\nsection B, 1 bar, energy 3"
  expect snare_strokes(text) == snare_strokes(text.replace("f f", ". ."))
  expect chart_of(text).ends_with("Dropped: 0 ornaments and 0 main beats.\n")
}

test "the hands swap if only that leaves time for the grace note" {
  text = "tempo 100\nhat ...x .\nsnare . f\n{one_bar}"
  expect chart_of(text.replace(". f", ". X")).contains("snare  .... X...   .... L...")
  expect chart_of(text).contains("hat    ...x ....   ...R ....")
  expect chart_of(text).contains("snare  .... f...   .... R...")
}

test "the accent has the hand that an X would, however little time the grace note has to spare" {
  (drum, tempo) = each(("snare", 180), ("tom1", 177), ("tom2", 156), ("floor", 144))
  hands = ["f", "X"].map(mark => {
    played = rehearse(song.read("tempo {tempo}\nhat xx .x\n{drum} . {mark}\n{one_bar}")).played
    expect played.limbs.all(limb => limb is not none)
    played.limbs[
      played.notes.find_last_where(note => note.drum.name == drum) else panic("no accent")
    ]
  })

  expect hands[0] == hands[1]
}

test "a grace note outranks the hat that energy 4 adds, and the crash that energy 5 does" {
  thick = chart_of("tempo 90\nhat xx .x\nsnare . f\nsection A, 1 bar, energy 4\n{click}")
  expect thick.contains("hat    x.x. !.x.") and thick.contains("snare  .... f..g")
  driven = chart_of("tempo 90\nsnare f .\nsection A, 5 bars, energy 5\n{click}")
  expect driven.contains("crash  !... ....   .... ....\n    snare  f..g ....")
}

test "a section's opening crash outranks a grace note" {
  text = "tempo 90\nsnare f .\nsection In, 1 bar, energy 0\n{one_bar}"
  expect chart_of(text).contains("crash  X... ....   R... ....\n    snare  X... ....   L... ....")
}

test "a flam whose accent is dropped is silent, and both of its notes are counted" {
  text = "tempo 160\ntom1 . X\nfloor . X\nsnare ...f .\n{one_bar}"
  expect snare_strokes(text) == [] and chart_of(text).contains("snare  ...! ....")
  expect chart_of(text).ends_with("Dropped: 1 ornament and 1 main beat.\n")
}

test "a grace note may come before the last stroke of the bar before" {
  text = """
    tempo 400
    swing 75
    hand-limit 1
    snare . ...x | f .
    section A, 2 bars, energy 3
    {click}
    """
  expect snare_strokes(text)
    == ["270000 left_hand g 80", "281250 left_hand x 80", "300000 right_hand f 80"]
  expect chart_of(text).contains("snare  .... ...x") and chart_of(text).contains("snare  f... ....")
}

fn composed(plan: Plan) -> List<Note> {
  tune = song.read(plan.text())
  arrangement.play(tune, compose_freely(tune), _ => :skipped).notes
}

test "apart from its grace notes, a song is composed and timed as if each f were an X" (
  plan: Plan,
) {
  var notes = composed(Plan { ..plan, has_flams: true }).filter(note => not note.is_grace)
  for edit note in notes {
    if note.hit.touch == :flam { note.hit.touch = :accent }
  }

  expect notes == composed(Plan { ..plan, has_flams: false })
}

test "if no grace note is heard, the pattern and sticking are as if each f were an X" (
  any_plan: Plan,
  seed: u16,
) {
  set_time_limit(120s)
  for plan in rushed_plans(seed) + [any_plan] {
    with_flams = reading_of(Plan { ..plan, has_flams: true })
    if with_flams.strokes.any(stroke => stroke.mark == 'f') { continue }
    expect with_flams == reading_of(Plan { ..plan, has_flams: false })
  }
}
