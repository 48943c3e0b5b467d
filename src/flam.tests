import ./chart
import ./rehearsal { Part, rehearse }
import ./song

// Returns the time, hand, mark and volume of each stroke that's played on the snare.
fn snare_strokes(text: Str) -> List<Text> {
  played = rehearse(song.read(text)).played
  var strokes = List<Text>()
  for at, note in played.notes {
    if note.drum == :snare and played.limbs[at] is some(limb) {
      strokes.push("{note.time} {limb.name} {note.hit.touch.mark} {note.hit.volume}")
    }
  }

  strokes
}

fn printed(text: Str) -> Text {
  tune = song.read(text)
  Part { passages, played } = rehearse(tune)
  chart.draw(tune, passages, played)
}

// With this last, a song has no ending to take the place of its groove.
const click = "section Click, 1 bar, energy 0, no cue"
const one_bar = "section A, 1 bar, energy 3\n{click}"

test "the other hand plays a ghost note 30 ms early, at any tempo, swing and energy" {
  (tempo, swing, due) = each((20, 50, 4_500_000), (100, 50, 900_000), (400, 75, 262_500))
  (energy, volume) = each((1, 55), (2, 68), (3, 80), (4, 90), (5, 100))
  text = "tempo {tempo}\nswing {swing}\nsnare . .f .\nsection A, 1 bar, energy {energy}\n{click}"
  expect snare_strokes(text)
    == ["{due - 30_000} right_hand g {volume}", "{due} left_hand f {volume}"]
}

test "a grace note that sounds in the section before belongs to its own" {
  text = """
    tempo 60
    kick x x
    groove stop
    snare f .
    section A, 1 bar, energy 1
    section B, 1 bar, energy 3, groove stop, tempo 200, no cue
    {click}
    """
  expect snare_strokes(text) == ["1970000 right_hand g 80", "2000000 left_hand f 80"]
  expect printed(text).count("snare") == 1
    and printed(text).contains("snare  f... ....   L... ....")
}

test "a flam on the song's first beat is on time, and only has its grace note after a count-in" {
  text = "tempo 60\nsnare f .\n{one_bar}"
  expect snare_strokes(text) == ["0 left_hand f 80"]
  expect printed(text).contains("snare  X... ....   L... ....")
  expect printed(text).ends_with("Dropped: 1 ornament and 0 main beats.\n")
  expect printed("section In, 1 bar, energy 0\n{text.replace("energy 3", "energy 3, no cue")}")
    .contains("snare  f... ....   L... ....")
}

test "a flam under a written hat loses its grace note, and prints as the accent that's heard" {
  text = "tempo 60\nhat x x .\nsnare . f f\n{one_bar}"
  expect snare_strokes(text)
    == ["1000000 left_hand f 80", "1970000 right_hand g 80", "2000000 left_hand f 80"]
  expect printed(text).contains("hat    x... x... ....   R... R... ....")
  expect printed(text).contains("snare  .... X... f...   .... L... L...")
  expect printed(text).ends_with("Dropped: 1 ornament and 0 main beats.\n")
}

test "a hand that's quick enough for both notes still leaves the grace note to the other" {
  text = "tempo 60\nhand-limit {each(1, 30)}\nhat . x .\nsnare . f f\n{one_bar}"
  expect snare_strokes(text)
    == ["1000000 left_hand f 80", "1970000 right_hand g 80", "2000000 left_hand f 80"]
}

test "a fill or an ending that replaces a flam takes its grace note too" {
  text = "tempo 60\nsnare . . f f\nsection A, 1 bar, energy 3\nsection B, 1 bar, energy 3"
  expect snare_strokes(text) == snare_strokes(text.replace("f f", ". ."))
  expect printed(text).ends_with("Dropped: 0 ornaments and 0 main beats.\n")
}
