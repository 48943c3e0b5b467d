import ./helpers { marks_of }
import ./song

// Returns the rows of a groove's bar at some energy.
fn shaped(groove: Str, energy: Energy, position: Size = 0) -> List<Text> {
  tune = song.read("tempo 100\nsection A, 1 bar, energy 3\n{groove}")
  written = tune.sections[0].groove
  bar = shape(tune.meter, written.bars[0], energy, position, may_ride: not written.has_busy_hat)
  Drum.all
    .filter(drum => bar.plays(drum))
    .map(drum => "{drum.name} {marks_of(bar, drum, tune.meter.steps_per_beat())}")
}

const rock = "hat xx xx xx xx\nsnare . X .g.. X\nkick x..x . xx ."

test "each energy has its own version of a rock beat" {
  expect shaped(rock, 0) == ["hat X... x... x... x..."]
  expect shaped(rock, 1)
    == ["hat x... x... x... x...", "snare .... X... .... X...", "kick x... .... x... ...."]
  expect shaped(rock, 2)
    == ["hat x.x. x.x. x.x. x.x.", "snare .... X... .... X...", "kick x... .... x.x. ...."]
  expect shaped(rock, 3)
    == ["hat x.x. x.x. x.x. x.x.", "snare .... X... .g.. X...", "kick x..x .... x.x. ...."]
  expect shaped(rock, 4, position: 1)
    == ["hat x.x. x.x. x.x. x.o.", "snare .... X..g .g.. X..g", "kick x..x ..x. x.x. ...."]
  expect shaped(rock, 5, position: 4) == [
    "crash x... .... .... ....",
    "ride x.x. x.x. x.x. x.x.",
    "snare .... X..g .g.. X..g",
    "kick x..x x.x. x.x. x...",
    "pedal .... x... .... x...",
  ]
}

test "thinning keeps accents, and a drum that's only off the beat" {
  expect shaped("hat .x .x\nkick x..X .x", 1) == ["hat ..x. ..x.", "kick x..X ...."]
}

test "each energy treats a flam as an accent" {
  level: Energy = each(0..=5)
  groove = "hat xx xx xx\nsnare f.xg .f.. x\ntom1 ...f .x ."
  expect shaped(groove, level).map(row => row.replace("f", "X"))
    == shaped(groove.replace("f", "X"), level)
  expect shaped(groove, 1)[1..] == ["tom1 ...f .... ....", "snare f... .f.. x..."]
}

test "a shuffle's ghost notes go in the middle of the triplet" {
  expect shaped("swing 66\nsnare . X", 4).has("snare .... Xg..")
  expect shaped("snare ... X", 4).has("snare ... Xg.")
}

test "sixteenths stay on the hat" {
  expect shaped("hat xxxx xxxx", 5) == ["hat xxxx xxxx", "kick x.x. x..."]
}

test "a ghost note counts for its cymbal, and keeps the other off its step" {
  rows = shaped("ride x . .\nhat . g g", each(4, 5))
  expect rows[..2] == ["ride x... .... ....", "hat ..x. g.x. g.x."]
  expect shaped("ride ..g ...\nhat x x", 4)[..2] == ["ride ..g ...", "hat x.. x.x"]
}

// A flam on the hat is refused.
type HatTouch = Touch where it != :flam

// The claims leave out ghost notes, since they aren't main beats.
test "any hat keeps its mark on the ride, but an open one is an accent" (
  touches: [HatTouch; 6],
  position: u16,
) {
  var marks = touches.map(touch => touch.mark)
  hat = marks.chunks(2).map(beat => beat.join("")).join(" ")
  if position % 2 == 1 { marks[5] = "o" }
  ride = marks.chunks(2).map(beat => "{beat[0]}.{beat[1]}.").join(" ").replace("o", "X")
  expect shaped("hat {hat}", 5, position).has("ride {ride}")
}

type Step = Int where 0 <= it <= 11
type Level = Int where 1 <= it <= 4

test "more energy never loses a stroke, and all that it adds are ornaments" (
  hits: [(Step, Drum, Hit)],
  has_triplets: Bool,
  level: Level,
  position: u8,
) {
  meter = if has_triplets {
    Meter { tempo: 100, beats: 4, feel: :triplets }
  } else {
    Meter { tempo: 100, beats: 3, feel: :eighths(50) }
  }

  var written = Bar.silent(12)
  for (step, drum, hit) in hits { written.set(step, drum, hit) }

  less = shape(meter, written, level, position, may_ride: true)
  more = shape(meter, written, level + 1, position, may_ride: true)
  hat_moved = less.plays(:hat) and not more.plays(:hat)
  for step in 0..12 {
    for drum in Drum.all {
      moved = if hat_moved and drum == :hat { Drum.ride } else { drum }
      if less.get(step, drum) is some(hit) { expect more.get(step, moved)?.role == hit.role }
      if more.get(step, moved)?.role == :main and not (hat_moved and drum == :ride) {
        expect written.get(step, drum)?.role == :main
      }
    }
  }
}
