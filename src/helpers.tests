// What the tests of several modules share.
import ./arrangement { Freedom, Passage }
import ./bar { Bar }
import ./chart
import ./kit { Drum, Limb, Limits }
import ./note { Hit, Note, Role, Touch }
import ./performance { Performance }
import ./rehearsal { Part }
import ./song { Song }
import ./sticking
import ./timing { Meter, Microseconds }

// Returns a note that's on the song's first step, whatever its time.
pub fn note_at(time: Microseconds, drum: Drum, role: Role = :main, touch: Touch = :normal) -> Note {
  Note { time, bar: 0, step: 0, step_of_beat: 0, drum, hit: Hit { touch, role } }
}

// Returns a note on a step of the song's first bar.
pub fn note_on(
  meter: Meter,
  step: Size,
  drum: Drum,
  role: Role = :main,
  touch: Touch = :normal,
) -> Note {
  note = note_at(meter.time_of(0, step), drum, role, touch)
  Note { ..note, step, step_of_beat: step % meter.steps_per_beat() }
}

// Returns one drum's marks as a song file has them, such as "x.x. X..g".
pub fn marks_of(bar: Bar, drum: Drum, steps_per_beat: Int) -> Text {
  marks = List.filled_by(bar.steps.size, step => bar.get(step, drum)?.touch.mark else ".")
  marks.chunks(steps_per_beat).map(beat => beat.join("")).join(" ")
}

pub fn compose_freely(tune: Song) -> List<Passage> {
  arrangement.compose(tune, List.filled(tune.sections.size, Freedom.full))
}

// Returns the sticking that's proposed if any note may be dropped.
pub fn propose_freely(limits: Limits, notes: [Note]) -> List<Limb?> {
  sticking.propose(limits, notes, _ => :optional)
}

// A song's chart, and the performance that it shows.
pub data Printout { chart: Text, played: Performance }

pub fn print_song(text: Str) -> Printout {
  tune = song.read(text)
  Part { passages, played } = rehearsal.rehearse(tune)
  Printout { chart: chart.draw(tune, passages, played), played }
}

pub fn chart_of(text: Str) -> Text { print_song(text).chart }

// Returns the bar, step and drum of each grace note that a hand plays.
pub fn places_of_graces(played: Performance) -> Set<(Int, Int, Drum)> {
  var places = Set<(Int, Int, Drum)>()
  for at, note in played.notes {
    if note.is_grace and played.limbs[at] is not none {
      places.add((note.bar, note.step, note.drum))
    }
  }

  places
}
