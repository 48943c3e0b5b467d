// What's played: a hit on a drum, and its place in the song.
import ./kit { Drum, Limb }
import ./timing { Microseconds }

// How a drum is struck, with the mark that stands for it in a song file and in the chart.
pub table Touch | mark: Str | is_accented: Bool {
  ghost         | "g"       | false
  normal        | "x"       | false
  accent        | "X"       | true
  flam          | "f"       | true
  open          | "o"       | false
}

pub type Role = main | ornament

// The percentage of its touch's full loudness at which a hit is played.
pub type Volume = Int where 0 <= it <= 100

// What the groove has in the place of a hit that the drummer has changed.
pub data Original { drum: Drum, touch: Touch }

pub data Hit {
  touch: Touch,
  role: Role,
  volume: Volume = 100,
  // The hand that a fill was composed for. The sticking may still choose the other.
  hand: Limb? = none,
  original: Original? = none,
  // Whether it's the crash or the kick that opens a section or ends the song.
  is_arrival: Bool = false,
}

// Returns a hit on some drum as the groove has it, before any change of drum or touch.
pub fn Hit.as_written(self, drum: Drum) -> Original {
  @original else Original { drum, touch: @touch }
}

// Returns a hit on some drum with a new touch. It remembers what was written, wherever it's put.
pub fn Hit.changed(self, drum: Drum, touch: Touch) -> Hit {
  Hit { ..self, touch, original: @as_written(drum) }
}

// Bars count from 0 at the start of the song, and steps from 0 at the start of the bar or the beat.
pub data Note {
  time: Microseconds,
  bar: Size,
  step: Size,
  step_of_beat: Size,
  drum: Drum,
  hit: Hit,
  // A flam is two notes. Its grace note has the accent's bar and step, and an earlier time.
  is_grace: Bool = false,
} where not is_grace or hit.role == :ornament

pub spec fn in_time_order(notes: [Note]) -> Bool {
  every i in 0..notes.size {
    every j in i..notes.size { notes[i].time <= notes[j].time }
  }
}
