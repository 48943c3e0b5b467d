// Turns a step of a bar into a time, at a steady tempo.

pub type Tempo = Int where 20 <= it <= 400  // beats a minute
pub type Beats = Int where it >= 2
pub type Microseconds = Int where it >= 0

// The percentage of a pair of notes that the first one takes. 50 is straight, 67 is close to
// triplets, and 75 is dotted.
pub type Swing = Int where 50 <= it <= 75

// How a beat is divided. Both swung feels have four steps, and differ in which notes are paired.
pub type Feel = eighths(Swing) | sixteenths(Swing) | triplets

pub data Meter { tempo: Tempo, beats: Beats, feel: Feel }

// With this many, every step of every feel falls on a whole tick.
const ticks_per_beat = 600
const microseconds_per_minute = 60_000_000

// The step of a beat that's counted "and", or the last of a triplet.
pub const off_beat = 2

pub fn steps_in_a_beat(has_triplets: Bool) -> Int {
  if has_triplets { 3 } else { 4 }
}

pub fn Feel.steps_per_beat(self) -> Int { steps_in_a_beat(self is :triplets) }

// Whether the feel is in threes. With eighths swung this far, the first three steps of a beat are
// close to triplets, and the fourth is too cramped to add anything on.
pub fn Feel.is_shuffle(self) -> Bool {
  self is :triplets or (self is :eighths(swing) and swing >= 60)
}

// Returns how far into its beat a step falls, in ticks.
table ticks_into_beat(feel: Feel, step: Int) -> Int {
  _                  | 0 => 0
  :eighths(swing)    | 1 => 3 * swing
  :eighths(swing)    | 2 => 6 * swing
  :eighths(swing)    | _ => 300 + 3 * swing
  :sixteenths(swing) | 1 => 3 * swing
  :sixteenths(_)     | 2 => 300
  :sixteenths(swing) | _ => 300 + 3 * swing
  :triplets          | 1 => 200
  :triplets          | _ => 400
}

// Whether a bar of this many steps fills the meter.
pub spec fn Meter.fits(self, steps: Int) -> Bool { steps == @beats * @feel.steps_per_beat() }

pub fn Meter.steps_per_beat(self) -> Int { @feel.steps_per_beat() }
pub fn Meter.steps_per_bar(self) -> Int { @beats * @steps_per_beat() }

// When a metronome clicks a beat, counting from 0. It knows nothing of swing.
pub spec fn metronome(tempo: Int, beat: Int) -> Int { beat * 60_000_000 / max(tempo, 1) }

// How far into its beat a step is due, in 1,200ths. The first note of each pair gets the swing's
// share of the pair's time, and swung eighths are each cut evenly into sixteenths.
spec fn share_of_beat(feel: Feel, step: Int) -> Int {
  match feel {
    :triplets => 400 * step
    :eighths(swing) if step < 2 => step * 6 * swing
    :eighths(swing) => 12 * swing + (step - 2) * 6 * (100 - swing)
    :sixteenths(swing) => step / 2 * 600 + step % 2 * 6 * swing
  }
}

// When a step is due, in whole microseconds, if its bar starts on the metronome's `first_beat`.
pub spec fn due(meter: Meter, first_beat: Int, step: Int) -> Int {
  per_beat = if meter.feel is :triplets { 3 } else { 4 }
  beat = first_beat + step / per_beat
  (beat * 1200 + share_of_beat(meter.feel, step % per_beat)) * 50_000 / meter.tempo
}

// Returns when a step is played, in a bar that starts on the metronome's `first_beat`. Both count
// from 0.
pub fn Meter.time_of(self, first_beat: Size, step: Size) -> Microseconds {
  claim result == due(self, first_beat, step)

  // Swing never shifts the first beat of a bar, or any other beat.
  claim if step == 0 { result == metronome(@tempo, first_beat) }
  claim if step % @steps_per_beat() == 0 {
    result == metronome(@tempo, first_beat + step / @steps_per_beat())
  }

  // Nor does it push a step out of its bar.
  claim result >= metronome(@tempo, first_beat)
  claim if step < @beats * @steps_per_beat() { result < metronome(@tempo, first_beat + @beats) }

  beat = first_beat + step / @steps_per_beat()
  ticks = beat * ticks_per_beat + ticks_into_beat(@feel, step % @steps_per_beat())
  ticks * (microseconds_per_minute / ticks_per_beat) / @tempo
}

// Swing never makes two steps meet or change places.
pub proof fn steps_stay_in_order(meter: Meter, first_beat: Size, earlier: Size, later: Size) {
  require earlier < later

  claim due(meter, first_beat, earlier) < due(meter, first_beat, later)
}
