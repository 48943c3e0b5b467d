// Reads a groove, which has a row such as "x.x. x.xo | x.x. x.x." for each drum. Spaces separate
// the beats and "|" the bars, so the rows give the time signature too.
import ./bar { Bar }
import ./kit { Drum }
import ./note { Hit, Touch }
import ./timing { Beats, steps_in_a_beat }

// Something wrong in a song file. It has no line if it's about the file as a whole.
pub data Mistake { line: Int?, message: Text }

pub data Row { line: Int, drum: Drum, marks: Str }

pub data Groove {
  beats: Beats,
  has_triplets: Bool,
  bars: List<Bar>,
  // Whether the hat is busier than eighths in any bar. Ghost notes count.
  has_busy_hat: Bool,
}
  where bars.all(bar => {
    bar.steps.size == beats * (if has_triplets { 3 } else { 4 }) and bar.is_as_written()
  })

pub fn Groove.has_flam(self) -> Bool {
  @bars.any(bar => bar.steps.any(hits => hits.any(hit => hit?.touch == :flam)))
}

fn Row.mistake(self, message: Str) -> Mistake { Mistake { line: @line, message } }

// Returns the marks of each beat of each bar.
fn Row.bars(self) -> List<List<Str>> {
  @marks.trim_chars(row_edges).split('|').map(bar => bar.words().list())
}

const row_edges = ascii_set("| \t")

fn Row.read_mark(self, mark: Char) -> Hit? {
  if mark is '.' | '-' { return none }
  touch = Touch.all.first_where(touch => touch.mark == "{mark}")
    else fail @mistake("'{mark}' isn't a mark: use x, X, f, g, o or a dot")
  if touch == :open and @drum != :hat { fail @mistake("only the hat can be open (o)") }
  if touch == :flam and @drum is not :snare | :tom1 | :tom2 | :floor {
    fail @mistake("a flam (f) can only go on snare, tom1, tom2 or floor")
  }

  Hit { touch, role: if touch == :ghost { :ornament } else { :main } }
}

// A beat of 3 marks, which puts its whole groove in triplets.
data Triplet { line: Int, marks: Text }

fn first_triplet(rows: [Row]) -> Triplet? {
  for row in rows {
    for bar in row.bars() {
      marks = bar.first_where(beat => beat.char_count() == 3) else continue
      return Triplet { line: row.line, marks }
    }
  }

  none
}

// Returns a hit or a rest for each step of a beat.
fn Row.read_beat(self, marks: Str, triplet: Triplet?) -> List<Hit?> {
  hits = marks.char_list().map(mark => @read_mark(mark))
  if hits.size > 4 {
    fail @mistake("a beat has 1 to 4 marks: put a space between beats")
  }

  // A dot that's left out makes a triplet, so the mistake may be in either beat.
  if triplet is some(first) and hits.size is 2 | 4 {
    hint = "the first triplet is '{first.marks}' on line {first.line}"
    fail @mistake("a groove with triplets can't have a beat of {hits.size} marks ({hint})")
  }

  steps_per_beat = steps_in_a_beat(triplet is not none)
  stride = steps_per_beat / hits.size
  List.filled_by(steps_per_beat, step => if step % stride == 0 {
    hits[step / stride]
  } else {
    none
  })
}

fn add_row(edit bars: List<Bar>, beats_per_bar: Beats, triplet: Triplet?, row: Row) {
  written = row.bars()
  if bars.size % written.size != 0 {
    fail row.mistake("a row of {written.size} bars doesn't repeat evenly in {bars.size}")
  }

  for at, edit bar in bars {
    beats = written[at % written.size]
    if beats.size != beats_per_bar {
      fail row.mistake("expected {beats_per_bar} beats in each bar, but found {beats.size}")
    }

    for step, hit in beats.flat_map(marks => row.read_beat(marks, triplet)) {
      bar.set(step, row.drum, hit)
      if bar.get(step, :hat)?.touch == :open and bar.has(step, :pedal) {
        fail row.mistake("the hat can't be open while the pedal closes it")
      }
    }
  }
}

fn has_hat_between_eighths(bar: Bar, steps_per_beat: Int) -> Bool {
  for step in 0..bar.steps.size {
    if step % steps_per_beat % 2 == 1 and bar.has(step, :hat) { return true }
  }

  false
}

pub fn read(rows: [Row]) -> Groove {
  require not rows.is_empty()

  first = rows[0]
  beats = Beats.of(first.bars()[0].size)
    else fail first.mistake("a bar has at least 2 beats: put a space between beats")
  triplet = first_triplet(rows)

  var length = 1
  for row in rows { length = max(length, row.bars().size) }

  steps_per_beat = steps_in_a_beat(triplet is not none)
  var bars = List.filled(length, Bar.silent(beats * steps_per_beat))
  for row in rows { add_row(edit bars, beats, triplet, row) }

  has_busy_hat = bars.any(bar => has_hat_between_eighths(bar, steps_per_beat))
  Groove { beats, has_triplets: triplet is not none, bars, has_busy_hat }
}
