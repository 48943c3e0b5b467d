// Generates song files for the tests, and reads a printed chart as a drummer would.
import random
import ./kit { Drum }
import ./song { Energy }
import ./timing { Swing, Tempo }

pub type Length = Int where 1 <= it <= 3
pub type SectionBars = Int where 1 <= it <= 5
pub type Limit = Int where 40 <= it <= 300
pub type Pairing = eighths | sixteenths | triplets

// A scatter has strokes anywhere on the kit. A beat keeps time on the hat, with a few other drums.
pub type Style = scatter | beat

pub data Plan {
  tempo: Tempo,
  swing: Swing,
  pairing: Pairing,
  beats_after_first: Length,
  groove_bars: Length,
  style: Style,
  hand: Limit,
  foot: Limit,
  seed: u16,
  sections: [(SectionBars, Energy); 3],
}

pub fn Plan.beats(self) -> Int { 1 + @beats_after_first }
pub fn Plan.marks_per_bar(self) -> Int { @beats() * @marks_per_beat() }

pub fn Plan.marks_per_beat(self) -> Int {
  if @pairing == :triplets { 3 } else { 4 }
}

// Returns how likely a drum is to have a stroke on a step, in a beat.
fn chance_in_a_beat(drum: Drum, step_of_beat: Int, density: F64) -> F64 {
  match drum {
    :hat => if step_of_beat % 2 == 0 { 0.85 } else { 0.0 }
    :ride => 0.0
    :snare | :kick => density * if step_of_beat == 0 { 1.0 } else { 0.4 }
    else => density * 0.04
  }
}

// Returns each drum's marks, for all of the groove's bars. The seed chooses them, and they may be
// anything from bare to unplayably dense.
pub fn Plan.groove(self) -> Map<Drum, List<u8>> {
  var rng = random.new(@seed), rows = Map<Drum, List<u8>>()
  density = rng.float()
  for drum in Drum.all {
    var row = List<u8>()
    for step in 0..@groove_bars * @marks_per_bar() {
      chance = match @style {
        :scatter => density * density
        :beat => chance_in_a_beat(drum, step % @marks_per_beat(), density)
      }

      marks = if drum == :hat { "xXgo" } else { "xXg" }
      row.push(if rng.chance(chance) { marks[rng.below(marks.size)] } else { '.' })
    }

    rows[drum] = row
  }

  // A song with an open hat and the pedal on the same step is refused.
  for step in 0..rows[:hat].size {
    if rows[:pedal][step] != '.' and rows[:hat][step] == 'o' { rows[:hat][step] = 'x' }
  }

  rows
}

pub fn Plan.text(self) -> Text {
  rows = @groove().map((drum, row) => {
    bars = row.chunks(@marks_per_bar()).map(bar => {
      bar.chunks(@marks_per_beat()).map(beat => beat.utf8_lossy()).join(" ")
    })

    "{drum.name} {bars.join(" | ")}"
  })

  @text_with(rows.join("\n"))
}

// Returns the song file, with the given rows as its groove.
pub fn Plan.text_with(self, rows: Str) -> Text {
  var text = "tempo {@tempo}\nhand-limit {@hand}\nfoot-limit {@foot}\nseed {@seed}\n{rows}\n"
  if @pairing != :triplets { text.add("swing {@swing} {@pairing.name}\n") }

  for (bars, energy) in @sections { text.add("section Part, {bars} bars, energy {energy}\n") }

  text
}

// When a step is due, in whole microseconds. Swing gives the first of each pair its share of the
// time. Bars count from 0.
pub fn Plan.due(self, bar: Int, step: Int) -> Int {
  whole = 1200
  share = whole * @swing / 100
  within = match @pairing {
    :eighths => [0, share / 2, share, (whole + share) / 2]
    :sixteenths => [0, share / 2, whole / 2, (whole + share) / 2]
    :triplets => [0, whole / 3, 2 * whole / 3, whole]
  }

  beat = bar * @beats() + step / @marks_per_beat()
  (beat * whole + within[step % @marks_per_beat()]) * 60_000_000 / (whole * @tempo)
}

// Returns the least microseconds between a limb's strokes, as README.md gives it.
pub fn Plan.time_between(self, from: Drum, to: Drum) -> Int {
  distance = F64(to.right - from.right).hypot(F64(to.forward - from.forward))
  limit = if to is :kick | :pedal { @foot } else { @hand }
  1000 * (limit + distance.floor().to_int_clamped(0, 1000))
}

// One mark of the chart. A note that was dropped has the mark '!' and the side '.'.
pub data Stroke { bar: Int, step: Int, drum: Drum, mark: u8, side: u8 }

pub data Reading { bars_by_section: List<List<Int>> = [], strokes: List<Stroke> = [] }

pub fn Reading.played(self) -> List<Stroke> { @strokes.filter(stroke => stroke.mark != '!') }

fn read_bar_numbers(heading: Str) -> List<Int> {
  var numbers = List<Int>()
  for range in heading.cut(':').0.words().list()[1..] {
    ends = range.trim_suffix(",").split('-').map(end => end.to_int() else panic("not a bar number"))
    for number in ends[0]..=ends[ends.size - 1] { numbers.push(number) }
  }

  numbers
}

// The strokes are in order, and those of a drawing are repeated for each bar that it stands for.
pub fn read_chart(plan: Plan, chart: Str) -> Reading {
  var reading = Reading {}, bars = List<Int>()
  for text in chart.lines() {
    words = text.words().list()
    if text.starts_with("Part: ") { reading.bars_by_section.push([]) }
    if text.starts_with("  Bar") {
      bars = read_bar_numbers(text)
      reading.bars_by_section[reading.bars_by_section.size - 1].extend(bars)
    }

    drum = Drum.from_name(words.first() else "") else continue
    expect words.size == 1 + 2 * plan.beats()
    pattern = words[1..=plan.beats()].join("")
    sticking = words[plan.beats() + 1..].join("")
    expect pattern.size == plan.marks_per_bar() and sticking.size == pattern.size
    for step, side in sticking.bytes {
      mark = pattern[step]
      expect (side == '.') == (mark is '.' | '!')
      if mark == '.' { continue }
      for number in bars {
        reading.strokes.push(Stroke { bar: number - 1, step, drum, mark, side })
      }
    }
  }

  reading.strokes.sort_by(stroke => (stroke.bar, stroke.step, Int(stroke.drum)))
  reading
}
