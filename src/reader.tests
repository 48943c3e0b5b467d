// Reads a printed chart as a drummer would.
import ./helpers { chart_of }
import ./kit { Drum }
import ./plans { Plan }

// One mark of the chart. A note that was dropped has the mark '!' and the side '.'.
pub data Stroke { bar: Int, step: Int, drum: Drum, mark: u8, side: u8, is_grace: Bool = false }

pub fn Stroke.time_in(self, plan: Plan) -> Int {
  plan.due(@bar, @step) - if @is_grace { 30_000 } else { 0 }
}

pub data Reading { bars_by_section: List<List<Int>> = [], strokes: List<Stroke> = [] }

// Returns what the chart says to play, in order. An `f` is also a ghost note for the other hand.
pub fn Reading.played(self, plan: Plan) -> List<Stroke> {
  graces = @strokes.filter(stroke => stroke.mark == 'f').map(accent => {
    Stroke { ..accent, mark: 'g', side: if accent.side == 'R' { 'L' } else { 'R' }, is_grace: true }
  })

  (@strokes.filter(stroke => stroke.mark != '!') + graces).sorted_by(stroke => stroke.time_in(plan))
}

fn read_bar_numbers(heading: Str) -> List<Int> {
  var numbers = List<Int>()
  for range in heading.cut(':').0.words().list()[1..] {
    ends = range.trim_suffix(",").split('-').map(end => end.to_int() else panic("not a bar number"))
    for number in ends[0]..=ends[ends.size - 1] { numbers.push(number) }
  }

  numbers
}

// The strokes are in order, and those of a drawing are repeated for each bar that it stands for.
pub fn read_chart(plan: Plan, chart: Str) -> Reading {
  var reading = Reading {}, bars = List<Int>()
  for text in chart.lines() {
    words = text.words().list()
    if text.starts_with("Part: ") { reading.bars_by_section.push([]) }
    if text.starts_with("  Bar") {
      bars = read_bar_numbers(text)
      reading.bars_by_section[reading.bars_by_section.size - 1].extend(bars)
    }

    drum = Drum.from_name(words.first() else "") else continue
    grid = plan.in_section(reading.bars_by_section.size - 1)
    expect words.size == 1 + 2 * grid.beats()
    pattern = words[1..=grid.beats()].join("")
    sticking = words[grid.beats() + 1..].join("")
    expect pattern.size == grid.marks_per_bar() and sticking.size == pattern.size
    for step, side in sticking.bytes {
      mark = pattern[step]
      expect (side == '.') == (mark is '.' | '!')
      if mark == '.' { continue }
      for number in bars {
        reading.strokes.push(Stroke { bar: number - 1, step, drum, mark, side })
      }
    }
  }

  reading.strokes.sort_by(stroke => (stroke.bar, stroke.step, Int(stroke.drum)))
  reading
}

pub fn reading_of(plan: Plan) -> Reading { read_chart(plan, chart_of(plan.text())) }
