// Checks the spec's rules on generated songs, by reading the printed chart as a drummer would.
import random
import ./rehearsal
import ./song { Energy }
import ./timing { Swing, Tempo }

type Length = Int where 1 <= it <= 3
type Limit = Int where 40 <= it <= 300
type Pairing = eighths | sixteenths | triplets

data Plan {
  tempo: Tempo,
  swing: Swing,
  pairing: Pairing,
  beats_after_first: Length,
  hand: Limit,
  foot: Limit,
  seed: u16,
  sections: [(Length, Energy); 3],
}

fn Plan.beats(self) -> Int { 1 + @beats_after_first }

fn Plan.marks_per_beat(self) -> Int {
  if @pairing == :triplets { 3 } else { 4 }
}

// The seed also chooses the groove, which may be anything from bare to unplayably dense.
fn Plan.text(self) -> Text {
  var text = "tempo {@tempo}\nhand-limit {@hand}\nfoot-limit {@foot}\nseed {@seed}\n"
  if @pairing != :triplets { text.add("swing {@swing} {@pairing.name}\n") }

  var rng = random.new(@seed)
  marks = ["x", "X", "g"]
  density = rng.float()
  for drum in Drum.all {
    text.add("{drum.name} ")
    for step in 1..=@beats() * @marks_per_beat() {
      text.add(if rng.chance(density * density) { marks[rng.below(3)] } else { "." })
      if step % @marks_per_beat() == 0 { text.add(" ") }
    }

    text.add("\n")
  }

  for (bars, energy) in @sections { text.add("section Part, {bars} bars, energy {energy}\n") }

  text
}

// When a step is due, in milliseconds. Swing gives the first of each pair its share of the time.
fn Plan.due(self, bar: Int, step: Int) -> F64 {
  share = F64(@swing) / 100.0
  within = match @pairing {
    :eighths => [0.0, share / 2.0, share, (1.0 + share) / 2.0]
    :sixteenths => [0.0, share / 2.0, 0.5, 0.5 + share / 2.0]
    :triplets => [0.0, 1.0 / 3.0, 2.0 / 3.0, 1.0]
  }

  beat = (bar - 1) * @beats() + step / @marks_per_beat()
  (F64(beat) + within[step % @marks_per_beat()]) * 60_000.0 / F64(@tempo)
}

data Stroke { ms: F64, drum: Drum, side: u8 }
data Reading { bars_by_section: List<List<Int>> = [], strokes: List<Stroke> = [] }

fn read_bar_numbers(heading: Str) -> List<Int> {
  var numbers = List<Int>()
  for range in heading.cut(':').0.words().list()[1..] {
    ends = range.trim_suffix(",").split('-').map(end => end.to_int() else panic("not a bar number"))
    for number in ends[0]..=ends[ends.size - 1] { numbers.push(number) }
  }

  numbers
}

fn read_chart(plan: Plan, chart: Str) -> Reading {
  var reading = Reading {}, bars = List<Int>()
  for text in chart.lines() {
    words = text.words().list()
    if text.starts_with("Part: ") { reading.bars_by_section.push([]) }
    if text.starts_with("  Bar") {
      bars = read_bar_numbers(text)
      reading.bars_by_section[reading.bars_by_section.size - 1].extend(bars)
    }

    drum = Drum.from_name(words.first() else "") else continue
    expect words.size == 1 + 2 * plan.beats()
    pattern = words[1..=plan.beats()].join("")
    sticking = words[plan.beats() + 1..].join("")
    for step, side in sticking.bytes {
      expect (side == '.') == (pattern[step] is '.' | '!')
      if side == '.' { continue }
      for bar in bars {
        reading.strokes.push(Stroke { ms: plan.due(bar, step), drum, side })
      }
    }
  }

  reading
}

fn printed(plan: Plan) -> Reading {
  tune = song.read(plan.text())
  part = rehearsal.rehearse(tune)
  read_chart(plan, draw(tune, part.passages, part.played))
}

test "each section has its own bars, once each" (plan: Plan) {
  reading = printed(plan)
  var first = 1
  for at, (bars, _) in plan.sections {
    expect reading.bars_by_section[at].sorted() == List.filled_by(bars, offset => first + offset)
    first += bars
  }
}

test "no limb in the chart plays two things at once, or moves too fast" (plan: Plan) {
  var last_by_limb = Map<(Bool, u8), Stroke>()
  for stroke in printed(plan).strokes.sorted_by(stroke => stroke.ms) {
    is_foot = stroke.drum is :kick | :pedal
    if is_foot {
      expect stroke.side == if stroke.drum == :kick { 'R' } else { 'L' }
    }

    if last_by_limb.get((is_foot, stroke.side)) is some(last) {
      across = F64(stroke.drum.right - last.drum.right)
      whole_centimeters = across.hypot(F64(stroke.drum.forward - last.drum.forward)).floor()
      limit = F64(if is_foot { plan.foot } else { plan.hand })

      // The program keeps time in whole microseconds.
      expect stroke.ms - last.ms > limit + whole_centimeters - 0.001
    }

    last_by_limb[(is_foot, stroke.side)] = stroke
  }
}
