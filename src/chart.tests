// Checks the spec's rules on generated songs, by reading the printed chart as a drummer would.
import ./helpers { Printout, chart_of, places_of_graces, print_song }
import ./note { Note }
import ./plans { Plan }
import ./reader { Stroke, read_chart, reading_of }

test "each section has its own bars, once each" (plan: Plan) {
  reading = reading_of(plan)
  var first = 1
  for at, (bars, _) in plan.sections {
    expect reading.bars_by_section[at].sorted() == List.filled_by(bars, offset => first + offset)
    first += bars
  }
}

test "no limb in the chart plays two things at once, or moves too fast" (plan: Plan) {
  var last_by_limb = Map<(Bool, u8), Stroke>()
  for stroke in reading_of(plan).played(plan) {
    is_foot = stroke.drum is :kick | :pedal
    if is_foot {
      expect stroke.side == if stroke.drum == :kick { 'R' } else { 'L' }
    }

    if last_by_limb.get((is_foot, stroke.side)) is some(last) {
      gap = stroke.time_in(plan) - last.time_in(plan)
      expect gap >= plan.time_between(last.drum, stroke.drum)
    }

    last_by_limb[(is_foot, stroke.side)] = stroke
  }
}

fn as_printed(note: Note, limb: Limb?, has_grace: Bool) -> Stroke {
  mark: u8 = match note.hit.touch {
    _ if limb is none => '!'
    :ghost => 'g'
    :normal => 'x'
    :accent => 'X'
    :flam => if has_grace { 'f' } else { 'X' }
    :open => 'o'
  }

  side: u8 = match limb {
    some(:right_hand | :right_foot) => 'R'
    some(:left_hand | :left_foot) => 'L'
    none => '.'
  }

  Stroke { bar: note.bar, step: note.step, drum: note.drum, mark, side, is_grace: note.is_grace }
}

test "the chart shows every note, with its drum, mark and limb, and nothing else" (plan: Plan) {
  Printout { chart, played } = print_song(plan.text())
  graced = places_of_graces(played)
  strokes = List.filled_by(played.notes.size, at => {
    note = played.notes[at]
    as_printed(note, played.limbs[at], graced.has((note.bar, note.step, note.drum)))
  })

  reading = read_chart(plan, chart)
  expect reading.strokes == strokes.filter(stroke => not stroke.is_grace)
  expect reading.played(plan) == strokes.filter(stroke => stroke.mark != '!')
  expect strokes.map(stroke => stroke.time_in(plan)) == played.notes.map(note => note.time)

  // The last line owns up to each "!", and to each flam that isn't an "f".
  flams = played.notes.count(note => note.hit.touch == :flam)
  totals = chart.cut_text("Dropped: ").1 else panic("no last line")
  expect totals.replace(",", "").words().filter_map(word => word.to_int()).sum()
    == reading.strokes.count(stroke => stroke.mark == '!')
      + flams
      - reading.strokes.count(stroke => stroke.mark == 'f')
}

fn headings(text: Str) -> List<Text> {
  chart = chart_of("tempo 100\nhat x x\nsection A, 1 bar, energy 3\n{text}")
  chart.lines().filter(row => row.contains(", energy")).map(row => copy row)
}

test "every heading has its meter if one reads differently from the first line" {
  expect headings("section B, 1 bar, energy 3, swing 60") == [
    "A: 1 bar, energy 3 (100 bpm, 2 beats to the bar, straight)",
    "B: 1 bar, energy 3 (100 bpm, 2 beats to the bar, eighths swung 60%)",
  ]

  expect headings("section B, 1 bar, energy 3, tempo 100, swing 50 sixteenths")
    == ["A: 1 bar, energy 3", "B: 1 bar, energy 3"]
}
