// Writes out a performance: each bar's pattern on the left, and its sticking on the right.
import ./arrangement { Cue, Passage }
import ./kit { Drum, Limb }
import ./note { Role, Touch }
import ./performance { Performance }
import ./song { Section, Song }
import ./timeline { Measure, Timeline }
import ./timing { Meter }

fn legend(song: Song) -> Text {
  flam = if song.has_flam { "f flam, " } else { "" }
  """
    x stroke, X accent, {flam}g ghost note, o open hat, ! dropped since no limb is free
    R right, L left: feet on the kick and the pedal, and hands on the rest
    """
}

table side(limb: Limb) -> Str {
  :right_hand or :right_foot => "R"
  :left_hand or :left_foot   => "L"
}

fn describe(meter: Meter) -> Text {
  feel = match meter.feel {
    :eighths(50) | :sixteenths(50) => "straight"
    :eighths(swing) => "eighths swung {swing}%"
    :sixteenths(swing) => "sixteenths swung {swing}%"
    :triplets => "in triplets"
  }

  "{meter.tempo} bpm, {meter.beats} beats to the bar, {feel}"
}

fn in_beats(meter: Meter, cells: [Str]) -> Text {
  cells.chunks(meter.steps_per_beat()).map(beat => beat.join("")).join(" ")
}

fn line(label: Str, pattern: Str, sticking: Str) -> Text {
  "    {label.pad_end(7)}{pattern}   {sticking}\n"
}

// Only a beat's last digit is shown, to keep the columns in line.
fn counting(meter: Meter) -> Text {
  rest = if meter.feel is :triplets { "&a" } else { "e&a" }
  List.filled_by(meter.beats, beat => "{(beat + 1) % 10}{rest}").join(" ")
}

// A grace note has no mark of its own. Its flam is an `f` if it's played, and otherwise an `X`.
fn draw_bar(measure: Measure, played: Performance) -> Text {
  meter = measure.meter
  start = measure.time_of(0)
  end = measure.time_of(meter.steps_per_bar())
  from = played.notes.partition_point(note => note.time < start)
  to = played.notes.partition_point(note => note.time < end)

  var text = line("", counting(meter), counting(meter))
  for drum in Drum.all {
    if not played.notes[from..to].any(note => note.drum == drum and not note.is_grace) { continue }
    var pattern: List<Str> = List.filled(meter.steps_per_bar(), ".")
    var sticking: List<Str> = List.filled(meter.steps_per_bar(), ".")
    for at in from..to {
      note = played.notes[at]
      if note.drum != drum or note.is_grace { continue }
      if played.limbs[at] is some(limb) {
        touch = if played.drops_grace_of(at) { Touch.accent } else { note.hit.touch }
        pattern[note.step] = touch.mark
        sticking[note.step] = side(limb)
      } else {
        pattern[note.step] = "!"
      }
    }

    text.add(line(drum.name, in_beats(meter, pattern), in_beats(meter, sticking)))
  }

  text
}

// Names some bars, which are in order, as in "Bars 1-3, 5".
fn name_bars(numbers: [Int]) -> Text {
  var runs = List<(Int, Int)>()
  for number in numbers {
    if edit runs.last() is some(run) and run.1 == number - 1 {
      run.1 = number
    } else {
      runs.push((number, number))
    }
  }

  ranges = runs.map(((first, last)) => if first == last { "{first}" } else { "{first}-{last}" })
  "{if numbers.size == 1 { "Bar" } else { "Bars" }} {ranges.join(", ")}"
}

fn describe_cue(cue: Cue) -> Text {
  match cue {
    :groove => ""
    :fill_into(name) => ": fill into {name}"
    :ending => ": ending"
  }
}

// Draws a passage's bars. Those that are played the same way are drawn once.
fn draw_passage(timeline: Timeline, played: Performance, first_bar: Int, passage: Passage) -> Text {
  var numbers_by_drawing = Map<Text, List<Int>>()
  end = first_bar + passage.bars.size
  for bar in first_bar..end {
    drawing = draw_bar(timeline.measures[bar], played)
    remark = if bar == end - 1 { describe_cue(passage.cue) } else { "" }
    numbers_by_drawing.get_or_insert("{remark}\n{drawing}", []).push(bar + 1)
  }

  numbers_by_drawing.map((drawing, numbers) => "  {name_bars(numbers)}{drawing}").join("")
}

pub fn count_dropped(played: Performance, role: Role) -> Int {
  var count = 0
  for at, note in played.notes {
    if note.hit.role == role and not note.is_grace and played.limbs[at] is none { count += 1 }

    // A grace note is counted at its accent, since one before the song's start isn't in the list.
    if role == :ornament and played.drops_grace_of(at) { count += 1 }
  }

  count
}

fn heading(section: Section, with_meter: Bool) -> Text {
  var text = "{section.name}: {section.bars.with_noun("bar", "bars")}, energy {section.energy}"
  if section.groove_name is some(name) { text.add(", groove {name}") }
  if with_meter { text.add(" ({describe(section.meter)})") }
  text
}

pub fn draw(song: Song, passages: [Passage], played: Performance) -> Text {
  // This goes by the words, since a swing of 50 is straight whichever notes it pairs.
  has_changes = song.sections.any(section => describe(section.meter) != describe(song.meter))
  var text = "{describe(song.meter)}\n{legend(song)}\n", bars = 0
  for at, section in song.sections {
    length = passages[at].bars.size
    text.add("\n{heading(section, has_changes)}\n")
    text.add(draw_passage(song.timeline, played, bars, passages[at]))
    bars += length
  }

  seconds = song.timeline.length() / 1_000_000
  ornaments = count_dropped(played, :ornament).with_noun("ornament", "ornaments")
  main_beats = count_dropped(played, :main).with_noun("main beat", "main beats")
  text.add("\n{bars.with_noun("bar", "bars")} in {seconds / 60}:{(seconds % 60).zero_pad(2)}. ")
  text.add("Dropped: {ornaments} and {main_beats}.\n")
  text
}

expect name_bars([7]) == "Bar 7"
expect name_bars([1, 2, 3, 5, 7, 8]) == "Bars 1-3, 5, 7-8"
