// Writes out a performance: each bar's pattern on the left, and its sticking on the right.
import ./arrangement { Cue, Passage }
import ./kit { Drum, Limb }
import ./note { Note, Role }
import ./performance { Performance }
import ./song { Section, Song }
import ./timing { Meter }

fn legend(song: Song) -> Text {
  flam = if song.has_flam { "f flam, " } else { "" }
  """
    x stroke, X accent, {flam}g ghost note, o open hat, ! dropped since no limb is free
    R right, L left: feet on the kick and the pedal, and hands on the rest
    """
}

table side(limb: Limb) -> Str {
  :right_hand or :right_foot => "R"
  :left_hand or :left_foot   => "L"
}

fn describe(meter: Meter) -> Text {
  feel = match meter.feel {
    :eighths(50) | :sixteenths(50) => "straight"
    :eighths(swing) => "eighths swung {swing}%"
    :sixteenths(swing) => "sixteenths swung {swing}%"
    :triplets => "in triplets"
  }

  "{meter.tempo} bpm, {meter.beats} beats to the bar, {feel}"
}

fn in_beats(meter: Meter, cells: [Str]) -> Text {
  cells.chunks(meter.steps_per_beat()).map(beat => beat.join("")).join(" ")
}

fn line(label: Str, pattern: Str, sticking: Str) -> Text {
  "    {label.pad_end(7)}{pattern}   {sticking}\n"
}

// Only a beat's last digit is shown, to keep the columns in line.
fn counting(meter: Meter) -> Text {
  rest = if meter.feel is :triplets { "&a" } else { "e&a" }
  List.filled_by(meter.beats, beat => "{(beat + 1) % 10}{rest}").join(" ")
}

fn draw_bar(meter: Meter, notes: [Note], limbs: [Limb?]) -> Text {
  var text = line("", counting(meter), counting(meter))
  for drum in Drum.all {
    if not notes.any(note => note.drum == drum) { continue }
    var pattern: List<Str> = List.filled(meter.steps_per_bar(), ".")
    var sticking: List<Str> = List.filled(meter.steps_per_bar(), ".")
    for at, note in notes {
      if note.drum != drum { continue }
      if limbs[at] is some(limb) {
        pattern[note.step] = note.hit.touch.mark
        sticking[note.step] = side(limb)
      } else {
        pattern[note.step] = "!"
      }
    }

    text.add(line(drum.name, in_beats(meter, pattern), in_beats(meter, sticking)))
  }

  text
}

// Names some bars, which are in order, as in "Bars 1-3, 5".
fn name_bars(numbers: [Int]) -> Text {
  var runs = List<(Int, Int)>()
  for number in numbers {
    if edit runs.last() is some(run) and run.1 == number - 1 {
      run.1 = number
    } else {
      runs.push((number, number))
    }
  }

  ranges = runs.map(((first, last)) => if first == last { "{first}" } else { "{first}-{last}" })
  "{if numbers.size == 1 { "Bar" } else { "Bars" }} {ranges.join(", ")}"
}

fn describe_cue(cue: Cue) -> Text {
  match cue {
    :groove => ""
    :fill_into(name) => ": fill into {name}"
    :ending => ": ending"
  }
}

// Draws a passage's bars. Those that are played the same way are drawn once.
fn draw_passage(meter: Meter, played: Performance, first_bar: Int, passage: Passage) -> Text {
  var numbers_by_drawing = Map<Text, List<Int>>()
  end = first_bar + passage.bars.size
  for bar in first_bar..end {
    from = played.notes.partition_point(note => note.bar < bar)
    to = played.notes.partition_point(note => note.bar <= bar)
    drawing = draw_bar(meter, played.notes[from..to], played.limbs[from..to])
    remark = if bar == end - 1 { describe_cue(passage.cue) } else { "" }
    numbers_by_drawing.get_or_insert("{remark}\n{drawing}", []).push(bar + 1)
  }

  numbers_by_drawing.map((drawing, numbers) => "  {name_bars(numbers)}{drawing}").join("")
}

pub fn count_dropped(played: Performance, role: Role) -> Int {
  var count = 0
  for at, note in played.notes {
    if note.hit.role == role and played.limbs[at] is none { count += 1 }
  }

  count
}

fn heading(section: Section, with_meter: Bool) -> Text {
  var text = "{section.name}: {section.bars.with_noun("bar", "bars")}, energy {section.energy}"
  if section.groove_name is some(name) { text.add(", groove {name}") }
  if with_meter { text.add(" ({describe(section.meter)})") }
  text
}

pub fn draw(song: Song, passages: [Passage], played: Performance) -> Text {
  // This goes by the words, since a swing of 50 is straight whichever notes it pairs.
  has_changes = song.sections.any(section => describe(section.meter) != describe(song.meter))
  var text = "{describe(song.meter)}\n{legend(song)}\n", bars = 0
  for at, section in song.sections {
    length = passages[at].bars.size
    text.add("\n{heading(section, has_changes)}\n")
    text.add(draw_passage(section.meter, played, bars, passages[at]))
    bars += length
  }

  seconds = song.timeline.length() / 1_000_000
  ornaments = count_dropped(played, :ornament).with_noun("ornament", "ornaments")
  main_beats = count_dropped(played, :main).with_noun("main beat", "main beats")
  text.add("\n{bars.with_noun("bar", "bars")} in {seconds / 60}:{(seconds % 60).zero_pad(2)}. ")
  text.add("Dropped: {ornaments} and {main_beats}.\n")
  text
}

expect name_bars([7]) == "Bar 7"
expect name_bars([1, 2, 3, 5, 7, 8]) == "Bars 1-3, 5, 7-8"
