// Lays the grooves out over the song's sections, and has it played.
import ./bar { Bar }
import ./energy
import ./fill
import ./flam { has_its_graces, without_graces }
import ./kit { Drum }
import ./note { Note, in_time_order }
import ./performance { Performance }
import ./song { Section, Song, is_count_in, meters_of }
import ./stance { Need }
import ./sticking
import ./timeline { Measure, Timeline }
import ./timing { Meter, steps_stay_in_order }

// What a section's last bar does.
pub type Cue = groove | fill_into(Text) | ending

// Which of the groove's cymbal strokes a section may move to another cymbal, from most to least.
pub table Freedom | may_ride: Bool | crash_may_stand_in: Bool {
  full            | true           | true
  ride_only       | true           | false
  crash_only      | false          | true
  as_written      | false          | false
}

// The drum part of one section.
pub data Passage { bars: List<Bar>, cue: Cue }

fn cue_after(song: Song, at: Size) -> Cue {
  section = song.sections[at]
  match song.sections.get(at + 1) {
    some(next) if next.is_cued and not is_count_in(section.bars, section.energy) =>
      :fill_into(next.name)
    none if section.energy > 0 => :ending
    else => :groove
  }
}

// Whether a bar's main beats are just the written strokes that its energy leaves, with their marks,
// though a fill may have taken those from the step `end` on. It also has no cymbal added on top of
// the other, and has energy 5's crash if that's due.
spec fn follows_its_bar(
  section: Section,
  written: Bar,
  bar: Bar,
  position: Int,
  freedom: Freedom,
  end: Int,
) -> Bool {
  opaque
  meter = section.meter
  level = section.energy
  may_crash = freedom.crash_may_stand_in and section.is_cued and position == 0
  may_ride = freedom.may_ride and not section.groove.has_busy_hat
  energy.adds_no_main_beat(written, bar, may_ride, may_crash)
    and energy.keeps_main_beats(meter, written, bar, level, end)
    and energy.keeps_marks(meter, written, bar, level, position)
    and energy.doubles_no_cymbal(written, bar)
    and energy.crashes_when_due(bar, level, position)
}

// Whether each bar of a section follows its bar of that section's groove. Only the last may have a
// fill, and not if the next section has no cue.
pub spec fn follows_the_groove(song: Song, at: Int, bars: [Bar], freedom: Freedom) -> Bool {
  section = song.sections.get(at) else return false
  may_have_fill = song.sections.get(at + 1)?.is_cued else true
  section.groove.bars.size > 0 and every position in 0..bars.size {
    written = section.groove.bars[position % section.groove.bars.size]
    end = if position == bars.size - 1 and may_have_fill {
      fill.earliest_step(section.meter)
    } else {
      written.steps.size
    }

    follows_its_bar(section, written, bars[position], position, freedom, end)
  }
}

fn compose_passage(song: Song, at: Size, freedom: Freedom) -> Passage {
  claim result.bars.size == song.sections[at].bars
  claim every bar in result.bars { song.sections[at].meter.fits(bar.steps.size) }
  claim if song.sections[at].energy > 0 { follows_the_groove(song, at, result.bars, freedom) }

  section = song.sections[at]

  // A busy hat may take both hands, and the ride is too far from the snare for that.
  may_ride = freedom.may_ride and not section.groove.has_busy_hat
  var bars = List.filled_by(section.bars, position => {
    written = section.groove.bars[position % section.groove.bars.size]
    energy.shape(section.meter, written, section.energy, position, may_ride)
  })

  if at > 0 and section.is_cued and section.energy > 0 {
    fill.land(edit bars[0], 0, section.energy, freedom.crash_may_stand_in)
  }

  // Until the fill is written, each bar follows the groove to its end.
  prove if section.energy > 0 {
    every position, bar in bars {
      written = section.groove.bars[position % section.groove.bars.size]
      follows_its_bar(section, written, bar, position, freedom, bar.steps.size)
    }
  }

  cue = cue_after(song, at)
  edit last = bars[section.bars - 1]
  match cue {
    :groove => {}
    :fill_into(_) => fill.lead_into(song, edit last, section, song.sections[at + 1])
    :ending => fill.finish(song, edit last, section)
  }

  // After it, the last bar still does until the fill.
  prove if section.energy > 0 {
    position = section.bars - 1
    written = section.groove.bars[position % section.groove.bars.size]
    end = fill.earliest_step(section.meter)
    follows_its_bar(section, written, last, position, freedom, end)
  }

  Passage { bars, cue }
}

// Whether each section has just its own number of bars, and they fill its meter.
pub spec fn fill_the_sections(sections: [Section], passages: [Passage]) -> Bool {
  passages.size == sections.size and every at, section in sections {
    passages[at].bars.size == section.bars
      and every bar in passages[at].bars { section.meter.fits(bar.steps.size) }
  }
}

pub fn compose(song: Song, freedoms: [Freedom]) -> List<Passage> {
  require freedoms.size == song.sections.size

  // Fills never change a section's bar count.
  claim result.size == song.sections.size
  claim every at, section in song.sections { result[at].bars.size == section.bars }
  claim fill_the_sections(song.sections, result)
  claim every at, section in song.sections {
    if section.energy > 0 { follows_the_groove(song, at, result[at].bars, freedoms[at]) }
  }

  List.filled_by(song.sections.size, at => compose_passage(song, at, freedoms[at]))
}

// Whether a note sounds within its own bar, and right on the bar line if it's on the first beat.
pub spec fn is_on_time(measure: Measure, note: Note) -> Bool {
  measure.start() <= note.time < measure.end() and (note.step > 0 or note.time == measure.start())
}

// Whether a note has the time, and the place in its beat, that its bar's meter gives.
spec fn is_on_the_grid(measure: Measure, note: Note) -> Bool {
  note.time == measure.due(note.step)
    and note.step_of_beat == note.step % measure.meter.steps_per_beat()
}

spec fn is_hit_of(bar: Bar, note: Note) -> Bool {
  not note.is_grace and bar.at(note.step, note.drum) == note.hit
}

spec fn has_note(notes: [Note], bar: Int, step: Int, drum: Drum) -> Bool {
  any note in notes { note.bar == bar and note.step == step and note.drum == drum }
}

// Whether the notes go by bar, then by step and then by drum, so that no two share all three.
pub spec fn in_chart_order(notes: [Note]) -> Bool {
  every i in 0..notes.size {
    every j in i + 1..notes.size {
      a = notes[i]
      b = notes[j]
      a.bar < b.bar
        or (a.bar == b.bar
          and (a.step < b.step or (a.step == b.step and Int(a.drum) < Int(b.drum))))
    }
  }
}

// Whether each hit of the bars is a note, once, on its own drum, bar and step, and nothing else is.
// Each is also at its time.
pub spec fn are_notes_of(timeline: Timeline, bars: [Bar], notes: [Note]) -> Bool {
  in_chart_order(notes)
    and every note in notes {
      note.bar < bars.size
        and is_hit_of(bars[note.bar], note)
        and timeline.measures.get(note.bar) is some(measure)
        and is_on_the_grid(measure, note)
        and is_on_time(measure, note)
    }
    and every number in 0..bars.size {
      every step in 0..bars[number].steps.size {
        every drum: Drum {
          if bars[number].at(step, drum) is not none { has_note(notes, number, step, drum) }
        }
      }
    }
}

pub spec fn bars_of(passages: [Passage]) -> [Bar] { passages.flat_map(passage => passage.bars) }

fn notes_of_step(measure: Measure, number: Size, bar: Bar, step: Size) -> List<Note> {
  proved require measure.meter.fits(bar.steps.size) and step < bar.steps.size
  claim in_chart_order(result)
  claim every note in result {
    note.bar == number
      and note.step == step
      and is_hit_of(bar, note)
      and is_on_the_grid(measure, note)
      and is_on_time(measure, note)
  }

  claim every drum: Drum {
    if bar.at(step, drum) is not none { has_note(result, number, step, drum) }
  }

  var notes = List<Note>()
  time = measure.time_of(step)
  step_of_beat = step % measure.meter.steps_per_beat()
  for at, drum in Drum.all {
    invariant in_chart_order(notes)
    invariant every done: Drum {
      if Int(done) < at and bar.at(step, done) is not none { has_note(notes, number, step, done) }
    }

    if bar.get(step, drum) is some(hit) {
      notes.push(Note { time, bar: number, step, step_of_beat, drum, hit })
    }
  }

  notes
}

fn notes_of_bar(measure: Measure, number: Size, bar: Bar) -> List<Note> {
  proved require measure.meter.fits(bar.steps.size)
  claim in_chart_order(result) and in_time_order(result)
  claim every note in result {
    note.bar == number
      and is_hit_of(bar, note)
      and is_on_the_grid(measure, note)
      and is_on_time(measure, note)
  }

  claim every step in 0..bar.steps.size {
    every drum: Drum {
      if bar.at(step, drum) is not none { has_note(result, number, step, drum) }
    }
  }

  var notes = List<Note>()
  for step in 0..bar.steps.size {
    // The notes stay in time order, since no swing takes a step past the next.
    proof steps_stay_in_order(measure.meter, measure.first_beat, step, step + 1)
    notes.append(notes_of_step(measure, number, bar, step))
  }

  notes
}

spec fn fill_the_meters(meters: [Meter], bars: [Bar]) -> Bool {
  bars.size == meters.size and every number, bar in bars { meters[number].fits(bar.steps.size) }
}

fn notes_of(timeline: Timeline, bars: [Bar]) -> List<Note> {
  proved require fill_the_meters(timeline.meters(), bars)
  claim in_time_order(result) and are_notes_of(timeline, bars, result)

  var notes = List<Note>()
  for number, bar in bars {
    // The notes so far are those of the earlier bars, and none is past this bar line.
    invariant in_time_order(notes) and are_notes_of(timeline, bars[..number], notes)
    invariant every note in notes { note.time <= timeline.measures[number - 1].end() }

    notes.append(notes_of_bar(timeline.measures[number], number, bar))
  }

  notes
}

pub fn notes_of_song(song: Song, passages: [Passage]) -> List<Note> {
  proved require fill_the_sections(song.sections, passages)
  claim in_time_order(result) and are_notes_of(song.timeline, bars_of(passages), result)

  var bars = List<Bar>()
  for at, passage in passages {
    invariant bars == bars_of(passages[..at])
    invariant fill_the_meters(meters_of(song.sections[..at]), bars)

    bars.extend(passage.bars)
  }

  notes_of(song.timeline, bars)
}

// The sticking isn't planned for the notes that are skipped, but they get any limb that's spare.
pub fn play(song: Song, passages: [Passage], need_of: fn(Note) -> Need) -> Performance {
  proved require fill_the_sections(song.sections, passages)
  claim result.limits == song.limits
  claim are_notes_of(song.timeline, bars_of(passages), without_graces(result.notes))
  claim has_its_graces(result.notes)

  notes = flam.with_grace_notes(notes_of_song(song, passages))
  performance.perform(song.limits, notes, sticking.propose(song.limits, notes, need_of))
}
