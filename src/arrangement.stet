// Lays the groove out over the song's sections, and has it played.
import ./bar { Bar }
import ./energy
import ./fill
import ./kit { Drum }
import ./note { Note, in_time_order }
import ./performance { Performance }
import ./song { Song }
import ./sticking
import ./timing { Meter, metronome }

// What a section's last bar does.
pub type Cue = groove | fill_into(Text) | ending

// Which of the groove's cymbal strokes a section may move to another cymbal, from most to least.
pub table Freedom | may_ride: Bool | crash_may_stand_in: Bool {
  full            | true           | true
  ride_only       | true           | false
  crash_only      | false          | true
  as_written      | false          | false
}

// The drum part of one section.
pub data Passage { bars: List<Bar>, cue: Cue }

fn cue_after(song: Song, at: Size) -> Cue {
  section = song.sections[at]
  is_count_in = section.energy == 0 and section.bars == 1
  match song.sections.get(at + 1) {
    some(next) if not is_count_in => :fill_into(next.name)
    none if section.energy > 0 => :ending
    else => :groove
  }
}

fn compose_passage(song: Song, at: Size, freedom: Freedom) -> Passage {
  claim result.bars.size == song.sections[at].bars

  section = song.sections[at]
  var bars = List.filled_by(section.bars, position => {
    written = song.groove[position % song.groove.size]
    energy.shape(song.meter, written, section.energy, position, freedom.may_ride)
  })

  if at > 0 and section.energy > 0 {
    fill.land(edit bars[0], 0, section.energy, freedom.crash_may_stand_in)
  }

  cue = cue_after(song, at)
  edit last = bars[section.bars - 1]
  match cue {
    :groove => {}
    :fill_into(_) => fill.lead_into(song, edit last, section.energy, song.sections[at + 1])
    :ending => fill.finish(song, edit last, section.energy)
  }

  Passage { bars, cue }
}

pub fn compose(song: Song, freedoms: [Freedom]) -> List<Passage> {
  require freedoms.size == song.sections.size

  // Fills never change a section's bar count.
  claim result.size == song.sections.size
  claim every at, section in song.sections { result[at].bars.size == section.bars }

  List.filled_by(song.sections.size, at => compose_passage(song, at, freedoms[at]))
}

// Whether a note sounds within its own bar, and right on the bar line if it's on the first beat.
pub spec fn is_on_time(meter: Meter, note: Note) -> Bool {
  start = metronome(meter.tempo, note.bar * meter.beats)
  end = metronome(meter.tempo, (note.bar + 1) * meter.beats)
  start <= note.time < end and (note.step > 0 or note.time == start)
}

fn notes_of_bar(meter: Meter, number: Size, bar: Bar) -> List<Note> {
  claim every note in result { note.bar == number and is_on_time(meter, note) }

  var notes = List<Note>()
  for step in 0..meter.steps_per_bar() {
    time = meter.time_of(number, step)
    for drum in Drum.all {
      if bar.get(step, drum) is some(hit) {
        notes.push(Note { time, bar: number, step, drum, hit })
      }
    }
  }

  notes
}

fn notes_of(meter: Meter, bars: [Bar]) -> List<Note> {
  claim in_time_order(result)
  claim every note in result { note.bar < bars.size and is_on_time(meter, note) }

  var notes = List<Note>()
  for number, bar in bars { notes.append(notes_of_bar(meter, number, bar)) }

  notes.sorted_by(note => note.time)
}

// The sticking is planned for the notes that are wanted, and the others get any limb that's spare.
pub fn play(song: Song, passages: [Passage], is_wanted: fn(Note) -> Bool) -> Performance {
  claim result.limits == song.limits
  claim every note in result.notes {
    note.bar < passages.sum(passage => passage.bars.size) and is_on_time(song.meter, note)
  }

  var bars = List<Bar>()
  for at, passage in passages {
    invariant bars.size == passages[..at].sum(done => done.bars.size)

    bars.extend(passage.bars)
  }

  notes = notes_of(song.meter, bars)
  performance.perform(
    song.limits,
    notes,
    sticking.propose(song.limits, song.meter, notes, is_wanted),
  )
}
