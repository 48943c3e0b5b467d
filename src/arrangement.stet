// Lays the groove out over the song's sections, and has it played.
import ./bar { Bar }
import ./energy
import ./kit { Drum }
import ./note { Note, in_time_order }
import ./performance { Performance }
import ./song { Section, Song }
import ./sticking
import ./timing { Meter, metronome }

// The drum part of one section.
pub data Passage { bars: List<Bar> }

fn compose_passage(song: Song, section: Section) -> Passage {
  claim result.bars.size == section.bars

  bars = List.filled_by(section.bars, at => {
    energy.shape(song.meter, song.groove[at % song.groove.size], section.energy, at)
  })

  Passage { bars }
}

pub fn compose(song: Song) -> List<Passage> {
  claim result.size == song.sections.size
  claim every at, section in song.sections { result[at].bars.size == section.bars }

  song.sections.map(section => compose_passage(song, section))
}

// Whether a note sounds within its own bar, and right on the bar line if it's on the first beat.
pub spec fn is_on_time(meter: Meter, note: Note) -> Bool {
  start = metronome(meter.tempo, note.bar * meter.beats)
  end = metronome(meter.tempo, (note.bar + 1) * meter.beats)
  start <= note.time < end and (note.step > 0 or note.time == start)
}

fn notes_of_bar(meter: Meter, number: Size, bar: Bar) -> List<Note> {
  claim every note in result { note.bar == number and is_on_time(meter, note) }

  var notes = List<Note>()
  for step in 0..meter.steps_per_bar() {
    time = meter.time_of(number, step)
    for drum in Drum.all {
      if bar.get(step, drum) is some(hit) {
        notes.push(Note { time, bar: number, step, drum, hit })
      }
    }
  }

  notes
}

fn notes_of(meter: Meter, bars: [Bar]) -> List<Note> {
  claim in_time_order(result)
  claim every note in result { note.bar < bars.size and is_on_time(meter, note) }

  var notes = List<Note>()
  for number, bar in bars { notes.append(notes_of_bar(meter, number, bar)) }

  notes.sorted_by(note => note.time)
}

pub fn play(song: Song, passages: [Passage]) -> Performance {
  claim result.limits == song.limits
  claim every note in result.notes {
    note.bar < passages.sum(passage => passage.bars.size) and is_on_time(song.meter, note)
  }

  var bars = List<Bar>()
  for at, passage in passages {
    invariant bars.size == passages[..at].sum(done => done.bars.size)

    bars.extend(passage.bars)
  }

  notes = notes_of(song.meter, bars)
  performance.perform(song.limits, notes, sticking.propose(song.limits, song.meter, notes))
}
