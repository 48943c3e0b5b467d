// Lays a song's bars end to end in time, whatever their meters and tempos.
import ./timing { Meter, Microseconds, due, metronome }

// A bar's place in time. The metronome was last reset at `reset_at`, and has counted `first_beat`
// beats before this bar. Times are worked out from there, so rounding doesn't add up bar by bar.
pub data Measure { meter: Meter, reset_at: Microseconds, first_beat: Size }

// When the metronome clicks this bar's first beat, and the beat after its last.
pub spec fn Measure.start(self) -> Int { @reset_at + metronome(@meter.tempo, @first_beat) }

pub spec fn Measure.end(self) -> Int {
  @reset_at + metronome(@meter.tempo, @first_beat + @meter.beats)
}

pub spec fn Measure.due(self, step: Int) -> Int { @reset_at + due(@meter, @first_beat, step) }

pub fn Measure.time_of(self, step: Size) -> Microseconds {
  @reset_at + @meter.time_of(@first_beat, step)
}

// Whether a bar starts as the one before ends, and the metronome is reset just if the tempo
// changes.
spec fn follows_on(before: Measure, after: Measure) -> Bool {
  after.start() == before.end()
    and if after.meter.tempo == before.meter.tempo {
      after.reset_at == before.reset_at
        and after.first_beat == before.first_beat + before.meter.beats
    } else {
      after.first_beat == 0
    }
}

pub type Timeline { pub readonly measures: List<Measure> }
  claim if @measures.first() is some(first) { first.reset_at == 0 and first.first_beat == 0 }
  claim every bar in 1..@measures.size { follows_on(@measures[bar - 1], @measures[bar]) }

pub spec fn Timeline.meters(self) -> [Meter] { @measures.map(measure => measure.meter) }

pub fn Timeline.new() -> Timeline { Timeline { measures: [] } }

// Returns when the last bar ends.
pub fn Timeline.length(self) -> Microseconds {
  claim result == (@measures.last()?.end() else 0)
  claim every measure in @measures { measure.end() <= result }

  last = @measures.last() else return 0
  last.reset_at + last.meter.time_of(last.first_beat + last.meter.beats, 0)
}

pub fn Timeline.add_bar(edit self, meter: Meter) {
  claim @meters() == (old self).meters() + [meter]

  measure = if @measures.last() is some(last) and last.meter.tempo == meter.tempo {
    Measure { meter, reset_at: last.reset_at, first_beat: last.first_beat + last.meter.beats }
  } else {
    Measure { meter, reset_at: @length(), first_beat: 0 }
  }

  @measures.push(measure)
}
