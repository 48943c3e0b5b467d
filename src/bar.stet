// A bar of drums, as a grid that has room for one hit on each drum at each step.
import ./kit { Drum }
import ./note { Hit, Touch, Volume }

pub type Bar { pub readonly steps: List<[Hit?; Drum.all.size]> }

pub fn Bar.silent(size: Size) -> Bar {
  claim result.steps.size == size

  Bar { steps: List.filled(size, [none; Drum.all.size]) }
}

// The hit at a step, which needn't be inside the bar.
pub spec fn Bar.at(self, step: Int, drum: Drum) -> Hit? {
  if 0 <= step < @steps.size { @steps[step][Int(drum)] } else { none }
}

pub fn Bar.get(self, step: Int, drum: Drum) -> Hit? { @steps[step][Int(drum)] }
pub fn Bar.has(self, step: Int, drum: Drum) -> Bool { @get(step, drum) is not none }

pub fn Bar.set(edit self, step: Int, drum: Drum, hit: Hit?) { @steps[step][Int(drum)] = hit }

pub fn Bar.plays(self, drum: Drum) -> Bool { @steps.any(hits => hits[Int(drum)] is not none) }

// Adds an ornament, unless the drum already has a hit there.
pub fn Bar.ornament(edit self, step: Int, drum: Drum, touch: Touch) {
  if not @has(step, drum) { @set(step, drum, Hit { touch, role: :ornament }) }
}

pub fn Bar.set_volume(edit self, volume: Volume) {
  for edit hits in @steps {
    for edit slot in hits {
      if edit slot is some(hit) { hit.volume = volume }
    }
  }
}

// Returns one drum's marks as a song file has them, such as "x.x. X..g".
pub fn Bar.row(self, drum: Drum, steps_per_beat: Int) -> Text {
  marks = List.filled_by(@steps.size, step => @get(step, drum)?.touch.mark else ".")
  marks.chunks(steps_per_beat).map(beat => beat.join("")).join(" ")
}
