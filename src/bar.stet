// A bar of drums, as a grid that has room for one hit on each drum at each step.
import ./kit { Drum }
import ./note { Hit, Touch, Volume }

pub type Bar { pub readonly steps: List<[Hit?; Drum.all.size]> }

pub fn Bar.silent(size: Size) -> Bar {
  claim result.steps.size == size

  Bar { steps: List.filled(size, [none; Drum.all.size]) }
}

// The hit at a step, which needn't be inside the bar.
pub spec fn Bar.at(self, step: Int, drum: Drum) -> Hit? {
  if 0 <= step < @steps.size { @steps[step][Int(drum)] } else { none }
}

// The drum that a main beat was written for. It's none for an ornament or a rest.
pub spec fn Bar.main_beat(self, step: Int, drum: Drum) -> Drum? {
  hit = @at(step, drum) else return none
  if hit.role == :main { hit.original?.drum else drum } else { none }
}

// A main beat's touch. It's none for an ornament or a rest.
pub spec fn Bar.main_touch(self, step: Int, drum: Drum) -> Touch? {
  hit = @at(step, drum) else return none
  if hit.role == :main { hit.touch } else { none }
}

// Whether a main beat is played on its own drum or on a cymbal that stands in for it.
pub spec fn Bar.has_main_beat(self, step: Int, drum: Drum) -> Bool {
  @main_beat(step, drum) == drum
    or @main_beat(step, :ride) == drum
    or @main_beat(step, :crash) == drum
}

spec fn same_main_beat(before: Bar, after: Bar, step: Int, drum: Drum) -> Bool {
  after.main_beat(step, drum) == before.main_beat(step, drum)
    and after.main_touch(step, drum) == before.main_touch(step, drum)
}

pub spec fn same_main_beats(before: Bar, after: Bar) -> Bool {
  after.steps.size == before.steps.size and every step in 0..before.steps.size {
    every drum: Drum { same_main_beat(before, after, step, drum) }
  }
}

// Whether no main beat was added, moved or changed, and those before a step are all still there.
pub spec fn only_loses_from(before: Bar, after: Bar, from: Int) -> Bool {
  after.steps.size == before.steps.size and every step in 0..before.steps.size {
    every drum: Drum {
      same_main_beat(before, after, step, drum)
        or (step >= from and after.main_beat(step, drum) is none)
    }
  }
}

// Whether a step's main beats are the same, except that one may have moved to a drum that had none,
// where it has the given touch.
pub spec fn only_moves(
  before: Bar,
  after: Bar,
  step: Int,
  from: Drum,
  to: Drum,
  touch: Touch?,
) -> Bool {
  every drum: Drum { same_main_beat(before, after, step, drum) }
    or (before.main_beat(step, to) is none
      and after.main_beat(step, to) == before.main_beat(step, from)
      and after.main_touch(step, to) == touch
      and after.main_beat(step, from) is none
      and every drum: Drum {
        if drum != from and drum != to { same_main_beat(before, after, step, drum) }
      })
}

// Whether the hat and the ride only have hits where they had them before.
pub spec fn adds_no_cymbal(before: Bar, after: Bar) -> Bool {
  every step in 0..after.steps.size {
    (after.at(step, :hat) is none or before.at(step, :hat) is not none)
      and (after.at(step, :ride) is none or before.at(step, :ride) is not none)
  }
}

// Whether the hits are as a song file gives them, with every stroke but a ghost note a main beat.
pub fn Bar.is_as_written(self) -> Bool {
  claim result == every step in 0..@steps.size {
    every drum: Drum {
      if @at(step, drum) is some(hit) {
        hit.original is none and (hit.role == :main) == (hit.touch != :ghost)
      }
    }
  }

  @steps.all(hits => hits.all(slot => {
    hit = slot else return true
    hit.original is none and (hit.role == :main) == (hit.touch != :ghost)
  }))
}

pub fn Bar.get(self, step: Int, drum: Drum) -> Hit? { @steps[step][Int(drum)] }
pub fn Bar.has(self, step: Int, drum: Drum) -> Bool { @get(step, drum) is not none }

pub fn Bar.set(edit self, step: Int, drum: Drum, hit: Hit?) { @steps[step][Int(drum)] = hit }

pub fn Bar.plays(self, drum: Drum) -> Bool { @steps.any(hits => hits[Int(drum)] is not none) }
pub fn Bar.count(self, drum: Drum) -> Int { @steps.count(hits => hits[Int(drum)] is not none) }

// Adds an ornament, unless the drum already has a hit there.
pub fn Bar.ornament(edit self, step: Int, drum: Drum, touch: Touch) {
  claim same_main_beats(old self, self)

  if not @has(step, drum) { @set(step, drum, Hit { touch, role: :ornament }) }
}

pub fn Bar.mark_arrival(edit self, step: Int, drum: Drum) {
  if @get(step, drum) is some(hit) { @set(step, drum, Hit { ..hit, is_arrival: true }) }
}

pub fn Bar.set_volume(edit self, volume: Volume) {
  claim same_main_beats(old self, self)
  claim every step in 0..@steps.size {
    every drum: Drum {
      (@at(step, drum) is none) == ((old self).at(step, drum) is none)
    }
  }

  for edit hits in @steps {
    for edit slot in hits {
      if edit slot is some(hit) { hit.volume = volume }
    }
  }
}
