// Gives each flam its grace note, which is the only note that isn't on a step of its bar.
import ./note { Hit, Note, in_time_order }
import ./timing { Microseconds }

// The microseconds from a grace note to its accent.
pub const grace_lead = 30_000

// Whether a note is a flam's ghost note: on its drum, at its volume, and 30 milliseconds earlier.
pub spec fn is_grace_of(grace: Note, accent: Note) -> Bool {
  accent.hit.touch == :flam
    and accent.hit.role == :main
    and grace.is_grace
    and grace.time == accent.time - 30_000
    and grace.drum == accent.drum
    and grace.hit == Hit { touch: :ghost, role: :ornament, volume: accent.hit.volume }
    and (grace.bar, grace.step, grace.step_of_beat)
      == (accent.bar, accent.step, accent.step_of_beat)
}

// Returns a written flam's grace note, unless that would come before the song starts.
pub fn grace_of(accent: Note) -> Note? {
  claim every grace: Note { (result == grace) == is_grace_of(grace, accent) }

  if accent.hit.touch != :flam or accent.hit.role != :main { return none }
  Note {
    ..accent,
    time: try Microseconds.of(accent.time - grace_lead),
    hit: Hit { touch: :ghost, role: :ornament, volume: accent.hit.volume },
    is_grace: true,
  }
}

pub spec fn without_graces(notes: [Note]) -> [Note] { notes.filter(note => not note.is_grace) }

// Whether the grace notes are just those of the flams, once each.
pub spec fn has_its_graces(notes: [Note]) -> Bool {
  notes.filter(note => note.is_grace) == without_graces(notes).filter_map(grace_of)
}

// Whether `merged` is the first notes of two lists in order, and nothing that's left comes earlier.
spec fn is_merging(merged: [Note], notes: [Note], at: Int, graces: [Note], next: Int) -> Bool {
  0 <= at <= notes.size
    and 0 <= next <= graces.size
    and in_time_order(merged)
    and without_graces(merged) == notes[..at]
    and merged.filter(note => note.is_grace) == graces[..next]
    and every note in merged {
      (at == notes.size or note.time <= notes[at].time)
        and (next == graces.size or note.time <= graces[next].time)
    }
}

// In a fast swing two steps can be so close that a grace note comes before the step before its own.
pub fn with_grace_notes(take notes: List<Note>) -> List<Note> {
  proved require in_time_order(notes) and every note in notes { not note.is_grace }
  claim in_time_order(result)
  claim without_graces(result) == old notes and has_its_graces(result)

  graces = notes.filter_map(grace_of)
  if graces.is_empty() { return notes }

  var merged = List<Note>(), next = 0
  for at, note in notes {
    invariant is_merging(merged, notes, at, graces, next)
    invariant if at > 0 and next < graces.size { notes[at - 1].time <= graces[next].time }

    while next < graces.size and graces[next].time < note.time {
      invariant is_merging(merged, notes, at, graces, next)

      merged.push(graces[next])
      next += 1
    }

    merged.push(note)
  }

  merged
}
