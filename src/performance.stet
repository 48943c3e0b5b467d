// Gives notes to limbs. This is the only way to make a Performance, which is what the chart and the
// sound are made from, so its claims hold whatever is composed and whatever sticking is proposed.
import ./flam { grace_lead, grace_of, is_grace_of }
import ./kit { Limb, Limits, can_reach, is_distance, longest_travel }
import ./note { Note, Role, in_time_order }

pub type Performance {
  pub readonly limits: Limits,
  pub readonly notes: List<Note>,
  // The limb that plays each note, or none if the note was dropped.
  pub readonly limbs: List<Limb?>,
}
  claim @limbs.size == @notes.size
  claim in_time_order(@notes)
  claim is_playable(@limits, @notes, @limbs)

// Whether one limb would have too little time between two notes.
spec fn too_close(limits: Limits, limb: Limb, a: Note, b: Note) -> Bool {
  (a.time - b.time).abs() < limits.time_needed(limb, a.drum, b.drum)
}

// Whether a note is a grace note, and no other limb than this one plays its accent.
spec fn lacks_accent(notes: [Note], limbs: [Limb?], note: Note, limb: Limb) -> Bool {
  limbs.size == notes.size and note.is_grace and every j in 0..notes.size {
    if is_grace_of(note, notes[j]) { limbs[j] is none or limbs[j] == limb }
  }
}

spec fn is_playable(limits: Limits, notes: [Note], limbs: [Limb?]) -> Bool {
  limbs.size == notes.size and every i in 0..notes.size {
    if limbs[i] is some(limb) {
      can_reach(limb, notes[i].drum)
        and not lacks_accent(notes, limbs, notes[i], limb)
        and every j in 0..notes.size {
          if j != i and limbs[j] == limb { not too_close(limits, limb, notes[i], notes[j]) }
        }
    }
  }
}

// Whether a limb can't play a note, since it can't reach the drum or is playing too close to it, or
// since it's a grace note whose accent the other hand doesn't play.
spec fn is_ruled_out(limits: Limits, notes: [Note], limbs: [Limb?], at: Int, limb: Limb) -> Bool {
  limbs.size == notes.size
    and 0 <= at < notes.size
    and (not can_reach(limb, notes[at].drum)
      or lacks_accent(notes, limbs, notes[at], limb)
      or any j in 0..notes.size {
        limbs[j] == limb and too_close(limits, limb, notes[at], notes[j])
      })
}

// The same, counting only the main beats that the limb plays.
spec fn is_ruled_out_by_main(
  limits: Limits,
  notes: [Note],
  limbs: [Limb?],
  at: Int,
  limb: Limb,
) -> Bool {
  limbs.size == notes.size
    and 0 <= at < notes.size
    and (not can_reach(limb, notes[at].drum) or any j in 0..notes.size {
      notes[j].hit.role == :main
        and limbs[j] == limb
        and too_close(limits, limb, notes[at], notes[j])
    })
}

fn other_hand_plays_accent(notes: [Note], limbs: [Limb?], at: Size, limb: Limb) -> Bool {
  proved require limbs.size == notes.size and at < notes.size and in_time_order(notes)
  claim if notes[at].is_grace { result == not lacks_accent(notes, limbs, notes[at], limb) }

  grace = notes[at]
  for j in at..notes.size {
    if notes[j].time - grace.time > grace_lead { break }
    if grace_of(notes[j]) == grace and limbs[j] is some(other) and other != limb { return true }
  }

  false
}

fn can_play(limits: Limits, notes: [Note], limbs: [Limb?], at: Size, limb: Limb) -> Bool {
  proved require limbs.size == notes.size and at < notes.size and in_time_order(notes)
  claim result == not is_ruled_out(limits, notes, limbs, at, limb)

  note = notes[at]
  if not can_reach(limb, note.drum) { return false }
  if note.is_grace and not other_hand_plays_accent(notes, limbs, at, limb) { return false }

  // Only nearby notes can be in the way.
  horizon = limits.repeat_time(limb) + longest_travel
  var first = at
  while first > 0 and note.time - notes[first - 1].time < horizon { first -= 1 }

  for j in first..notes.size {
    // No earlier note is in the way, including those that were too early to look at.
    invariant every k in 0..j {
      not (limbs[k] == limb and too_close(limits, limb, note, notes[k]))
    }

    other = notes[j]
    if other.time - note.time >= horizon { return true }
    if limbs[j] == limb
        and (note.time - other.time).abs() < limits.time_needed(limb, note.drum, other.drum) {
      return false
    }
  }

  true
}

// Gives each note of one role to the limb that's proposed for it, if that limb can play it.
fn follow_proposal(
  limits: Limits,
  notes: [Note],
  edit limbs: List<Limb?>,
  role: Role,
  proposal: [Limb?],
) {
  proved require in_time_order(notes) and is_playable(limits, notes, limbs)
  claim is_playable(limits, notes, limbs)
  claim only_adds(notes, old limbs, limbs, role)

  for at, note in notes {
    if note.hit.role != role or limbs[at] is not none { continue }
    if proposal[at] is some(limb) and can_play(limits, notes, limbs, at, limb) { limbs[at] = limb }
  }
}

// Gives each note of one role that has no limb yet to any limb that can play it.
fn use_spare_limbs(limits: Limits, notes: [Note], edit limbs: List<Limb?>, role: Role) {
  proved require in_time_order(notes) and is_playable(limits, notes, limbs)
  claim is_playable(limits, notes, limbs)
  claim only_adds(notes, old limbs, limbs, role)
  claim every i in 0..notes.size {
    if notes[i].hit.role == role and limbs[i] is none {
      every limb: Limb { is_ruled_out(limits, notes, limbs, i, limb) }
    }
  }

  for at, note in notes {
    invariant is_playable(limits, notes, limbs) and only_adds(notes, old limbs, limbs, role)

    if note.hit.role != role or limbs[at] is not none { continue }
    if Limb.all.first_where(limb => can_play(limits, notes, limbs, at, limb)) is some(spare) {
      limbs[at] = spare
    }
  }
}

// Whether the only change is that notes of one role, which had no limb, may have been given one.
spec fn only_adds(notes: [Note], before: [Limb?], after: [Limb?], role: Role) -> Bool {
  before.size == notes.size and after.size == notes.size and every i in 0..notes.size {
    after[i] == before[i] or (before[i] is none and notes[i].hit.role == role)
  }
}

// Plays as many of the notes as it can, by the proposed limbs where possible.
pub fn perform(limits: Limits, take notes: List<Note>, proposal: [Limb?]) -> Performance {
  require proposal.size == notes.size
  proved require in_time_order(notes)
  claim result.notes == old notes and result.limits == limits

  // A note is only dropped if no limb is free for it, and an ornament never keeps a limb from a
  // main beat.
  claim every i in 0..result.notes.size {
    if result.limbs[i] is none {
      every limb: Limb {
        if result.notes[i].hit.role == :main {
          is_ruled_out_by_main(limits, result.notes, result.limbs, i, limb)
        } else {
          is_ruled_out(limits, result.notes, result.limbs, i, limb)
        }
      }
    }
  }

  var limbs: List<Limb?> = List.filled(notes.size, none)
  follow_proposal(limits, notes, edit limbs, :main, proposal)
  use_spare_limbs(limits, notes, edit limbs, :main)
  follow_proposal(limits, notes, edit limbs, :ornament, proposal)
  use_spare_limbs(limits, notes, edit limbs, :ornament)
  Performance { limits, notes, limbs }
}

// Whether a note is a flam's accent, and no limb plays its grace note.
pub fn Performance.drops_grace_of(self, at: Size) -> Bool {
  require at < @notes.size
  claim result
    == (@notes[at].hit.touch == :flam and every j in 0..@notes.size {
      if is_grace_of(@notes[j], @notes[at]) { @limbs[j] is none }
    })

  grace = grace_of(@notes[at]) else return @notes[at].hit.touch == :flam
  for j in reverse 0..at {
    if @notes[j].time < grace.time { break }
    if @notes[j] == grace and @limbs[j] is not none { return false }
  }

  true
}

// No limb plays two things at once or twice within its limit, and a change of drum takes a
// millisecond more for each centimeter.
pub proof fn no_limb_is_rushed(performance: Performance, i: Size, j: Size, limb: Limb) {
  require i < j < performance.notes.size
  require performance.limbs[i] == limb and performance.limbs[j] == limb

  spec gap = performance.notes[j].time - performance.notes[i].time
  spec limit = 1000
    * if limb is :right_hand | :left_hand {
      performance.limits.hand
    } else {
      performance.limits.foot
    }

  claim gap > 0 and gap >= limit
  claim if performance.notes[i].drum != performance.notes[j].drum { gap > limit }
  claim every centimeters in 0..=200 {
    if is_distance(performance.notes[i].drum, performance.notes[j].drum, centimeters) {
      gap >= limit + 1000 * centimeters
    }
  }
}

// A grace note is never heard alone: the other hand plays its flam on that drum, 30 ms later.
pub proof fn no_grace_note_is_stray(performance: Performance, at: Size, limb: Limb) {
  require at < performance.notes.size
  require performance.notes[at].is_grace and performance.limbs[at] == limb

  claim any j, accent in performance.notes {
    accent.hit.touch == :flam
      and accent.drum == performance.notes[at].drum
      and accent.time == performance.notes[at].time + 30_000
      and performance.limbs[j] is some(other)
      and other != limb
  }
}
