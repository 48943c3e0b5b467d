// Says which notes matter most, for when the limbs can't play them all.
import ./note { Note }
import ./timing { off_beat }

// The notes that have first call on the limbs, those that have the next, and the rest.
pub type Tier = main | arrival | other

pub fn tier_of(note: Note) -> Tier {
  if note.hit.role == :main { :main } else if note.hit.is_arrival { :arrival } else { :other }
}

// When main beats compete, no number of a later rank is worth one of an earlier rank. A strong
// stroke is on the beat or has an accent.
pub type Rank = strong_drum | weak_drum | strong_cymbal | weak_cymbal

// It goes by what was written, so that a hat doesn't outrank the snare by becoming a crash.
pub fn rank_of(note: Note) -> Rank {
  written = note.hit.as_written(note.drum)
  is_strong = written.touch.is_accented or note.step_of_beat == 0
  if written.drum.keeps_time() {
    if is_strong { :strong_cymbal } else { :weak_cymbal }
  } else {
    if is_strong { :strong_drum } else { :weak_drum }
  }
}

// How much a note would be missed, compared with other ornaments or main beats of its rank.
pub fn importance(note: Note) -> Int {
  written = note.hit.as_written(note.drum)
  is_background = written.drum.keeps_time() or written.touch == :ghost
  place = if note.step_of_beat == 0 { 4 } else if note.step_of_beat == off_beat { 2 } else { 1 }
  place * (if is_background { 1 } else { 8 }) * (if written.touch.is_accented { 2 } else { 1 })
}

// The importance of the main beats that were dropped, by rank.
pub type MainLosses = [Int; Rank.all.size]
pub const no_main_losses: MainLosses = [0; Rank.all.size]

// What was dropped. Losses are compared field by field, so nothing is worth a note of an earlier
// one.
pub data Losses {
  main: MainLosses = no_main_losses,
  arrivals: Int = 0,
  graces: Int = 0,
  ornaments: Int = 0,
}

pub Losses is Ordered

pub fn Losses.add(edit self, dropped: Note) {
  match tier_of(dropped) {
    :main => { @main[Int(rank_of(dropped))] += importance(dropped) }
    :arrival => @arrivals += 1
    :other if dropped.is_grace => @graces += 1
    :other => @ornaments += importance(dropped)
  }
}

// Compares the losses of just one tier.
pub fn Losses.is_less_in(self, tier: Tier, other: Losses) -> Bool {
  match tier {
    :main => @main < other.main
    :arrival => @arrivals < other.arrivals
    :other => (@graces, @ornaments) < (other.graces, other.ornaments)
  }
}
