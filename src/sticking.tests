import random
import ./flam
import ./helpers { note_on, propose_freely }
import ./kit { Drum, can_reach }
import ./note { Role }
import ./performance { perform }
import ./priority { MainLosses, importance, rank_of }
import ./rehearsal
import ./song
import ./timing { Meter, Tempo }

fn straight(tempo: Tempo) -> Meter { Meter { tempo, beats: 4, feel: :eighths(50) } }

fn notes_of(meter: Meter, hits: [(Size, Drum, Role)]) -> List<Note> {
  hits.map(((step, drum, role)) => note_on(meter, step, drum, role))
}

table letter(limb: Limb?) -> Str {
  some(:right_hand) or some(:right_foot) => "R"
  some(_)                                => "L"
  none                                   => "-"
}

fn sticking(tempo: Tempo, hits: [(Size, Drum)]) -> Text {
  notes = notes_of(straight(tempo), hits.map(((step, drum)) => (step, drum, Role.main)))
  propose_freely(Limits {}, notes).map(limb => letter(limb)).join("")
}

// Returns the sticking of a groove's first bar, as it's written.
fn sticking_of(groove: Str) -> Text {
  tune = song.read("{groove}\nsection A, 2 bars, energy 3")
  played = rehearsal.rehearse(tune).played
  played.limbs[..played.notes.count(note => note.bar == 0)].map(limb => letter(limb)).join("")
}

fn sixteenths(drum: Drum, count: Size) -> List<(Size, Drum)> {
  List.filled_by(count, step => (step, drum))
}

test "the right hand keeps time and the left plays the backbeat" {
  expect sticking(120, [(0, :hat), (0, :kick), (2, :hat), (4, :hat), (4, :snare), (4, :pedal)])
    == "RRRRLL"
}

test "slow sixteenths take one hand, and fast ones take both" {
  expect sticking(80, sixteenths(:hat, 7)) == "RRRRRRR"
  expect sticking(each(140, 200), sixteenths(:hat, 7)) == "RLRLRLR"
}

test "a foot that can't keep up keeps the eighths" {
  expect sticking(160, sixteenths(:kick, 8)) == "R-R-R-R-"
  expect sticking(160, [(3, :kick), (4, :kick), (5, :kick)]) == "-R-"
}

test "of three drums at once, the hi-hat is the one to go" {
  expect sticking(100, [(0, :hat), (0, :snare), (0, :floor)]) == "-LR"
}

test "an accent outranks a plain eighth, whichever comes first" {
  for (row, kept) in [("..xX", "-R"), (".Xx.", "R-")] {
    expect sticking_of("tempo 160\nkick {row} .") == kept
  }
}

test "the snare outranks even an accented hi-hat on the beat" {
  expect sticking_of("tempo 160\nhat X .\nsnare Xx.. .") == "-LR"
}

test "it looks ahead to keep the nearer hand for each drum" {
  // Only a hand that's on the floor tom has time to reach the ride.
  expect sticking(100, [(0, :snare), (0, :floor), (1, :ride), (1, :hat)]) == "LRRL"
}

// Returns the importance of the main beats, by rank, and of the ornaments that a sticking loses.
fn losses(notes: [Note], limbs: [Limb?]) -> (MainLosses, Int) {
  var main = no_main_losses, ornament = 0
  for at, note in notes {
    if limbs[at] is not none { continue }
    if note.hit.role == :main {
      main[Int(rank_of(note))] += importance(note)
    } else {
      ornament += importance(note)
    }
  }

  (main, ornament)
}

// Tries every playable way to carry on from the limbs that have been chosen so far.
fn least_losses(notes: [Note], chosen: List<Limb?>) -> (MainLosses, Int) {
  note = notes.get(chosen.size) else return losses(notes, chosen)
  var least = least_losses(notes, chosen + [none])
  for limb in Limb.all {
    var is_free = can_reach(limb, note.drum)
    for at, other in chosen {
      needed = Limits {}.time_needed(limb, notes[at].drum, note.drum)
      if other == limb and note.time - notes[at].time < needed { is_free = false }
    }

    if is_free { least = min(least, least_losses(notes, chosen + [limb])) }
  }

  least
}

type EarlyStep = Int where 0 <= it <= 5

test "no sticking loses less, and the proposal is played as it stands" (
  tempo: Tempo,
  hits: [(EarlyStep, Drum, Role); 8],
) {
  meter = straight(tempo)
  notes = notes_of(meter, hits.map(((step, drum, role)) => (step, drum, role)))
    .sorted_by(note => note.time)
  proposal = propose_freely(Limits {}, notes)
  expect losses(notes, proposal) == least_losses(notes, [])
  expect perform(Limits {}, notes, proposal).limbs == proposal
}

// Returns what a sticking loses of the main beats, of the grace notes, and of all the ornaments.
fn flam_losses(notes: [Note], limbs: [Limb?]) -> (MainLosses, Int, Int) {
  var graces = 0
  for at, note in notes {
    if note.is_grace and limbs[at] is none { graces += 1 }
  }

  (main, ornament) = losses(notes, limbs)
  (main, graces, ornament)
}

// Tries every sticking in which each grace note that's played has its accent in the other hand.
fn least_flam_losses(
  limits: Limits,
  notes: [Note],
  chosen: List<Limb?>,
) -> (MainLosses, Int, Int)? {
  note = notes.get(chosen.size) else return flam_losses(notes, chosen)
  var free: List<Limb?> = [none, :right_hand, :left_hand]
  for at, other in chosen {
    busy = other else continue
    earlier = notes[at]
    if note.time - earlier.time < limits.time_needed(busy, earlier.drum, note.drum) {
      free.retain(hand => hand != busy)
    }

    if earlier.is_grace and earlier.step == note.step and earlier.drum == note.drum {
      free.retain(hand => hand is not none and hand != busy)
    }
  }

  free.filter_map(hand => least_flam_losses(limits, notes, chosen + [hand])).min()
}

// Quicker hands could play two flams at once, which the search doesn't plan for.
type OneFlamAtATime = Int where 31 <= it <= 200

fn check_flams(tempo: Tempo, hand: OneFlamAtATime, seed: u16) {
  meter = Meter { tempo, beats: 4, feel: :eighths(each(50, 75)) }
  var rng = random.new(seed), hits = List<(Size, Drum, Role)>()
  for step in 1..8 {
    for drum in [Drum.hat, Drum.tom1, Drum.snare] {
      if rng.chance(0.3) {
        hits.push((step, drum, if rng.chance(0.7) { :main } else { :ornament }))
      }
    }
  }

  var written = notes_of(meter, hits.first_items(6))
  for edit note in written {
    if note.drum != :hat and note.hit.role == :main and rng.chance(0.7) { note.hit.touch = :flam }
  }

  limits = Limits { hand }
  notes = flam.with_grace_notes(written)
  proposal = propose_freely(limits, notes)
  expect flam_losses(notes, proposal) == least_flam_losses(limits, notes, [])
  expect perform(limits, notes, proposal).limbs == proposal
}

test "nor does any sticking of flams" (tempo: Tempo, hand: OneFlamAtATime, seed: u16) {
  check_flams(tempo, hand, seed)
}

test "a grace note that was once planned without its accent" { check_flams(121, 130, 49_999) }

// The order that NOTES.md gives main beats, which knows nothing of the search's weights.
fn standing(note: Note) -> (Bool, Bool) {
  (note.drum is not :hat | :ride, note.step % 4 == 0 or note.hit.touch == :accent)
}

fn can_all_be_played(notes: [Note]) -> Bool { least_losses(notes, []) == (no_main_losses, 0) }

// Half of the strokes are on these, so that they often compete.
type Staple = Drum where it is :hat | :snare | :kick

test "a main beat is never dropped for strokes that it outranks" (
  tempo: Tempo,
  staples: [(EarlyStep, Staple, Bool); 4],
  others: [(EarlyStep, Drum, Bool); 4],
) {
  meter = straight(tempo)
  var hits = copy others[..]
  for (step, drum, is_accent) in staples { hits.push((step, drum, is_accent)) }

  notes = hits
    .map(((step, drum, is_accent)) => {
      note_on(meter, step, drum, touch: if is_accent { :accent } else { :normal })
    })
    .sorted_by(note => note.time)
  limbs = propose_freely(Limits {}, notes)
  for lost, dropped in notes {
    if limbs[lost] is not none { continue }
    var rivals = List<Note>()
    for at, note in notes {
      is_rival = limbs[at] is not none and standing(note) >= standing(dropped)
      if is_rival or at == lost { rivals.push(note) }
    }

    expect not can_all_be_played(rivals)
  }
}

fn crowd(tempo: Tempo, seed: u16) -> List<Note> {
  var rng = random.new(seed), hits = List<(Size, Drum, Role)>()
  for step in 0..16 {
    for drum in Drum.all {
      if rng.chance(0.8) {
        hits.push((step, drum, if rng.chance(0.25) { :main } else { :ornament }))
      }
    }
  }

  notes_of(straight(tempo), hits)
}

fn check_crowd(tempo: Tempo, seed: u16) {
  notes = crowd(tempo, seed)
  alone = notes.filter(note => note.hit.role == :main)
  expect losses(notes, propose_freely(Limits {}, notes)).0
    <= losses(alone, propose_freely(Limits {}, alone)).0
}

test "even in a crowd, the ornaments cost no main beat" (tempo: Tempo, seed: u16) {
  check_crowd(tempo, seed)
}

test "a crowd that once pushed a main beat out of the search" { check_crowd(101, 64959) }

test "nor do the other ornaments of a crowd cost an arrival" (tempo: Tempo, seed: u16) {
  var notes = crowd(tempo, seed)
  for edit note in notes {
    note.hit.is_arrival = note.drum == :crash and note.step_of_beat == 0
  }

  limbs = propose_freely(Limits {}, notes)
  for lost, dropped in notes {
    if not dropped.hit.is_arrival or limbs[lost] is not none { continue }
    var rivals = List<Note>()
    for at, note in notes {
      is_rival = limbs[at] is not none and (note.hit.role == :main or note.hit.is_arrival)
      if is_rival or at == lost { rivals.push(note) }
    }

    expect propose_freely(Limits {}, rivals).has(none)
  }
}
