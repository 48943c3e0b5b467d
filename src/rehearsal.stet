// Plans a song in passes, so that nothing that the drummer adds or moves costs a main beat.
//
// 1. `first_try` plays it all with full freedom. Most songs drop no main beat and no arrival, and
//    are then done. The rest have their main beats settled before any ornament is planned:
// 2. `plain` plays just the main beats, as they were written, to find those that are unplayable.
// 3. `cymbals` gives each section as much freedom as costs none of the others.
// 4. `alone` plays just the main beats again, on those cymbals, to settle which are lost. One that
//    was unplayable may be within reach now that the hat has moved.
// 5. `final` plans the ornaments around the main beats that are left.
//
// If no grace note is heard in the end, it's all done once more without them.
import ./arrangement { Freedom, Passage, are_notes_of, bars_of, follows_the_groove }
import ./cymbals
import ./flam { has_its_graces, without_graces }
import ./kit { Drum }
import ./note { Note }
import ./performance { Performance }
import ./song { Song }
import ./stance { Need }

// A song's drum part: what was composed, and how it's played.
pub data Part { passages: List<Passage>, played: Performance }

// Names a stroke of the groove, whichever drum it ends up on.
pub data Place { bar: Size, step: Size, drum: Drum }

// Whether the part is the song: its sections, its groove within some freedom, and all of its notes.
pub spec fn Part.is_true_to(self, song: Song, freedom: Freedom) -> Bool {
  @passages.size == song.sections.size
    and every at, section in song.sections {
      bars = @passages[at].bars
      bars.size == section.bars
        and (section.energy == 0 or follows_the_groove(song, at, bars, freedom))
    }
    and are_notes_of(song.timeline, bars_of(@passages), without_graces(@played.notes))
    and has_its_graces(@played.notes)
    and @played.limits == song.limits
}

// Whether no limb plays the main beat that was written at some place.
pub spec fn Part.drops(self, place: Place) -> Bool {
  any at in 0..@played.notes.size {
    note = @played.notes[at]
    note.hit.role == :main
      and @played.limbs[at] is none
      and note.bar == place.bar
      and note.step == place.step
      and (note.hit.original?.drum else note.drum) == place.drum
  }
}

fn place_of(note: Note) -> Place {
  Place { bar: note.bar, step: note.step, drum: note.hit.as_written(note.drum).drum }
}

fn Part.is_lost(self, at: Size) -> Bool {
  @played.notes[at].hit.role == :main and @played.limbs[at] is none
}

fn Part.lost_beats(self) -> Set<Place> {
  claim every place in result { @drops(place) }

  var lost = Set<Place>()
  for at, note in @played.notes {
    if @is_lost(at) { lost.add(place_of(note)) }
  }

  lost
}

// Whether it loses no main beat other than these.
fn Part.loses_only(self, excused: Set<Place>) -> Bool {
  claim if result {
    every at, note in @played.notes {
      if @is_lost(at) { excused.has(place_of(note)) }
    }
  }

  for at, note in @played.notes {
    if @is_lost(at) and not excused.has(place_of(note)) { return false }
  }

  true
}

// What each pass needs of a note. `lost_before` is for a main beat that an earlier pass lost.
table Pass  | main_beat: Need | lost_before: Need | ornament: Need {
  first_try | :optional       | :optional         | :optional
  plain     | :optional       | :optional         | :skipped
  cymbals   | :required       | :optional         | :optional
  alone     | :required       | :optional         | :skipped
  final     | :required       | :skipped          | :optional
}

fn Pass.need_of(self, note: Note, lost: Set<Place>, with_graces: Bool) -> Need {
  match note.hit.role {
    :main => if lost.has(place_of(note)) { @lost_before } else { @main_beat }
    :ornament => if note.is_grace and not with_graces { :skipped } else { @ornament }
  }
}

// Leaves each main beat on its own drum, and plans the sticking as if there were no ornaments.
pub fn play_plainly(song: Song) -> Part {
  claim result.is_true_to(song, :as_written) and result.is_true_to(song, :full)

  passages = arrangement.compose(song, List.filled(song.sections.size, Freedom.as_written))
  lost = Set<Place>()
  played =
    arrangement.play(song, passages, note => Pass.plain.need_of(note, lost, with_graces: false))
  Part { passages, played }
}

fn attempt(
  song: Song,
  pass: Pass,
  freedoms: [Freedom],
  lost: Set<Place>,
  with_graces: Bool,
) -> Part {
  claim result.is_true_to(song, :full)

  passages = arrangement.compose(song, freedoms)
  played = arrangement.play(song, passages, note => pass.need_of(note, lost, with_graces))
  Part { passages, played }
}

fn Part.drops_an_arrival(self) -> Bool {
  for at, note in @played.notes {
    if note.hit.is_arrival and @played.limbs[at] is none { return true }
  }

  false
}

// Without `with_graces`, no hand is kept free for a grace note, though it may get one that's spare.
fn play_through(song: Song, with_graces: Bool) -> Part {
  claim result.is_true_to(song, :full)
  claim every place: Place {
    if result.drops(place) { play_plainly(song).drops(place) }
  }

  free = List.filled(song.sections.size, Freedom.full)
  var part = attempt(song, :first_try, free, Set(), with_graces)
  if part.loses_only(Set()) and not part.drops_an_arrival() { return part }

  unplayable = play_plainly(song).lost_beats()
  freedoms = cymbals.choose(song, note => Pass.cymbals.need_of(note, unplayable, with_graces))
  lost = attempt(song, :alone, freedoms, unplayable, with_graces).lost_beats()

  // The first try stands if it had those cymbals, and lost just those main beats.
  if freedoms != free or part.lost_beats() != lost {
    part = attempt(song, :final, freedoms, lost, with_graces)
  }

  // This can't happen, though that's only tested. From `cymbals` on, each pass requires every main
  // beat that `plain` played, and the pass before has shown a way to play all that it requires. For
  // `cymbals`, that's to leave every section as written. A search never prunes such a way (see
  // `is_lifeline`), and a performance follows the proposal for its main beats before all else.
  if not part.loses_only(unplayable) { panic("the sticking dropped a required note") }
  part
}

fn Part.drops_every_grace(self) -> Bool {
  for at, note in @played.notes {
    if note.is_grace and @played.limbs[at] is not none { return false }
  }

  @played.notes.any(note => note.is_grace)
}

pub fn rehearse(song: Song) -> Part {
  claim result.is_true_to(song, :full)

  // A main beat is only lost if it's also lost when the song is played plainly.
  claim every place: Place {
    if result.drops(place) { play_plainly(song).drops(place) }
  }

  // Even a grace note that's dropped takes up room in the search, and can change the sticking.
  part = play_through(song, with_graces: true)
  if part.drops_every_grace() { play_through(song, with_graces: false) } else { part }
}
