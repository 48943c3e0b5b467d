// Plays the song through, and takes back whatever the drummer did that cost a written stroke. A
// crash or a ride in place of the hat is a longer reach, and an ornament can change the sticking.
import ./arrangement { Freedom, Passage, are_notes_of, bars_of, follows_the_groove }
import ./cymbals
import ./flam { has_its_graces, without_graces }
import ./kit { Drum }
import ./note { Note }
import ./performance { Performance }
import ./song { Song }
import ./stance { Need }

// A song's drum part: what was composed, and how it's played.
pub data Part { passages: List<Passage>, played: Performance }

// Names a stroke of the groove, whichever drum it ends up on.
pub data Place { bar: Size, step: Size, drum: Drum }

// Whether the part is the song: its sections, its groove within some freedom, and all of its notes.
pub spec fn Part.is_true_to(self, song: Song, freedom: Freedom) -> Bool {
  @passages.size == song.sections.size
    and every at, section in song.sections {
      bars = @passages[at].bars
      bars.size == section.bars
        and (section.energy == 0 or follows_the_groove(song, at, bars, freedom))
    }
    and are_notes_of(song.timeline, bars_of(@passages), without_graces(@played.notes))
    and has_its_graces(@played.notes)
    and @played.limits == song.limits
}

// Whether no limb plays the main beat that was written at some place.
pub spec fn Part.drops(self, place: Place) -> Bool {
  any at in 0..@played.notes.size {
    note = @played.notes[at]
    note.hit.role == :main
      and @played.limbs[at] is none
      and note.bar == place.bar
      and note.step == place.step
      and (note.hit.original?.drum else note.drum) == place.drum
  }
}

fn place_of(note: Note) -> Place {
  Place { bar: note.bar, step: note.step, drum: note.hit.as_written(note.drum).drum }
}

fn Part.is_lost(self, at: Size) -> Bool {
  @played.notes[at].hit.role == :main and @played.limbs[at] is none
}

fn Part.lost_beats(self) -> Set<Place> {
  claim every place in result { @drops(place) }

  var lost = Set<Place>()
  for at, note in @played.notes {
    if @is_lost(at) { lost.add(place_of(note)) }
  }

  lost
}

// Whether it loses no main beat other than these.
fn Part.loses_only(self, excused: Set<Place>) -> Bool {
  claim if result {
    every at, note in @played.notes {
      if @is_lost(at) { excused.has(place_of(note)) }
    }
  }

  for at, note in @played.notes {
    if @is_lost(at) and not excused.has(place_of(note)) { return false }
  }

  true
}

// Leaves each main beat on its own drum, and plans the sticking as if there were no ornaments.
pub fn play_plainly(song: Song) -> Part {
  claim result.is_true_to(song, :as_written) and result.is_true_to(song, :full)

  passages = arrangement.compose(song, List.filled(song.sections.size, Freedom.as_written))
  played = arrangement.play(song, passages, note => {
    if note.hit.role == :main { :optional } else { :skipped }
  })

  Part { passages, played }
}

fn attempt(song: Song, freedoms: [Freedom], need_of: fn(Note) -> Need) -> Part {
  claim result.is_true_to(song, :full)

  passages = arrangement.compose(song, freedoms)
  played = arrangement.play(song, passages, need_of)
  Part { passages, played }
}

// Returns the main beats that are lost with no ornament to play. One that's unplayable as it was
// written may be within reach once the hat has moved.
fn lost_when_alone(song: Song, freedoms: [Freedom], unplayable: Set<Place>) -> Set<Place> {
  alone = attempt(song, freedoms, note => {
    if note.hit.role == :ornament { return :skipped }
    if unplayable.has(place_of(note)) { :optional } else { :required }
  })

  alone.lost_beats()
}

fn Part.drops_an_arrival(self) -> Bool {
  for at, note in @played.notes {
    if note.hit.is_arrival and @played.limbs[at] is none { return true }
  }

  false
}

// `graces` says whether the grace notes are optional or skipped.
fn play_through(song: Song, graces: Need) -> Part {
  claim result.is_true_to(song, :full)
  claim every place: Place {
    if result.drops(place) { play_plainly(song).drops(place) }
  }

  free = List.filled(song.sections.size, Freedom.full)
  var part = attempt(song, free, note => if note.is_grace { graces } else { :optional })
  if part.loses_only(Set()) and not part.drops_an_arrival() { return part }

  // The main beats are settled first, so that the ornaments have no say in which are lost.
  unplayable = play_plainly(song).lost_beats()
  freedoms = cymbals.choose(song, note => {
    if note.hit.role == :ornament or unplayable.has(place_of(note)) { :optional } else { :required }
  })

  lost = lost_when_alone(song, freedoms, unplayable)
  if freedoms != free or part.lost_beats() != lost {
    part = attempt(song, freedoms, note => match note.hit.role {
      :main => if lost.has(place_of(note)) { :skipped } else { :required }
      :ornament => if note.is_grace { graces } else { :optional }
    })
  }

  if not part.loses_only(unplayable) { panic("the sticking dropped a required note") }
  part
}

fn Part.drops_every_grace(self) -> Bool {
  for at, note in @played.notes {
    if note.is_grace and @played.limbs[at] is not none { return false }
  }

  @played.notes.any(note => note.is_grace)
}

pub fn rehearse(song: Song) -> Part {
  claim result.is_true_to(song, :full)

  // A main beat is only lost if it's also lost when the song is played plainly.
  claim every place: Place {
    if result.drops(place) { play_plainly(song).drops(place) }
  }

  // Even a grace note that's dropped takes up room in the search, and can change the sticking.
  part = play_through(song, graces: :optional)
  if part.drops_every_grace() { play_through(song, graces: :skipped) } else { part }
}
