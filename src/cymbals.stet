// Chooses which sections may move to the ride, and put their opening crash in a cymbal's place.
// Either is a longer reach than the hat. The sections are chosen together, since one section's
// cymbal can be out of reach of the next one's.
import ./arrangement { Freedom }
import ./beam { Beam, Candidate }
import ./note { Note }
import ./priority { Losses, tier_of }
import ./song { Song }
import ./stance { Need, Phrase, StanceKey, hands }

// Returns the hands' main beats and arrivals, if every section has the same freedom.
fn notes_at_stake(song: Song, freedom: Freedom) -> List<Note> {
  passages = arrangement.compose(song, List.filled(song.sections.size, freedom))
  var notes = arrangement.notes_of_song(song, passages)
  notes.retain(note => hands.can_reach(note.drum) and tier_of(note) != :other)
  notes
}

// A section as it is with some freedom: a run of notes, by their positions.
data Version { freedom: Freedom, from: Size, to: Size }

// Returns each section's versions, and the notes that they point into. Where several freedoms give
// the same notes, only the most free has a version.
fn versions_of(song: Song) -> (List<List<Version>>, List<Note>) {
  var sections = List.filled(song.sections.size, List<Version>()), notes = List<Note>()
  for freedom in Freedom.all {
    whole = notes_at_stake(song, freedom)
    var start = 0, bars = 0
    for at, edit versions in sections {
      bars += song.sections[at].bars
      own = whole[start..whole.partition_point(note => note.bar < bars)]
      start += own.size
      if versions.any(other => notes[other.from..other.to] == own) { continue }
      versions.push(Version { freedom, from: notes.size, to: notes.size + own.size })
      notes.extend(own)
    }
  }

  (sections, notes)
}

// The freedom that a candidate has in its section, and the position of the one that it follows on
// from, among those that ended the section before.
data Link { freedom: Freedom, from: Size }

// Main beats come first, then this section's freedom, which goes from most to least, and then its
// arrivals. Next comes how well the sections before did, which `from` tells, since their candidates
// were put in this same order. So an earlier section gives way to a later one, but not to comfort.
fn is_better(a: Candidate<Link>, b: Candidate<Link>) -> Bool {
  (a.lost.main, Int(a.link.freedom), a.lost.arrivals, a.link.from, a.effort)
    < (b.lost.main, Int(b.link.freedom), b.lost.arrivals, b.link.from, b.effort)
}

// Of all that the earlier sections cost, only their main beats count in the next.
fn enter(version: Version, ends: [Candidate<Link>]) -> List<Candidate<Link>> {
  List.filled_by(ends.size, from => Candidate {
    stance: ends[from].stance,
    lost: Losses { main: ends[from].lost.main },
    link: Link { freedom: version.freedom, from },
  })
}

// Leaves the best way to reach each stance, with the best of all first.
fn keep_best(phrase: Phrase, edit ends: List<Candidate<Link>>) {
  ends.sort_with(is_better)
  var seen = Set<StanceKey>()
  ends.retain(end => {
    is_first = not seen.has(end.stance.key())
    seen.add(end.stance.key())
    is_first
  })

  beam.prune(phrase, edit ends)
}

// Returns the most freedom for each section with which every required note can be played, and as
// little as possible of the other main beats is lost.
pub fn choose(song: Song, need_of: fn(Note) -> Need) -> List<Freedom> {
  (sections, notes) = versions_of(song)
  needs = notes.map(need_of)
  phrase = Phrase(song.limits, hands, notes, needs)
  var ends: List<Candidate<Link>> = [Candidate { link: Link { freedom: :full, from: 0 } }]
  var search = Beam<Link>([]), history = List<List<Link>>()
  for versions in sections {
    var reached = List<Candidate<Link>>()
    for version in versions {
      search.candidates = enter(version, ends)
      for at in version.from..version.to {
        search.advance(phrase, at, (_, link, _) => link, is_better)
      }

      reached.extend(search.candidates)
    }

    keep_best(phrase, edit reached)
    history.push(reached.map(end => end.link))
    ends = reached
  }

  var freedoms = List<Freedom>(), position: Size = 0
  for links in reverse history {
    freedoms.push(links[position].freedom)
    position = links[position].from
  }

  freedoms.reversed()
}
