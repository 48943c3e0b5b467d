// Searches for a good sticking. It goes through the notes in order, and keeps the cheapest way to
// reach each position of the limbs, so it can lead with the left hand now to free the right later.
// Its answer is only a proposal: the performance module has the last word on what can be played.
import ./flam { grace_of }
import ./kit { Limb, Limits }
import ./note { Note }
import ./priority { Losses, Tier, no_main_losses, tier_of }
import ./stance { Choice, Need, Phrase, Stance, StanceKey, at_rest, feet, hands }

// Costs are compared field by field, so no amount of comfort is worth a note.
data Cost {
  lost: Losses = Losses {},
  // When versions are chosen, this is the candidate's position at the start of the section.
  origin: Size = 0,
  effort: Int = 0,
}

Cost is Ordered

// How a stance was reached: the position of the candidate that it grew from, and what was done with
// the note.
data Link { from: u8, choice: Choice }
data Candidate { stance: Stance, cost: Cost, link: Link }

const start = Candidate { stance: at_rest, cost: Cost {}, link: Link { from: 0, choice: :drop } }

// The search is exact until there are more stances than this, and then keeps only the cheapest.
const max_candidates = 64

// To play a grace note and drop its accent is worse than to drop both, which loses one grace note.
const graces_lost_with_a_stray = 2

// Returns the candidate after one more choice, or none if that can't be made.
fn extend(phrase: Phrase, stance: Stance, cost: Cost, at: Size, link: Link) -> Candidate? {
  move = try phrase.move(stance, at, link.choice)
  var next = Cost { ..cost, effort: cost.effort + move.effort }
  if link.choice == :drop {
    next.lost.add(phrase.notes[at])
    if phrase.is_awaited(stance, phrase.notes[at]) { next.lost.graces += graces_lost_with_a_stray }
  }

  Candidate { stance: move.stance, cost: next, link }
}

// Whether a candidate is kept, if it has this position in order of cost.
fn has_room(phrase: Phrase, position: Size, stance: Stance) -> Bool {
  position < max_candidates or phrase.is_lifeline(stance)
}

// Returns the best way to reach each stance after one more note, cheapest first. `best` is only
// working space, which is passed in so that it needn't be allocated for each note.
fn advance(
  phrase: Phrase,
  candidates: [Candidate],
  at: Size,
  edit best: Map<StanceKey, Candidate>,
) -> List<Candidate> {
  best.clear()
  for from, candidate in candidates {
    stance = phrase.wait_for(candidate.stance, at)
    for choice in Choice.all {
      next =
        extend(phrase, stance, candidate.cost, at, Link { from: u8(from), choice }) else continue
      edit known = best.get_or_insert(next.stance.key(), next)
      if next.cost < known.cost { known = next }
    }
  }

  var kept = best.values()
  kept.sort_with((a, b) => a.cost < b.cost)
  var position = -1
  kept.retain(candidate => {
    position += 1
    has_room(phrase, position, candidate.stance)
  })

  kept
}

// A grace note is skipped if its accent is.
fn skips(phrase: Phrase, at: Size) -> Bool {
  if phrase.needs[at] == :skipped { return true }
  if not phrase.notes[at].is_grace { return false }
  ahead = phrase.notes[at..].find_where(note => grace_of(note) == phrase.notes[at])
    else panic("it has no accent")
  phrase.needs[at + ahead] == :skipped
}

// What a pair of limbs does with each note that was searched, by the note's position.
data Route { cost: Cost, choices: List<(Size, Choice)> }

fn best_route(phrase: Phrase, down_to: Tier = :other) -> Route {
  var candidates: List<Candidate> = [start]
  var history = List<(Size, List<Link>)>(), best = Map<StanceKey, Candidate>()
  for at, note in phrase.notes {
    if not phrase.pair.can_reach(note.drum) { continue }
    if skips(phrase, at) or Int(tier_of(note)) > Int(down_to) { continue }
    candidates = advance(phrase, candidates, at, edit best)
    history.push((at, candidates.map(candidate => candidate.link)))
  }

  var choices = List<(Size, Choice)>(), position: u8 = 0
  for (at, links) in reverse history {
    choices.push((at, links[position].choice))
    position = links[position].from
  }

  Route { cost: candidates[0].cost, choices }
}

// Returns the needs that hold a search to just the notes of one tier that a route plays.
fn settled(phrase: Phrase, route: Route, tier: Tier) -> List<Need> {
  var needs = copy phrase.needs
  for (at, choice) in route.choices {
    if tier_of(phrase.notes[at]) != tier { continue }
    needs[at] = if choice == :drop { :skipped } else { :required }
  }

  needs
}

// Fills in the proposal for the notes that this pair of limbs can reach.
fn run(phrase: Phrase, edit proposal: List<Limb?>) {
  var route = best_route(phrase)

  // In a dense groove, ways to play the ornaments can crowd out the candidate that would have saved
  // a main beat. Then the main beats are chosen alone, and the ornaments are planned around them.
  if route.cost.lost.main != no_main_losses
      and route.choices.any(((at, _)) => phrase.notes[at].hit.role == :ornament) {
    bare = best_route(phrase, down_to: :main)
    if bare.cost.lost.main < route.cost.lost.main {
      route = best_route(phrase.with_needs(settled(phrase, bare, :main)))
    }
  }

  // The other ornaments can do the same to an arrival.
  if route.cost.lost.arrivals > 0 {
    needs = settled(phrase, route, :main)
    around = phrase.with_needs(needs)
    bare = best_route(around, down_to: :arrival)
    if bare.cost.lost.arrivals < route.cost.lost.arrivals {
      route = best_route(phrase.with_needs(settled(around, bare, :arrival)))
    }
  }

  for (at, choice) in route.choices { proposal[at] = phrase.pair.limb(choice) }
}

pub fn all_optional(_note: Note) -> Need { :optional }

// Returns a limb for each note, or none for one that's skipped or that it found no room for.
pub fn propose(
  limits: Limits,
  notes: [Note],
  need_of: fn(Note) -> Need = all_optional,
) -> List<Limb?> {
  needs = notes.map(need_of)
  var proposal: List<Limb?> = List.filled(notes.size, none)
  for pair in [hands, feet] { run(Phrase(limits, pair, notes, needs), edit proposal) }

  proposal
}

// One way that the hands might play a section: a run of notes, by their positions.
pub data Version { from: Size, to: Size }

// Returns which version of each section to play, so that every required note can be, and as little
// as possible of the other main beats is lost. The versions are in order of preference. If two
// sections can't both have theirs, the earlier one gives way, since its pace leaves no time.
pub fn choose_versions(
  limits: Limits,
  notes: [Note],
  sections: [List<Version>],
  need_of: fn(Note) -> Need,
) -> List<Size> {
  needs = notes.map(need_of)
  phrase = Phrase(limits, hands, notes, needs)
  var candidates: List<Candidate> = [start]
  var history = List<List<(Size, Size)>>(), best = Map<StanceKey, Candidate>()
  for versions in sections {
    var ends = List<(Size, Candidate)>()
    for number, version in versions {
      if versions[..number].has(version) { continue }
      var reached = copy candidates
      for at in version.from..version.to { reached = advance(phrase, reached, at, edit best) }

      for end in reached { ends.push((number, end)) }
    }

    // The best way to reach each stance goes on to the next section.
    ends.sort_by(((number, end)) => (end.cost.lost.main, number, end.cost))
    candidates.clear()
    var links = List<(Size, Size)>(), seen = Set<StanceKey>()
    for (number, end) in ends {
      if seen.has(end.stance.key()) or not has_room(phrase, candidates.size, end.stance) {
        continue
      }

      seen.add(end.stance.key())
      links.push((number, end.cost.origin))
      cost = Cost { lost: Losses { main: end.cost.lost.main }, origin: candidates.size }
      candidates.push(Candidate { ..end, cost })
    }

    history.push(links)
  }

  var chosen = List<Size>(), position: Size = 0
  for links in reverse history {
    (number, origin) = links[position]
    chosen.push(number)
    position = origin
  }

  chosen.reversed()
}
