// Searches for a good sticking. It goes through the notes in order, and keeps the cheapest way to
// reach each position of the limbs, so it can lead with the left hand now to free the right later.
// Its answer is only a proposal: the performance module has the last word on what can be played.
import ./beam { Beam, Candidate }
import ./flam { grace_of }
import ./kit { Limb, Limits }
import ./note { Note }
import ./priority { Losses, Tier, no_main_losses, tier_of }
import ./stance { Choice, Need, Phrase, feet, hands }

// The position of the candidate that another grew from, and what was done with the note.
data Link { from: u8, choice: Choice }

// No amount of comfort is worth a note.
fn is_better(a: Candidate<Link>, b: Candidate<Link>) -> Bool {
  if a.lost == b.lost { a.effort < b.effort } else { a.lost < b.lost }
}

// A grace note is skipped if its accent is.
fn skips(phrase: Phrase, at: Size) -> Bool {
  if phrase.needs[at] == :skipped { return true }
  if not phrase.notes[at].is_grace { return false }
  ahead = phrase.notes[at..].find_where(note => grace_of(note) == phrase.notes[at])
    else panic("it has no accent")
  phrase.needs[at + ahead] == :skipped
}

// What a pair of limbs does with each note that was searched, by the note's position.
data Route { lost: Losses, choices: List<(Size, Choice)> }

fn best_route(phrase: Phrase, down_to: Tier = :other) -> Route {
  var search = Beam([Candidate { link: Link { from: 0, choice: :drop } }])
  var history = List<(Size, List<Link>)>()
  for at, note in phrase.notes {
    if not phrase.pair.can_reach(note.drum) { continue }
    if skips(phrase, at) or Int(tier_of(note)) > Int(down_to) { continue }
    search.advance(phrase, at, (from, _, choice) => Link { from: u8(from), choice }, is_better)
    history.push((at, search.candidates.map(candidate => candidate.link)))
  }

  var choices = List<(Size, Choice)>(), position: u8 = 0
  for (at, links) in reverse history {
    choices.push((at, links[position].choice))
    position = links[position].from
  }

  Route { lost: search.candidates[0].lost, choices }
}

// Returns the needs that hold a search to just the notes of one tier that a route plays.
fn settled(phrase: Phrase, route: Route, tier: Tier) -> List<Need> {
  var needs = copy phrase.needs
  for (at, choice) in route.choices {
    if tier_of(phrase.notes[at]) != tier { continue }
    needs[at] = if choice == :drop { :skipped } else { :required }
  }

  needs
}

// In a dense groove, ways to play the lesser notes can crowd out the candidate that would have
// saved one of some tier. So this searches without them. If that loses less of the tier than
// `route` did, it plans them around what it found.
fn retry(phrase: Phrase, route: Route, tier: Tier) -> Route? {
  bare = best_route(phrase, down_to: tier)
  if not bare.lost.is_less_in(tier, route.lost) { return none }
  best_route(phrase.with_needs(settled(phrase, bare, tier)))
}

fn plan(phrase: Phrase) -> Route {
  var route = best_route(phrase)
  if route.lost.main != no_main_losses
      and route.choices.any(((at, _)) => phrase.notes[at].hit.role == :ornament) {
    if retry(phrase, route, :main) is some(better) { route = better }
  }

  if route.lost.arrivals > 0 {
    needs = settled(phrase, route, :main)
    if retry(phrase.with_needs(needs), route, :arrival) is some(better) { route = better }
  }

  route
}

// Returns a limb for each note, or none for one that's skipped or that it found no room for.
pub fn propose(limits: Limits, notes: [Note], need_of: fn(Note) -> Need) -> List<Limb?> {
  needs = notes.map(need_of)
  var proposal: List<Limb?> = List.filled(notes.size, none)
  for pair in [hands, feet] {
    route = plan(Phrase(limits, pair, notes, needs))
    for (at, choice) in route.choices { proposal[at] = pair.limb(choice) }
  }

  proposal
}
