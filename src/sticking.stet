// Searches for a good sticking. It goes through the notes in order, and keeps the cheapest way to
// reach each position of the limbs, so it can lead with the left hand now to free the right later.
// Its answer is only a proposal: the performance module has the last word on what can be played.
import ./flam { grace_lead, grace_of }
import ./kit { Drum, Limb, Limits, can_reach, longest_travel, travel_time }
import ./note { Note }
import ./priority { Losses, Tier, no_main_losses, tier_of }

// Costs are compared field by field, so no amount of comfort is worth a note.
data Cost {
  lost: Losses = Losses {},
  // When versions are chosen, this is the candidate's rank at the start of the section.
  origin: Size = 0,
  effort: Int = 0,
}

Cost is Ordered

data Grace { at: Size, hand: Limb }

// The notes that a pair of limbs last played, or none for a limb that has had time to rest. The
// latest grace note is kept apart, since it takes a hand's time but counts for no effort. That way
// a flam's accent prefers the same hand as any other.
data Stance { right: Size? = none, left: Size? = none, grace: Grace? = none }

// Numbers are much quicker to hash than optionals.
type StanceKey = (Int, Int, Int)

fn Stance.key(self) -> StanceKey {
  grace = @grace.map(latest => latest.at * Limb.all.size + Int(latest.hand))
  (@right else -1, @left else -1, grace else -1)
}

type Choice = right | left | drop

// How a stance was reached: the candidate that it grew from, and what was done with the note.
data Move { from: u8, choice: Choice }
data Candidate { stance: Stance, cost: Cost, move: Move }
data Pair { right: Limb, left: Limb }

const at_rest = Candidate {
  stance: Stance {},
  cost: Cost {},
  move: Move { from: 0, choice: :drop },
}

const hands = Pair { right: :right_hand, left: :left_hand }
const feet = Pair { right: :right_foot, left: :left_foot }

fn Pair.limb(self, choice: Choice) -> Limb? {
  match choice {
    :right => @right
    :left => @left
    :drop => none
  }
}

// The search is exact until there are more stances than this, and then keeps only the cheapest.
const max_candidates = 64

// A stroke with fewer microseconds than this to spare is a strain.
const comfortable_slack = 50_000
const effort_of_other_hand = 10
const effort_of_crossed_arms = 30

// From each drum to each drum, worked out ahead of the search's inner loop.
const travel_times: List<Int> = Drum.all.flat_map(from => Drum.all.map(to => travel_time(from, to)))

// The drummer is right-handed.
table usual_limb(drum: Drum) -> Limb {
  :snare or :tom1                            => :left_hand
  :crash or :ride or :hat or :tom2 or :floor => :right_hand
  :kick                                      => :right_foot
  :pedal                                     => :left_foot
}

// The right hand normally reaches over the left for the hi-hat, so that doesn't count.
fn are_crossed(under_right: Drum, under_left: Drum) -> Bool {
  under_left.right > max(under_right.right, Drum.snare.right) and under_left != :kick
}

// What the search may do with a note. There has to be a way to play all that are required.
pub type Need = required | optional | skipped

data Search { limits: Limits, pair: Pair, notes: [Note], needs: [Need], has_required: Bool }

fn Search.new(limits: Limits, pair: Pair, notes: [Note], needs: [Need]) -> Search {
  Search { limits, pair, notes, needs, has_required: needs.has(:required) }
}

// Returns the effort for a limb to play a note, or none if it can't.
fn Search.effort(self, limb: Limb, previous: Size?, note: Note) -> Int? {
  if not can_reach(limb, note.drum) { return none }
  habit = if limb == (note.hit.hand else usual_limb(note.drum)) { 0 } else { effort_of_other_hand }
  last = @notes[previous else return habit]
  travel = travel_times[Int(last.drum) * Drum.all.size + Int(note.drum)]
  slack = note.time - last.time - @limits.repeat_time(limb) - travel
  if slack < 0 { return none }
  habit + max(comfortable_slack - slack, 0) / 1000
}

// Forgets a limb's last note once it can't matter, so that more stances are the same.
fn Search.if_recent(self, limb: Limb, previous: Size?, note: Note) -> Size? {
  elapsed = note.time - @notes[try previous].time
  if elapsed < @limits.repeat_time(limb) + longest_travel + comfortable_slack {
    previous
  } else {
    none
  }
}

// Whether a grace note keeps a limb from a later note. Flams are planned one at a time.
fn Search.is_in_the_way(self, grace: Grace, limb: Limb, note: Note) -> Bool {
  played = @notes[grace.at]
  elapsed = note.time - played.time
  if note.is_grace and elapsed <= grace_lead { return true }
  limb == grace.hand
    and (grace_of(note) == played or elapsed < @limits.time_needed(limb, played.drum, note.drum))
}

// Returns the candidate after a move is made for one note, or none if the move is impossible.
fn Search.extend(self, candidate: Candidate, at: Size, move: Move) -> Candidate? {
  note = @notes[at]
  var cost = candidate.cost
  var stance = Stance {
    right: @if_recent(@pair.right, candidate.stance.right, note),
    left: @if_recent(@pair.left, candidate.stance.left, note),
  }

  if candidate.stance.grace is some(grace) and @if_recent(grace.hand, grace.at, note) is not none {
    stance.grace = grace
    if @pair.limb(move.choice) is some(limb) {
      if @is_in_the_way(grace, limb, note) { return none }
    } else if grace_of(note) == @notes[grace.at] {
      // To play a grace note and drop its accent is worse than to drop both.
      cost.lost.graces += 2
    }
  }

  if note.is_grace {
    if @pair.limb(move.choice) is some(hand) {
      _ = try @effort(hand, if move.choice == :right { stance.right } else { stance.left }, note)
      stance.grace = Grace { at, hand }
    } else {
      cost.lost.add(note)
    }

    return Candidate { stance, cost, move }
  }

  match move.choice {
    :right => {
      cost.effort += try @effort(@pair.right, stance.right, note)
      stance.right = at
    }
    :left => {
      cost.effort += try @effort(@pair.left, stance.left, note)
      stance.left = at
    }
    :drop => cost.lost.add(note)
  }

  if stance.right is some(right)
      and stance.left is some(left)
      and are_crossed(@notes[right].drum, @notes[left].drum) {
    cost.effort += effort_of_crossed_arms
  }

  Candidate { stance, cost, move }
}

// Whether a candidate of this rank is kept. It always is if only required notes keep its limbs
// busy. There are few of those, and one of them can go on when all the others reach a dead end.
fn Search.has_room(self, rank: Size, stance: Stance) -> Bool {
  if rank < max_candidates { return true }
  @has_required
    and stance.grace is none
    and [stance.right, stance.left].all(last => @needs[last else return true] == :required)
}

// Returns the best way to reach each stance after one more note, cheapest first. `best` is only
// working space, which is passed in so that it needn't be allocated for each note.
fn Search.advance(
  self,
  candidates: [Candidate],
  at: Size,
  edit best: Map<StanceKey, Candidate>,
) -> List<Candidate> {
  best.clear()
  for from, candidate in candidates {
    for choice in Choice.all {
      if choice == :drop and @needs[at] == :required { continue }
      next = @extend(candidate, at, Move { from: u8(from), choice }) else continue
      edit known = best.get_or_insert(next.stance.key(), next)
      if next.cost < known.cost { known = next }
    }
  }

  var ranked = best.values()
  ranked.sort_with((a, b) => a.cost < b.cost)
  var rank = -1
  ranked.retain(candidate => {
    rank += 1
    @has_room(rank, candidate.stance)
  })

  ranked
}

// A grace note is skipped if its accent is.
fn Search.skips(self, at: Size) -> Bool {
  if @needs[at] == :skipped { return true }
  if not @notes[at].is_grace { return false }
  ahead =
    @notes[at..].find_where(note => grace_of(note) == @notes[at]) else panic("it has no accent")
  @needs[at + ahead] == :skipped
}

// What a pair of limbs does with each note that was searched, by the note's position.
data Route { cost: Cost, choices: List<(Size, Choice)> }

fn Search.best_route(self, down_to: Tier = :other) -> Route {
  var candidates: List<Candidate> = [at_rest]
  var history = List<(Size, List<Move>)>(), best = Map<StanceKey, Candidate>()
  for at, note in @notes {
    if not can_reach(@pair.right, note.drum) and not can_reach(@pair.left, note.drum) { continue }
    if @skips(at) or Int(tier_of(note)) > Int(down_to) { continue }
    candidates = @advance(candidates, at, edit best)
    history.push((at, candidates.map(candidate => candidate.move)))
  }

  var choices = List<(Size, Choice)>(), rank: u8 = 0
  for (at, moves) in reverse history {
    choices.push((at, moves[rank].choice))
    rank = moves[rank].from
  }

  Route { cost: candidates[0].cost, choices }
}

// Returns the needs that hold a search to just the notes of one tier that a route plays.
fn Search.settled(self, route: Route, tier: Tier) -> List<Need> {
  var needs = copy @needs
  for (at, choice) in route.choices {
    if tier_of(@notes[at]) != tier { continue }
    needs[at] = if choice == :drop { :skipped } else { :required }
  }

  needs
}

fn Search.with_needs(self, needs: [Need]) -> Search { Search(@limits, @pair, @notes, needs) }

// Fills in the proposal for the notes that this pair of limbs can reach.
fn Search.run(self, edit proposal: List<Limb?>) {
  var route = @best_route()

  // In a dense groove, ways to play the ornaments can crowd out the candidate that would have saved
  // a main beat. Then the main beats are chosen alone, and the ornaments are planned around them.
  if route.cost.lost.main != no_main_losses
      and route.choices.any(((at, _)) => @notes[at].hit.role == :ornament) {
    bare = @best_route(down_to: :main)
    if bare.cost.lost.main < route.cost.lost.main {
      route = @with_needs(@settled(bare, :main)).best_route()
    }
  }

  // The other ornaments can do the same to an arrival.
  if route.cost.lost.arrivals > 0 {
    needs = @settled(route, :main)
    around = @with_needs(needs)
    bare = around.best_route(down_to: :arrival)
    if bare.cost.lost.arrivals < route.cost.lost.arrivals {
      route = @with_needs(around.settled(bare, :arrival)).best_route()
    }
  }

  for (at, choice) in route.choices { proposal[at] = @pair.limb(choice) }
}

pub fn all_optional(_note: Note) -> Need { :optional }

// Returns a limb for each note, or none for one that's skipped or that it found no room for.
pub fn propose(
  limits: Limits,
  notes: [Note],
  need_of: fn(Note) -> Need = all_optional,
) -> List<Limb?> {
  needs = notes.map(need_of)
  var proposal: List<Limb?> = List.filled(notes.size, none)
  for pair in [hands, feet] { Search(limits, pair, notes, needs).run(edit proposal) }

  proposal
}

// One way that the hands might play a section: a run of notes, by their positions.
pub data Version { from: Size, to: Size }

// Returns which version of each section to play, so that every required note can be, and as little
// as possible of the other main beats is lost. The versions are in order of preference. If two
// sections can't both have theirs, the earlier one gives way, since its pace leaves no time.
pub fn choose_versions(
  limits: Limits,
  notes: [Note],
  sections: [List<Version>],
  need_of: fn(Note) -> Need,
) -> List<Size> {
  needs = notes.map(need_of)
  search = Search(limits, hands, notes, needs)
  var candidates: List<Candidate> = [at_rest]
  var history = List<List<(Size, Size)>>(), best = Map<StanceKey, Candidate>()
  for versions in sections {
    var ends = List<(Size, Candidate)>()
    for number, version in versions {
      if versions[..number].has(version) { continue }
      var reached = copy candidates
      for at in version.from..version.to { reached = search.advance(reached, at, edit best) }

      for end in reached { ends.push((number, end)) }
    }

    // The best way to reach each stance goes on to the next section.
    ends.sort_by(((number, end)) => (end.cost.lost.main, number, end.cost))
    candidates.clear()
    var links = List<(Size, Size)>(), seen = Set<StanceKey>()
    for (number, end) in ends {
      if seen.has(end.stance.key()) or not search.has_room(candidates.size, end.stance) { continue }
      seen.add(end.stance.key())
      links.push((number, end.cost.origin))
      cost = Cost { lost: Losses { main: end.cost.lost.main }, origin: candidates.size }
      candidates.push(Candidate { ..end, cost })
    }

    history.push(links)
  }

  var chosen = List<Size>(), rank: Size = 0
  for links in reverse history {
    (number, origin) = links[rank]
    chosen.push(number)
    rank = origin
  }

  chosen.reversed()
}
