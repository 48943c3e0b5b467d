// The step that the searches for a sticking and for the cymbals share. It keeps the best way to
// reach each stance, a note at a time. Each search says what's best, and what it has to remember.
import ./priority { Losses }
import ./stance { Choice, Phrase, Stance, StanceKey, at_rest }

// One way to play the notes so far. Its link is how a search finds its way back at the end.
pub data Candidate<Link> {
  stance: Stance = at_rest,
  lost: Losses = Losses {},
  effort: Int = 0,
  link: Link,
}

pub type Beam<Link> {
  // The best is first.
  pub candidates: List<Candidate<Link>>,
  // This is only working space, which is kept so that it needn't be allocated for each note.
  by_stance: Map<StanceKey, Candidate<Link>>,
}

pub fn Beam.new<Link>(take candidates: List<Candidate<Link>>) -> Beam<Link> {
  Beam { candidates, by_stance: Map() }
}

// A search is exact until there are more stances than this, and then keeps only the best.
const max_candidates = 64

// To play a grace note and drop its accent is worse than to drop both, which loses one grace note.
const graces_lost_with_a_stray = 2

// Leaves the candidates that there's room for. They have to be in order, with the best first.
pub fn prune<Link>(phrase: Phrase, edit candidates: List<Candidate<Link>>) {
  if candidates.size <= max_candidates { return }
  var position = -1
  candidates.retain(candidate => {
    position += 1
    position < max_candidates or phrase.is_lifeline(candidate.stance)
  })
}

// Tries every choice for one more note. `link_to` is given the position of the candidate that a
// new one grows from, its link and the choice.
pub fn Beam.advance<Link: Plain>(
  edit self,
  phrase: Phrase,
  at: Size,
  link_to: fn(Size, Link, Choice) -> Link,
  is_better: fn(Candidate<Link>, Candidate<Link>) -> Bool,
) {
  note = phrase.notes[at]
  @by_stance.clear()
  for position, candidate in @candidates {
    stance = phrase.wait_for(candidate.stance, at)
    for choice in Choice.all {
      move = phrase.move(stance, at, choice) else continue
      var next = Candidate {
        stance: move.stance,
        lost: candidate.lost,
        effort: candidate.effort + move.effort,
        link: link_to(position, candidate.link, choice),
      }

      if choice == :drop {
        next.lost.add(note)
        if phrase.is_awaited(stance, note) { next.lost.graces += graces_lost_with_a_stray }
      }

      edit known = @by_stance.get_or_insert(next.stance.key(), next)
      if is_better(next, known) { known = next }
    }
  }

  @candidates.clear()
  for _, candidate in @by_stance { @candidates.push(candidate) }

  @candidates.sort_with(is_better)
  prune(phrase, edit @candidates)
}
