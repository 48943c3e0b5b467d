// Follows a pair of limbs from one note to the next: what they have time for, and the effort that
// it takes. It doesn't choose among the ways to go on.
import ./flam { grace_lead, grace_of }
import ./kit { Drum, Limb, Limits, can_reach, longest_travel, travel_time }
import ./note { Note }

pub data Pair { right: Limb, left: Limb }

pub const hands = Pair { right: :right_hand, left: :left_hand }
pub const feet = Pair { right: :right_foot, left: :left_foot }

pub type Choice = right | left | drop

pub fn Pair.limb(self, choice: Choice) -> Limb? {
  match choice {
    :right => @right
    :left => @left
    :drop => none
  }
}

pub fn Pair.can_reach(self, drum: Drum) -> Bool {
  can_reach(@right, drum) or can_reach(@left, drum)
}

data Grace { at: Size, hand: Limb }

// The notes that a pair of limbs last played, or none for a limb that has had time to rest. The
// latest grace note is kept apart, since it takes a hand's time but counts for no effort. That way
// a flam's accent prefers the same hand as any other.
pub type Stance { right: Size? = none, left: Size? = none, grace: Grace? = none }

pub const at_rest = Stance {}

fn Stance.after_stroke(self, at: Size, choice: Choice) -> Stance {
  match choice {
    :right => Stance { ..self, right: at }
    :left => Stance { ..self, left: at }
    :drop => self
  }
}

fn Stance.after_grace(self, at: Size, hand: Limb?) -> Stance {
  Stance { ..self, grace: Grace { at, hand: hand else return self } }
}

// Numbers are much quicker to hash than optionals.
pub type StanceKey = (Int, Int, Int)

pub fn Stance.key(self) -> StanceKey {
  grace = @grace.map(latest => latest.at * Limb.all.size + Int(latest.hand))
  (@right else -1, @left else -1, grace else -1)
}

// A stroke with fewer microseconds than this to spare is a strain.
const comfortable_slack = 50_000
const effort_of_other_hand = 10
const effort_of_crossed_arms = 30

// From each drum to each drum, worked out ahead of the search's inner loop.
const travel_times: List<Int> = Drum.all.flat_map(from => Drum.all.map(to => travel_time(from, to)))

// The drummer is right-handed.
table usual_limb(drum: Drum) -> Limb {
  :snare or :tom1                            => :left_hand
  :crash or :ride or :hat or :tom2 or :floor => :right_hand
  :kick                                      => :right_foot
  :pedal                                     => :left_foot
}

// The right hand normally reaches over the left for the hi-hat, so that doesn't count.
fn are_crossed(under_right: Drum, under_left: Drum) -> Bool {
  under_left.right > max(under_right.right, Drum.snare.right) and under_left != :kick
}

// What a search may do with a note. There has to be a way to play all that are required.
pub type Need = required | optional | skipped

// The notes that a pair of limbs is to play, and how much each is needed.
pub type Phrase {
  limits: Limits,
  pub readonly pair: Pair,
  pub readonly notes: [Note],
  pub readonly needs: [Need],
  has_required: Bool,
}

pub fn Phrase.new(limits: Limits, pair: Pair, notes: [Note], needs: [Need]) -> Phrase {
  Phrase { limits, pair, notes, needs, has_required: needs.has(:required) }
}

pub fn Phrase.with_needs(self, needs: [Need]) -> Phrase { Phrase(@limits, @pair, @notes, needs) }

fn Phrase.is_recent(self, limb: Limb, previous: Size, note: Note) -> Bool {
  note.time - @notes[previous].time < @limits.repeat_time(limb) + longest_travel + comfortable_slack
}

// Returns a stance as it is when a note is due. It forgets what can no longer matter, so that more
// stances are the same.
pub fn Phrase.wait_for(self, stance: Stance, at: Size) -> Stance {
  note = @notes[at]
  var now = stance
  if now.right is some(last) and not @is_recent(@pair.right, last, note) { now.right = none }
  if now.left is some(last) and not @is_recent(@pair.left, last, note) { now.left = none }
  if now.grace is some(last) and not @is_recent(last.hand, last.at, note) { now.grace = none }
  now
}

// Returns the microseconds that a limb has to spare between two notes. Below 0, it has no time.
fn Phrase.slack(self, limb: Limb, last: Note, note: Note) -> Int {
  travel = travel_times[Int(last.drum) * Drum.all.size + Int(note.drum)]
  note.time - last.time - @limits.repeat_time(limb) - travel
}

// Whether a note is the accent of the grace note that was just played.
pub fn Phrase.is_awaited(self, stance: Stance, note: Note) -> Bool {
  stance.grace is some(grace) and grace_of(note) == @notes[grace.at]
}

// Whether a grace note keeps a limb from a later note. Flams are planned one at a time.
fn Phrase.is_held_by_grace(self, stance: Stance, limb: Limb, note: Note) -> Bool {
  grace = stance.grace else return false
  played = @notes[grace.at]
  if note.is_grace and note.time - played.time <= grace_lead { return true }
  limb == grace.hand and (@slack(limb, played, note) < 0 or @is_awaited(stance, note))
}

// Returns the effort for a limb to play a note, or none if it can't.
fn Phrase.effort(self, stance: Stance, limb: Limb, note: Note) -> Int? {
  if not can_reach(limb, note.drum) or @is_held_by_grace(stance, limb, note) { return none }
  habit = if limb == (note.hit.hand else usual_limb(note.drum)) { 0 } else { effort_of_other_hand }
  previous = if limb == @pair.right { stance.right } else { stance.left }
  slack = @slack(limb, @notes[previous else return habit], note)
  if slack < 0 { return none }
  habit + max(comfortable_slack - slack, 0) / 1000
}

fn Phrase.effort_of_holding(self, stance: Stance) -> Int {
  right = stance.right else return 0
  left = stance.left else return 0
  if are_crossed(@notes[right].drum, @notes[left].drum) { effort_of_crossed_arms } else { 0 }
}

// The stance after one choice for one note, and the effort that it took.
pub data Move { stance: Stance, effort: Int }

// Returns where a choice leads from a stance that has waited for the note, or none if the choice
// can't be made. It's inline since the searches spend most of their time here.
pub inline fn Phrase.move(self, stance: Stance, at: Size, choice: Choice) -> Move? {
  note = @notes[at]
  limb = @pair.limb(choice)
  if limb is none and @needs[at] == :required { return none }
  effort = if limb is some(chosen) { try @effort(stance, chosen, note) } else { 0 }
  if note.is_grace {
    return Move { stance: stance.after_grace(at, limb), effort: 0 }
  }

  next = stance.after_stroke(at, choice)
  Move { stance: next, effort: effort + @effort_of_holding(next) }
}

// Whether only required notes keep the limbs busy, in a phrase that has any. There are few such
// stances, and one of them can go on when all the others reach a dead end.
pub fn Phrase.is_lifeline(self, stance: Stance) -> Bool {
  @has_required
    and stance.grace is none
    and [stance.right, stance.left].all(last => @needs[last else return true] == :required)
}
