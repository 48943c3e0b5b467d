// The kit, the limbs that play it, and how fast they can move.

pub type Limb = right_hand | left_hand | right_foot | left_foot

type Centimeters = Int where -50 <= it <= 50

// Positions are measured from the snare, as the drummer sees them. The order is the chart's.
pub table Drum | right: Centimeters | forward: Centimeters {
  crash        | -25                | 50
  ride         | 50                 | 40
  hat          | -35                | 10
  tom1         | -5                 | 35
  tom2         | 22                 | 35
  snare        | 0                  | 0
  floor        | 42                 | 0
  kick         | 15                 | 30
  pedal        | -30                | 10
}

// Whether it's one of the cymbals that keep time behind the drums.
pub fn Drum.keeps_time(self) -> Bool { self is :hat | :ride | :pedal }

pub table can_reach(limb: Limb, drum: Drum) -> Bool {
  :right_foot               | :kick           => true
  :left_foot                | :pedal          => true
  _                         | :kick or :pedal => false
  :right_hand or :left_hand | _               => true
  _                         | _               => false
}

pub type Milliseconds = Int where 1 <= it <= 1000

// The least time between two strokes of one limb on the same drum.
pub data Limits { hand: Milliseconds = 100, foot: Milliseconds = 130 }

pub fn Limits.repeat_time(self, limb: Limb) -> Int {
  match limb {
    :right_hand | :left_hand => @hand * 1000
    :right_foot | :left_foot => @foot * 1000
  }
}

const microseconds_per_centimeter = 1000

// No limb needs more microseconds than this to get from one drum to another.
pub const longest_travel = 100_000

// Whether two drums are this many whole centimeters apart.
pub spec fn is_distance(a: Drum, b: Drum, centimeters: Int) -> Bool {
  squared =
    (a.right - b.right) * (a.right - b.right) + (a.forward - b.forward) * (a.forward - b.forward)
  centimeters >= 0 and centimeters * centimeters <= squared < (centimeters + 1) * (centimeters + 1)
}

// Returns the microseconds that a limb needs to get from one drum to another.
pub fn travel_time(from: Drum, to: Drum) -> Int {
  claim 0 <= result <= longest_travel
  claim (result == 0) == (from == to)
  claim is_distance(from, to, result / 1000) and result % 1000 == 0

  across = from.right - to.right
  along = from.forward - to.forward
  (across * across + along * along).isqrt() * microseconds_per_centimeter
}

// Returns the least time, in microseconds, between a limb's stroke on one drum and its next.
pub fn Limits.time_needed(self, limb: Limb, from: Drum, to: Drum) -> Int {
  @repeat_time(limb) + travel_time(from, to)
}

test "a limb needs its limit, and a millisecond more for each centimeter" {
  limits = Limits { hand: 90, foot: 150 }
  expect limits.time_needed(:left_hand, :snare, :snare) == 90_000
  expect limits.time_needed(:right_hand, :snare, :floor) == 132_000
  expect limits.time_needed(:right_hand, :hat, :ride) == 180_000
  expect limits.time_needed(:right_foot, :kick, :kick) == 150_000
}

test "the way back takes as long as the way there" {
  from = each(Drum.all)
  to = each(Drum.all)
  expect travel_time(from, to) == travel_time(to, from)
}

test "each pedal has its own foot, and the hands play the rest" {
  drum = each(Drum.all)
  expected: List<Limb> = match drum {
    :kick => [:right_foot]
    :pedal => [:left_foot]
    else => [:right_hand, :left_hand]
  }

  expect Limb.all.filter(limb => can_reach(limb, drum)) == expected
}
