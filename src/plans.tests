// Generates song files for the tests, and works out when their steps are due.
import random
import ./kit { Drum }
import ./song { Energy }
import ./timing { Swing, Tempo }

pub type Length = Int where 1 <= it <= 3
pub type SectionBars = Int where 1 <= it <= 5
pub type Limit = Int where 40 <= it <= 300
pub type Pairing = eighths | sixteenths | triplets

// A scatter has strokes anywhere on the kit. A beat keeps time on the hat, with a few other drums.
// A tom beat also has strokes on the low toms, which are nearer to the ride than to the hat.
pub type Style = scatter | beat | tom_beat

pub data OwnGroove {
  has_triplets: Bool,
  beats_after_first: Length,
  bars: Length,
  style: Style,
  seed: u16,
}

// A section's tempo is a percentage of the song's, so that tests can speed up the whole song.
pub type Pace = Int where 40 <= it <= 250
pub type Swung = Pairing where it != :triplets

// What a section's line gives after its energy.
pub data Change {
  groove: OwnGroove? = none,
  pace: Pace? = none,
  swing: (Swing, Swung)? = none,
  no_cue: Bool = false,
}

pub data Plan {
  tempo: Tempo,
  swing: Swing,
  pairing: Pairing,
  beats_after_first: Length,
  groove_bars: Length,
  style: Style,
  hand: Limit,
  foot: Limit,
  seed: u16,
  sections: [(SectionBars, Energy); 3],
  changes: [Change; 3]? = none,
  // Whether most accents on the snare and the toms are flams.
  has_flams: Bool = false,
}

// Returns songs that are a little too fast for the usual hands, and mostly at energy 5. Few other
// plans have a stroke that can be played on one cymbal and not on another.
pub fn rushed_plans(seed: u16) -> List<Plan> {
  var rng = random.new(seed), plans = List<Plan>()
  for _ in 0..10 {
    plans.push(Plan {
      tempo: 150 + rng.below(100),
      swing: 50 + rng.below(26),
      pairing: if rng.chance(0.5) { :eighths } else { :sixteenths },
      beats_after_first: 1 + rng.below(2),
      groove_bars: 1,
      style: :tom_beat,
      hand: 100,
      foot: 130,
      seed: u16(rng.below(65_536)),
      sections: [(1, 3 + rng.below(3)), (2, 5), (2, 5)],
      changes: [Change {}, Change { no_cue: rng.chance(0.5) }, Change { no_cue: rng.chance(0.5) }],
      has_flams: rng.chance(0.5),
    })
  }

  plans
}

pub fn Plan.change(self, section: Int) -> Change {
  changes = @changes else return Change {}
  changes[section]
}

// Returns a section's changes, with those that it shares as a count-in. A swing that it gives to
// triplets becomes 50, since any other is refused.
fn Plan.in_force(self, section: Int) -> Change {
  own = @change(section)
  counts_in = @sections[section] == (1, 0) and section + 1 < @sections.size
  next = if counts_in { @in_force(section + 1) } else { Change {} }
  groove = own.groove else next.groove
  var swing = own.swing else next.swing
  if own.swing is some((_, pairing)) and (groove?.has_triplets else (@pairing == :triplets)) {
    swing = (50, pairing)
  }

  Change { ..own, groove, pace: own.pace else next.pace, swing }
}

// Returns a plan with no changes, which has one section's groove, tempo and swing all through.
pub fn Plan.in_section(self, section: Int) -> Plan {
  change = @in_force(section)
  var plan = Plan { ..self, changes: none }
  if change.pace is some(pace) { plan.tempo = (@tempo * pace / 100).clamp(20, 400) }

  var has_triplets = @pairing == :triplets
  usual: (Swing, Swung) = if has_triplets { (50, :eighths) } else { (@swing, @pairing) }
  if change.groove is some(groove) {
    has_triplets = groove.has_triplets
    plan.beats_after_first = groove.beats_after_first
    plan.groove_bars = groove.bars
    plan.style = groove.style
    plan.seed = groove.seed
  }

  (swing, pairing) = change.swing else usual
  Plan { ..plan, swing, pairing: if has_triplets { :triplets } else { pairing } }
}

pub fn Plan.in_bar(self, bar: Int) -> Plan {
  var end = 0
  for section, (bars, _) in @sections {
    end += bars
    if bar < end { return @in_section(section) }
  }

  panic("past the end of the song")
}

pub fn Plan.beats(self) -> Int { 1 + @beats_after_first }
pub fn Plan.marks_per_bar(self) -> Int { @beats() * @marks_per_beat() }

pub fn Plan.marks_per_beat(self) -> Int {
  if @pairing == :triplets { 3 } else { 4 }
}

// Returns how likely a drum is to have a stroke on a step, in a beat.
fn chance_in_a_beat(drum: Drum, step_of_beat: Int, density: F64) -> F64 {
  match drum {
    :hat => if step_of_beat % 2 == 0 { 0.85 } else { 0.0 }
    :ride => 0.0
    :snare | :kick => density * if step_of_beat == 0 { 1.0 } else { 0.4 }
    else => density * 0.04
  }
}

// Returns each drum's marks, for all of the groove's bars. The seed chooses them, and they may be
// anything from bare to unplayably dense.
pub fn Plan.groove(self) -> Map<Drum, List<u8>> {
  var rng = random.new(@seed), rows = Map<Drum, List<u8>>()
  density = rng.float()
  for drum in Drum.all {
    var row = List<u8>()
    for step in 0..@groove_bars * @marks_per_bar() {
      chance = match @style {
        :scatter => density * density
        :tom_beat if drum is :snare | :tom2 | :floor => 0.25
        :beat | :tom_beat => chance_in_a_beat(drum, step % @marks_per_beat(), density)
      }

      marks = if drum == :hat { "xXgo" } else { "xXg" }
      row.push(if rng.chance(chance) { marks[rng.below(marks.size)] } else { '.' })
    }

    rows[drum] = row
  }

  for drum in [Drum.snare, Drum.tom1, Drum.tom2, Drum.floor] {
    for edit mark in rows[drum] {
      if @has_flams and mark == 'X' and rng.chance(0.8) { mark = 'f' }
    }
  }

  // A song with an open hat and the pedal on the same step is refused.
  for step in 0..rows[:hat].size {
    if rows[:pedal][step] != '.' and rows[:hat][step] == 'o' { rows[:hat][step] = 'x' }
  }

  rows
}

fn Plan.rows(self) -> Text {
  rows = @groove().map((drum, row) => {
    bars = row.chunks(@marks_per_bar()).map(bar => {
      bar.chunks(@marks_per_beat()).map(beat => beat.utf8_lossy()).join(" ")
    })

    "{drum.name} {bars.join(" | ")}"
  })

  rows.join("\n")
}

pub fn Plan.text(self) -> Text { @text_with(@rows()) }

// Returns the song file, with the given rows as its main groove.
pub fn Plan.text_with(self, rows: Str) -> Text {
  var text = "tempo {@tempo}\nhand-limit {@hand}\nfoot-limit {@foot}\nseed {@seed}\n{rows}\n"
  if @pairing != :triplets { text.add("swing {@swing} {@pairing.name}\n") }

  for section, (bars, energy) in @sections {
    own = @change(section)
    text.add("section Part, {bars} bars, energy {energy}")
    if own.no_cue { text.add(", no cue") }
    if own.pace is not none { text.add(", tempo {@in_section(section).tempo}") }
    if own.swing is not none and @in_force(section).swing is some((swing, pairing)) {
      text.add(", swing {swing} {pairing.name}")
    }

    if own.groove is not none {
      text.add(", groove g{section}\ngroove g{section}\n{@in_section(section).rows()}")
    }

    text.add("\n")
  }

  text
}

// When a step is due, in whole microseconds. Bars count from 0, and the one after the last gives
// the song's end. It follows a metronome through the song, and resets it where the tempo changes.
pub fn Plan.due(self, bar: Int, step: Int) -> Int {
  var playing = @in_section(0), reset_at = 0, clicks = 0, bars_left = bar
  for section, (bars, _) in @sections {
    next = @in_section(section)
    if next.tempo != playing.tempo {
      reset_at += clicks * 60_000_000 / playing.tempo
      clicks = 0
    }

    playing = next
    clicks += min(bars, bars_left) * playing.beats()
    if bars_left < bars { break }
    bars_left -= bars
  }

  reset_at + playing.since_reset(clicks, step)
}

// Swing gives the first of each pair its share of the time.
fn Plan.since_reset(self, clicks: Int, step: Int) -> Int {
  whole = 1200
  share = whole * @swing / 100
  within = match @pairing {
    :eighths => [0, share / 2, share, (whole + share) / 2]
    :sixteenths => [0, share / 2, whole / 2, (whole + share) / 2]
    :triplets => [0, whole / 3, 2 * whole / 3, whole]
  }

  beat = clicks + step / @marks_per_beat()
  (beat * whole + within[step % @marks_per_beat()]) * 60_000_000 / (whole * @tempo)
}

// Returns the least microseconds between a limb's strokes, as README.md gives it.
pub fn Plan.time_between(self, from: Drum, to: Drum) -> Int {
  distance = F64(to.right - from.right).hypot(F64(to.forward - from.forward))
  limit = if to is :kick | :pedal { @foot } else { @hand }
  1000 * (limit + distance.floor().to_int_clamped(0, 1000))
}
