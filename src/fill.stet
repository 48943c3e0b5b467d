// Composes the flourishes that signal a change of section. A fill is written over the last beats
// of a bar, and never adds to it.
import random
import ./bar { Bar, adds_no_cymbal, only_loses_from, only_moves, same_main_beats }
import ./energy
import ./kit { Drum, Limb, Limits, can_reach }
import ./note { Hit, Touch }
import ./song { Energy, Section, Song }
import ./timing { Meter, off_beat }

type Shape =
  | tumble  // from the snare down the toms
  | roll    // on the snare, and onto a low tom at the very end
  | build   // the snare and a low tom together, and then a tumble
  | linear  // a tumble in which the kick takes each beat's last stroke

// What a fill goes by. The meter is that of the bar that it's in.
data Context { meter: Meter, limits: Limits, seed: Int }

fn Context.new(song: Song, section: Section) -> Context {
  Context { meter: section.meter, limits: song.limits, seed: song.seed }
}

// Returns the least time that a hand has between its strokes, if the hands take turns at a rhythm.
// A rhythm is the steps of a beat that are played.
fn time_per_hand(meter: Meter, rhythm: [Size]) -> Int {
  times = List.filled_by(rhythm.size + 2, at => {
    meter.time_of(0, at / rhythm.size * meter.steps_per_beat() + rhythm[at % rhythm.size])
  })

  var least = times[2] - times[0]
  for at in 1..rhythm.size { least = min(least, times[at + 2] - times[at]) }

  least
}

fn has_time(context: Context, rhythm: [Size], from: Drum, to: Drum) -> Bool {
  time_per_hand(context.meter, rhythm) >= context.limits.time_needed(:right_hand, from, to)
}

const in_threes: List<List<Size>> = [[0, 1, 2], [0, 2], [0, 1, 2]]
const in_fours: List<List<Size>> = [[0, 1, 2, 3], [0, 2, 3], [0, 1, 2], [0, 1, 3]]

// Returns the rhythms that the hands have time for. The busiest is first.
fn rhythms(context: Context) -> List<List<Size>> {
  // Leaving the ride for the snare is the longest move that a fill can't avoid.
  busy = if context.meter.feel.is_shuffle() { in_threes } else { in_fours }
  if has_time(context, busy[0], :ride, :snare) { return busy }
  if has_time(context, [0, off_beat], :ride, :snare) { [[0, off_beat]] } else { [[0]] }
}

spec fn has_no_cymbal(drums: [Drum]) -> Bool {
  every drum in drums { drum is not :hat | :ride | :crash }
}

// Returns the drums that a fill runs down. A fast one stops short of the floor tom, since there
// would be no time to get back for the crash.
fn way_down(context: Context) -> List<Drum> {
  claim has_no_cymbal(result)

  var drums: List<Drum> = [:snare, :tom1, :tom2]
  if has_time(context, rhythms(context)[0], :floor, :crash) { drums.push(:floor) }
  drums
}

fn time_to_next_beat(meter: Meter, step: Int) -> Int {
  meter.time_of(0, meter.steps_per_beat()) - meter.time_of(0, step)
}

// The showy shapes are saved for a lift in energy.
fn shapes_for(context: Context, is_lift: Bool) -> List<Shape> {
  var shapes: List<Shape> = [:tumble, :roll]
  if not is_lift { return shapes }

  // In a build, each hand plays every eighth.
  if time_to_next_beat(context.meter, off_beat) >= context.limits.repeat_time(:right_hand) {
    shapes.push(:build)
  }

  // A linear fill has a kick on each beat, and another on the stroke before it.
  busiest = rhythms(context)[0]
  gap = time_to_next_beat(context.meter, busiest[busiest.size - 1])
  if busiest.size >= 3 and gap >= context.limits.repeat_time(:right_foot) { shapes.push(:linear) }
  shapes
}

// One moment of a fill, in which several drums may be struck together.
data Stroke { step: Int, drums: List<Drum> }

// Returns the strokes of a fill that takes the beats from `first` up to `end`.
fn invent(
  context: Context,
  edit rng: random.Rng,
  shape: Shape,
  first: Int,
  end: Int,
) -> List<Stroke> {
  claim every stroke in result { stroke.step >= first * context.meter.steps_per_beat() }
  claim every stroke in result { has_no_cymbal(stroke.drums) }

  choices = rhythms(context)
  drums = way_down(context)
  lowest = drums[drums.size - 1]
  var strokes = List<Stroke>(), singles = List<Int>()
  spec earliest = first * context.meter.steps_per_beat()
  for beat in first..end {
    invariant every step in singles { step >= earliest }

    start = beat * context.meter.steps_per_beat()
    is_last = beat == end - 1
    if shape == :build and not is_last {
      for step in [0, off_beat] {
        strokes.push(Stroke { step: start + step, drums: [:snare, lowest] })
      }

      continue
    }

    // The last beat is the busiest, to push into the new section.
    rhythm = choices[if is_last or shape == :linear { 0 } else { rng.below(choices.size) }]
    for at, step in rhythm {
      if shape == :linear and at == rhythm.size - 1 {
        strokes.push(Stroke { step: start + step, drums: [:kick] })
      } else {
        singles.push(start + step)
      }
    }
  }

  for at, step in singles {
    drum = if shape == :roll {
      if at >= 2 and at >= singles.size - 2 { lowest } else { Drum.snare }
    } else {
      drums[at * drums.size / singles.size]
    }

    strokes.push(Stroke { step, drums: [drum] })
  }

  strokes.sorted_by(stroke => stroke.step)
}

spec fn spares_first_step(before: Bar, after: Bar) -> Bool {
  every drum: Drum { after.at(0, drum) == before.at(0, drum) }
}

// Takes the hands off the groove from one step on. The feet only keep the beat.
fn make_room(edit bar: Bar, from: Int, steps_per_beat: Int) {
  claim only_loses_from(old bar, bar, from)
  claim adds_no_cymbal(old bar, bar)
  claim if from > 0 { spares_first_step(old bar, bar) }

  for step in from..bar.steps.size {
    invariant only_loses_from(old bar, bar, from)
    invariant adds_no_cymbal(old bar, bar)

    for drum in Drum.all {
      if can_reach(:right_hand, drum) or step % steps_per_beat != 0 { bar.set(step, drum, none) }
    }
  }
}

// Writes a fill over the beats from `first` up to `end`, moving from one energy's volume to the
// next. The same seed and name give the same fill, so the player can learn it as a cue.
fn write(
  context: Context,
  edit bar: Bar,
  first: Int,
  end: Int,
  from: Energy,
  to: Energy,
  name: Str,
) {
  claim only_loses_from(old bar, bar, first * context.meter.steps_per_beat())
  claim adds_no_cymbal(old bar, bar)
  claim if first > 0 { spares_first_step(old bar, bar) }

  var hash = 0
  for byte in name.bytes { hash = hash *% 31 +% Int(byte) }

  var rng = random.new(context.seed +% hash)
  shapes = shapes_for(context, is_lift: to > from)
  strokes = invent(context, edit rng, shapes[rng.below(shapes.size)], first, end)

  per_beat = context.meter.steps_per_beat()
  make_room(edit bar, first * per_beat, per_beat)

  var hand = Limb.right_hand
  for at, stroke in strokes {
    volume = (energy.volume(from) * (strokes.size - at) + energy.volume(to) * at) / strokes.size
    is_on_beat = stroke.step % per_beat == 0
    touch = if is_on_beat { Touch.accent } else { Touch.normal }
    is_one_hand = stroke.drums.size == 1 and stroke.drums[0] != :kick
    hit = Hit { touch, role: :ornament, volume, hand: if is_one_hand { hand } else { none } }
    for drum in stroke.drums { bar.set(stroke.step, drum, hit) }

    if is_on_beat and not bar.has(stroke.step, :kick) {
      bar.set(stroke.step, :kick, Hit { touch: :normal, role: :ornament, volume })
    }

    hand = if is_one_hand and hand == :right_hand { :left_hand } else { :right_hand }
  }
}

// The bigger the lift, the longer the warning.
fn length_in_beats(from: Energy, to: Energy) -> Int {
  if to >= from + 2 { 3 } else if to >= from { 2 } else { 1 }
}

// No fill starts before this: it takes at most three beats, and never the first.
pub spec fn earliest_step(meter: Meter) -> Int { max(meter.beats - 3, 1) * meter.steps_per_beat() }

// Writes the fill that leads out of a section's last bar. It spares the bar's first beat.
pub fn lead_into(song: Song, edit bar: Bar, section: Section, next: Section) {
  claim only_loses_from(old bar, bar, earliest_step(section.meter))
  claim adds_no_cymbal(old bar, bar) and spares_first_step(old bar, bar)

  beats = section.meter.beats
  first = max(beats - length_in_beats(section.energy, next.energy), 1)
  write(Context(song, section), edit bar, first, beats, section.energy, next.energy, next.name)
}

// Returns the cymbal that a crash would take the place of. A main beat comes before an ornament,
// since only replacing that is sure to leave a hand for the crash.
fn cymbal_at(bar: Bar, step: Int) -> Drum {
  claim result is :hat | :ride

  if bar.get(step, :ride)?.role == :main { return :ride }
  if bar.get(step, :hat)?.role == :main or not bar.has(step, :ride) { :hat } else { :ride }
}

fn has_at_most_a_ghost(bar: Bar, step: Int, drum: Drum) -> Bool {
  hit = bar.get(step, drum) else return true
  hit.role == :ornament and hit.touch == :ghost
}

// Marks an arrival with a crash and a kick, unless the bar has its own. If the crash may stand in
// for the hat or the ride, it takes over that stroke's role. Otherwise it's an ornament beside it.
pub fn land(edit bar: Bar, step: Int, level: Energy, may_stand_in: Bool) {
  claim bar.steps.size == old bar.steps.size and adds_no_cymbal(old bar, bar)
  claim if not may_stand_in { same_main_beats(old bar, bar) }
  claim only_moves(old bar, bar, step, :hat, :crash, :accent)
    or only_moves(old bar, bar, step, :ride, :crash, :accent)
  claim every other in 0..bar.steps.size {
    if other != step { bar.steps[other] == (old bar).steps[other] }
  }

  volume = energy.volume(level)
  if has_at_most_a_ghost(bar, step, :crash) {
    cymbal = cymbal_at(bar, step)
    if may_stand_in and bar.get(step, cymbal) is some(hit) {
      bar.set(step, cymbal, none)
      bar.set(step, :crash, Hit { ..hit.changed(cymbal, :accent), volume })
    } else {
      bar.set(step, :crash, Hit { touch: :accent, role: :ornament, volume })
    }
  }

  if has_at_most_a_ghost(bar, step, :kick) {
    bar.set(step, :kick, Hit { touch: :accent, role: :ornament, volume })
  }

  bar.mark_arrival(step, :crash)
  bar.mark_arrival(step, :kick)
}

// Ends the song within its last bar: a beat of fill if there's room, and a crash on the last beat.
pub fn finish(song: Song, edit bar: Bar, section: Section) {
  claim only_loses_from(old bar, bar, earliest_step(section.meter))
  claim adds_no_cymbal(old bar, bar) and spares_first_step(old bar, bar)

  level = section.energy
  last = section.meter.beats - 1
  per_beat = section.meter.steps_per_beat()
  if last >= 2 {
    write(Context(song, section), edit bar, last - 1, last, level, level, "")
  }

  make_room(edit bar, last * per_beat, per_beat)
  land(edit bar, last * per_beat, level, may_stand_in: false)
}
