// Thins or thickens a bar of the groove to suit its section's energy.
import ./bar { Bar, adds_no_cymbal, only_loses_from, only_moves, same_main_beats }
import ./kit { Drum }
import ./note { Hit, Touch, Volume }
import ./song { Energy }
import ./timing { Meter, off_beat }

pub table volume(energy: Energy) -> Volume {
  0 => 45
  1 => 55
  2 => 68
  3 => 80
  4 => 90
  5 => 100
}

// More energy is louder, so a fill swells into a lift and fades into a drop.
claim every less: Energy {
  every more: Energy {
    if less < more { volume(less) < volume(more) }
  }
}

// The click is louder than its energy, since a lone hi-hat has to be heard over the guitar.
const click_volume = 90

fn click(meter: Meter) -> Bar {
  claim every step in 0..result.steps.size { result.at(step, :ride) is none }

  var bar = Bar.silent(meter.steps_per_bar())
  for beat in 0..meter.beats {
    touch = if beat == 0 { Touch.accent } else { Touch.normal }
    bar.set(beat * meter.steps_per_beat(), :hat, Hit { touch, role: :main })
  }

  bar
}

// Whether a stroke is accented or on a beat, and isn't a ghost note.
spec fn is_strong(meter: Meter, bar: Bar, step: Int, drum: Drum) -> Bool {
  bar.at(step, drum) is some(hit)
    and hit.touch != :ghost
    and (hit.touch is :accent | :flam or step % meter.steps_per_beat() == 0)
}

spec fn keeps_the_strong(meter: Meter, before: Bar, after: Bar) -> Bool {
  every step in 0..before.steps.size {
    every drum: Drum {
      if is_strong(meter, before, step, drum) { after.at(step, drum) == before.at(step, drum) }
    }
  }
}

// Removes the ghost notes, and the strokes that are neither accented nor on the given steps of a
// beat. A drum that this would silence keeps its strokes, as off-beat hi-hats have to.
fn thin(meter: Meter, edit bar: Bar, kept_steps: [Int]) {
  claim only_loses_from(old bar, bar, 0) and adds_no_cymbal(old bar, bar)
  claim if kept_steps.has(0) { keeps_the_strong(meter, old bar, bar) }

  for drum in Drum.all {
    invariant if kept_steps.has(0) { keeps_the_strong(meter, old bar, bar) }

    var weak = List<Int>(), has_strong = false
    for step in 0..bar.steps.size {
      invariant if kept_steps.has(0) { keeps_the_strong(meter, old bar, bar) }
      invariant if kept_steps.has(0) {
        every other in weak { not is_strong(meter, old bar, other, drum) }
      }

      hit = bar.get(step, drum) else continue
      if hit.touch == :ghost {
        bar.set(step, drum, none)
      } else if hit.touch.is_accented or kept_steps.has(step % meter.steps_per_beat()) {
        has_strong = true
      } else {
        weak.push(step)
      }
    }

    if has_strong {
      for step in weak { bar.set(step, drum, none) }
    }
  }
}

// Returns the cymbal that keeps time: the one with more strokes, or the ride on a tie.
fn leading_cymbal(bar: Bar) -> Drum? {
  if bar.count(:hat) > bar.count(:ride) { :hat } else if bar.plays(:ride) { :ride } else { none }
}

// Whether energy 4 and 5 open a hat here: on every other bar's last "and", if there's no pedal.
spec fn opens_hat(meter: Meter, written: Bar, position: Int, step: Int) -> Bool {
  position % 2 == 1
    and step == (meter.beats - 1) * meter.steps_per_beat() + 2
    and written.at(step, :pedal) is none
}

// Fills one cymbal out to eighths, and adds ghost notes, a kick, and an open hat every other bar.
fn thicken(meter: Meter, edit bar: Bar, position: Size) {
  claim bar.steps.size == old bar.steps.size and doubles_no_cymbal(old bar, bar)
  claim every step in 0..bar.steps.size {
    every drum: Drum {
      touch = (old bar).main_touch(step, drum)
      is_opened = touch is not none and drum == :hat and opens_hat(meter, old bar, position, step)
      bar.main_beat(step, drum) == (old bar).main_beat(step, drum)
        and bar.main_touch(step, drum) == if is_opened { :open } else { touch }
    }
  }

  per_beat = meter.steps_per_beat()
  cymbal = leading_cymbal(bar)
  for beat in 0..meter.beats {
    invariant same_main_beats(old bar, bar) and doubles_no_cymbal(old bar, bar)
    invariant every step in 0..bar.steps.size { bar.at(step, :pedal) == (old bar).at(step, :pedal) }

    start = beat * per_beat
    if cymbal is some(drum) {
      for step in [start, start + off_beat] {
        if not bar.has(step, :hat) and not bar.has(step, :ride) {
          bar.ornament(step, drum, :normal)
        }
      }
    }

    if bar.has(start, :snare) {
      bar.ornament(start + if meter.feel.is_shuffle() { 1 } else { 3 }, :snare, :ghost)
    }
  }

  bar.ornament((meter.beats / 2 - 1) * per_beat + off_beat, :kick, :normal)

  last = (meter.beats - 1) * per_beat + off_beat
  if position % 2 == 1 and not bar.has(last, :pedal) and bar.get(last, :hat) is some(hit) {
    bar.set(last, :hat, hit.changed(:hat, :open))
  }
}

// Whether a step's main beats are the same, except that its hat may have moved to the ride. There
// it keeps its touch, or is an accent if it was open.
spec fn only_rides(before: Bar, after: Bar, step: Int) -> Bool {
  touch = before.main_touch(step, :hat)
  only_moves(before, after, step, :hat, :ride, if touch == :open { :accent } else { touch })
}

// Moves the hat to the ride, and gives the freed hi-hat to the left foot.
fn move_to_ride(meter: Meter, edit bar: Bar) {
  claim bar.steps.size == old bar.steps.size and doubles_no_cymbal(old bar, bar)
  claim every step in 0..bar.steps.size { only_rides(old bar, bar, step) }

  per_beat = meter.steps_per_beat()
  if bar.plays(:ride) or not bar.plays(:hat) { return }

  for step in 0..bar.steps.size {
    invariant every done in 0..step { only_rides(old bar, bar, done) }

    hit = bar.get(step, :hat) else continue
    bar.set(step, :hat, none)
    bar.set(step, :ride, hit.changed(:hat, if hit.touch == :open { :accent } else { hit.touch }))
  }

  for beat in 1..meter.beats by 2 { bar.ornament(beat * per_beat, :pedal, :normal) }
}

// Puts a kick on every beat, and a crash on every fourth bar after the first.
fn drive(meter: Meter, edit bar: Bar, position: Size) {
  claim same_main_beats(old bar, bar) and adds_no_cymbal(old bar, bar)

  for beat in 0..meter.beats { bar.ornament(beat * meter.steps_per_beat(), :kick, :normal) }

  if position > 0 and position % 4 == 0 { bar.ornament(0, :crash, :normal) }
}

// Whether the groove has a stroke that isn't a ghost note.
pub spec fn is_written(written: Bar, step: Int, drum: Drum) -> Bool {
  written.at(step, drum) is some(hit) and hit.touch != :ghost
}

// Whether each main beat is a written stroke, on its own drum or on a cymbal that may stand in.
pub spec fn adds_no_main_beat(written: Bar, bar: Bar, may_ride: Bool, may_crash: Bool) -> Bool {
  every step in 0..bar.steps.size {
    every drum: Drum {
      if bar.main_beat(step, drum) is some(own) {
        is_written(written, step, own)
          and (drum == own
            or (may_ride and drum == :ride and own == :hat)
            or (may_crash and drum == :crash and own is :hat | :ride))
      }
    }
  }
}

// Whether each written stroke before the step `end` is a main beat. Below energy 3, that's only
// asked of the accents and the strokes on a beat.
pub spec fn keeps_main_beats(meter: Meter, written: Bar, bar: Bar, energy: Int, end: Int) -> Bool {
  every step in 0..end {
    every drum: Drum {
      if is_written(written, step, drum)
          and (energy >= 3 or is_strong(meter, written, step, drum)) {
        bar.has_main_beat(step, drum)
      }
    }
  }
}

// Whether each main beat has its written mark, apart from the hat that energy 4 and 5 open, and the
// accent that an open hat gets on the ride, or a cymbal as the section's opening crash.
pub spec fn keeps_marks(meter: Meter, written: Bar, bar: Bar, energy: Int, position: Int) -> Bool {
  every step in 0..bar.steps.size {
    every drum: Drum {
      if bar.main_beat(step, drum) is some(own) {
        is_opened = own == :hat and energy >= 4 and opens_hat(meter, written, position, step)
        touch: Touch? = if is_opened { :open } else { written.at(step, own)?.touch }
        is_accented = (own == :hat and drum == :ride and touch == :open)
          or (own is :hat | :ride and drum == :crash and position == 0 and step == 0)
        bar.main_touch(step, drum) == if is_accented { :accent } else { touch }
      }
    }
  }
}

// Whether the hat and the ride only share a step where both were written.
pub spec fn doubles_no_cymbal(written: Bar, bar: Bar) -> Bool {
  every step in 0..bar.steps.size {
    if bar.at(step, :hat) is not none and bar.at(step, :ride) is not none {
      written.at(step, :hat) is not none and written.at(step, :ride) is not none
    }
  }
}

// Whether a bar opens with a crash, if it's at energy 5 and is a section's bar 5, 9, 13 and so on.
pub spec fn crashes_when_due(bar: Bar, energy: Int, position: Int) -> Bool {
  if energy == 5 and position >= 4 and position % 4 == 0 { bar.at(0, :crash) is not none }
}

// Returns a bar of the groove at some energy. `position` is the bar's place in its section.
pub fn shape(meter: Meter, written: Bar, energy: Energy, position: Size, may_ride: Bool) -> Bar {
  proved require meter.fits(written.steps.size)
  claim meter.fits(result.steps.size)
  claim doubles_no_cymbal(written, result)
  claim crashes_when_due(result, energy, position)
  claim if energy > 0 and written.is_as_written() {
    adds_no_main_beat(written, result, may_ride, false)
      and keeps_main_beats(meter, written, result, energy, written.steps.size)
      and keeps_marks(meter, written, result, energy, position)
  }

  var bar = if energy == 0 { click(meter) } else { written }
  if energy <= 2 { thin(meter, edit bar, [0, off_beat]) }
  if energy <= 1 { thin(meter, edit bar, [0]) }
  if energy >= 4 { thicken(meter, edit bar, position) }
  prove if energy > 0 and written.is_as_written() {
    adds_no_main_beat(written, bar, false, false)
      and keeps_marks(meter, written, bar, energy, position)
  }

  if energy >= 5 {
    if may_ride { move_to_ride(meter, edit bar) }
    drive(meter, edit bar, position)
  }

  prove if energy > 0 and written.is_as_written() {
    keeps_marks(meter, written, bar, energy, position)
  }

  bar.set_volume(if energy == 0 { click_volume } else { volume(energy) })
  bar
}
