// Thins or thickens a bar of the groove to suit its section's energy.
import ./bar { Bar }
import ./kit { Drum }
import ./note { Hit, Touch, Volume }
import ./song { Energy }
import ./timing { Meter }

pub table volume(energy: Energy) -> Volume {
  0 => 90
  1 => 55
  2 => 68
  3 => 80
  4 => 90
  5 => 100
}

// The step of a beat that's counted "and", or the last of a triplet.
const off_beat = 2

fn click(meter: Meter) -> Bar {
  var bar = Bar.silent(meter.steps_per_bar())
  for beat in 0..meter.beats {
    touch = if beat == 0 { Touch.accent } else { Touch.normal }
    bar.set(beat * meter.steps_per_beat(), :hat, Hit { touch, role: :main })
  }

  bar
}

// Removes the ghost notes, and the strokes that are neither accented nor on the given steps of a
// beat. A drum that this would silence keeps its strokes, as off-beat hi-hats have to.
fn thin(meter: Meter, edit bar: Bar, kept_steps: [Int]) {
  for drum in Drum.all {
    var weak = List<Int>(), has_strong = false
    for step in 0..bar.steps.size {
      hit = bar.get(step, drum) else continue
      if hit.touch == :ghost {
        bar.set(step, drum, none)
      } else if hit.touch == :accent or kept_steps.has(step % meter.steps_per_beat()) {
        has_strong = true
      } else {
        weak.push(step)
      }
    }

    if has_strong {
      for step in weak { bar.set(step, drum, none) }
    }
  }
}

// Fills the cymbal out to eighths, and adds ghost notes, a kick, and an open hat every other bar.
fn thicken(meter: Meter, edit bar: Bar, position: Size) {
  per_beat = meter.steps_per_beat()
  cymbal = [Drum.ride, Drum.hat].first_where(drum => bar.plays(drum))
  for beat in 0..meter.beats {
    start = beat * per_beat
    if cymbal is some(drum) {
      bar.ornament(start, drum, :normal)
      bar.ornament(start + off_beat, drum, :normal)
    }

    if bar.has(start, :snare) {
      bar.ornament(start + if meter.feel.is_shuffle() { 1 } else { 3 }, :snare, :ghost)
    }
  }

  bar.ornament((meter.beats / 2 - 1) * per_beat + off_beat, :kick, :normal)

  last = (meter.beats - 1) * per_beat + off_beat
  if position % 2 == 1 and not bar.has(last, :pedal) and bar.get(last, :hat) is some(hit) {
    bar.set(last, :hat, hit.changed(:hat, :open))
  }
}

// Moves the hat to the ride, and gives the freed hi-hat to the left foot. Hats that are busier than
// eighths stay, since they may take both hands and the ride is too far from the snare for that.
fn move_to_ride(meter: Meter, edit bar: Bar) {
  per_beat = meter.steps_per_beat()
  if bar.plays(:ride) or not bar.plays(:hat) { return }
  for step in 0..bar.steps.size {
    if step % per_beat % 2 == 1 and bar.has(step, :hat) { return }
  }

  for step in 0..bar.steps.size {
    hit = bar.get(step, :hat) else continue
    bar.set(step, :hat, none)
    bar.set(step, :ride, hit.changed(:hat, if hit.touch == :open { :accent } else { hit.touch }))
  }

  for beat in 1..meter.beats by 2 { bar.ornament(beat * per_beat, :pedal, :normal) }
}

// Puts a kick on every beat, and a crash on every fourth bar after the first.
fn drive(meter: Meter, edit bar: Bar, position: Size) {
  for beat in 0..meter.beats { bar.ornament(beat * meter.steps_per_beat(), :kick, :normal) }

  if position > 0 and position % 4 == 0 { bar.ornament(0, :crash, :normal) }
}

// Returns a bar of the groove at some energy. `position` is the bar's place in its section.
pub fn shape(
  meter: Meter,
  written: Bar,
  energy: Energy,
  position: Size,
  may_ride: Bool = true,
) -> Bar {
  proved require meter.fits(written.steps.size)
  claim meter.fits(result.steps.size)

  var bar = if energy == 0 { click(meter) } else { written }
  if energy <= 2 { thin(meter, edit bar, [0, off_beat]) }
  if energy <= 1 { thin(meter, edit bar, [0]) }
  if energy >= 4 { thicken(meter, edit bar, position) }
  if energy >= 5 {
    if may_ride { move_to_ride(meter, edit bar) }
    drive(meter, edit bar, position)
  }

  bar.set_volume(volume(energy))
  bar
}
