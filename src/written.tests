// A slow model of what a song's writer is owed, worked out from README.md and NOTES.md.
import ./kit { Drum }
import ./plans { Plan }

// A main beat. `may_ride` and `may_crash` say where else the drummer is allowed to put it.
pub data Beat {
  bar: Int,
  step: Int,
  drum: Drum,
  mark: u8,
  may_ride: Bool,
  may_crash: Bool,
  // Whether it's the hat that energy 4 and 5 open.
  is_opened: Bool = false,
}

// Returns the mark that a main beat has on the drum that plays it.
pub fn Beat.mark_on(self, drum: Drum) -> u8 {
  mark: u8 = if @is_opened { 'o' } else { @mark }
  if drum != @drum and (drum == :crash or mark == 'o') { 'X' } else { mark }
}

// Returns one bar of one drum without its ghost notes, and as thin as its energy asks.
fn thinned(plan: Plan, drum: Drum, row: [u8], energy: Int) -> List<u8> {
  per_beat = plan.marks_per_beat()
  if energy == 0 {
    return List.filled_by(row.size, step => {
      if drum != :hat or step % per_beat != 0 { '.' } else if step == 0 { 'X' } else { 'x' }
    })
  }

  var marks = row.map(mark => if mark == 'g' { u8('.') } else { mark })
  for level in reverse energy..=2 {
    kept: List<u8> = List.filled_by(marks.size, step => {
      is_strong =
        marks[step] is 'X' | 'f' or step % per_beat == 0 or (level == 2 and step % per_beat == 2)
      if is_strong { marks[step] } else { '.' }
    })

    if kept.any(mark => mark != '.') { marks = kept }
  }

  marks
}

fn is_cued(plan: Plan, section: Int) -> Bool { section > 0 and not plan.change(section).no_cue }

// Returns how many beats of a section's last bar go to a fill or to the ending.
fn beats_of_fill(plan: Plan, section: Int) -> Int {
  (bars, energy) = plan.sections[section]
  wanted = match plan.sections.get(section + 1) {
    none => if energy == 0 { 0 } else { 2 }
    some(_) if bars == 1 and energy == 0 => 0
    some(_) if not is_cued(plan, section + 1) => 0
    some((_, next)) => if next >= energy + 2 { 3 } else if next < energy { 1 } else { 2 }
  }

  min(wanted, plan.in_section(section).beats() - 1)
}

// Returns the main beats that thinning and fills leave, in order.
pub fn main_beats(song: Plan) -> List<Beat> {
  var beats = List<Beat>(), bar = 0
  for section, (bars, energy) in song.sections {
    plan = song.in_section(section)
    groove = plan.groove()
    size = plan.marks_per_bar()
    last_and = size - plan.marks_per_beat() + 2
    for position in 0..bars {
      fill = if position == bars - 1 { beats_of_fill(song, section) } else { 0 }
      rows = Drum.all.map(drum => {
        thinned(plan, drum, groove[drum][position % plan.groove_bars * size..][..size], energy)
      })

      has_ride =
        groove[:ride][position % plan.groove_bars * size..][..size].any(mark => mark != '.')
      pedal = groove[:pedal][position % plan.groove_bars * size + last_and]
      opens_hat = energy >= 4 and position % 2 == 1 and pedal == '.'
      for step in 0..size {
        is_in_fill = step / plan.marks_per_beat() >= plan.beats() - fill
        has = Drum.all.filter(drum => rows[Int(drum)][step] != '.')
        opens = is_cued(song, section) and position == 0 and step == 0 and not has.has(:crash)
        for drum in has {
          keeps_time = drum is :kick | :pedal and step % plan.marks_per_beat() == 0
          if is_in_fill and not keeps_time { continue }
          is_lone_hat = drum == :hat and not has.has(:ride)
          beats.push(Beat {
            bar,
            step,
            drum,
            mark: rows[Int(drum)][step],
            may_ride: drum == :hat and not has_ride and energy == 5,
            may_crash: opens and energy > 0 and (is_lone_hat or drum == :ride),
            is_opened: opens_hat and drum == :hat and step == last_and,
          })
        }
      }

      bar += 1
    }
  }

  beats
}

// Returns the bar, step and cymbal of each eighth that energy 4 and 5 add and fills leave, in
// order.
pub fn added_eighths(song: Plan) -> List<(Int, Int, Drum)> {
  var eighths = List<(Int, Int, Drum)>(), bar = 0
  for section, (bars, energy) in song.sections {
    plan = song.in_section(section)
    groove = plan.groove()
    size = plan.marks_per_bar()
    for position in 0..bars {
      fill = if position == bars - 1 { beats_of_fill(song, section) } else { 0 }
      hat = groove[:hat][position % plan.groove_bars * size..][..size]
      ride = groove[:ride][position % plan.groove_bars * size..][..size]
      hats = hat.count(mark => mark != '.')
      rides = ride.count(mark => mark != '.')
      for step in 0..size - fill * plan.marks_per_beat() {
        is_eighth = step % plan.marks_per_beat() is 0 | 2
        is_free = hat[step] == '.' and ride[step] == '.'
        if energy >= 4 and hats + rides > 0 and is_eighth and is_free {
          eighths.push((bar, step, if rides >= hats { :ride } else { :hat }))
        }
      }

      bar += 1
    }
  }

  eighths
}

// Returns the bar and step of each crash and kick that open a section or end the song.
pub fn arrivals(plan: Plan) -> List<(Int, Int)> {
  var places = List<(Int, Int)>(), bar = 0
  for section, (bars, energy) in plan.sections {
    if is_cued(plan, section) and energy > 0 { places.push((bar, 0)) }
    bar += bars
    if section == plan.sections.size - 1 and energy > 0 {
      last = plan.in_section(section)
      places.push((bar - 1, last.marks_per_bar() - last.marks_per_beat()))
    }
  }

  places
}

fn has_time(plan: Plan, last: Beat?, next: Beat) -> Bool {
  from = last else return true
  plan.due(next.bar, next.step) - plan.due(from.bar, from.step)
    >= plan.time_between(from.drum, next.drum)
}

// Whether two hands and two feet can play all of these. It follows every way to share them out.
pub fn can_all_be_played(plan: Plan, beats: [Beat]) -> Bool {
  // One hand has always just played the latest stroke, so a way is what the other played last.
  var latest: Beat? = none, ways: List<Beat?> = [none], feet = Map<Drum, Beat>()
  for beat in beats {
    if beat.drum is :kick | :pedal {
      if not has_time(plan, feet.get(beat.drum), beat) { return false }
      feet[beat.drum] = beat
      continue
    }

    can_change_hands = ways.any(other => has_time(plan, other, beat))
    if not has_time(plan, latest, beat) { ways.clear() }
    if can_change_hands { ways.push(latest) }
    if ways.is_empty() { return false }
    latest = beat
  }

  true
}
