// Checks what gives way when the limbs can't play all that was composed.
import ./helpers { Printout, note_at, places_of_graces, print_song, propose_freely }
import ./note { Touch }
import ./kit { Limits }
import ./performance
import ./plans { Change, OwnGroove, Plan, rushed_plans }
import ./reader { read_chart }
import ./timing { Tempo }
import ./written { Beat, arrivals, can_all_be_played, main_beats }

// Returns the marks that are played on one drum in a bar, with "!" for a note that's dropped.
fn Part.row(self, bar: Size, drum: Drum) -> Text {
  var marks: List<Str> = List.filled(@passages[0].bars[0].steps.size, ".")
  for at, note in @played.notes {
    if note.bar != bar or note.drum != drum { continue }
    marks[note.step] = if @played.limbs[at] is none { "!" } else { note.hit.touch.mark }
  }

  marks.chunks(4).map(beat => beat.join("")).join(" ")
}

fn into_the_chorus(tempo: Int) -> Part {
  rehearse(song.read("""
    tempo {tempo}
    hat xx xx xx xx
    snare X X X X
    kick x . x .
    section Verse, 2 bars, energy 3
    section Chorus, 4 bars, energy 5
    """))
}

test "the crash stands in for the ride when there's time to get back" {
  part = into_the_chorus(160)
  expect part.row(2, :crash) == "X... .... .... ...."
  expect part.row(2, :ride) == "..x. x.x. x.x. x.x."
}

test "the crash is dropped when it would cost the stroke after it" {
  part = into_the_chorus(190)
  expect part.row(2, :crash) == "!... .... .... ...."
  expect part.row(2, :ride) == "x.x. x.x. x.x. x.x."
  expect part.lost_beats().is_empty()
}

test "a section stays on the hat when the ride is too far, and keeps its crash" {
  part = rehearse(song.read("""
    tempo 190
    hat .. x.
    snare .XxX ..x.
    section Verse, 1 bar, energy 0
    section Chorus, 3 bars, energy 5
    """))
  expect part.row(1, :crash) == "X... ...."
  expect part.row(1, :hat) == "..!. x.x." and part.row(1, :ride) == ".... ...."
  expect part.lost_beats().is_empty()
}

test "only the section that loses a stroke gives up its crash" {
  part = rehearse(song.read("""
    tempo 190
    hat xx xx xx xx
    snare X X X X
    section Intro, 2 bars, energy 3
    section Verse, 2 bars, energy 3
    section Chorus, 2 bars, energy 5
    """))
  expect part.row(2, :crash) == "X... .... .... ...."
  expect part.row(2, :hat) == "..x. x.x. x.x. x.x."
  expect part.row(4, :crash) == "!... .... .... ...."
}

test "a ride that would cost a stroke across a 'no cue' is all that's given up" {
  // The stroke that would go is in the section after the ride, and then in the one before it.
  (last_hat, before, after) = each(("X", 5, 3), ("x", 3, 5))
  part = rehearse(song.read("""
    tempo 100
    hat x x
    snare X .
    groove push
    hat x .{last_hat}
    snare X .x
    section Intro, 1 bar, energy 3
    section Push, 2 bars, energy {before}, groove push, swing 75
    section Verse, 2 bars, energy {after}, no cue
    section Chorus, 2 bars, energy 5
    """))
  expect part.lost_beats().is_empty()
  expect [1, 5].all(bar => part.row(bar, :crash) == "X... ....")
  expect part.passages.map(passage => passage.bars[0].plays(:ride)) == [false, false, false, true]
}

test "a fast section gives up its ride if that would cost the next one its crash" {
  (tempo, rides) = each((300, true), (400, false))
  part = rehearse(song.read("""
    tempo 60
    hand-limit 180
    kick x x
    groove rush
    hat .x .
    snare .x .
    section Solo, 1 bar, energy 5, groove rush, tempo {tempo}
    section Outro, 2 bars, energy 3
    """))
  expect part.lost_beats().is_empty() and part.row(1, :crash) == "X... ...."
  expect part.passages[0].bars[0].plays(:ride) == rides
}

test "a stroke that can't be played anyway doesn't cost the crash or the ride" {
  part = rehearse(song.read("""
    tempo 160
    hat xx xx xx xx
    kick xx.. . . .
    section Verse, 2 bars, energy 3
    section Chorus, 2 bars, energy 5
    """))
  expect part.row(2, :kick) == "x!.. x.x. x... x..."
  expect part.row(2, :crash) == "X... .... .... ...."
  expect part.row(2, :ride) == "..x. x.x. x.x. x.x."
}

test "the crash doesn't cost a stroke that can only be played on the ride" {
  part = rehearse(song.read("""
    tempo 214
    hat X.X. X.x.
    snare .x.. X...
    floor ..x. x...
    section Verse, 1 bar, energy 5
    section Chorus, 2 bars, energy 5{each(", no cue", "")}
    """))
  expect part.row(1, :ride) == "X.!. !.x."
}

test "of two strokes that compete, the ride keeps the one that the hat would" {
  (snare, tom, played) = each(
    ("x.xX", ".X", "x.!X"),  // The accent outranks the eighth.
    (".Xx.", ".x", ".Xx."),  // The snare's eighth and the tom's matter as much.
  )

  groove = "tempo 160\nhat x. ..\nsnare {snare} ..X.\ntom1 {tom} ..\nsection A, 2 bars, energy"
  part = rehearse(song.read("{groove} 5"))
  expect part.row(1, :ride) == "x.!. ...." and part.row(1, :snare) == "{played} ...."
  expect part.lost_beats() == rehearse(song.read("{groove} 3")).lost_beats()
}

test "the chorus opens with its crash, though that costs the last note of the fill" {
  part = rehearse(song.read("""
    tempo 132
    hat .x .x .x .x
    snare X X X X
    kick x x x x
    section Verse, 2 bars, energy 3
    section Chorus, 2 bars, energy {each(3, 4, 5)}
    """))
  expect part.row(2, :crash) == "X... .... .... ...."
}

test "the hands rest for a fill that they have no time for" {
  part = rehearse(song.read("""
    tempo 400
    hand-limit 120
    hat . . ...x x
    snare . . ...x x
    section Verse, 1 bar, energy 3
    section Bridge, 2 bars, energy 2
    """))
  expect part.row(0, :hat) == ".... .... ...x ...."
  expect part.row(0, :snare) == ".... .... ...x !..."
}

test "the crash takes the place of a written hat, and not of a ride that's an ornament" {
  (energy, hat) = each((3, ".... x... .... x..."), (4, "..x. x.x. ..x. x.x."))
  part = rehearse(song.read("""
    tempo 100
    ride {each(".", "g")} . x .
    hat x x . x
    snare X . . .
    section Count-in, 1 bar, energy 0
    section Chorus, 2 bars, energy {energy}
    """))
  expect part.row(1, :crash) == "X... .... .... ...."
  expect part.row(1, :hat) == hat
}

test "ghost notes on the first beat don't stand in for a section's crash and kick" {
  part = rehearse(song.read("""
    tempo 100
    crash g . . .
    hat x x x x
    kick g . x .
    section Count-in, 1 bar, energy 0
    section Chorus, 2 bars, energy {each(2, 3, 4)}
    """))
  expect part.row(1, :crash) == "X... .... .... ...."
  expect part.row(1, :kick).starts_with("X")
}

// Returns the song's main beats that its chart doesn't play. Each has to be shown, either as
// dropped or with its own mark. That's an X for a flam whose grace note isn't played.
fn missing_from_chart(plan: Plan) -> List<Beat> {
  Printout { chart, played } = print_song(plan.text())
  strokes = read_chart(plan, chart).strokes
  shown = Map.of(strokes, stroke => ((stroke.bar, stroke.step, stroke.drum), stroke.mark))
  beats = main_beats(plan)
  expect played.notes.count(note => note.hit.role == :main) == beats.size

  graced = places_of_graces(played)
  var missing = List<Beat>()
  for beat in beats {
    var drums: List<Drum> = [beat.drum]
    if beat.may_ride { drums.push(:ride) }
    if beat.may_crash { drums.push(:crash) }
    drums.retain(drum => shown.has((beat.bar, beat.step, drum)))
    expect not drums.is_empty()
    mark = shown[(beat.bar, beat.step, drums[0])]
    if mark == '!' {
      missing.push(beat)
    } else if beat.mark == 'f' and not graced.has((beat.bar, beat.step, beat.drum)) {
      expect mark == 'X'
    } else {
      expect mark == beat.mark_on(drums[0])
    }
  }

  missing
}

// Returns the plan at about the fastest tempo that leaves time for every main beat, which is where
// anything more is likeliest to get in the way. It's none if even the slowest doesn't.
fn at_full_stretch(plan: Plan) -> Plan? {
  beats = main_beats(plan)
  var best: Plan? = none, low = 20, high = 400
  while low <= high {
    faster = Plan { ..plan, tempo: Tempo((low + high) / 2) }
    if can_all_be_played(faster, beats) {
      best = faster
      low = faster.tempo + 1
    } else {
      high = faster.tempo - 1
    }
  }

  best
}

test "if the written strokes can all be played, they all are" (plan: Plan) {
  if can_all_be_played(plan, main_beats(plan)) { expect missing_from_chart(plan) == [] }
  if at_full_stretch(plan) is some(stretched) { expect missing_from_chart(stretched) == [] }
}

fn as_beat(note: Note, drum: Drum) -> Beat {
  Beat {
    bar: note.bar,
    step: note.step,
    drum,
    mark: note.hit.touch.mark[0],
    may_ride: false,
    may_crash: false,
  }
}

// Expects a crash and a kick at each arrival, and not as ghost notes. One may only be dropped if
// there's no way to play it with the main beats and the other arrivals, even in a cymbal's place.
fn check_arrivals(plan: Plan) {
  played = rehearse(song.read(plan.text())).played
  places = arrivals(plan)
  cymbals = main_beats(plan).filter(beat => beat.may_crash)
  var kept = List<Beat>(), dropped = List<Beat>(), found = 0
  for at, note in played.notes {
    is_arrival = note.drum is :crash | :kick and places.has((note.bar, note.step))
    if is_arrival { found += 1 } else if note.hit.role == :ornament { continue }
    expect note.hit.touch != :ghost
    beat = Beat {
      ..as_beat(note, note.drum),
      may_crash: cymbals.any(cymbal => {
        place_of(note) == Place { bar: cymbal.bar, step: cymbal.step, drum: cymbal.drum }
      }),
    }

    if played.limbs[at] is none { dropped.push(beat) } else { kept.push(beat) }
  }

  expect found == 2 * places.size
  for beat in dropped {
    others = kept.filter(other => {
      not (beat.drum == :crash and other.may_crash and other.bar == beat.bar and beat.step == 0)
    })

    all = (others + [beat]).sorted_by(other => (other.bar, other.step))
    expect not can_all_be_played(plan, all)
  }
}

test "no other ornament costs the crash or the kick of an arrival" (plan: Plan) {
  check_arrivals(plan)
  for hand in [Limits {}.hand, plan.hand] {
    stretched = at_full_stretch(Plan { ..plan, hand }) else continue
    check_arrivals(stretched)
    check_arrivals(Plan { ..stretched, tempo: min(plan.tempo, stretched.tempo) })
  }
}

test "a crash that was once dropped for the hat, since it was written as a ghost note" {
  check_arrivals(Plan {
    tempo: 400,
    swing: 50,
    pairing: :triplets,
    beats_after_first: 1,
    groove_bars: 2,
    style: :beat,
    hand: 100,
    foot: 40,
    seed: 16,
    sections: [(1, 0), (1, 0), (1, 3)],
  })
}

test "a crash that was once dropped for the ride of the next section, which has no cue" {
  groove = OwnGroove { has_triplets: true, beats_after_first: 1, bars: 1, style: :beat, seed: 0 }
  check_arrivals(Plan {
    tempo: 400,
    swing: 50,
    pairing: :eighths,
    beats_after_first: 1,
    groove_bars: 1,
    style: :scatter,
    hand: 100,
    foot: 40,
    seed: 0,
    sections: [(1, 0), (1, 1), (1, 5)],
    changes: [
      Change {},
      Change { groove },
      Change { groove: OwnGroove { ..groove, has_triplets: false }, no_cue: true },
    ],
  })
}

// Returns the main beats that are dropped when there's nothing else to play.
fn missing_when_alone(plan: Plan) -> List<Beat> {
  tune = song.read(plan.text())
  beats = main_beats(plan)
  notes = beats.map(beat => {
    touch = Touch.all.first_where(touch => touch.mark[0] == beat.mark) else panic("not a mark")
    Note {
      ..note_at(plan.due(beat.bar, beat.step), beat.drum, :main, touch),
      bar: beat.bar,
      step: beat.step,
      step_of_beat: beat.step % plan.in_bar(beat.bar).marks_per_beat(),
    }
  })

  alone = performance.perform(tune.limits, notes, propose_freely(tune.limits, notes))
  var missing = List<Beat>()
  for at, beat in beats {
    if alone.limbs[at] is none { missing.push(beat) }
  }

  missing
}

fn check_no_other_is_lost(plan: Plan) {
  unplayable = Set.of(missing_when_alone(plan))
  expect missing_from_chart(plan).filter(beat => not unplayable.has(beat)) == []
}

test "if they can't, nothing that the drummer adds or moves loses another" (plan: Plan) {
  check_no_other_is_lost(plan)
}

test "hands so slow that one section's crash costs a stroke of the section before" {
  check_no_other_is_lost(Plan {
    tempo: 353,
    swing: 50,
    pairing: :sixteenths,
    beats_after_first: 1,
    groove_bars: 1,
    style: :beat,
    hand: 299,
    foot: 40,
    seed: 2,
    sections: [(1, 0), (1, 1), (1, 1)],
  })
}

// Expects that no sticking has room for a dropped main beat beside those that are played, if each
// is put on the given drum.
fn check_none_could_be_added(plan: Plan, part: Part, drum_of: fn(Note) -> Drum) {
  var kept = List<Beat>(), dropped = List<(Size, Beat)>()
  for at, note in part.played.notes {
    if note.hit.role != :main { continue }
    beat = as_beat(note, drum_of(note))
    if part.is_lost(at) { dropped.push((kept.size, beat)) } else { kept.push(beat) }
  }

  for (at, beat) in dropped {
    expect not can_all_be_played(plan, kept[..at] + [beat] + kept[at..])
  }
}

// Returns a song file with a rest for each ghost note, and an X for each flam. It leaves those of
// the hat and the ride, since they have a say in which cymbal keeps time.
fn without_ornaments(text: Str) -> Text {
  lines = text.lines().map(line => {
    (name, marks) = line.cut(' ')
    if Drum.from_name(name) is none | some(:hat | :ride) { return copy line }
    "{name} {(marks else "").replace("g", ".").replace("f", "X")}"
  })

  lines.join("\n")
}

test "no ornament costs a main beat, whichever cymbal it's on" (any_plan: Plan, seed: u16) {
  set_time_limit(120s)
  for plan in rushed_plans(seed) + [any_plan] {
    part = rehearse(song.read(plan.text()))
    check_none_could_be_added(plan, part, note => note.drum)
    expect part.lost_beats() == rehearse(song.read(without_ornaments(plan.text()))).lost_beats()
  }
}

test "nor does a section's move to the crash or the ride" (seed: u16) {
  set_time_limit(120s)
  for plan in rushed_plans(seed) {
    part = rehearse(song.read(plan.text()))
    var end = 0
    for passage in part.passages {
      first = end
      end += passage.bars.size
      cymbal = if passage.bars[0].plays(:ride) { Drum.ride } else { Drum.hat }
      check_none_could_be_added(plan, part, note => {
        stands_in = note.bar == first and note.drum == :crash and note.hit.original is not none
        if stands_in { cymbal } else { note.drum }
      })

      check_none_could_be_added(plan, part, note => {
        if first <= note.bar < end { place_of(note).drum } else { note.drum }
      })
    }
  }
}

// At 400 bpm, these are still busy after a fill of one beat.
type SlowHand = Int where 130 <= it <= 260

test "a crash that's played after energy 4 is also played after energy 5's ride" (
  hand: SlowHand,
  seed: u16,
) {
  set_time_limit(120s)
  outro = "section Outro, 2 bars, energy 3, groove easy, tempo 20\ngroove easy\nkick x x"
  for plan in rushed_plans(seed) {
    parts = [4, 5].map(energy => {
      solo = Plan { ..plan, tempo: 400, hand, sections: [(1, 0), (1, 0), (1, energy)] }
      rehearse(song.read("{solo.text()}{outro}"))
    })

    // A main beat that only the ride brings within reach outranks the crash.
    if parts[0].row(3, :crash).starts_with("X") and parts[0].lost_beats() == parts[1].lost_beats() {
      expect parts[1].row(3, :crash).starts_with("X")
    }
  }
}

test "an easy section keeps its crash and its ride, however hard the song is elsewhere" (
  any_plan: Plan,
  seed: u16,
) {
  set_time_limit(120s)
  easy = """
    section Verse, 1 bar, energy 3, groove easy, tempo 20
    section Chorus, 1 bar, energy 5, groove easy, tempo 20
    """
  for plan in rushed_plans(seed) + [any_plan] {
    part = rehearse(song.read("{easy}\n{plan.text()}{easy}\ngroove easy\nhat xx xx\nsnare X X"))
    for bar in [1, part.passages.sum(passage => passage.bars.size) - 1] {
      expect part.row(bar, :crash).starts_with("X...") and part.row(bar, :ride).starts_with("..x.")
    }
  }
}

test "at energy 5, a section only stays on the hat if it has no time for the ride" (seed: u16) {
  set_time_limit(120s)
  for plan in rushed_plans(seed) {
    Part { passages, played } = rehearse(song.read(plan.text()))
    var end = 0
    for section, (bars, energy) in plan.sections {
      end += bars
      if energy < 5 or not passages[section].bars[0].plays(:hat) { continue }
      var riding = List<Beat>()
      for at, note in played.notes {
        if played.limbs[at] is none or not (note.hit.role == :main or note.hit.is_arrival) {
          continue
        }

        moves = note.drum == :hat and end - bars <= note.bar < end
        riding.push(as_beat(note, if moves { :ride } else { note.drum }))
      }

      expect not can_all_be_played(plan, riding)
    }
  }
}
