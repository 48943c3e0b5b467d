// Reads a song file. README.md describes the format.
import ./groove { Groove, Mistake, Row }
import ./kit { Drum, Limits }
import ./timeline { Timeline }
import ./timing { Feel, Meter, Swing, Tempo }

// 3 is the groove as it's written, and 0 is only a click.
pub type Energy = Int where 0 <= it <= 5
pub type BarCount = Size where it >= 1

pub fn is_count_in(bars: BarCount, energy: Energy) -> Bool { bars == 1 and energy == 0 }

pub data Section {
  name: Text,
  bars: BarCount,
  energy: Energy,
  groove: Frozen<Groove>,
  // This is none unless the section's own line names its groove.
  groove_name: Text?,
  meter: Meter,
  // Without a cue, no fill leads into it, and it has no opening crash or kick.
  is_cued: Bool,
} where meter.beats == groove.beats and (meter.feel is :triplets) == groove.has_triplets

spec fn repeated(meter: Meter, bars: Int) -> [Meter] { range_list(0, bars).map(_ => meter) }

// The meter of each bar of these sections, in order.
pub spec fn meters_of(sections: [Section]) -> [Meter] {
  sections.flat_map(section => repeated(section.meter, section.bars))
}

pub type Song {
  // The song's settings with its main groove. What's played goes by each section's own meter.
  pub readonly meter: Meter,
  pub readonly limits: Limits,
  pub readonly seed: Int,
  // Whether any groove in the file has a flam, even one that no section plays.
  pub readonly has_flam: Bool,
  pub readonly sections: List<Section>,
  pub readonly timeline: Timeline,
}
  claim @timeline.meters() == meters_of(@sections)

// What a line gives, with that line's number, for a mistake that only shows once the file is read.
data Given<T> { line: Int, value: T }

// What a section's line gives after its energy.
data Extras {
  groove: Given<Text>? = none,
  tempo: Tempo? = none,
  swing: Feel? = none,
  is_cued: Bool = true,
}

// A section as its line gives it. The rest isn't known until the whole file has been read.
data Outline { line: Int, name: Text, bars: BarCount, energy: Energy, extras: Extras }

// What the song sets, and a section may change.
data Setup { groove: Frozen<Groove>, tempo: Tempo, swing: Feel }

fn Setup.meter(self) -> Meter {
  feel = if @groove.has_triplets { Feel.triplets } else { @swing }
  Meter { tempo: @tempo, beats: @groove.beats, feel }
}

// Refuses a swing that a line gives to triplets. One that they only inherit is ignored.
fn check_swing(written: Groove, swing: Feel, line: Int) {
  if written.has_triplets and swing is not :eighths(50) | :sixteenths(50) {
    fail Mistake { line, message: "a groove in triplets can't also be swung" }
  }
}

// A WAV file can't pass 4 GiB, which is a little over six and a half hours.
const max_hours = 6

data Line { number: Int, keyword: Str, rest: Str }

fn Line.mistake(self, message: Str) -> Mistake { Mistake { line: @number, message } }

fn Line.number_in(self, text: Str, what: Str, low: Int, high: Int) -> Int {
  claim if succeeds { low <= result <= high }

  if text.to_int() is some(number) and low <= number <= high { return number }
  fail @mistake("{what} must be a whole number from {low} to {high}")
}

fn Line.read_tempo(self) -> Tempo { @number_in(@rest, "the tempo", 20, 400) }

fn Line.read_swing(self) -> Feel {
  words = @rest.words().list()
  swing: Swing = @number_in(words.first() else "", "the swing", 50, 75)
  match words[1..] {
    [] | ["eighths"] => :eighths(swing)
    ["sixteenths"] => :sixteenths(swing)
    else => fail @mistake("expected 'eighths' or 'sixteenths' after the swing")
  }
}

fn Line.read_groove_name(self) -> Text {
  if @rest.is_empty() or not @rest.bytes.all(c => c is 'a'..='z' | 'A'..='Z' | '0'..='9' | '-') {
    fail @mistake("a groove's name is ASCII letters, digits and hyphens")
  }

  @rest
}

fn Line.read_extras(self, parts: [Str]) -> Extras {
  var extras = Extras {}, seen = Set<Text>()
  for part in parts {
    keyword = part.words().first() else ""
    extra = Line { number: @number, keyword, rest: part.trim()[keyword.size..].trim() }
    if seen.has(keyword) {
      fail @mistake("'{part.trim()}' repeats one of the section's extras")
    }

    seen.add(keyword)
    match keyword {
      "groove" => extras.groove = Given { line: @number, value: extra.read_groove_name() }
      "tempo" => extras.tempo = extra.read_tempo()
      "swing" => extras.swing = extra.read_swing()
      "no" if extra.rest == "cue" => extras.is_cued = false
      else => fail @mistake("expected 'groove', 'tempo', 'swing' or 'no cue' after the energy")
    }
  }

  extras
}

fn Line.read_section(self) -> Outline {
  malformed = @mistake("expected a line such as 'section Verse, 8 bars, energy 2'")
  parts = @rest.split(',').list()
  [name, length, level, ..] = parts else fail malformed
  [count, "bar" | "bars"] = length.words().list() else fail malformed
  ["energy", energy] = level.words().list() else fail malformed
  if name.is_blank() { fail malformed }
  if name.trim().char_list().any(char => char.is_unsafe_to_print()) {
    fail @mistake("the section's name has a character that can't be printed")
  }

  bars = BarCount.of(count.to_int() else fail malformed)
    else fail @mistake("a section has at least 1 bar, and a song at most {max_hours} hours")
  Outline {
    line: @number,
    name: name.trim(),
    bars,
    energy: @number_in(energy, "the energy", 0, 5),
    extras: @read_extras(parts[3..]),
  }
}

// Returns the lines that say something. A comment starts at a # that begins a word.
fn meaningful_lines(text: Str) -> List<Line> {
  var lines = List<Line>()
  for index, whole in text.trim_prefix("\u{feff}").lines() {
    content = whole.cut_text(" #").0.cut_text("\t#").0.trim()
    keyword = content.words().first() else continue
    if keyword.starts_with("#") { continue }
    lines.push(Line { number: index + 1, keyword, rest: content[keyword.size..].trim() })
  }

  lines
}

// A groove's rows, and the line where it starts. The unnamed groove has an empty name.
data Draft { line: Int, name: Text, rows: List<Row> = [] }

// Returns the grooves by name, in the file's order.
fn read_grooves(drafts: [Draft]) -> Map<Text, Frozen<Groove>> {
  var grooves = Map<Text, Frozen<Groove>>()
  for draft in drafts {
    if draft.rows.is_empty() {
      fail Mistake { line: draft.line, message: "groove {draft.name} has no rows" }
    }

    grooves[draft.name] = Frozen.of(groove.read(draft.rows))
  }

  grooves
}

// Returns each section's extras, with those that a count-in shares with the next section.
fn shared_extras(outlines: [Outline]) -> List<Extras> {
  var extras = outlines.map(outline => outline.extras)
  for at, outline in reverse outlines {
    if is_count_in(outline.bars, outline.energy) and extras.get(at + 1) is some(next) {
      extras[at] = Extras {
        ..outline.extras,
        groove: outline.extras.groove else next.groove,
        tempo: outline.extras.tempo else next.tempo,
        swing: outline.extras.swing else next.swing,
      }
    }
  }

  extras
}

// Gives each section whatever its line leaves out.
fn complete(outlines: [Outline], song: Setup, grooves: Map<Text, Frozen<Groove>>) -> List<Section> {
  var sections = List<Section>()
  for at, extras in shared_extras(outlines) {
    Outline { line, name, bars, energy, extras: own } = outlines[at]
    var setup = Setup {
      ..song,
      tempo: extras.tempo else song.tempo,
      swing: extras.swing else song.swing,
    }

    if extras.groove is some(wanted) {
      setup.groove = grooves.get(wanted.value)
        else fail Mistake { line: wanted.line, message: "there's no groove named {wanted.value}" }
    }

    if own.swing is some(swing) { check_swing(setup.groove, swing, line) }
    sections.push(Section {
      name,
      bars,
      energy,
      groove: setup.groove,
      groove_name: own.groove?.value,
      meter: setup.meter(),
      is_cued: own.is_cued,
    })
  }

  sections
}

fn lay_out(sections: [Section]) -> Timeline {
  claim if succeeds { result.meters() == meters_of(sections) }

  var timeline = Timeline()
  for at, section in sections {
    invariant timeline.meters() == meters_of(sections[..at])

    for bar in 0..section.bars {
      invariant timeline.meters() == meters_of(sections[..at]) + repeated(section.meter, bar)

      timeline.add_bar(section.meter)
      if timeline.length() > max_hours * 3600 * 1_000_000 {
        fail Mistake {
          line: none,
          message: "the song is over {max_hours} hours, too long for a WAV",
        }
      }
    }
  }

  timeline
}

pub fn read(text: Str) -> Song {
  var tempo: Tempo? = none, swing = Feel.eighths(50), limits = Limits {}, seed = 1
  var drafts = List<Draft>(), outlines = List<Outline>(), seen = Map<Text, Int>()
  for line in meaningful_lines(text) {
    given: Text = if line.keyword == "groove" { "groove {line.rest}" } else { line.keyword }
    if given != "section" and seen.get(given) is some(earlier) {
      fail line.mistake("{given} was already given on line {earlier}")
    }

    seen[given] = line.number
    match line.keyword {
      "tempo" => tempo = line.read_tempo()
      "swing" => swing = line.read_swing()
      "hand-limit" => limits.hand = line.number_in(line.rest, "a limit in milliseconds", 1, 1000)
      "foot-limit" => limits.foot = line.number_in(line.rest, "a limit in milliseconds", 1, 1000)
      "seed" => seed = line.rest.to_int() else fail line.mistake("the seed must be a whole number")
      "section" => outlines.push(line.read_section())
      "groove" => {
        drafts.push(Draft { line: line.number, name: line.read_groove_name() })
        for drum in Drum.all { _ = seen.swap_remove(drum.name) }
      }
      else => {
        drums = Drum.all.map(drum => drum.name).join(", ")
        drum = Drum.from_name(line.keyword)
          else fail line.mistake("'{line.keyword}' isn't a setting, a section or a drum ({drums})")
        if drafts.is_empty() { drafts.push(Draft { line: line.number, name: "" }) }
        drafts[drafts.size - 1].rows.push(Row { line: line.number, drum, marks: line.rest })
      }
    }
  }

  first = drafts.first() else fail Mistake {
    line: none,
    message: "there's no groove: add a row such as 'kick x. .. x. ..'",
  }

  grooves = read_grooves(drafts)
  main_groove = grooves[first.name]
  if seen.get("swing") is some(line) { check_swing(main_groove, swing, line) }
  setup = Setup {
    groove: main_groove,
    tempo: tempo else fail Mistake { line: none, message: "there's no tempo: add 'tempo 120'" },
    swing,
  }

  if outlines.is_empty() {
    fail Mistake {
      line: none,
      message: "there are no sections: add 'section Verse, 8 bars, energy 2'",
    }
  }

  sections = complete(outlines, setup, grooves)
  timeline = lay_out(sections)
  has_flam = grooves.any((_, written) => written.has_flam())
  Song { meter: setup.meter(), limits, seed, has_flam, sections, timeline }
}
