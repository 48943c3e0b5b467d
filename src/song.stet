// Reads a song file. README.md describes the format.
import ./groove { Groove, Mistake, Row }
import ./kit { Drum, Limits, Milliseconds }
import ./timeline { Timeline }
import ./timing { Feel, Meter, Swing, Tempo }

// 3 is the groove as it's written, and 0 is only a click.
pub type Energy = Int where 0 <= it <= 5
pub type BarCount = Size where it >= 1

pub fn is_count_in(bars: BarCount, energy: Energy) -> Bool { bars == 1 and energy == 0 }

pub data Section {
  name: Text,
  bars: BarCount,
  energy: Energy,
  groove: Frozen<Groove>,
  // This is none unless the section's own line names its groove.
  groove_name: Text?,
  meter: Meter,
  // Without a cue, no fill leads into it, and it has no opening crash or kick.
  is_cued: Bool,
} where meter.beats == groove.beats and (meter.feel is :triplets) == groove.has_triplets

spec fn repeated(meter: Meter, bars: Int) -> [Meter] { range_list(0, bars).map(_ => meter) }

// The meter of each bar of these sections, in order.
pub spec fn meters_of(sections: [Section]) -> [Meter] {
  sections.flat_map(section => repeated(section.meter, section.bars))
}

pub type Song {
  // The song's settings with its main groove. What's played goes by each section's own meter.
  pub readonly meter: Meter,
  pub readonly limits: Limits,
  pub readonly seed: Int,
  // Whether any groove in the file has a flam, even one that no section plays.
  pub readonly has_flam: Bool,
  pub readonly sections: List<Section>,
  pub readonly timeline: Timeline,
}
  claim @timeline.meters() == meters_of(@sections)

// What a line gives, with that line's number, for a mistake that only shows once the file is read.
data Given<T> { line: Int, value: T }

// What a section's line gives after its energy.
data Extras {
  groove: Given<Text>? = none,
  tempo: Tempo? = none,
  swing: Feel? = none,
  is_cued: Bool = true,
}

// A section as its line gives it. The rest isn't known until the whole file has been read.
data Outline { line: Int, name: Text, bars: BarCount, energy: Energy, extras: Extras }

// What the song sets, and a section may change.
data Setup { groove: Frozen<Groove>, tempo: Tempo, swing: Feel }

fn Setup.meter(self) -> Meter {
  feel = if @groove.has_triplets { Feel.triplets } else { @swing }
  Meter { tempo: @tempo, beats: @groove.beats, feel }
}

// Refuses a swing that a line gives to triplets. One that they only inherit is ignored.
fn check_swing(written: Groove, swing: Feel, line: Int) {
  if written.has_triplets and swing is not :eighths(50) | :sixteenths(50) {
    fail Mistake { line, message: "a groove in triplets can't also be swung" }
  }
}

// A WAV file can't pass 4 GiB, which is a little over six and a half hours.
const max_hours = 6

fn song_mistake(message: Str) -> Mistake { Mistake { line: none, message } }

data Line { number: Int, keyword: Str, rest: Str }

fn Line.mistake(self, message: Str) -> Mistake { Mistake { line: @number, message } }

fn Line.repeats(self, what: Str, earlier: Int) -> Mistake {
  @mistake("{what} was already given on line {earlier}")
}

fn Line.number_in(self, text: Str, what: Str, low: Int, high: Int) -> Int {
  claim if succeeds { low <= result <= high }

  if text.to_int() is some(number) and low <= number <= high { return number }
  fail @mistake("{what} must be a whole number from {low} to {high}")
}

fn Line.read_tempo(self) -> Tempo { @number_in(@rest, "the tempo", 20, 400) }

fn Line.read_limit(self) -> Milliseconds { @number_in(@rest, "a limit in milliseconds", 1, 1000) }

fn Line.read_swing(self) -> Feel {
  words = @rest.words().list()
  swing: Swing = @number_in(words.first() else "", "the swing", 50, 75)
  match words[1..] {
    [] | ["eighths"] => :eighths(swing)
    ["sixteenths"] => :sixteenths(swing)
    else => fail @mistake("expected 'eighths' or 'sixteenths' after the swing")
  }
}

fn Line.read_groove_name(self) -> Text {
  if @rest.is_empty() or not @rest.bytes.all(c => c is 'a'..='z' | 'A'..='Z' | '0'..='9' | '-') {
    fail @mistake("a groove's name is ASCII letters, digits and hyphens")
  }

  @rest
}

fn Line.read_extras(self, parts: [Str]) -> Extras {
  var extras = Extras {}, seen = Set<Text>()
  for part in parts {
    keyword = part.words().first() else ""
    extra = Line { number: @number, keyword, rest: part.trim()[keyword.size..].trim() }
    if seen.has(keyword) {
      fail @mistake("'{part.trim()}' repeats one of the section's extras")
    }

    seen.add(keyword)
    match keyword {
      "groove" => extras.groove = Given { line: @number, value: extra.read_groove_name() }
      "tempo" => extras.tempo = extra.read_tempo()
      "swing" => extras.swing = extra.read_swing()
      "no" if extra.rest == "cue" => extras.is_cued = false
      else => fail @mistake("expected 'groove', 'tempo', 'swing' or 'no cue' after the energy")
    }
  }

  extras
}

fn Line.read_section(self) -> Outline {
  malformed = @mistake("expected a line such as 'section Verse, 8 bars, energy 2'")
  parts = @rest.split(',').list()
  [name, length, level, ..] = parts else fail malformed
  [count, "bar" | "bars"] = length.words().list() else fail malformed
  ["energy", energy] = level.words().list() else fail malformed
  if name.is_blank() { fail malformed }
  if name.trim().char_list().any(char => char.is_unsafe_to_print()) {
    fail @mistake("the section's name has a character that can't be printed")
  }

  bars = BarCount.of(count.to_int() else fail malformed)
    else fail @mistake("a section has at least 1 bar, and a song at most {max_hours} hours")
  Outline {
    line: @number,
    name: name.trim(),
    bars,
    energy: @number_in(energy, "the energy", 0, 5),
    extras: @read_extras(parts[3..]),
  }
}

// Returns the lines that say something. A comment starts at a # that begins a word.
fn meaningful_lines(text: Str) -> List<Line> {
  var lines = List<Line>()
  for index, whole in text.trim_prefix("\u{feff}").lines() {
    content = whole.cut_text(" #").0.cut_text("\t#").0.trim()
    keyword = content.words().first() else continue
    if keyword.starts_with("#") { continue }
    lines.push(Line { number: index + 1, keyword, rest: content[keyword.size..].trim() })
  }

  lines
}

data Settings {
  tempo: Tempo? = none,
  swing: Given<Feel>? = none,
  limits: Limits = Limits {},
  seed: Int = 1,
  // The line of each setting so far, by its keyword.
  lines: Map<Text, Int> = Map(),
}

fn Settings.add(edit self, line: Line) {
  if @lines.get(line.keyword) is some(earlier) { fail line.repeats(line.keyword, earlier) }
  @lines[line.keyword] = line.number
  match line.keyword {
    "tempo" => @tempo = line.read_tempo()
    "swing" => @swing = Given { line: line.number, value: line.read_swing() }
    "hand-limit" => @limits.hand = line.read_limit()
    "foot-limit" => @limits.foot = line.read_limit()
    "seed" => @seed = line.rest.to_int() else fail line.mistake("the seed must be a whole number")
    else => {
      drums = Drum.all.map(drum => drum.name).join(", ")
      fail line.mistake("'{line.keyword}' isn't a setting, a section or a drum ({drums})")
    }
  }
}

fn Settings.setup(self, main_groove: Frozen<Groove>) -> Setup {
  if @swing is some(given) { check_swing(main_groove, given.value, given.line) }
  Setup {
    groove: main_groove,
    tempo: @tempo else fail song_mistake("there's no tempo: add 'tempo 120'"),
    swing: @swing?.value else :eighths(50),
  }
}

// A groove's rows, and the line where it starts.
data Draft { line: Int, rows: List<Row> = [] }

// The grooves so far, by name and in the file's order. The unnamed groove has an empty name.
data Drafts { by_name: Map<Text, Draft> = Map(), latest: Text = "" }

fn Drafts.start(edit self, line: Line) {
  name = line.read_groove_name()
  if @by_name.get(name) is some(earlier) { fail line.repeats("groove {name}", earlier.line) }
  @by_name[name] = Draft { line: line.number }
  @latest = name
}

fn Drafts.add_row(edit self, line: Line, drum: Drum) {
  from line

  edit draft = @by_name.get_or_insert(@latest, Draft { line: line.number })
  if draft.rows.first_where(row => row.drum == drum) is some(earlier) {
    fail line.repeats(drum.name, earlier.line)
  }

  draft.rows.push(Row { line: line.number, drum, marks: line.rest })
}

fn Drafts.read(self) -> Map<Text, Frozen<Groove>> {
  var grooves = Map<Text, Frozen<Groove>>()
  for name, draft in @by_name {
    if draft.rows.is_empty() {
      fail Mistake { line: draft.line, message: "groove {name} has no rows" }
    }

    grooves[name] = Frozen.of(groove.read(draft.rows))
  }

  grooves
}

// What a file's lines say, before they're put together.
data Contents { settings: Settings, drafts: Drafts, outlines: List<Outline> }

fn read_lines(text: Str) -> Contents {
  var settings = Settings {}, drafts = Drafts {}, outlines = List<Outline>()
  for line in meaningful_lines(text) {
    match line.keyword {
      "section" => outlines.push(line.read_section())
      "groove" => drafts.start(line)
      _ if Drum.from_name(line.keyword) is some(drum) => drafts.add_row(line, drum)
      else => settings.add(line)
    }
  }

  Contents { settings, drafts, outlines }
}

// Returns each section's extras, with those that a count-in shares with the next section.
fn shared_extras(outlines: [Outline]) -> List<Extras> {
  var extras = outlines.map(outline => outline.extras)
  for at, outline in reverse outlines {
    if is_count_in(outline.bars, outline.energy) and extras.get(at + 1) is some(next) {
      extras[at] = Extras {
        ..outline.extras,
        groove: outline.extras.groove else next.groove,
        tempo: outline.extras.tempo else next.tempo,
        swing: outline.extras.swing else next.swing,
      }
    }
  }

  extras
}

// Gives each section whatever its line leaves out.
fn complete(outlines: [Outline], song: Setup, grooves: Map<Text, Frozen<Groove>>) -> List<Section> {
  var sections = List<Section>()
  for at, extras in shared_extras(outlines) {
    Outline { line, name, bars, energy, extras: own } = outlines[at]
    var setup = Setup {
      ..song,
      tempo: extras.tempo else song.tempo,
      swing: extras.swing else song.swing,
    }

    if extras.groove is some(wanted) {
      setup.groove = grooves.get(wanted.value)
        else fail Mistake { line: wanted.line, message: "there's no groove named {wanted.value}" }
    }

    if own.swing is some(swing) { check_swing(setup.groove, swing, line) }
    sections.push(Section {
      name,
      bars,
      energy,
      groove: setup.groove,
      groove_name: own.groove?.value,
      meter: setup.meter(),
      is_cued: own.is_cued,
    })
  }

  sections
}

fn lay_out(sections: [Section]) -> Timeline {
  claim if succeeds { result.meters() == meters_of(sections) }

  var timeline = Timeline()
  for at, section in sections {
    invariant timeline.meters() == meters_of(sections[..at])

    for bar in 0..section.bars {
      invariant timeline.meters() == meters_of(sections[..at]) + repeated(section.meter, bar)

      timeline.add_bar(section.meter)
      if timeline.length() > max_hours * 3600 * 1_000_000 {
        fail song_mistake("the song is over {max_hours} hours, too long for a WAV")
      }
    }
  }

  timeline
}

pub fn read(text: Str) -> Song {
  Contents { settings, drafts, outlines } = read_lines(text)
  grooves = drafts.read()
  main_groove = grooves.values().first()
    else fail song_mistake("there's no groove: add a row such as 'kick x. .. x. ..'")
  setup = settings.setup(main_groove)
  if outlines.is_empty() {
    fail song_mistake("there are no sections: add 'section Verse, 8 bars, energy 2'")
  }

  sections = complete(outlines, setup, grooves)
  timeline = lay_out(sections)
  Song {
    meter: setup.meter(),
    limits: settings.limits,
    seed: settings.seed,
    has_flam: grooves.any((_, written) => written.has_flam()),
    sections,
    timeline,
  }
}
