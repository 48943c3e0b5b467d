// Reads a song file. README.md describes the format.
import ./groove { Groove, Mistake, Row }
import ./kit { Drum, Limits }
import ./timeline { Timeline }
import ./timing { Feel, Meter, Swing, Tempo }

// 3 is the groove as it's written, and 0 is only a click.
pub type Energy = Int where 0 <= it <= 5
pub type BarCount = Size where it >= 1

pub data Section {
  name: Text,
  bars: BarCount,
  energy: Energy,
  groove: Frozen<Groove>,
  meter: Meter,
} where meter.beats == groove.beats and (meter.feel is :triplets) == groove.has_triplets

// The meter of each bar of these sections, in order.
pub spec fn meters_of(sections: [Section]) -> [Meter] {
  sections.flat_map(section => range_list(0, section.bars).map(_ => section.meter))
}

pub type Song {
  // The song's settings with its main groove. What's played goes by each section's own meter.
  pub readonly meter: Meter,
  pub readonly limits: Limits,
  pub readonly seed: Int,
  pub readonly sections: List<Section>,
  pub readonly timeline: Timeline,
}
  claim @timeline.measures.map(measure => measure.meter) == meters_of(@sections)

// A section as its line gives it. The rest isn't known until the whole file has been read.
data Outline { name: Text, bars: BarCount, energy: Energy }

// A WAV file can't pass 4 GiB, which is a little over six and a half hours.
const max_hours = 6

data Line { number: Int, keyword: Str, rest: Str }

fn Line.mistake(self, message: Str) -> Mistake { Mistake { line: @number, message } }

fn Line.number_in(self, text: Str, what: Str, low: Int, high: Int) -> Int {
  claim if succeeds { low <= result <= high }

  if text.to_int() is some(number) and low <= number <= high { return number }
  fail @mistake("{what} must be a whole number from {low} to {high}")
}

fn Line.read_swing(self) -> Feel {
  words = @rest.words().list()
  swing: Swing = @number_in(words.first() else "", "the swing", 50, 75)
  match words[1..] {
    [] | ["eighths"] => :eighths(swing)
    ["sixteenths"] => :sixteenths(swing)
    else => fail @mistake("expected 'eighths' or 'sixteenths' after the swing")
  }
}

fn Line.read_section(self) -> Outline {
  malformed = @mistake("expected a line such as 'section Verse, 8 bars, energy 2'")
  [name, length, level] = @rest.split(',').list() else fail malformed
  [count, "bar" | "bars"] = length.words().list() else fail malformed
  ["energy", energy] = level.words().list() else fail malformed
  if name.is_blank() { fail malformed }
  if name.trim().char_list().any(char => char.is_unsafe_to_print()) {
    fail @mistake("the section's name has a character that can't be printed")
  }

  bars = BarCount.of(count.to_int() else fail malformed)
    else fail @mistake("a section has at least 1 bar, and a song at most {max_hours} hours")
  Outline { name: name.trim(), bars, energy: @number_in(energy, "the energy", 0, 5) }
}

// Returns the lines that say something. A comment starts at a # that begins a word.
fn meaningful_lines(text: Str) -> List<Line> {
  var lines = List<Line>()
  for index, whole in text.trim_prefix("\u{feff}").lines() {
    content = whole.cut_text(" #").0.cut_text("\t#").0.trim()
    keyword = content.words().first() else continue
    if keyword.starts_with("#") { continue }
    lines.push(Line { number: index + 1, keyword, rest: content[keyword.size..].trim() })
  }

  lines
}

fn lay_out(sections: [Section]) -> Timeline {
  var timeline = Timeline()
  for section in sections {
    for _ in 0..section.bars {
      timeline.add_bar(section.meter)
      if timeline.length() > max_hours * 3600 * 1_000_000 {
        fail Mistake {
          line: none,
          message: "the song is over {max_hours} hours, too long for a WAV",
        }
      }
    }
  }

  timeline
}

pub fn read(text: Str) -> Song {
  var tempo: Tempo? = none, feel = Feel.eighths(50), limits = Limits {}, seed = 1
  var rows = List<Row>(), outlines = List<Outline>(), seen = Map<Text, Int>()
  for line in meaningful_lines(text) {
    if line.keyword != "section" and seen.get(line.keyword) is some(earlier) {
      fail line.mistake("{line.keyword} was already given on line {earlier}")
    }

    seen[line.keyword] = line.number
    match line.keyword {
      "tempo" => tempo = line.number_in(line.rest, "the tempo", 20, 400)
      "swing" => feel = line.read_swing()
      "hand-limit" => limits.hand = line.number_in(line.rest, "a limit in milliseconds", 1, 1000)
      "foot-limit" => limits.foot = line.number_in(line.rest, "a limit in milliseconds", 1, 1000)
      "seed" => seed = line.rest.to_int() else fail line.mistake("the seed must be a whole number")
      "section" => outlines.push(line.read_section())
      else => {
        drums = Drum.all.map(drum => drum.name).join(", ")
        drum = Drum.from_name(line.keyword)
          else fail line.mistake("'{line.keyword}' isn't a setting, a section or a drum ({drums})")
        rows.push(Row { line: line.number, drum, marks: line.rest })
      }
    }
  }

  written = Frozen.of(groove.read(rows))
  if written.has_triplets {
    if feel is not :eighths(50) | :sixteenths(50) {
      fail Mistake { line: seen["swing"], message: "a groove in triplets can't also be swung" }
    }

    feel = :triplets
  }

  meter = Meter {
    tempo: tempo else fail Mistake { line: none, message: "there's no tempo: add 'tempo 120'" },
    beats: written.beats,
    feel,
  }

  if outlines.is_empty() {
    fail Mistake {
      line: none,
      message: "there are no sections: add 'section Verse, 8 bars, energy 2'",
    }
  }

  sections = outlines.map(outline => {
    Section {
      name: outline.name,
      bars: outline.bars,
      energy: outline.energy,
      groove: written,
      meter,
    }
  })

  timeline = lay_out(sections)
  Song { meter, limits, seed, sections, timeline }
}
