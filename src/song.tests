import ./helpers { marks_of }

const smallest = "tempo 120\nkick x x x x\nsection A, 1 bar, energy 3\n"

fn complaint(text: Str) -> Text {
  _ = read(text) catch e { return "{e.line else 0}: {e.message}" }
  "no complaint"
}

const full = """
  # A comment
  tempo 96  # another
  swing 58 sixteenths
  hand-limit 120
  foot-limit 200
  seed -4

  kick x. .x x.
  section Riff in F#, 8 bars, energy 2
  section Verse 2 , 1 bar , energy 0
  """

test "reads every setting, whatever the line endings" {
  song = read(each(full, "\u{feff}" + full.replace("\n", "\r\n")))
  expect song.meter == Meter { tempo: 96, beats: 3, feel: :sixteenths(58) }
  expect song.limits == Limits { hand: 120, foot: 200 } and song.seed == -4
  expect song.sections[0].groove.bars.map(bar => marks_of(bar, :kick, 4)) == ["x... ..x. x..."]
  expect song.sections.map(section => (copy section.name, section.bars, section.energy))
    == [("Riff in F#", 8, 2), ("Verse 2", 1, 0)]
  expect song.sections.all(section => section.meter == song.meter)
}

test "swing is of the eighths unless it says otherwise" {
  expect read(smallest).meter.feel == :eighths(50)
  expect read(smallest + "swing 60").meter.feel == :eighths(60)
  expect read(smallest + "swing 50\nhat xxx x x x").meter.feel == :triplets
}

test "each mistake names its line" {
  expect complaint(each("tempo 19", "tempo 401", "tempo", "tempo 1.5"))
    == "1: the tempo must be a whole number from 20 to 400"
  expect complaint(each("swing 49", "swing 76", "swing"))
    == "1: the swing must be a whole number from 50 to 75"
  expect complaint("swing 60 hard") == "1: expected 'eighths' or 'sixteenths' after the swing"
  expect complaint(each("hand-limit 0", "foot-limit 1001"))
    == "1: a limit in milliseconds must be a whole number from 1 to 1000"
  expect complaint(
    each("section A 8 2", "section , 8 bars, energy 2", "section A, x bars, energy 2")
  ) == "1: expected a line such as 'section Verse, 8 bars, energy 2'"
  expect complaint("section A, 0 bars, energy 2")
    == "1: a section has at least 1 bar, and a song at most 6 hours"
  expect complaint("section A, 1 bar, energy 6")
    == "1: the energy must be a whole number from 0 to 5"
  expect complaint("section \u{1b}[2J, 1 bar, energy 1")
    == "1: the section's name has a character that can't be printed"
  expect complaint("\ncowbell x x")
    .starts_with("2: 'cowbell' isn't a setting, a section or a drum (")
  expect complaint(smallest + "kick x x x x") == "4: kick was already given on line 2"
  expect complaint(smallest + "swing 60\nhat xxx x x x")
    == "4: a groove in triplets can't also be swung"
}

test "a setting may be given once, even across grooves, and that's checked before its value" {
  setting = each("tempo", "swing", "hand-limit", "foot-limit", "seed")
  expect complaint("{setting} 60\ngroove a\nkick x x\n{setting} {each("60", "x")}")
    == "4: {setting} was already given on line 1"
}

test "a song needs a groove, a tempo and a section" {
  expect complaint("") == "0: there's no groove: add a row such as 'kick x. .. x. ..'"
  expect complaint("kick x x") == "0: there's no tempo: add 'tempo 120'"
  expect complaint("kick x x\ntempo 90").starts_with("0: there are no sections")
}

test "a song may last six hours, and no more" {
  expect complaint(smallest + "section B, 10799 bars, energy 3") == "no complaint"
  expect complaint(smallest + "section B, {each(10800, 1 << 56)} bars, energy 3")
    == "0: the song is over 6 hours, too long for a WAV"
}

test "a section's tempo and swing last for that section alone" {
  extras = each("tempo 80, swing 60 sixteenths", "  swing\t60 sixteenths ,tempo 80")
  song = read("section B, 1 bar, energy 3, {extras}\n{smallest}swing 55")
  expect song.meter == Meter { tempo: 120, beats: 4, feel: :eighths(55) }
  expect song.sections.map(section => section.meter)
    == [Meter { tempo: 80, beats: 4, feel: :sixteenths(60) }, song.meter]
}

test "a faster section has room for more bars" {
  expect complaint(smallest + "section B, 21598 bars, energy 3, tempo 240") == "no complaint"
  expect complaint(smallest + "section B, 21599 bars, energy 3, tempo 240").contains("6 hours")
}

fn complaint_of_extras(extras: Str) -> Text {
  complaint("{smallest}section B, 1 bar, energy 3, {extras}")
}

test "a mistake in a section's extras names its line" {
  expect complaint_of_extras(each("tempo 19", "tempo 401", "tempo", "tempo 80 swing 60"))
    == "4: the tempo must be a whole number from 20 to 400"
  expect complaint_of_extras(each("swing 49", "swing 76", "swing"))
    == "4: the swing must be a whole number from 50 to 75"
  expect complaint_of_extras(each("seed 3", "Tempo 80", "", "tempo 80,", "no", "cue", "no cue 2"))
    == "4: expected 'groove', 'tempo', 'swing' or 'no cue' after the energy"
  expect complaint_of_extras("swing 51\nhat xxx x x x")
    == "4: a groove in triplets can't also be swung"
  expect complaint_of_extras("swing 50 sixteenths\nhat xxx x x x") == "no complaint"
}

test "no extra may be given twice" {
  extra = each("groove a", "tempo 80", "swing 60", "no cue")
  expect complaint_of_extras("no cue, swing 60, groove a, tempo 80, {extra}")
    == "4: '{extra}' repeats one of the section's extras"
}

test "a groove owns the rows until the next, whatever stands between them" {
  song = read("""
    section A, 1 bar, energy 3, groove b-2
    groove B-2
    kick x x x
    section B, 1 bar, energy 3
    hat x . . | . x .
    groove b-2  # a comment
    kick xxx x
    tempo 90
    swing 60
    hat . x
    """)
  expect song.meter == Meter { tempo: 90, beats: 3, feel: :eighths(60) }
  expect song.sections.map(section => section.meter)
    == [Meter { tempo: 90, beats: 2, feel: :triplets }, song.meter]
  expect song.sections[0].groove.bars.map(bar => marks_of(bar, :hat, 3)) == ["... x.."]
  expect song.sections[1].groove.bars.map(bar => marks_of(bar, :hat, 4))
    == ["x... .... ....", ".... x... ...."]
}

test "a groove may have the name of a drum or a setting" {
  name = each("kick", "tempo", "section", "groove", "7", "-")
  expect complaint_of_extras("groove {name}\ngroove {name}\nkick x x") == "no complaint"
}

test "a mistake in a groove names its line, though no section plays it" {
  expect complaint("{smallest}groove {each("", "a b", "a_b", "é", "a,")}\nkick x x")
    == "4: a groove's name is ASCII letters, digits and hyphens"
  expect complaint("{smallest}groove a\nkick x x\ngroove\ta\nhat x x")
    == "6: groove a was already given on line 4"
  expect complaint("{smallest}groove a\n{each("", "groove b\nkick x x")}")
    == "4: groove a has no rows"
  expect complaint("groove a\ngroove b\n{smallest}") == "1: groove a has no rows"
  expect complaint("{smallest}groove a\nkick x x\nkick x x")
    == "6: kick was already given on line 5"
  expect complaint("{smallest}groove a\nkick x x\nhat x x x x")
    == "6: expected 2 beats in each bar, but found 4"
  expect complaint("swing 60\ngroove a\nhat xxx x\ngroove b\n{smallest.trim()}, groove b")
    == "1: a groove in triplets can't also be swung"
}

test "a section can't ask for the unnamed groove" {
  expect complaint_of_extras("groove") == "4: a groove's name is ASCII letters, digits and hyphens"
}

// Returns a swung song in four, whose sections start on line 8 and have what's given after a name.
fn with_sections(lines: [Str]) -> Text {
  grooves = "hat x x x x\ngroove waltz\nhat x x x\ngroove blues\nhat xxx xxx"
  "tempo 120\nswing 60\n{grooves}\n{lines.map(line => "section A, {line}").join("\n")}"
}

fn first_meter(lines: [Str]) -> Meter { read(with_sections(lines)).sections[0].meter }

const count_in = "1 bar, energy 0"
const slow_waltz = "2 bars, energy 3, groove waltz, tempo 70, swing 55 sixteenths"

test "a count-in shares what it doesn't give with the next section, even another count-in" {
  waltz = Meter { tempo: 70, beats: 3, feel: :sixteenths(55) }
  expect first_meter([count_in, slow_waltz]) == waltz
  expect first_meter(["{count_in}, swing 50", slow_waltz]) == Meter { ..waltz, feel: :eighths(50) }
  expect first_meter([count_in, "{count_in}, tempo 90", slow_waltz]) == Meter { ..waltz, tempo: 90 }
}

test "any other section has the song's settings, and so does a count-in that comes last" {
  usual = Meter { tempo: 120, beats: 4, feel: :eighths(60) }
  expect first_meter([each("2 bars, energy 0", "1 bar, energy 1"), slow_waltz]) == usual
  expect read(with_sections([slow_waltz, count_in])).sections[1].meter == usual
}

test "a count-in's swing is only a mistake if it gives it to triplets itself" {
  blues = "2 bars, energy 3, groove blues"
  expect first_meter(["{count_in}, groove blues", slow_waltz]).feel == :triplets
  expect first_meter(["{count_in}, groove waltz", blues]).feel == :eighths(60)
  expect first_meter(["{count_in}, groove waltz", "{blues}, swing 50"]).feel == :eighths(50)
  expect complaint(with_sections(["{count_in}, swing 60", blues]))
    == "8: a groove in triplets can't also be swung"
}

test "an unknown groove is the mistake of the section that names it, and not of its count-in" {
  expect complaint(with_sections([count_in, "1 bar, energy 3, groove polka"]))
    == "9: there's no groove named polka"
}

test "of several sections with mistakes, the first is named" {
  polka = "1 bar, energy 3, groove polka"
  swung = "1 bar, energy 3, groove blues, swing 60"
  expect complaint(with_sections([each(polka, swung), each(polka, swung)])).starts_with("8: ")
}

test "a damaged file is read or refused, without a panic" (position: u16, damage: Char?) {
  more = "\ngroove b\nhat xxx x\nsection B, 1 bar, energy 3, groove b, tempo 80, swing 50, no cue"
  text = each(full, full + more)
  at = Int(position) % text.size
  _ = complaint(
    if damage is some(char) { "{text[..at]}{char}{text[at + 1..]}" } else { text[..at] }
  )
}
