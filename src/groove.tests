import ./helpers { marks_of }

fn read_rows(rows: [(Drum, Str)]) -> Groove {
  read(List.filled_by(rows.size, at => Row { line: at + 1, drum: rows[at].0, marks: rows[at].1 }))
}

fn complaint(rows: [(Drum, Str)]) -> Text {
  _ = read_rows(rows) catch e { return "{e.line else 0}: {e.message}" }
  "no complaint"
}

test "quarters and eighths are spread over the grid" {
  groove = read_rows([(:hat, "x xo X-g. .")])
  expect groove.beats == 4 and not groove.has_triplets
  expect marks_of(groove.bars[0], :hat, 4) == "x... x.o. X.g. ...."
}

test "three marks make triplets" {
  groove = read_rows([(:kick, "x . x"), (:ride, "x x.x x.x")])
  expect groove.beats == 3 and groove.has_triplets
  expect marks_of(groove.bars[0], :kick, 3) == "x.. ... x.."
}

test "a short row repeats under a long one" {
  groove = read_rows([(:hat, "x x"), (:kick, "| x . | . x |")])
  expect groove.bars.map(bar => marks_of(bar, :hat, 4)) == ["x... x...", "x... x..."]
  expect groove.bars.map(bar => marks_of(bar, :kick, 4)) == ["x... ....", ".... x..."]
}

test "only ghost notes are ornaments" {
  bar = read_rows([(:hat, "xXog .")]).bars[0]
  expect List.filled_by(4, step => bar.get(step, :hat)?.role) == [:main, :main, :main, :ornament]
}

test "a flam goes on the snare or a tom, and nowhere else" {
  drum = each(Drum.all)
  expect complaint([(drum, "x .f")])
    == if drum is :crash | :ride | :hat | :kick | :pedal {
      "1: a flam (f) can only go on snare, tom1, tom2 or floor"
    } else {
      "no complaint"
    }
}

test "each mistake names its line" {
  expect complaint([(:hat, each("", "|", "x.x.x.x."))])
    == "1: a bar has at least 2 beats: put a space between beats"
  expect complaint([(:hat, "x.x.x x")]) == "1: a beat has 1 to 4 marks: put a space between beats"
  expect complaint([(:hat, "x é")]) == "1: 'é' isn't a mark: use x, X, f, g, o or a dot"
  expect complaint([(:kick, "o x")]) == "1: only the hat can be open (o)"
  expect complaint([(:hat, "xxx xx")])
    == "1: a groove with triplets can't have a beat of 2 marks (the first triplet is 'xxx' on line 1)"
  expect complaint([(:hat, "x x"), (:kick, "x x x")])
    == "2: expected 2 beats in each bar, but found 3"
  expect complaint([(:hat, "x x||x x")]) == "1: expected 2 beats in each bar, but found 0"
  expect complaint([(:hat, "x x|x x|x x"), (:kick, "x x|x x")])
    == "2: a row of 2 bars doesn't repeat evenly in 3"
  expect complaint([(:hat, "o x"), (:pedal, "x x")])
    == "2: the hat can't be open while the pedal closes it"
}

type BeatSize = Int where 1 <= it <= 4

test "a beat that clashes with triplets is reported with the groove's first triplet" (
  sizes: [[BeatSize; 4]; 3],
) {
  var rows = List<Text>(), triplet: Text? = none, clash: Text? = none
  for at, row in sizes {
    beats = List.filled_by(4, beat => ["x-gX", "X..x", ".gx-", "-X.g"][beat][..row[beat]])
    rows.push("{beats[0]} {beats[1]} | {beats[2]} {beats[3]}")
    for beat in beats {
      if beat.size == 3 and triplet is none { triplet = "'{beat}' on line {at + 1}" }
      if beat.size is 2 | 4 and clash is none {
        clash = "{at + 1}: a groove with triplets can't have a beat of {beat.size} marks"
      }
    }
  }

  expect complaint([(:hat, rows[0]), (:snare, rows[1]), (:kick, rows[2])])
    == match (clash, triplet) {
      (some(words), some(first)) => "{words} (the first triplet is {first})"
      else => "no complaint"
    }
}
