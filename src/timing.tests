fn first_beat(feel: Feel) -> List<Int> {
  meter = Meter { tempo: 60, beats: 4, feel }
  List.filled_by(feel.steps_per_beat() + 1, step => meter.time_of(0, step) / 1000)
}

test "a swing of 50 is straight" {
  expect first_beat(each(:eighths(50), :sixteenths(50))) == [0, 250, 500, 750, 1000]
}

test "swung eighths delay the middle of the beat, and the sixteenths follow" {
  expect first_beat(:eighths(66)) == [0, 330, 660, 830, 1000]
}

test "swung sixteenths leave the eighths alone" {
  expect first_beat(:sixteenths(60)) == [0, 300, 500, 800, 1000]
}

test "triplets are even" { expect first_beat(:triplets) == [0, 333, 666, 1000] }

test "an awkward tempo hasn't drifted after an hour" (feel: Feel) {
  expect Meter { tempo: 97, beats: 4, feel }.time_of(97 * 60, 0) == 3_600_000_000
}
