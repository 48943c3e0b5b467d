import ./timing { Beats, Feel, Tempo }

// Returns when each bar starts, and then when the last one ends.
fn bar_lines(bars: [(Tempo, Beats, Feel)]) -> List<Int> {
  var timeline = Timeline(), times = List<Int>()
  for (tempo, beats, feel) in bars { timeline.add_bar(Meter { tempo, beats, feel }) }
  for measure in timeline.measures { times.push(measure.time_of(0)) }

  times + [timeline.length()]
}

test "a change of meter or feel doesn't reset the metronome" (a: Feel, b: Feel) {
  expect bar_lines([(70, 4, a), (70, 3, b), (70, 7, a)]) == [0, 3_428_571, 6_000_000, 12_000_000]
}

test "a change of tempo resets it on the bar line" (a: Feel, b: Feel) {
  expect bar_lines([(70, 4, a), (120, 2, b), (70, 3, a), (70, 4, b)])
    == [0, 3_428_571, 4_428_571, 6_999_999, 10_428_571]
}
