import ./helpers { note_at }
import ./kit { Limits }
import ./performance

// Returns the WAV of one second in which these strokes are attempted.
fn record(strokes: [(Int, Drum, Touch)]) -> List<u8> {
  notes = strokes.map(((ms, drum, touch)) => note_at(ms * 1000, drum, :main, touch))
  played = performance.perform(Limits {}, notes, List.filled(notes.size, none))
  var bytes = List<u8>()
  write(played, 1_000_000, piece => bytes.extend(piece))
  bytes
}

// Returns the loudest sample of one channel between two times.
fn peak(bytes: [u8], from_ms: Int, to_ms: Int, channel: Int = 0) -> Int {
  var loudest = 0
  for frame in from_ms * 441 / 10..to_ms * 441 / 10 {
    sample = bytes.le16(44 + 4 * frame + 2 * channel) else panic("past the end of the WAV")
    loudest = max(loudest, Int(i16.wrap(sample)).abs())
  }

  loudest
}

test "the header describes the data that follows it" {
  bytes = record([])
  expect bytes.size == 44 + 4 * 44_100 * 4
  expect bytes[..4] == "RIFF".bytes and bytes.le32(4) == u32(bytes.size - 8)
  expect bytes[36..40] == "data".bytes and bytes.le32(40) == u32(bytes.size - 44)
}

test "a stroke sounds at its time, and the same wherever the blocks fall" {
  early = record([(0, :floor, :accent)])
  late = record([(180, :floor, :accent)])
  expect peak(late, 0, 180) == 0 and peak(late, 180, 182) > 1000
  expect late[44 + 4 * 7938..][..400_000] == early[44..][..400_000]
}

test "a dropped note is silent" {
  expect record([(0, :kick, :normal), (50, :kick, :normal)]) == record([(0, :kick, :normal)])
}

test "a ghost note is much quieter than an accent" {
  bytes = record([(0, :snare, :ghost), (600, :snare, :accent)])
  expect 0 < 4 * peak(bytes, 0, 100) < peak(bytes, 600, 700)
}

test "closing the hat cuts off its ring" {
  expect peak(record([(0, :hat, :open)]), 400, 500) > 300
  expect peak(record([(0, :hat, :open), (150, each(Drum.hat, Drum.pedal), :normal)]), 400, 500) == 0
}

test "the hat is on the left and the ride is on the right" {
  bytes = record([(0, :hat, :normal), (500, :ride, :normal)])
  expect peak(bytes, 0, 100, channel: 0) > peak(bytes, 0, 100, channel: 1)
  expect peak(bytes, 500, 600, channel: 0) < peak(bytes, 500, 600, channel: 1)
}

test "all four limbs at their loudest don't clip" {
  bytes =
    record([(0, :floor, :accent), (0, :snare, :accent), (0, :kick, :accent), (0, :pedal, :accent)])
  expect 25_000 < peak(bytes, 0, 100) < 32_200
}
