// Mixes a performance into a 16-bit stereo WAV, a block at a time so that a long song stays small
// in memory.
import ./kit { Drum }
import ./note { Note, Touch }
import ./performance { Performance }
import ./timing { Microseconds }
import ./voice { sample_rate }

const bytes_per_frame = 4
const frames_per_block = 8192

// The last crash needs this long to die away.
const ring_out = 3 * sample_rate

// How long the hi-hat takes to fall silent when it's closed or struck again.
const frames_to_choke = sample_rate / 100

// Strokes take turns among this many recordings, so that a roll doesn't sound like a machine.
const variations = 3

// Leaves room for several drums to sound together.
const master_gain: F32 = 0.62

table loudness(touch: Touch) -> F32 {
  :ghost           => 0.2
  :normal or :open => 0.72
  :accent or :flam => 1.0
}

fn frame_at(time: Microseconds) -> Int { time * sample_rate / 1_000_000 }

fn header(frames: Int) -> List<u8> {
  data_size = u32(frames * bytes_per_frame)
  var bytes = List<u8>()
  bytes.extend("RIFF")
  bytes.put_le32(36 + data_size)
  bytes.extend("WAVEfmt ")
  bytes.put_le32(16)  // the size of this chunk
  bytes.put_le16(1)   // PCM
  bytes.put_le16(2)   // channels
  bytes.put_le32(sample_rate)
  bytes.put_le32(sample_rate * bytes_per_frame)
  bytes.put_le16(bytes_per_frame)
  bytes.put_le16(16)  // bits in a sample
  bytes.extend("data")
  bytes.put_le32(data_size)
  bytes
}

// Rounds off the loudest peaks, so that they don't clip.
fn to_pcm(sample: F32) -> u16 {
  level = F64(sample).abs()
  limited = if level <= 0.7 { level } else { 0.7 + 0.28 * ((level - 0.7) / 0.28).tanh() }
  u16.wrap((limited.copysign(F64(sample)) * 32767.0).round().to_int_clamped(-32767, 32767))
}

data Recording { drum: Drum, is_open: Bool, variation: Int }

// A stroke that's still sounding.
data Ringing { recording: Recording, start: Int, left: F32, right: F32, choked_at: Int? = none }

type Mixer {
  recordings: Map<Recording, List<F32>> = Map(),
  strokes_so_far: Map<Drum, Int> = Map(),
  ringing: List<Ringing> = [],
}

fn Mixer.strike(edit self, note: Note) {
  start = frame_at(note.time)
  if note.drum is :hat | :pedal {
    for edit stroke in @ringing {
      if stroke.recording.is_open and stroke.choked_at is none { stroke.choked_at = start }
    }
  }

  @strokes_so_far.increment(note.drum)
  variation = @strokes_so_far[note.drum] % variations
  recording = Recording { drum: note.drum, is_open: note.hit.touch == :open, variation }
  if not @recordings.has(recording) {
    @recordings[recording] = voice.synthesize(note.drum, recording.is_open, variation)
  }

  // The kit is heard from the drummer's seat, with the kick in the middle.
  pan = if note.drum == :kick { 0.0 } else { F32(note.drum.right) / 120.0 }
  gain = master_gain * loudness(note.hit.touch) * F32(note.hit.volume) / 100.0
  @ringing.push(Ringing { recording, start, left: gain * (1.0 - pan), right: gain * (1.0 + pan) })
}

// Returns the bytes of the frames from `from` up to `to`, and forgets the strokes that end there.
fn Mixer.mix(edit self, from: Int, to: Int) -> List<u8> {
  var mixed: List<F32> = List.filled(2 * (to - from), 0.0)
  for stroke in @ringing {
    samples = @recordings[stroke.recording]
    for frame in max(from, stroke.start)..min(to, stroke.start + samples.size) {
      var sample = samples[frame - stroke.start]
      if stroke.choked_at is some(choked) and frame > choked {
        sample *= F32(max(choked + frames_to_choke - frame, 0)) / F32(frames_to_choke)
      }

      mixed[2 * (frame - from)] += sample * stroke.left
      mixed[2 * (frame - from) + 1] += sample * stroke.right
    }
  }

  @ringing.retain(stroke => stroke.start + @recordings[stroke.recording].size > to)
  var bytes = List<u8>()
  bytes.put_le16s(mixed, sample => to_pcm(sample))
  bytes
}

// How many of the first `count` notes a limb plays.
spec fn count_played(played: Performance, count: Int) -> Int {
  played.limbs[..max(0, min(count, played.limbs.size))].count(limb => limb is not none)
}

// Passes `add` the WAV of a song that lasts for `length`, piece by piece.
pub fn write<E>(played: Performance, length: Microseconds, add: fn([u8]) fails E) {
  proved require every note in played.notes { note.time <= length }

  // The mixer is given just the notes that a limb plays, once each and in order.
  claim before Mixer.strike(_, note) {
    any at in 0..played.notes.size {
      played.notes[at] == note
        and played.limbs[at] is not none
        and count_played(played, at) == Mixer.strike.calls.size
    }
  }

  claim if succeeds {
    Mixer.strike.calls.size == count_played(played, played.notes.size)
  }

  frames = frame_at(length) + ring_out
  add(header(frames))

  var mixer = Mixer {}, next = 0, from = 0
  while from < frames {
    invariant Mixer.strike.calls.size == count_played(played, next)

    // No note is left waiting in a block that has been written.
    invariant if next < played.notes.size {
      played.notes[next].time * sample_rate / 1_000_000 >= from
    }

    to = min(from + frames_per_block, frames)
    while played.notes.get(next) is some(note) and frame_at(note.time) < to {
      invariant Mixer.strike.calls.size == count_played(played, next)

      if played.limbs[next] is not none { mixer.strike(note) }
      next += 1
    }

    add(mixer.mix(from, to))
    from = to
  }
}
