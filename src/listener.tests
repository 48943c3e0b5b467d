// Works out what a chart should sound like, one sample at a time, to compare with a WAV.
import ./kit { Drum }
import ./plans { Plan }
import ./reader { Stroke }
import ./voice

const rate = 44_100

// One stroke of the chart as it sounds. An open hat is closed by the next hat or pedal.
data Sound { samples: Frozen<List<F32>>, start: Int, closed: Int?, gain: F64, pan: F64 }

table loudness(mark: u8) -> F64 {
  'g'        => 0.2
  'X' or 'f' => 1.0
  else       => 0.72
}

fn start_of(plan: Plan, stroke: Stroke) -> Int { stroke.time_in(plan) * rate / 1_000_000 }

fn sounds_of(plan: Plan, strokes: [Stroke], volume: fn(Stroke) -> Int) -> List<Sound> {
  var voices = Map<(Drum, Bool, Int), Frozen<List<F32>>>(), sounds = List<Sound>()
  for at, stroke in strokes {
    // Each drum takes turns among three recordings.
    turn = strokes[..=at].count(other => other.drum == stroke.drum) % 3
    is_open = stroke.mark == 'o'
    samples = voices.get_or_insert_by((stroke.drum, is_open, turn), () => {
      Frozen.of(voice.synthesize(stroke.drum, is_open, turn))
    })

    closer = strokes[at + 1..].first_where(other => is_open and other.drum is :hat | :pedal)
    if closer is some(other) { expect start_of(plan, other) > start_of(plan, stroke) }
    sounds.push(Sound {
      samples,
      start: start_of(plan, stroke),
      closed: closer.map(other => start_of(plan, other)),
      gain: 0.62 * loudness(stroke.mark) * F64(volume(stroke)) / 100.0,
      pan: if stroke.drum == :kick { 0.0 } else { F64(stroke.drum.right) / 120.0 },
    })
  }

  sounds
}

// `side` is -1 for the left channel and 1 for the right.
fn sample_at(sounds: [Sound], frame: Int, side: F64) -> F64 {
  var sum = 0.0
  for sound in sounds {
    sample = sound.samples.get(frame - sound.start) else continue
    fade = (1.0 - F64(frame - (sound.closed else frame)) / 441.0).clamp(0.0, 1.0)
    sum += F64(sample) * fade * sound.gain * (1.0 + side * sound.pan)
  }

  level = sum.abs()
  32_767.0 * (min(level, 0.7) + 0.28 * (max(level - 0.7, 0.0) / 0.28).tanh()).copysign(sum)
}

// Expects the WAV to be these strokes and nothing else. It compares the start of every stroke, and
// samples from all through the song. The chart doesn't show a stroke's volume, so that's passed in.
pub fn expect_to_hear(plan: Plan, strokes: [Stroke], volume: fn(Stroke) -> Int, wav: [u8]) {
  bars = plan.sections.sum(((length, _)) => length)
  frames = plan.due(bars, 0) * rate / 1_000_000 + 3 * rate
  expect wav.size == 44 + 4 * frames

  sounds = sounds_of(plan, strokes, volume)
  var compared = List<Int>()
  for frame in 0..frames by 211 { compared.push(frame) }

  for sound in sounds {
    compared.extend([sound.start, sound.start + 1, sound.start + 20])
  }

  for frame in compared {
    for channel, side in [-1.0, 1.0] {
      heard = wav.le16(44 + 4 * frame + 2 * channel) else panic("past the end of the WAV")

      // The WAV's samples are rounded to whole numbers.
      expect (F64(i16.wrap(heard)) - sample_at(sounds, frame, side)).abs() < 1.0
    }
  }
}
