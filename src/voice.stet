// Synthesizes the sound of one stroke, from decaying sine waves and filtered noise.
import math { pi, tau }
import random
import ./kit { Drum }

pub const sample_rate = 44_100

// A state-variable filter, which stays stable at any frequency below half of the sample rate.
type Filter { gain: F64, damping: F64, band: F64 = 0.0, low: F64 = 0.0 }

fn Filter.new(hertz: F64, damping: F64) -> Filter {
  Filter { gain: (pi * hertz / F64(sample_rate)).tan(), damping }
}

// Returns the next sample of the band around the filter's frequency, at its original level.
fn Filter.pass_band(edit self, input: F64) -> F64 {
  high = (input - (@damping + @gain) * @band - @low) / (1.0 + @gain * (@damping + @gain))
  band = @band + @gain * high
  @band = band + @gain * high
  @low += 2.0 * @gain * band
  band * @damping
}

fn fall_per_sample(decay: F64) -> F64 { (-1.0 / (decay * F64(sample_rate))).exp() }

// A sound that's being built up in layers. Each `decay` is the seconds to fall to about a third.
type Sound { samples: List<F64>, rng: random.Rng }

// Adds a ringing tone. A struck head is stretched, so it starts sharp by `bend` and then settles.
fn Sound.add_tone(edit self, level: F64, hertz: F64, decay: F64, bend: F64 = 0.0) {
  var phase = 0.0, envelope = level, sharpness = bend
  fall = fall_per_sample(decay)
  settle = fall_per_sample(0.022)
  for edit sample in @samples {
    sample += envelope * phase.sin()
    phase += tau * hertz * (1.0 + sharpness) / F64(sample_rate)
    if phase > pi { phase -= tau }
    envelope *= fall
    sharpness *= settle
  }
}

// Adds a burst of noise around a frequency.
fn Sound.add_noise(edit self, level: F64, hertz: F64, decay: F64) {
  var first = Filter(hertz, 1.2), second = Filter(hertz, 1.2), envelope = level
  fall = fall_per_sample(decay)
  for edit sample in @samples {
    noise = second.pass_band(first.pass_band(2.0 * @rng.float() - 1.0))
    sample += envelope * noise
    envelope *= fall
  }
}

// Adds a cymbal's many unrelated overtones, from `low` hertz up to 14,000. The high ones die first.
fn Sound.add_metal(edit self, level: F64, low: F64, decay: F64) {
  for _ in 0..48 {
    height = @rng.float()
    sign = if @rng.chance(0.5) { 1.0 } else { -1.0 }
    @add_tone(sign * level / 7.0, low * (14_000.0 / low).pow(height), decay * (1.0 - 0.6 * height))
  }
}

fn Sound.add_tom(edit self, hertz: F64, decay: F64) {
  @add_tone(0.62, hertz, decay, bend: 0.45)
  @add_tone(0.2, hertz * 1.59, decay * 0.45, bend: 0.45)
  @add_tone(0.1, hertz * 2.14, decay * 0.3, bend: 0.45)
  @add_noise(0.7, 2400.0, 0.012)
}

table length_in_ms(drum: Drum, is_open: Bool) -> Int {
  :crash                   | _    => 3000
  :ride                    | _    => 2400
  :hat                     | true => 1400
  :hat or :pedal           | _    => 250
  :tom1 or :tom2 or :floor | _    => 1200
  :snare or :kick          | _    => 550
}

// Returns the samples of one stroke at full volume. Each seed gives a slightly different one.
pub fn synthesize(drum: Drum, is_open: Bool, seed: Int) -> List<F32> {
  size = length_in_ms(drum, is_open) * sample_rate / 1000
  var sound = Sound { samples: List.filled(size, 0.0), rng: random.stream(seed, Int(drum)) }

  // A cymbal keeps its overtones from stroke to stroke, and only its noise changes.
  var cymbal = Sound { samples: List.filled(size, 0.0), rng: random.new(Int(drum)) }
  match drum {
    :kick => {
      sound.add_tone(0.85, 54.0, 0.085, bend: 2.2)
      sound.add_tone(0.18, 115.0, 0.03, bend: 1.0)
      sound.add_noise(0.6, 3000.0, 0.006)
    }
    :snare => {
      sound.add_tone(0.45, 186.0, 0.045, bend: 0.35)
      sound.add_tone(0.22, 332.0, 0.03, bend: 0.2)
      sound.add_noise(0.9, 1700.0, 0.035)
      sound.add_noise(0.6, 5200.0, 0.075)
    }
    :tom1 => sound.add_tom(165.0, 0.14)
    :tom2 => sound.add_tom(124.0, 0.17)
    :floor => sound.add_tom(86.0, 0.21)
    :hat => {
      decay = if is_open { 0.26 } else { 0.03 }
      cymbal.add_metal(0.07, 3200.0, decay * 1.2)
      sound.add_noise(0.6, 9000.0, decay)
    }
    :pedal => {
      cymbal.add_metal(0.05, 1500.0, 0.025)
      sound.add_noise(0.3, 5500.0, 0.016)
    }
    :ride => {
      cymbal.add_metal(0.07, 2200.0, 0.6)
      cymbal.add_metal(0.015, 380.0, 0.7)
      sound.add_noise(0.55, 7000.0, 0.02)
      sound.add_noise(0.07, 7000.0, 0.45)
    }
    :crash => {
      cymbal.add_metal(0.1, 420.0, 0.6)
      sound.add_noise(0.45, 3200.0, 0.2)
      sound.add_noise(0.45, 7000.0, 0.6)
    }
  }

  // The last quarter fades to nothing, so that the sound doesn't end with a click.
  List.filled_by(size, index => {
    fade = min(4.0 * F64(size - 1 - index) / F64(size), 1.0)
    F32((sound.samples[index] + cymbal.samples[index]) * fade)
  })
}
