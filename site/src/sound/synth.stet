// Makes the page's sound, sample by sample, from decaying sine waves.
import math { tau }

pub const sample_rate = 24_000

pub table Instrument | seconds: F64 {
  bell               | 1.5
  great_bell         | 5.0
  marimba            | 0.7
  tick               | 0.06
}

// `at` is in seconds, `pitch` is in hertz, and `pan` goes from 0 on the left to 1 on the right.
pub data Note { at: F64, instrument: Instrument, pitch: F64, volume: F64, pan: F64 = 0.5 }

pub data Recording { left: List<F32>, right: List<F32> }

pub fn record(notes: [Note]) -> Recording {
  size = notes.map(note => samples_in(note.at) + samples_in(note.instrument.seconds)).max() else 0
  var left = List.filled(size, F32(0.0)), right = List.filled(size, F32(0.0))
  var strikes = Map<(Instrument, Int), List<F64>>()
  for note in notes {
    // Each sound is worked out once, however often it's played.
    name = (note.instrument, note.pitch.to_int_clamped(0, sample_rate))
    if not strikes.has(name) { strikes[name] = strike(note.instrument, note.pitch) }
    start = samples_in(note.at)
    for i, sample in strikes[name] {
      left[start + i] += F32(sample * note.volume * min(2.0 - 2.0 * note.pan, 1.0))
      right[start + i] += F32(sample * note.volume * min(2.0 * note.pan, 1.0))
    }
  }

  Recording { left, right }
}

pub fn samples_in(seconds: F64) -> Int {
  (seconds * F64(sample_rate)).round().to_int() else panic("a note's time is finite")
}

// One of a sound's sine waves. Its pitch is `ratio` times the note's, and it falls to about a third
// of its level in each `fade` seconds.
type Partial { ratio: F64, level: F64, fade: F64 }

fn partial(ratio: F64, level: F64, fade: F64) -> Partial { Partial { ratio, level, fade } }

// These are a church bell's hum, prime, tierce, quint and nominal, and the clang above them. The
// nominal has a twin that's slightly out of tune, which makes it shimmer. They fade quickly, so
// that one beat doesn't hide the next.
const bell_partials: List<Partial> = [
  partial(0.5, 0.12, 0.28),
  partial(1.0, 0.26, 0.2),
  partial(1.19, 0.18, 0.16),
  partial(1.5, 0.07, 0.18),
  partial(2.0, 0.22, 0.17),
  partial(2.007, 0.08, 0.17),
  partial(3.0, 0.12, 0.1),
  partial(4.18, 0.08, 0.06),
  partial(5.43, 0.06, 0.03),
]

fn partials(instrument: Instrument) -> List<Partial> {
  match instrument {
    :bell => bell_partials
    :great_bell => bell_partials.map(it => Partial { ..it, fade: it.fade * 5.0 })
    :marimba => [partial(1.0, 0.7, 0.13), partial(3.93, 0.22, 0.04), partial(9.2, 0.08, 0.01)]
    :tick => [partial(1.0, 0.6, 0.008), partial(2.76, 0.4, 0.004)]
  }
}

fn strike(instrument: Instrument, pitch: F64) -> List<F64> {
  var samples = List.filled(samples_in(instrument.seconds), 0.0)
  for wave in partials(instrument) { add_wave(edit samples, wave, pitch) }

  // Easing in and out keeps the ends from clicking.
  for i in 0..samples.size {
    time = F64(i) / F64(sample_rate)
    samples[i] *= min(time / 0.002, 1.0) * (1.0 - time / instrument.seconds)
  }

  samples
}

// A fading sine wave is the height of a point that spirals inward. Turning that point a step at a
// time is much quicker than taking a sine for each sample.
fn add_wave(edit samples: [F64], wave: Partial, pitch: F64) {
  angle = tau * pitch * wave.ratio / F64(sample_rate)
  shrink = (-1.0 / (wave.fade * F64(sample_rate))).exp()
  (cosine, sine) = (shrink * angle.cos(), shrink * angle.sin())
  var x = wave.level, y = 0.0
  for edit sample in samples {
    sample += y
    (x, y) = (x * cosine - y * sine, x * sine + y * cosine)
  }
}
