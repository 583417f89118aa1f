import ./synth { record, samples_in }

// The root mean square of the first tenth of a second of a beat.
fn loudness(samples: [F32], beat: Int) -> F64 {
  start = samples_in(0.44 * F64(beat))
  var energy = 0.0
  for sample in samples[start..start + 2400] { energy += F64(sample) * F64(sample) }
  (energy / 2400.0).sqrt()
}

fn clips(notes: [Note]) -> Bool {
  recording = record(notes)
  (recording.left + recording.right).any(sample => sample.abs() >= 1.0)
}

test "each beat's strength can be read back from how loud it is" {
  voice = each(Voice.tower, :bench)
  strengths = [1, 0, 2, 6, 0, 6, 1, 3, 4, 5, 5, 1]
  samples = record(solo(voice, strengths)).left
  for beat, strength in strengths {
    expect (loudness(samples, beat) / loudness(samples, 0)).round() == F64(strength)
  }
}

test "in a duet, the tower is on the left and the bench on the right" {
  recording = record(duet([1, 0, 0, 0], [0, 0, 0, 1]))
  expect loudness(recording.left, 0) > 4.0 * loudness(recording.right, 0)
  expect loudness(recording.right, 3) > 4.0 * loudness(recording.left, 3)
}

test "six wheels don't clip, even on every beat" {
  expect not clips(solo(each(Voice.tower, :bench), [6; 12]))
  expect not clips(finale([6; 12], true))
  expect not clips(duet([6; 12], [6; 12]))
}
