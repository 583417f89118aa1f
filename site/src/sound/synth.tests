test "a partial is a sine wave at its pitch, which fades at its rate" {
  var samples = List.filled(sample_rate, 0.0)
  add_wave(edit samples, partial(2.0, 0.5, 0.3), 440.0)
  for i, sample in samples {
    time = F64(i) / F64(sample_rate)
    expect (sample - 0.5 * (-time / 0.3).exp() * (tau * 880.0 * time).sin()).abs() < 0.000_001
  }
}
