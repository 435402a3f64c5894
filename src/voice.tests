import ./plain

test "every pitch has the plain version's step" {
  for sample_rate in [8000, 11_025, 44_100, 48_000, 384_000] {
    for pitch, frequency in hertz {
      for wave in [Wave.saw, :noise] {
        step = tone.step_for(wave is :noise, frequency / F64(sample_rate))
        expect step == (plain.step_of(wave, pitch, sample_rate) else 0)
      }
    }
  }
}
