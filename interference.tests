import ./synthetic { two_ring_setup }

test "at every rate and limit, picks are one burst up to twice the limit apart, and no further" {
  megahertz = F64(each(1..=200))
  for gap in 1..=200 {
    setup = Setup {
      ..two_ring_setup(),
      sample_interval: 1.0 / (megahertz * 1e6),
      max_timing_error: F64(gap) / 2.0 / megahertz * 1e-6,
    }

    onsets = [Onset.at(300), Onset.at(300 + gap), Onset.at(301 + gap)]
    expect count_burst(setup, onsets, onsets[0]) == 2

    tighter = Setup { ..setup, max_timing_error: setup.max_timing_error * (1.0 - 1e-14) }
    expect count_burst(tighter, onsets, onsets[0]) == 1
  }
}
