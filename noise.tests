import ./synthetic { add_drift, alternating }

// This is the standard picker's.
const stride = 16

test "the slope of the noise isn't measured as noise" {
  var trace = alternating(128)
  rise = each(-200.0, 200.0)
  add_drift(edit trace, rise)
  Noise { level, slope, deviation } = Noise.measure(trace, stride)
  expect level.is_near(0.0, 1e-5) and slope.is_near(rise / 2048.0, 1e-7)
  expect deviation.is_near(1.0, 1e-5)
}

test "noise of two levels has no slope, though its halves are out of step" {
  expect Noise.measure(alternating(130), stride) == Noise { level: 0.0, slope: 0.0, deviation: 1.0 }
}
