import ./synthetic { add_drift, add_hum, alternating, seeds, white_noise }

// Follows a trace whose noise has a deviation of 1, from a steady level of 0.
fn offsets_of(trace: [F32]) -> List<F64> {
  var baseline = Baseline.new(0.0, 0.0, 1.0, 16), offsets = List<F64>()
  for sample in trace {
    offsets.push(baseline.offset(sample))
    baseline = baseline.after(sample)
  }

  offsets
}

// Leaves out the first few strides, where the line can win by chance.
fn stays_steady(trace: [F32]) -> Bool {
  offsets_of(trace)[128..] == trace[128..].map(sample => F64(sample))
}

// Says whether only the alternating noise is left, once the line has had time to catch up.
fn is_followed(trace: [F32], slack: F64) -> Bool {
  offsets_of(trace)[500..].all(offset => offset.abs().is_near(1.0, slack))
}

test "white noise hardly ever moves a steady baseline at all" {
  expect seeds(100).count(seed => stays_steady(white_noise(2048, seed))) >= 98
}

test "a straight drift is followed with no lag" {
  var trace = alternating(2048)
  add_drift(edit trace, each(-30.0, 30.0, 100.0))
  expect is_followed(trace, 0.01)
}

test "the fastest hum is followed to two thirds of a deviation" {
  var trace = alternating(4000)
  add_hum(edit trace, 30.0, 2000.0, each(0.0, 0.5))
  expect is_followed(trace, 2.0 / 3.0)
}

test "a wide spike of any height leaves the baseline in place" {
  var trace = alternating(600)
  start = each(288, 296)
  trace[start..start + 15].fill(each(4.0, -50.0, 3e38))
  expect stays_steady(trace)
}
