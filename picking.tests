import ./synthetic { add_ringing, noise, seeds }

fn pick(trace: [F32]) -> Pick { Picker {}.pick(trace) }

fn is_picked_near(trace: [F32], onset: Int, slack: Int) -> Bool {
  pick(trace) is :at(index) and (index - onset).abs() <= slack
}

fn arrival_at(onset: Int, amplitude: F64, seed: u64) -> List<F32> {
  var trace = noise(600, seed)
  add_ringing(edit trace, F64(onset), amplitude)
  trace
}

test "without noise, the pick is the first sample that moves" {
  var trace = List.filled(600, F32(each(0.0, 0.1, -2048.0)))
  onset = each(128, 300, 580)
  add_ringing(edit trace, F64(onset) - 0.5, 1.0)
  expect pick(trace) == :at(onset)
}

test "in noise, nearly every pick is within three samples of the arrival" {
  amplitude = each(10.0, -50.0, 1e6)
  good = seeds(200).count(seed => is_picked_near(arrival_at(300, amplitude, seed), 300, 3))
  expect good >= 190
}

test "noise seldom pulls a sharp arrival's pick early" {
  expect seeds(200).count(seed => pick(arrival_at(300, 1000.0, seed)) == :at(301)) >= 185
}

test "an arrival that swells slowly is picked in its first period" {
  good = seeds(200).count(seed => {
    var trace = noise(600, seed)
    for age in 0..300 {
      trace[300 + age] += F32(0.5 * F64(age) * (F64(age) * 0.314).sin())
    }

    pick(trace) is :at(index) and 300 <= index <= 314
  })

  expect good >= 190
}

test "the units and the baseline don't matter" {
  trace = arrival_at(300, 30.0, each(1, 2, 3))
  scale = F32(each(1e-30, 1e30))
  expect pick(trace.map(sample => (sample + 500.0) * scale)) == pick(trace)
}

test "a weak first arrival is picked, and not the strong one behind it" {
  var trace = arrival_at(250, 12.0, 1)
  add_ringing(edit trace, 330.0, 500.0)
  expect is_picked_near(trace, 250, 3)
}

test "a spike before the arrival is passed over" {
  var trace = arrival_at(300, 20.0, 1)
  trace[each(0, 60, 200, 285)] = 5000.0
  expect is_picked_near(trace, 300, 3)
}

test "a clipped signal is picked, even where the noise is under one count" {
  trace = arrival_at(300, 1e5, 1).map(sample => (sample * 0.25).round().clamp(-2048.0, 2047.0))
  expect is_picked_near(trace, 300, 1)
}

test "an arrival that just intrudes on the noise is still picked" {
  expect is_picked_near(arrival_at(124, 50.0, 1), 124, 3)
}

test "noise alone has no arrival, even with a spike" (seed: u64, at: u8) {
  var trace = noise(600, seed)
  expect pick(trace) == :absent(:no_arrival)
  trace[Int(at)] = 5000.0
  expect pick(trace) == :absent(:no_arrival)
}

// A resonant sensor's noise swells and fades, and so looks more like a signal than white noise
// does.
test "noise that rings at the signal's frequency seldom gives a pick" {
  false_picks = seeds(200).count(seed => {
    var trace = noise(1100, seed)
    for index in 2..trace.size {
      trace[index] += 1.71 * trace[index - 1] - 0.81 * trace[index - 2]
    }

    pick(trace[76..]) is :at(_)
  })

  expect false_picks <= 10
}

test "a trace that starts in its signal has no arrival" {
  expect pick(arrival_at(-10, 50.0, 1)) == :absent(:no_arrival)
}

test "a dead channel is flat" {
  expect pick(List.filled(600, F32(each(0.0, 7.5)))) == :absent(:flat)
}

test "one sample that isn't a number spoils a trace" {
  var trace = arrival_at(300, 50.0, 1)
  trace[each(0, 300, 599)] = each(F32.nan(), F32.infinity(), -F32.infinity())
  expect pick(trace) == :absent(:not_finite)
}

test "settings have to leave room for the noise and one window" {
  expect Picker {}.suits(160)
  expect not Picker {}.suits(159)
  expect not Picker { noise_size: each(1, -1, Int.min_value(), Int.max_value()) }.suits(600)
  expect not Picker { window_size: each(0, Int.max_value()) }.suits(600)
  expect not Picker { threshold: each(1.0, F64.nan(), F64.infinity()) }.suits(600)
}
