import math { tau }
import random
import ./synthetic { add_drift, add_hum, add_ringing, alternating, seeds, white_noise }

fn pick(trace: [F32]) -> Onset { Picker {}.pick(trace) }

fn is_picked_near(trace: [F32], onset: Int, slack: Int, picker: Picker = Picker {}) -> Bool {
  picker.pick(trace) is :at(index) and (index - onset).abs() <= slack
}

fn arrival_at(onset: Int, amplitude: F64, seed: u64) -> List<F32> {
  var trace = white_noise(600, seed)
  add_ringing(edit trace, F64(onset), amplitude)
  trace
}

// Joins stretches of a size and a level, whose samples alternate in sign. So the noise's deviation
// is exactly its level, and a test can stand on either side of a limit.
fn stretches(parts: [(Size, F64)]) -> List<F32> {
  parts.flat_map(((size, level)) => {
    List.filled_by(size, index => F32(if index % 2 == 0 { level } else { -level }))
  })
}

// The tests below check where an arrival is picked.

test "without noise, the pick is the first sample that moves" {
  var trace = List.filled(600, F32(each(0.0, 0.1, -2048.0)))
  onset = each(128, 300, 580)
  add_ringing(edit trace, F64(onset) - 0.5, 1.0)
  expect pick(trace) == :at(onset)
}

test "in noise, nearly every pick is within three samples of the arrival" {
  amplitude = each(10.0, -50.0, 1e6)
  good = seeds(200).count(seed => is_picked_near(arrival_at(300, amplitude, seed), 300, 3))
  expect good >= 190
}

test "noise seldom pulls a sharp arrival's pick early" {
  expect seeds(200).count(seed => pick(arrival_at(300, 1000.0, seed)) == :at(301)) >= 185
}

test "an arrival that swells slowly is picked in its first period" {
  good = seeds(200).count(seed => {
    var trace = white_noise(600, seed)
    for age in 0..300 {
      trace[300 + age] += F32(0.5 * F64(age) * (F64(age) * 0.314).sin())
    }

    pick(trace) is :at(index) and 300 <= index <= 314
  })

  expect good >= 190
}

test "the units and the baseline don't matter" {
  trace = arrival_at(300, 30.0, each(1, 2, 3))
  scale = F32(each(1e-30, 1e30))
  expect pick(trace.map(sample => (sample + 500.0) * scale)) == pick(trace)
}

test "a weak first arrival is picked, and not the strong one behind it" {
  var trace = arrival_at(250, 12.0, 1)
  add_ringing(edit trace, 330.0, 500.0)
  expect is_picked_near(trace, 250, 3)
}

test "a clipped signal is picked, even where the noise is under one count" {
  trace = arrival_at(300, 1e5, 1).map(sample => (sample * 0.25).round().clamp(-2048.0, 2047.0))
  expect is_picked_near(trace, 300, 1)
}

test "an arrival that just intrudes on the noise is still picked" {
  expect is_picked_near(arrival_at(124, 50.0, 1), 124, 3)
}

// The tests below have no arrival.

test "a dead channel is flat" {
  expect pick(List.filled(600, F32(each(0.0, 7.5)))) == :absent(:flat)
}

test "one sample that isn't a number spoils a trace" {
  var trace = arrival_at(300, 50.0, 1)
  trace[each(0, 300, 599)] = each(F32.nan(), F32.infinity(), -F32.infinity())
  expect pick(trace) == :absent(:not_finite)
}

test "a trace that starts in its signal has no arrival" {
  expect pick(arrival_at(-10, 50.0, 1)) == :absent(:no_arrival)
}

test "noise alone has no arrival, even with a spike" (seed: u64, at: u8) {
  var trace = white_noise(600, seed)
  expect pick(trace) == :absent(:no_arrival)
  trace[Int(at)] = 5000.0
  expect pick(trace) == :absent(:no_arrival)
}

// A resonant sensor's noise swells and fades, and so looks more like a signal than white noise
// does.
test "noise that rings at the signal's frequency seldom gives a pick" {
  false_picks = seeds(200).count(seed => {
    var trace = white_noise(1100, seed)
    for index in 2..trace.size {
      trace[index] += 1.71 * trace[index - 1] - 0.81 * trace[index - 2]
    }

    pick(trace[76..]) is :at(_)
  })

  expect false_picks <= 10
}

test "on a steady baseline, noise below the signal's frequency seldom gives a pick" {
  false_picks = seeds(200).count(seed => {
    var trace = white_noise(2100, seed)
    for index in 1..trace.size { trace[index] += 0.85 * trace[index - 1] }
    pick(trace[52..]) is :at(_)
  })

  expect false_picks <= 8
}

test "with a long noise_size, at most 1 trace in 50 of noise that wanders gets a pick" {
  false_picks = seeds(500).count(seed => {
    var trace = white_noise(3100, seed)
    for index in 1..trace.size { trace[index] += 0.9 * trace[index - 1] }
    Picker { noise_size: 1000 }.pick(trace[100..]) is :at(_)
  })

  expect false_picks <= 10
}

// The tests below change the picker's settings.

test "the standard settings are the documented ones" {
  expect Picker.standard() == Picker { noise_size: 128, window_size: 32, threshold: 3.0 }
}

test "settings have to leave room for the noise and one window" {
  expect Picker {}.suits(160)
  expect not Picker {}.suits(159)
  expect not Picker { noise_size: each(1, -1, Int.min_value(), Int.max_value()) }.suits(600)
  expect not Picker { window_size: each(0, Int.max_value()) }.suits(600)
  expect not Picker { threshold: each(1.0, F64.nan(), F64.infinity()) }.suits(600)
}

test "the least settings are allowed, and work" {
  picker = Picker { noise_size: 2, window_size: 1, threshold: 1.01 }
  expect picker.suits(3)
  expect picker.pick([1.0, -1.0, 0.0, 0.0, 1.1]) == :at(4)
}

test "a short pre-trigger is enough if noise_size says so" {
  picker = Picker { noise_size: 40 }
  expect is_picked_near(arrival_at(60, 50.0, 1), 60, 3, picker)
}

test "all of a long noise_size is measured, so noise that swells isn't an arrival" {
  picker = Picker { noise_size: 400 }
  expect picker.pick(stretches([(128, 1.0), (472, 4.0)])) == :absent(:no_arrival)
  expect picker.pick(stretches([(128, 1.0), (372, 4.0), (100, 20.0)])) == :at(500)
}

test "an arrival has to be over the threshold" {
  threshold = each(1.5, 3.0, 8.0)
  picker = Picker { threshold }
  expect picker.pick(stretches([(300, 1.0), (300, threshold)])) == :absent(:no_arrival)
  expect picker.pick(stretches([(300, 1.0), (300, threshold * 1.01)])) == :at(300)
}

test "a faint start belongs to the arrival if it has over half of a loud sample's power" {
  threshold = each(2.0, 3.0, 8.0)
  (fraction, onset) = each((0.7, 400), (0.72, 300))
  trace = stretches([(300, 1.0), (100, fraction * threshold), (200, 100.0)])
  expect Picker { threshold }.pick(trace) == :at(onset)
}

test "a threshold whose square overflows doesn't make the pick late" {
  expect Picker { threshold: 1e200 }.pick(stretches([(300, 0.0), (300, 1.0)])) == :at(300)
}

test "without noise, every picker that's allowed picks the first sample that moves" (seed: u64) {
  var rng = random.new(seed)
  picker = Picker {
    noise_size: rng.between(2, 300),
    window_size: rng.between(1, 300),
    threshold: 1.01 * (10.0).pow(each(1.0, 308.0) * rng.float()),
  }

  expect picker.pick(stretches([(300, 0.0), (300, each(1e-40, 1.0, 3e38))])) == :at(300)
}

// The tests below have spikes.

test "a spike before the arrival is passed over" {
  var trace = arrival_at(300, 20.0, 1)
  trace[each(0, 60, 200, 285)] = 5000.0
  expect is_picked_near(trace, 300, 3)
}

test "a burst is an arrival if it lasts half of the window, and a spike if it's shorter" {
  (window_size, half) = each((1, 1), (7, 4), (32, 16), (101, 51))
  picker = Picker { window_size }
  start = each(128, 300)
  expect picker.pick(stretches([(start, 1.0), (half, 1e4), (200, 1.0)])) == :at(start)
  expect picker.pick(stretches([(start, 1.0), (half - 1, 1e4), (200, 1.0)])) == :absent(:no_arrival)
}

test "two spikes only add up to an arrival if one window holds both" {
  window_size = each(8, 32, 100)
  picker = Picker { window_size }
  spike = (window_size / 4, 1e4)
  gap = window_size / 2
  expect picker.pick(stretches([(128, 1.0), spike, (gap, 1.0), spike, (200, 1.0)])) is :at(_)
  expect picker.pick(stretches([(128, 1.0), spike, (gap + 1, 1.0), spike, (200, 1.0)]))
    == :absent(:no_arrival)
}

test "a spike in a twentieth of the noise doesn't hide the arrival" {
  (noise_size, spike_size) = each((40, 2), (128, 7), (280, 14))
  var trace = arrival_at(300, 20.0, 1)
  trace[10..10 + spike_size].fill(5000.0)
  expect is_picked_near(trace, 300, 3, Picker { noise_size })
}

test "two spikes in the noise don't make a later wave the first arrival" {
  var trace = arrival_at(300, 20.0, 1)
  add_ringing(edit trace, 400.0, 500.0)
  trace[20] = 5000.0
  trace[70] = 500.0
  expect is_picked_near(trace, 300, 3)
}

test "a spike in the noise doesn't hide the arrival by being wide, or by having a tail" {
  (size, decay) = each((8, 1.0), (5, 0.2))
  var trace = arrival_at(300, 20.0, 1)
  for age in 0..size { trace[20 + age] += F32(1000.0 * decay.pow(F64(age))) }
  expect is_picked_near(trace, 300, 3)
}

test "spikes of any heights in up to an eighth of the noise leave the pick in place" (seed: u64) {
  var rng = random.new(seed), trace = arrival_at(300, 20.0, 1)
  add_ringing(edit trace, 400.0, 500.0)
  noise_size = rng.between(40, 280)
  decades = each(1.0, 4.0, 38.0)
  for _ in 0..rng.between(1, noise_size / 8) {
    sign = if rng.chance(0.3) { -1.0 } else { 1.0 }
    trace[rng.below(noise_size)] = F32(sign * (10.0).pow(decades * rng.float()))
  }

  expect is_picked_near(trace, 300, 3, Picker { noise_size })
}

test "a wide spike of only ten deviations doesn't hide a faint arrival" {
  var trace = arrival_at(300, 8.0, 1)
  trace[20..36].fill(10.0)
  expect is_picked_near(trace, 300, 3)
}

test "noise that moves by one count in a fifth of its samples isn't taken for spikes" {
  var trace = List.filled_by(600, index => F32(Int(index % 5 == 0)))
  trace[300..320].fill(1.0)
  expect pick(trace) == :absent(:no_arrival)
}

// The tests below have a drift or a hum.

fn add_spike(edit trace: [F32], height: F64) {
  for edit sample in trace { sample += F32(height) }
}

// Adds ringing that starts at its peak.
fn add_wave(edit trace: [F32], amplitude: F64) {
  for age in 0..trace.size {
    trace[age] += F32(amplitude * (tau * F64(age) / 20.0).cos() * (-F64(age) / 150.0).exp())
  }
}

// Checks that a background gets no pick by itself, and doesn't hide an arrival at `onset`, whether
// that rings up from zero, starts at its peak, or has a stronger wave behind it.
fn expect_only_first_arrival_is_picked(background: [F32], onset: Int, picker: Picker = Picker {}) {
  expect picker.pick(background) == :absent(:no_arrival)

  var with_ringing = copy background
  add_ringing(edit with_ringing, F64(onset) - 0.5, 60.0)
  expect is_picked_near(with_ringing, onset, 3, picker)

  var with_waves = copy background
  for (start, amplitude) in [(onset, 20.0), (onset + 60, 100.0)] {
    add_wave(edit with_waves[start..], amplitude)
    expect is_picked_near(with_waves, onset, 3, picker)
  }
}

test "a drift isn't an arrival, and doesn't hide one" {
  var trace = alternating(2048)
  add_drift(edit trace, 30.0)
  expect_only_first_arrival_is_picked(trace, 500)
}

test "a drift that begins after a long steady stretch isn't an arrival" {
  var trace = white_noise(100_000, 1)
  add_drift(edit trace[95_000..], 30.0)
  expect pick(trace) == :absent(:no_arrival)
}

test "a hum isn't an arrival, and doesn't hide one, even with spikes on it" {
  var trace = alternating(2048)
  add_hum(edit trace, 30.0, 2000.0)
  expect_only_first_arrival_is_picked(trace, 500)
  trace[60] = 5000.0
  trace[300] = 5000.0
  expect_only_first_arrival_is_picked(trace, 500)
}

test "a hum and a low spike in the noise don't together hide an arrival" {
  var trace = alternating(2048)
  add_hum(edit trace, 30.0, 2000.0)
  add_spike(edit trace[70..82], 15.0)
  expect_only_first_arrival_is_picked(trace, 1000)
}

test "a hum in a long noise_size doesn't hide an arrival, with or without a spike" {
  var trace = alternating(2048)
  add_hum(edit trace, 30.0, 2000.0)
  add_spike(edit trace[70..82], each(0.0, 15.0))
  picker = Picker { noise_size: each(768, 1000, 1500) }
  expect_only_first_arrival_is_picked(trace, 1600, picker)
}

// The slowly moving baselines that README.md promises to handle, at their limits and within them.
type Wander = steepest_drift | any_drift | fastest_hum | any_hum

fn Wander.with_noise(self, edit rng: random.Rng, size: Size = 2048) -> List<F32> {
  var trace = List.filled_by(size, _ => F32(rng.normal()))
  sign = if rng.chance(0.5) { -1.0 } else { 1.0 }
  match self {
    :steepest_drift => add_drift(edit trace, sign * 30.0)
    :any_drift => add_drift(edit trace, sign * 30.0 * rng.float())
    :fastest_hum => add_hum(edit trace, 30.0, 2000.0, rng.float())
    :any_hum => add_hum(edit trace, 30.0 * rng.float(), 2000.0 / rng.float(), rng.float())
  }

  trace
}

test "on any slow drift or hum, at most 1 trace of noise in 50 gets a pick" {
  wander = each(Wander.all)
  false_picks = seeds(200).count(seed => {
    var rng = random.new(seed)
    pick(wander.with_noise(edit rng)) != :absent(:no_arrival)
  })

  expect false_picks <= 4
}

test "anywhere on any slow drift or hum, 9 arrivals in 10 are picked within three samples" {
  wander = each(Wander.all)
  amplitude = each(8.0, -20.0, 1e6)
  good = seeds(100).count(seed => {
    var rng = random.new(seed), trace = wander.with_noise(edit rng)
    onset = if rng.chance(0.3) { rng.between(128, 200) } else { rng.between(200, 2000) }
    add_ringing(edit trace, F64(onset) - rng.float(), amplitude)
    is_picked_near(trace, onset, 3)
  })

  expect good >= 90
}

test "on any slow drift or hum, spikes in the noise and after it are still passed over" {
  wander = each(Wander.all)
  good = seeds(100).count(seed => {
    var rng = random.new(seed), trace = wander.with_noise(edit rng)
    add_ringing(edit trace, 999.5, 20.0)
    for (start, size) in [(rng.between(0, 112), 16), (rng.between(128, 950), 10)] {
      height = (10.0).pow(4.0 * rng.float()) * if rng.chance(0.5) { -1.0 } else { 1.0 }
      for index in start..start + size { trace[index] += F32(height) }
    }

    is_picked_near(trace, 1000, 3)
  })

  expect good >= 95
}

// Checks README.md's two figures on a hundred traces, each with a spike somewhere in its noise.
fn Picker.expect_promised_figures(self, wander: Wander, spike_height: F64, spike_size: Size) {
  var false_picks = 0, good = 0
  for seed in seeds(100) {
    var rng = random.new(seed), trace = wander.with_noise(edit rng, @noise_size + 1920)
    start = rng.between(0, @noise_size - spike_size)
    sign = if rng.chance(0.5) { -1.0 } else { 1.0 }
    add_spike(edit trace[start..start + spike_size], sign * spike_height)
    false_picks += Int(@pick(trace) != :absent(:no_arrival))

    onset = @noise_size + rng.between(32, 1800)
    add_ringing(edit trace[..onset + 100], F64(onset) - rng.float(), 20.0)
    good += Int(is_picked_near(trace, onset, 3, self))
  }

  expect false_picks <= 2
  expect good >= 90
}

// Each height is counted apart, since only a narrow band of them may do harm.
test "the figures for a drift or hum hold with a spike of each height and length in the noise" {
  height = each(3.0, 5.0, 7.0, 10.0, 14.0, 20.0, 30.0, 1e4)
  Picker {}.expect_promised_figures(each(Wander.all), height, each(1, 8, 12, 15))
}

test "the figures for a drift or hum hold at each noise_size, with or without a spike" {
  picker = Picker { noise_size: each(129, 200, 400, 768, 1000, 1500, 2048) }
  picker.expect_promised_figures(each(Wander.all), each(0.0, 7.0, 14.0, 1e4), 15)
}

// The tests below keep the cure for a moving baseline from costing anything on a steady one.

test "on a steady baseline, faint arrivals are picked" {
  (amplitude, least) = each((5.0, 148), (6.0, 196))
  good = seeds(200).count(seed => is_picked_near(arrival_at(300, amplitude, seed), 300, 3))
  expect good >= least
}

test "on a steady baseline, faint arrivals are picked after a long noise_size too" {
  picker = Picker { noise_size: each(400, 2048) }
  (amplitude, least) = each((5.0, 148), (6.0, 196))
  good = seeds(200).count(seed => {
    var trace = white_noise(2400, seed)
    add_ringing(edit trace, 2100.0, amplitude)
    is_picked_near(trace, 2100, 3, picker)
  })

  expect good >= least
}

test "a faint arrival that rings slowly isn't taken for a hum, if the window suits it" {
  period = each(50, 200, 1000)
  good = seeds(50).count(seed => {
    var trace = white_noise(300 + 2 * period, seed)
    add_hum(edit trace[300..], 6.0, F64(period))
    Picker { window_size: period }.pick(trace) is :at(index) and 300 <= index <= 300 + period / 8
  })

  expect good >= 48
}
