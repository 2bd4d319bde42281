// Measures the noise at the start of a trace.
//
// A bend in the baseline, a slope and a spike would each pass for louder noise, and so hide a faint
// arrival. `Noise.measure` takes out the bend, `fit_level_and_slope` takes out the slope, and
// `mean_and_deviation_without_spikes` takes out the spikes.

must not panic

import math
import sorted
import sorted/numbers
import ./baseline { Baseline }

// The noise scatters around a baseline, which has this level and slope at the trace's first sample.
pub data Noise { level: F64, slope: F64, deviation: F64 }

// Up to one in this many of the noise's samples may be electrical spikes.
const samples_per_spike = 8

// A sample of noise is taken for a spike if it's this many times as far from the median as the bulk
// of them reach. For Gaussian noise, that's about 4.6 deviations.
const spike_reaches = 3.0

// A slope is only tried if the noise rises or falls by this many deviations in half of its length.
// That saves time, and has to stay low, since a spike can swell the deviation.
const min_rise_deviations = 0.35

// A slope is clear if the scatter that it explains is this many standard errors of the noise's
// mean. White noise hardly ever does that by chance, and colored noise seldom does.
const clear_slope_errors = 7.0

// A slow hum is nearly straight for this many samples.
const straight_size = 128

// The noise bends if following it leaves less than this fraction of its deviation from one line.
const clear_bend_fraction = 0.8

// Measures the scatter around a straight line, or if the samples clearly bend, around a baseline
// that's steered once in `stride` samples. That baseline only looks back, since a curve that was
// fitted to noise that wanders would make it seem quieter.
//
// Inlining it saves an instruction for each sample of a bend.
pub inline fn Noise.measure(samples: [F32], stride: Int) -> Noise {
  require samples.size >= 2, stride > 0

  straight = fit_level_and_slope(samples)
  if samples.size <= straight_size { return straight }

  // If the start is no quieter than the whole, there's no bend to follow.
  bent_below = clear_bend_fraction * straight.deviation
  start = fit_level_and_slope(samples[..straight_size])
  if start.deviation >= bent_below { return straight }

  errors = start.start_baseline(stride).line_errors(samples)
  (_, deviation) = mean_and_deviation_without_spikes(errors)
  if deviation < bent_below { Noise { ..start, deviation } } else { straight }
}

pub fn Noise.start_baseline(self, stride: Int) -> Baseline {
  require stride > 0

  Baseline.new(@level, @slope, @deviation, stride)
}

pub fn Noise.is_exceeded(self, offset: F64, deviations: F64) -> Bool {
  offset.abs() > deviations * @deviation
}

// Measures the scatter around a straight line, which is flat unless the samples clearly slope.
fn fit_level_and_slope(samples: [F32]) -> Noise {
  require samples.size >= 2

  steady = fit_level_at_slope(samples, 0.0)
  half = samples.size / 2
  rise = median(List.filled_by(half, index => F64(samples[half + index]) - F64(samples[index])))
  if rise.abs() <= min_rise_deviations * steady.deviation { return steady }

  // A slope can hide a spike from the steady measure, and then it explains that scatter too.
  sloping = fit_level_at_slope(samples, rise / F64(half))
  explained = steady.deviation.powi(2) - sloping.deviation.powi(2)
  standard_error = steady.deviation / F64(samples.size).sqrt()
  if explained > (clear_slope_errors * standard_error).powi(2) { sloping } else { steady }
}

// Measures the scatter around a line whose slope is given.
fn fit_level_at_slope(samples: [F32], slope: F64) -> Noise {
  require samples.size > 0

  values = List.filled_by(samples.size, index => F64(samples[index]) - slope * F64(index))
  (level, deviation) = mean_and_deviation_without_spikes(values)
  Noise { level, slope, deviation }
}

// Returns the mean and the deviation. It leaves out spikes, which would hide the arrivals that
// follow them, and finds them by rank, since in a deviation, a tall spike covers for a shorter one.
fn mean_and_deviation_without_spikes(take values: List<F64>) -> (F64, F64) {
  require values.size > 0

  numbers.sort_floats(edit values)
  middle = values[values.size / 2]

  // The bulk is what's left when spikes are cut from the two ends, so that it reaches least far.
  spikes = values.size / samples_per_spike
  var reach = F64.infinity()
  for below in 0..=spikes {
    highest = values[values.size - 1 - (spikes - below)]
    reach = min(reach, max(middle - values[below], highest - middle))
  }

  limit = spike_reaches * reach
  rest = values[values.partition_point(value => middle - value > limit)..]
  mean_and_deviation(rest[..rest.partition_point(value => value - middle <= limit)])
}

fn median(take values: List<F64>) -> F64 {
  require values.size > 0

  middle = values.size / 2
  sorted.select_nth(edit values, middle, (a, b) => a < b)
  values[middle]
}

fn mean_and_deviation(values: [F64]) -> (F64, F64) {
  count = F64(values.size)
  mean = math.sum(values) / count
  variance = math.sum_of(values, value => (value - mean).powi(2)) / count
  (mean, variance.sqrt())
}
