// Finds where a trace changes from noise to signal.
//
// The start of the trace shows what noise looks like. A trigger then finds the first window that's
// mostly louder than that, and a search back from there finds where the signal began.

must not panic

import math
import sorted

pub type Pick = at(Size) | absent(Absence)
pub type Absence = not_finite | flat | no_arrival

// How to tell signal from noise.
pub data Picker {
  // How many samples at the start of every trace come before any arrival. It's at least 2.
  noise_size: Int = 128,
  // An arrival has to make at least half of this many consecutive samples loud. A period or two
  // of the signal is about right. It's at least 1, and has to fit in a trace after the noise.
  window_size: Int = 32,
  // A sample is loud if it's more than this many of the noise's standard deviations from its mean.
  // It's finite, and more than 1.
  threshold: F64 = 3.0,
}

data Noise { mean: F64, deviation: F64 }

// Up to one in this many of the noise's samples may be electrical spikes.
const samples_per_spike = 8

// A sample of noise is taken for a spike if it's this many times as far from the median as the bulk
// of them reach. For Gaussian noise, that's about 4.6 deviations.
const spike_reaches = 3.0

// Returns settings that suit sensors of about 500 kHz that are sampled at 10 MHz.
export fn Picker.standard() -> Picker { Picker {} }

// Says whether these settings make sense for traces of this size.
pub fn Picker.suits(self, trace_size: Size) -> Bool {
  2 <= @noise_size <= trace_size
    and 1 <= @window_size <= trace_size - @noise_size
    and @threshold.is_finite()
    and @threshold > 1.0
}

pub spec fn is_corrupt(trace: [F32]) -> Bool {
  any sample in trace { not sample.is_finite() }
}

pub spec fn is_flat(trace: [F32]) -> Bool {
  not is_corrupt(trace) and every sample in trace { sample == trace[0] }
}

spec fn Picker.count_loud(self, samples: [F32], noise: Noise) -> Int {
  samples.count(sample => (F64(sample) - noise.mean).abs() > @threshold * noise.deviation)
}

// Says whether half of the window that ends at `last` is loud. The noise's samples don't count.
spec fn Picker.is_loud_at(self, trace: [F32], noise: Noise, last: Int) -> Bool {
  first = max(last + 1 - @window_size, @noise_size)
  2 * @count_loud(trace[first..last + 1], noise) >= @window_size
}

spec fn Picker.is_quiet_before(self, trace: [F32], noise: Noise, end: Int) -> Bool {
  every last in @noise_size..end { not @is_loud_at(trace, noise, last) }
}

// Says whether no window that ends before `end` is loud, by the noise at the start of this trace.
pub spec fn Picker.hears_nothing_before(self, trace: [F32], end: Int) -> Bool {
  @is_quiet_before(trace, measure_noise(trace[..@noise_size]), end)
}

pub fn Picker.pick(self, trace: [F32]) -> Pick {
  require @suits(trace.size)

  // Each reason is given exactly when it's true, so every other trace gets a pick.
  claim (result is :absent(:not_finite)) == is_corrupt(trace)
  claim (result is :absent(:flat)) == is_flat(trace)
  claim (result is :absent(:no_arrival))
    == (not is_corrupt(trace) and not is_flat(trace) and @hears_nothing_before(trace, trace.size))

  // A pick never passes over an earlier arrival, however strong the later one is.
  claim if result is :at(index) { index < trace.size and @hears_nothing_before(trace, index) }

  if not trace.all(sample => sample.is_finite()) { return :absent(:not_finite) }
  if trace.all(sample => sample == trace[0]) { return :absent(:flat) }

  noise = measure_noise(trace[..@noise_size])
  last = @find_trigger(trace, noise) else return :absent(:no_arrival)
  first = max(last + 1 - @window_size - @noise_size, 0)
  :at(first + @find_onset(trace[first..last + 1], noise))
}

// Leaves out spikes, which would hide the arrivals that follow them. It finds them by rank, since
// in a mean or a deviation, a tall spike covers for a shorter one.
fn measure_noise(samples: [F32]) -> Noise {
  require samples.size > 0

  values = samples.map(sample => F64(sample))
  median = nth_least(values, values.size / 2)
  distances = values.map(value => (value - median).abs())
  reach = nth_least(distances, values.size - 1 - values.size / samples_per_spike)
  mean_and_deviation(values.filter(value => (value - median).abs() <= spike_reaches * reach))
}

// Returns the value that a sort would put at this index.
fn nth_least(take values: List<F64>, index: Int) -> F64 {
  require 0 <= index < values.size

  sorted.select_nth(edit values, index, (a, b) => a < b)
  values[index]
}

fn mean_and_deviation(values: [F64]) -> Noise {
  count = F64(values.size)
  mean = math.sum(values) / count
  variance = math.sum_of(values, value => (value - mean).powi(2)) / count
  Noise { mean, deviation: variance.sqrt() }
}

fn Noise.is_exceeded(self, sample: F32, deviations: F64) -> Bool {
  (F64(sample) - @mean).abs() > deviations * @deviation
}

// Returns the end of the first window after the noise in which at least half of the samples are
// loud. It counts them, and doesn't add up their energy, so that no spike can set it off.
fn Picker.find_trigger(self, trace: [F32], noise: Noise) -> Size? {
  require @suits(trace.size)

  claim if result is some(last) {
    @noise_size <= last < trace.size and @is_loud_at(trace, noise, last)
  }

  claim @is_quiet_before(trace, noise, result else trace.size)

  var loud_count = 0
  for index in @noise_size..trace.size {
    invariant loud_count == @count_loud(trace[max(index - @window_size, @noise_size)..index], noise)

    loud_count += Int(noise.is_exceeded(trace[index], @threshold))
    leaving = index - @window_size
    if leaving >= @noise_size {
      loud_count -= Int(noise.is_exceeded(trace[leaving], @threshold))
    }

    if loud_count >= @window_size.ceil_div(2) { return index }
  }

  none
}

// Returns where the signal begins, in samples that end in signal. This is Page's cumulative sum:
// a sample counts for signal by as much as its power is over half of a loud one's, and against it
// by as much as it's under, and the onset is where the total from there to the end is highest.
fn Picker.find_onset(self, samples: [F32], noise: Noise) -> Size {
  require samples.size > 0

  claim result < samples.size

  var onset = samples.size - 1, highest = 0.0, total = 0.0
  for index, sample in reverse samples {
    total += @power(sample, noise) - 0.5
    if total > highest { (onset, highest) = (index, total) }
  }

  onset
}

// Returns a sample's power as a fraction of a loud one's. All loud samples count the same, so that
// neither a spike nor a strong later swing pulls the onset toward itself.
fn Picker.power(self, sample: F32, noise: Noise) -> F64 {
  if noise.is_exceeded(sample, @threshold) { return 1.0 }
  if noise.deviation == 0.0 { return 0.0 }
  ((F64(sample) - noise.mean) / (@threshold * noise.deviation)).powi(2)
}
