// Finds where a trace changes from noise to signal.
//
// The start of the trace shows what noise looks like. A trigger then finds the first window that's
// mostly louder than that, and a search back from there finds where the signal began. Both work on
// offsets, which are how far the samples are above a baseline that may be moving slowly.

must not panic

import math
import sorted
import sorted/numbers
import ./baseline { Baseline }

// Where a trace's signal begins, or why it has none. C is given this as a `reporting.Pick`.
pub type Onset = at(Size) | absent(Absence)
pub type Absence = not_finite | flat | no_arrival

// How to tell signal from noise.
pub data Picker {
  // How many samples at the start of every trace come before any arrival. It's at least 2.
  noise_size: Int = 128,
  // An arrival has to make at least half of this many consecutive samples loud. A period or two
  // of the signal is about right. It's at least 1, and has to fit in a trace after the noise.
  window_size: Int = 32,
  // A sample is loud if it's more than this many of the noise's standard deviations from the
  // baseline. It's finite, and more than 1.
  threshold: F64 = 3.0,
}

// The noise scatters around a baseline, which has this level and slope at the trace's first sample.
data Noise { level: F64, slope: F64, deviation: F64 }

// Up to one in this many of the noise's samples may be electrical spikes.
const samples_per_spike = 8

// A sample of noise is taken for a spike if it's this many times as far from the median as the bulk
// of them reach. For Gaussian noise, that's about 4.6 deviations.
const spike_reaches = 3.0

// A slope is only tried if the noise rises or falls by this many deviations in half of its length.
// That saves time, and has to stay low, since a spike can swell the deviation.
const min_rise_deviations = 0.35

// A slope is clear if the scatter that it explains is this many standard errors of the noise's
// mean. White noise hardly ever does that by chance, and colored noise seldom does.
const clear_slope_errors = 7.0

// A slow hum is nearly straight for this many samples.
const straight_size = 128

// The noise bends if following it leaves less than this fraction of its deviation from one line.
const clear_bend_fraction = 0.8

// The baseline is steered this many times in a window, so that it's too slow to follow the signal,
// but never by fewer samples than it takes to average out the noise.
const strides_per_window = 4
const min_stride = 16

// Returns settings that suit sensors of about 500 kHz that are sampled at 10 MHz.
export fn Picker.standard() -> Picker { Picker {} }

// Says whether these settings make sense for traces of this size.
pub fn Picker.suits(self, trace_size: Size) -> Bool {
  2 <= @noise_size <= trace_size
    and 1 <= @window_size <= trace_size - @noise_size
    and @threshold.is_finite()
    and @threshold > 1.0
}

pub spec fn is_corrupt(trace: [F32]) -> Bool {
  any sample in trace { not sample.is_finite() }
}

pub spec fn is_flat(trace: [F32]) -> Bool {
  not is_corrupt(trace) and every sample in trace { sample == trace[0] }
}

// Returns the baseline that all of the samples before `index` lead to.
spec fn baseline_at(start: Baseline, trace: [F32], index: Int) -> Baseline {
  if not (0 < index <= trace.size) { return start }
  baseline_at(start, trace, index - 1).after(trace[index - 1])
}

spec fn Picker.all_offsets(self, trace: [F32], noise: Noise) -> [F64] {
  start = @start_baseline(noise)
  range_list(0, trace.size).map(index => baseline_at(start, trace, index).offset(trace[index]))
}

spec fn Picker.count_loud(self, offsets: [F64], noise: Noise) -> Int {
  offsets.count(offset => offset.abs() > @threshold * noise.deviation)
}

// Says whether half of the window that ends at `last` is loud. The noise's samples don't count.
spec fn Picker.is_loud_at(self, offsets: [F64], noise: Noise, last: Int) -> Bool {
  first = max(last + 1 - @window_size, @noise_size)
  2 * @count_loud(offsets[first..last + 1], noise) >= @window_size
}

spec fn Picker.is_quiet_before(self, offsets: [F64], noise: Noise, end: Int) -> Bool {
  every last in @noise_size..end { not @is_loud_at(offsets, noise, last) }
}

// Says whether no window that ends before `end` is loud, by this trace's noise and baseline.
pub spec fn Picker.hears_nothing_before(self, trace: [F32], end: Int) -> Bool {
  noise = @measure_noise(trace[..@noise_size])
  @is_quiet_before(@all_offsets(trace, noise), noise, end)
}

pub fn Picker.pick(self, trace: [F32]) -> Onset {
  require @suits(trace.size)

  // Each reason is given exactly when it's true, so every other trace gets a pick.
  claim (result is :absent(:not_finite)) == is_corrupt(trace)
  claim (result is :absent(:flat)) == is_flat(trace)
  claim (result is :absent(:no_arrival))
    == (not is_corrupt(trace) and not is_flat(trace) and @hears_nothing_before(trace, trace.size))

  // A pick never passes over an earlier arrival, however strong the later one is.
  claim if result is :at(index) { index < trace.size and @hears_nothing_before(trace, index) }

  // Counting is vectorized, and so is faster than stopping at the first one.
  if trace.count(sample => not sample.is_finite()) > 0 { return :absent(:not_finite) }
  if trace.all(sample => sample == trace[0]) { return :absent(:flat) }

  noise = @measure_noise(trace[..@noise_size])
  offsets = @read_to_trigger(trace, noise) else return :absent(:no_arrival)
  first = max(offsets.size - @window_size - @noise_size, 0)
  :at(first + @find_signal_start(offsets[first..], noise))
}

// Takes out a clear bend, which would pass for louder noise. The baseline that follows it only
// looks back, since a curve that was fitted to noise that wanders would make it seem quieter.
fn Picker.measure_noise(self, samples: [F32]) -> Noise {
  require samples.size >= 2

  straight = measure_straight(samples)
  if samples.size <= straight_size { return straight }

  // If the start is no quieter than the whole, there's no bend to follow.
  bent_below = clear_bend_fraction * straight.deviation
  start = measure_straight(samples[..straight_size])
  if start.deviation >= bent_below { return straight }

  (_, deviation) = measure_without_spikes(@start_baseline(start).line_errors(samples))
  if deviation < bent_below { Noise { ..start, deviation } } else { straight }
}

// Takes out a clear slope, which would pass for louder noise and so hide a faint arrival.
fn measure_straight(samples: [F32]) -> Noise {
  require samples.size >= 2

  steady = measure_along(samples, 0.0)
  half = samples.size / 2
  rise = median(List.filled_by(half, index => F64(samples[half + index]) - F64(samples[index])))
  if rise.abs() <= min_rise_deviations * steady.deviation { return steady }

  // A slope can hide a spike from the steady measure, and then it explains that scatter too.
  sloping = measure_along(samples, rise / F64(half))
  explained = steady.deviation.powi(2) - sloping.deviation.powi(2)
  standard_error = steady.deviation / F64(samples.size).sqrt()
  if explained > (clear_slope_errors * standard_error).powi(2) { sloping } else { steady }
}

fn measure_along(samples: [F32], slope: F64) -> Noise {
  require samples.size > 0

  values = List.filled_by(samples.size, index => F64(samples[index]) - slope * F64(index))
  (level, deviation) = measure_without_spikes(values)
  Noise { level, slope, deviation }
}

// Returns the mean and the deviation. It leaves out spikes, which would hide the arrivals that
// follow them, and finds them by rank, since in a deviation, a tall spike covers for a shorter one.
fn measure_without_spikes(take values: List<F64>) -> (F64, F64) {
  require values.size > 0

  numbers.sort_floats(edit values)
  middle = values[values.size / 2]

  // The bulk is what's left when spikes are cut from the two ends, so that it reaches least far.
  spikes = values.size / samples_per_spike
  var reach = F64.infinity()
  for below in 0..=spikes {
    highest = values[values.size - 1 - (spikes - below)]
    reach = min(reach, max(middle - values[below], highest - middle))
  }

  limit = spike_reaches * reach
  rest = values[values.partition_point(value => middle - value > limit)..]
  mean_and_deviation(rest[..rest.partition_point(value => value - middle <= limit)])
}

fn median(take values: List<F64>) -> F64 {
  require values.size > 0

  middle = values.size / 2
  sorted.select_nth(edit values, middle, (a, b) => a < b)
  values[middle]
}

fn mean_and_deviation(values: [F64]) -> (F64, F64) {
  count = F64(values.size)
  mean = math.sum(values) / count
  variance = math.sum_of(values, value => (value - mean).powi(2)) / count
  (mean, variance.sqrt())
}

fn Noise.is_exceeded(self, offset: F64, deviations: F64) -> Bool {
  offset.abs() > deviations * @deviation
}

fn Picker.start_baseline(self, noise: Noise) -> Baseline {
  stride = max(@window_size / strides_per_window, min_stride)
  Baseline.new(noise.level, noise.slope, noise.deviation, stride)
}

// Returns the offsets up to the end of the first window after the noise in which at least half of
// them are loud. It counts them, and doesn't add up their energy, so that no spike can set it off.
fn Picker.read_to_trigger(self, trace: [F32], noise: Noise) -> List<F64>? {
  require @suits(trace.size)
  spec all = @all_offsets(trace, noise)

  claim if result is some(found) {
    @noise_size < found.size <= trace.size
      and identical(found, all[..found.size])
      and @is_loud_at(all, noise, found.size - 1)
  }

  claim @is_quiet_before(
    all,
    noise,
    if result is some(found) { found.size - 1 } else { trace.size },
  )

  var baseline = @start_baseline(noise), offsets = List<F64>(), loud_count = 0
  offsets.reserve(trace.size)
  for index, sample in trace {
    invariant identical(baseline, baseline_at(@start_baseline(noise), trace, index))
    invariant identical(offsets, all[..index])
    invariant loud_count
      == @count_loud(all[min(max(index - @window_size, @noise_size), index)..index], noise)

    offset = baseline.offset(sample)
    offsets.push(offset)
    baseline = baseline.after(sample)
    if index < @noise_size { continue }

    loud_count += Int(noise.is_exceeded(offset, @threshold))
    leaving = index - @window_size
    if leaving >= @noise_size {
      loud_count -= Int(noise.is_exceeded(offsets[leaving], @threshold))
    }

    if loud_count >= @window_size.ceil_div(2) { return offsets }
  }

  none
}

// Returns where the signal begins, in offsets that end in signal. This is Page's cumulative sum:
// a sample counts for signal by as much as its power is over half of a loud one's, and against it
// by as much as it's under, and the start is where the total from there to the end is highest.
fn Picker.find_signal_start(self, offsets: [F64], noise: Noise) -> Size {
  require offsets.size > 0

  claim result < offsets.size

  var start = offsets.size - 1, highest = 0.0, total = 0.0
  for index, offset in reverse offsets {
    total += @power(offset, noise) - 0.5
    if total > highest { (start, highest) = (index, total) }
  }

  start
}

// Returns a sample's power as a fraction of a loud one's. All loud samples count the same, so that
// neither a spike nor a strong later swing pulls the onset toward itself.
fn Picker.power(self, offset: F64, noise: Noise) -> F64 {
  if noise.is_exceeded(offset, @threshold) { return 1.0 }
  if noise.deviation == 0.0 { return 0.0 }
  (offset / (@threshold * noise.deviation)).powi(2)
}
