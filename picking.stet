// Finds where a trace changes from noise to signal.
//
// The start of the trace shows what noise looks like. A trigger then finds the first window that's
// mostly louder than that, and a search back from there finds where the signal began. Both work on
// offsets, which are how far the samples are above a baseline that may be moving slowly.

must not panic

import ./baseline { Baseline }
import ./noise { Noise }

// Where a trace's signal begins, or why it has none. C is given this as a `reporting.Pick`.
pub type Onset = at(Size) | absent(Absence)
pub type Absence = not_finite | flat | no_arrival

// How to tell signal from noise.
pub data Picker {
  // How many samples at the start of every trace come before any arrival. It's at least 2.
  noise_size: Int = 128,
  // An arrival has to make at least half of this many consecutive samples loud. A period or two
  // of the signal is about right. It's at least 1, and has to fit in a trace after the noise.
  window_size: Int = 32,
  // A sample is loud if it's more than this many of the noise's standard deviations from the
  // baseline. It's finite, and more than 1.
  threshold: F64 = 3.0,
}

// The baseline is steered this many times in a window, so that it's too slow to follow the signal,
// but never by fewer samples than it takes to average out the noise.
const strides_per_window = 4
const min_stride = 16

// Returns settings that suit sensors of about 500 kHz that are sampled at 10 MHz.
export fn Picker.standard() -> Picker { Picker {} }

// Says whether these settings make sense for traces of this size.
pub fn Picker.suits(self, trace_size: Size) -> Bool {
  2 <= @noise_size <= trace_size
    and 1 <= @window_size <= trace_size - @noise_size
    and @threshold.is_finite()
    and @threshold > 1.0
}

pub spec fn is_corrupt(trace: [F32]) -> Bool {
  any sample in trace { not sample.is_finite() }
}

pub spec fn is_flat(trace: [F32]) -> Bool {
  not is_corrupt(trace) and every sample in trace { sample == trace[0] }
}

// Returns the baseline that all of the samples before `index` lead to.
spec fn baseline_at(start: Baseline, trace: [F32], index: Int) -> Baseline {
  if not (0 < index <= trace.size) { return start }
  baseline_at(start, trace, index - 1).after(trace[index - 1])
}

spec fn Picker.all_offsets(self, trace: [F32], noise: Noise) -> [F64] {
  start = noise.start_baseline(@stride())
  range_list(0, trace.size).map(index => baseline_at(start, trace, index).offset(trace[index]))
}

spec fn Picker.count_loud(self, offsets: [F64], noise: Noise) -> Int {
  offsets.count(offset => offset.abs() > @threshold * noise.deviation)
}

// Says whether half of the window that ends at `last` is loud. The noise's samples don't count.
spec fn Picker.is_loud_at(self, offsets: [F64], noise: Noise, last: Int) -> Bool {
  first = max(last + 1 - @window_size, @noise_size)
  2 * @count_loud(offsets[first..last + 1], noise) >= @window_size
}

spec fn Picker.is_quiet_before(self, offsets: [F64], noise: Noise, end: Int) -> Bool {
  every last in @noise_size..end { not @is_loud_at(offsets, noise, last) }
}

// Says whether no window that ends before `end` is loud, by this trace's noise and baseline.
pub spec fn Picker.hears_nothing_before(self, trace: [F32], end: Int) -> Bool {
  noise = Noise.measure(trace[..@noise_size], @stride())
  @is_quiet_before(@all_offsets(trace, noise), noise, end)
}

pub fn Picker.pick(self, trace: [F32]) -> Onset {
  require @suits(trace.size)

  // Each reason is given exactly when it's true, so every other trace gets a pick.
  claim (result is :absent(:not_finite)) == is_corrupt(trace)
  claim (result is :absent(:flat)) == is_flat(trace)
  claim (result is :absent(:no_arrival))
    == (not is_corrupt(trace) and not is_flat(trace) and @hears_nothing_before(trace, trace.size))

  // A pick never passes over an earlier arrival, however strong the later one is.
  claim if result is :at(index) { index < trace.size and @hears_nothing_before(trace, index) }

  // Counting is vectorized, and so is faster than stopping at the first one.
  if trace.count(sample => not sample.is_finite()) > 0 { return :absent(:not_finite) }
  if trace.all(sample => sample == trace[0]) { return :absent(:flat) }

  noise = Noise.measure(trace[..@noise_size], @stride())
  offsets = @read_to_trigger(trace, noise) else return :absent(:no_arrival)
  first = max(offsets.size - @window_size - @noise_size, 0)
  :at(first + @find_signal_start(offsets[first..], noise))
}

fn Picker.stride(self) -> Int { max(@window_size / strides_per_window, min_stride) }

// Returns the offsets up to the end of the first window after the noise in which at least half of
// them are loud. It counts them, and doesn't add up their energy, so that no spike can set it off.
fn Picker.read_to_trigger(self, trace: [F32], noise: Noise) -> List<F64>? {
  require @suits(trace.size)
  spec all = @all_offsets(trace, noise)

  claim if result is some(found) {
    @noise_size < found.size <= trace.size
      and identical(found, all[..found.size])
      and @is_loud_at(all, noise, found.size - 1)
  }

  claim @is_quiet_before(
    all,
    noise,
    if result is some(found) { found.size - 1 } else { trace.size },
  )

  var baseline = noise.start_baseline(@stride()), offsets = List<F64>(), loud_count = 0
  offsets.reserve(trace.size)
  for index, sample in trace {
    invariant identical(baseline, baseline_at(noise.start_baseline(@stride()), trace, index))
    invariant identical(offsets, all[..index])
    invariant loud_count
      == @count_loud(all[min(max(index - @window_size, @noise_size), index)..index], noise)

    offset = baseline.offset(sample)
    offsets.push(offset)
    baseline = baseline.after(sample)
    if index < @noise_size { continue }

    loud_count += Int(noise.is_exceeded(offset, @threshold))
    leaving = index - @window_size
    if leaving >= @noise_size {
      loud_count -= Int(noise.is_exceeded(offsets[leaving], @threshold))
    }

    if loud_count >= @window_size.ceil_div(2) { return offsets }
  }

  none
}

// Returns where the signal begins, in offsets that end in signal. This is Page's cumulative sum:
// a sample counts for signal by as much as its power is over half of a loud one's, and against it
// by as much as it's under, and the start is where the total from there to the end is highest.
fn Picker.find_signal_start(self, offsets: [F64], noise: Noise) -> Size {
  require offsets.size > 0

  claim result < offsets.size

  var start = offsets.size - 1, highest = 0.0, total = 0.0
  for index, offset in reverse offsets {
    total += @power(offset, noise) - 0.5
    if total > highest { (start, highest) = (index, total) }
  }

  start
}

// Returns a sample's power as a fraction of a loud one's. All loud samples count the same, so that
// neither a spike nor a strong later swing pulls the onset toward itself.
fn Picker.power(self, offset: F64, noise: Noise) -> F64 {
  if noise.is_exceeded(offset, @threshold) { return 1.0 }
  if noise.deviation == 0.0 { return 0.0 }
  (offset / (@threshold * noise.deviation)).powi(2)
}
