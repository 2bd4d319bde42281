// Follows the level that a trace would have without its noise, its spikes and its signal.
//
// It only looks back, so an arrival has no effect on the baseline before it. It keeps two guesses:
// that the baseline is steady, and that it's on a line which the samples steer (an alpha-beta
// filter). The line picks up some of the noise, so it's only used while it predicts clearly better.

must not panic

pub type Baseline {
  // A sample whose squared error reaches this is a spike or a signal, and doesn't steer the line.
  max_cost: F64,
  // The line is steered once in this many samples, so that ringing mostly cancels out.
  stride: Int,
  steady_level: F64,
  // Where the line is at the next sample, and how much it rises from one sample to the next.
  level: F64,
  slope: F64,
  // How many samples of this stride have passed, and how far above the line they were in all.
  passed: Int = 0,
  pull: F64 = 0.0,
  // How much less the line's errors have lately cost than the steady level's.
  advantage: F64 = 0.0,
} where 0 <= passed < stride

// Samples within this many of the noise's deviations steer the line. With less, it loses track of
// colored noise, and with more, a low, wide spike drags it away.
const reach_deviations = 4.0

// How much of a stride's mean error goes into the line's level, and into its rise over a stride.
// Higher gains follow a faster hum, and more of the noise. With these and a stride of 16, the line
// is about half a deviation off at the crests of a hum of 30 deviations and 2,000 samples.
const level_gain = 0.5
const slope_gain = 0.15

// The line's errors cost this many times as much, so that it seldom wins on a steady baseline.
const line_handicap = 1.1

// How much of the advantage carries over to the next stride. It fades, so that a long steady
// stretch doesn't outweigh a drift that begins after it.
const advantage_kept = 0.95

// Starts at a trace's first sample. The deviation is the noise's.
pub fn Baseline.new(level: F64, slope: F64, deviation: F64, stride: Int) -> Baseline {
  require stride > 0

  max_cost = (reach_deviations * deviation).powi(2)
  Baseline { max_cost, stride, steady_level: level, level, slope }
}

// Returns how far the next sample is above the baseline.
pub fn Baseline.offset(self, sample: F32) -> F64 {
  F64(sample) - if @advantage > 0.0 { @level } else { @steady_level }
}

// Returns the baseline for the sample after this one.
pub fn Baseline.after(self, sample: F32) -> Baseline {
  error = F64(sample) - @level
  level = @level + @slope
  pull = @pull + if error.powi(2) < @max_cost { error } else { 0.0 }
  advantage = @advantage + (@cost(F64(sample) - @steady_level) - line_handicap * @cost(error))
  if @passed + 1 < @stride {
    return Baseline { ..self, level, passed: @passed + 1, pull, advantage }
  }

  mean_error = pull / F64(@stride)
  Baseline {
    ..self,
    level: level + level_gain * mean_error,
    slope: @slope + slope_gain / F64(@stride) * mean_error,
    passed: 0,
    pull: 0.0,
    advantage: advantage_kept * advantage,
  }
}

// Returns how far each of these samples is above the line that the ones before it have steered.
pub fn Baseline.line_errors(self, samples: [F32]) -> List<F64> {
  claim result.size == samples.size

  var baseline = self, errors = List.filled(samples.size, 0.0)
  for index, sample in samples {
    errors[index] = F64(sample) - baseline.level
    baseline = baseline.after(sample)
  }

  errors
}

// All errors beyond the reach cost the same, so that no spike decides between the guesses.
fn Baseline.cost(self, error: F64) -> F64 {
  if error.powi(2) < @max_cost { error.powi(2) } else { @max_cost }
}
