// Counts how many of an event's picks could be a burst of electrical interference.
//
// Interference reaches every channel at once and bypasses the sensors' delays, so it's judged on
// the picks as they were recorded.

must not panic

import ./picking { Onset }
import ./setup { Setup }

// Rounding the sample interval and the limit can put picks that are just twice the limit apart this
// fraction further. The gap between two indexes is exact, so this is far smaller than
// `elapsed_rounding` in crosstalk.stet, which compares times that have already been rounded.
const interval_rounding = 2e-15

// Returns the most picks that are within the timing limit of one instant.
pub fn count_simultaneous(setup: Setup, onsets: [Onset]) -> Size {
  claim every first in onsets { count_burst(setup, onsets, first) <= result }

  onsets.map(first => count_burst(setup, onsets, first)).max() else 0
}

// Counts the picks that could share an instant with `first`, if that's the earliest of them.
pub fn count_burst(setup: Setup, onsets: [Onset], first: Onset) -> Size {
  :at(start) = first else return 0

  // A pick may be early or late for an instant, just as it may for a source.
  max_width = 2.0 * setup.max_timing_error * (1.0 + interval_rounding)

  // The indexes are subtracted first, so that rounding is the same all along the trace.
  onsets.count(onset => {
    onset is :at(index)
      and start <= index
      and F64(index - start) * setup.sample_interval <= max_width
  })
}
