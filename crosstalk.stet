// Counts how many of a survey's paths could be electrical crosstalk from the firing.
//
// Crosstalk reaches every channel at one time after firing and bypasses the sensors' delays, so
// it's judged on the picks as they were recorded.

must not panic

import ./speed_fitting { SurveyEvidence, SurveyPath }

// Times that are just two tolerances apart can be rounded to this fraction more. Each is a pick's
// time less its own shot's, so its rounding grows with how far into the trace it is. That's why
// this is far larger than `interval_rounding` in interference.stet, which subtracts whole indexes.
const elapsed_rounding = 1e-9

// Counts the paths that could share one time after firing with `first`, if that's the earliest.
pub spec fn count_sharing_time(evidence: SurveyEvidence, first: SurveyPath) -> Int {
  max_width = 2.0 * evidence.tolerance * (1.0 + 1e-9)
  evidence.paths.count(path => first.elapsed <= path.elapsed <= first.elapsed + max_width)
}

// Returns the most paths whose picks are within the tolerance of one time after firing.
pub fn count_crosstalk(evidence: SurveyEvidence) -> Int {
  claim result <= evidence.paths.size
  claim every first in evidence.paths { count_sharing_time(evidence, first) <= result }

  max_width = 2.0 * evidence.tolerance * (1.0 + elapsed_rounding)
  times = evidence.paths.map(path => path.elapsed).sorted()
  prove is_ascending(times)
  prove every first in times {
    times.count(time => first <= time <= first + max_width)
      == evidence.paths.count(path => first <= path.elapsed <= first + max_width)
  }

  times.map(first => count_between(times, first, first + max_width)).max() else 0
}

spec fn is_ascending(times: [F64]) -> Bool {
  every later in 0..times.size {
    every earlier in 0..later { times[earlier] <= times[later] or times[later].is_nan() }
  }
}

fn count_between(sorted_times: [F64], first: F64, last: F64) -> Int {
  proved require is_ascending(sorted_times)

  claim result == sorted_times.count(time => first <= time <= last)

  start = sorted_times.partition_point(time => time < first)
  end = sorted_times.partition_point(time => time <= last)
  if first <= last { end - start } else { 0 }
}
