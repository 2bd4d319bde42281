// Decides what speeds a survey's paths give, or why they don't.

must not panic

import ./acoustics { Speeds }
import ./speed_fitting { SurveyEvidence, SpeedFit, SurveyPath }
import ./speed_searching

pub type SurveyOutcome = measured(Speeds) | refused(SurveyRefusal)
pub type SurveyRefusal = too_few_picks | inconsistent | ambiguous

const min_paths = 5

// Paths whose angles to the axis are closer together than this can't tell the two speeds apart.
const min_span_degrees = 30.0

// A fit is a rival to the best one if it costs at most this many times as much, plus the margin.
const rival_factor = 1.1
const rival_margin = 0.5

// Speeds whose times are within this many tolerances of each other count as one answer.
const same_speeds_tolerances = 2.0

// Times that are just two tolerances apart can be rounded to this fraction more, depending on where
// they are in their traces.
const time_rounding = 1e-9

// Says whether an outcome is the one that the rules give for the fits that the search finds. Its
// limits are written out, so that a change to one of the constants above is caught.
spec fn SurveyOutcome.is_due(self, evidence: SurveyEvidence) -> Bool {
  opaque

  if evidence.paths.size < 5 { return self is :refused(:too_few_picks) }

  supported = speed_searching.find_fits(evidence).filter(fit => is_supported(evidence, fit.speeds))
  best = supported.first() else return self is :refused(:inconsistent)
  angles = agreeing_degrees(evidence, best.speeds)
  if not spans_without_any_one(angles) { return self is :refused(:ambiguous) }
  if supported.any(fit => is_close_second(evidence, fit, best)) {
    return self is :refused(:ambiguous)
  }

  self is :measured(speeds) and identical(speeds, best.speeds)
}

spec fn is_supported(evidence: SurveyEvidence, speeds: Speeds) -> Bool {
  agreeing = evidence.count_agreeing(speeds)
  agreeing >= 5
    and 2 * agreeing > evidence.paths.size
    and agreeing > count_crosstalk(evidence)
    and is_physical(evidence, speeds)
}

spec fn is_close_second(evidence: SurveyEvidence, fit: SpeedFit, best: SpeedFit) -> Bool {
  fit.cost <= 1.1 * best.cost + 0.5 and any path in evidence.agreeing(best.speeds) {
    gap = fit.speeds.travel_time(path.offset) - best.speeds.travel_time(path.offset)
    gap.abs() > 2.0 * evidence.tolerance
  }
}

// Says whether the angles span 30°, and still do whichever one is left out.
spec fn spans_without_any_one(angles: [F64]) -> Bool {
  span_of(angles) >= 30.0 and every left_out in 0..angles.size {
    span_of(angles[..left_out] + angles[left_out + 1..]) >= 30.0
  }
}

// Counts the paths that could share one time after firing with `first`, if that's the earliest.
pub spec fn count_sharing_time(evidence: SurveyEvidence, first: SurveyPath) -> Int {
  span = 2.0 * evidence.tolerance * (1.0 + 1e-9)
  evidence.paths.count(path => first.elapsed <= path.elapsed <= first.elapsed + span)
}

pub fn measure(evidence: SurveyEvidence) -> SurveyOutcome {
  claim (result is :refused(:too_few_picks)) == (evidence.paths.size < 5)
  claim if result is :measured(speeds) {
    agreeing = evidence.count_agreeing(speeds)
    speeds.are_possible() and agreeing >= 5 and 2 * agreeing > evidence.paths.size
  }

  // Crosstalk is never measured as the rock's speeds.
  claim if result is :measured(speeds) {
    every first in evidence.paths {
      count_sharing_time(evidence, first) < evidence.count_agreeing(speeds)
    }
  }

  // No one stray pick can make up the span that tells the two speeds apart.
  claim if result is :measured(speeds) {
    spans_without_any_one(evidence.agreeing(speeds).map(path => path.degrees()))
  }

  // No survey is refused without its cause, and none is measured despite one.
  claim result.is_due(evidence)

  if evidence.paths.size < min_paths { return :refused(:too_few_picks) }

  quorum = max(min_paths, max(evidence.paths.size / 2, count_crosstalk(evidence)) + 1)
  found = speed_searching.find_fits(evidence)
  fits = found.filter(fit => {
    evidence.count_agreeing(fit.speeds) >= quorum and is_physical(evidence, fit.speeds)
  })

  best = fits.first() else return :refused(:inconsistent)
  if not has_firm_span(agreeing_degrees(evidence, best.speeds)) { return :refused(:ambiguous) }
  if fits.any(fit => is_rival(evidence, fit, best)) { return :refused(:ambiguous) }
  :measured(best.speeds)
}

fn is_rival(evidence: SurveyEvidence, fit: SpeedFit, best: SpeedFit) -> Bool {
  claim result == is_close_second(evidence, fit, best)

  if not (fit.cost <= rival_factor * best.cost + rival_margin) { return false }
  paths = evidence.agreeing(best.speeds)
  paths.any(path => {
    gap = fit.speeds.travel_time(path.offset) - best.speeds.travel_time(path.offset)
    gap.abs() > same_speeds_tolerances * evidence.tolerance
  })
}

// Returns the most paths whose picks are within the tolerance of one time after firing.
fn count_crosstalk(evidence: SurveyEvidence) -> Int {
  claim result <= evidence.paths.size
  claim every first in evidence.paths { count_sharing_time(evidence, first) <= result }

  span = 2.0 * evidence.tolerance * (1.0 + time_rounding)
  times = evidence.paths.map(path => path.elapsed).sorted()
  prove is_ascending(times)
  prove every first in times {
    times.count(time => first <= time <= first + span)
      == evidence.paths.count(path => first <= path.elapsed <= first + span)
  }

  times.map(first => count_between(times, first, first + span)).max() else 0
}

spec fn is_ascending(times: [F64]) -> Bool {
  every later in 0..times.size {
    every earlier in 0..later { times[earlier] <= times[later] or times[later].is_nan() }
  }
}

fn count_between(sorted_times: [F64], first: F64, last: F64) -> Int {
  proved require is_ascending(sorted_times)

  claim result == sorted_times.count(time => first <= time <= last)

  start = sorted_times.partition_point(time => time < first)
  end = sorted_times.partition_point(time => time <= last)
  if first <= last { end - start } else { 0 }
}

// Over a narrow span of angles, a speed can run away just because the paths say little about it.
// That's no fault of the picks.
fn is_physical(evidence: SurveyEvidence, speeds: Speeds) -> Bool {
  speeds.are_valid() and (is_narrow(evidence, speeds) or not evidence.is_runaway(speeds))
}

fn is_narrow(evidence: SurveyEvidence, speeds: Speeds) -> Bool {
  span_of(agreeing_degrees(evidence, speeds)) < min_span_degrees
}

// Says whether the angles span enough without resting on one of them. Only leaving out the lowest
// or the highest can narrow them.
fn has_firm_span(angles: [F64]) -> Bool {
  claim result == spans_without_any_one(angles)

  lowest = angles.find_min_by(angle => angle) else return false
  highest = angles.find_max_by(angle => angle) else return false
  span_of(angles) >= min_span_degrees
    and span_without(angles, lowest) >= min_span_degrees
    and span_without(angles, highest) >= min_span_degrees
}

fn span_without(angles: [F64], left_out: Size) -> F64 {
  require left_out < angles.size

  span_of(angles[..left_out] + angles[left_out + 1..])
}

fn span_of(angles: [F64]) -> F64 { (angles.max() else 0.0) - (angles.min() else 0.0) }

fn agreeing_degrees(evidence: SurveyEvidence, speeds: Speeds) -> List<F64> {
  evidence.agreeing(speeds).map(path => path.degrees())
}
