// Decides what speeds a survey's paths give, or why they don't.

must not panic

import ./acoustics { Speeds }
import ./crosstalk { count_crosstalk, count_sharing_time }
import ./spans { has_firm_span, is_narrow, spans_without_any_one }
import ./speed_fitting { SurveyEvidence, SpeedFit }
import ./speed_searching

pub type SurveyOutcome = measured(Speeds) | refused(SurveyRefusal)
pub type SurveyRefusal = too_few_picks | inconsistent | ambiguous

const min_paths = 5

// A fit is a rival to the best one if it costs at most this many times as much, plus the margin.
const rival_factor = 1.1
const rival_margin = 0.5

// Speeds whose times are within this many tolerances of each other count as one answer.
const same_speeds_tolerances = 2.0

// Says whether an outcome is the one that the rules give for the fits that the search finds. Its
// limits are written out, so that a change to one of the constants above is caught.
spec fn SurveyOutcome.is_due(self, evidence: SurveyEvidence) -> Bool {
  opaque

  if evidence.paths.size < 5 { return self is :refused(:too_few_picks) }

  supported = speed_searching.find_fits(evidence).filter(fit => is_supported(evidence, fit.speeds))
  best = supported.first() else return self is :refused(:inconsistent)
  angles = agreeing_degrees(evidence, best.speeds)
  if not spans_without_any_one(angles) { return self is :refused(:ambiguous) }
  if supported.any(fit => is_close_second(evidence, fit, best)) {
    return self is :refused(:ambiguous)
  }

  self is :measured(speeds) and identical(speeds, best.speeds)
}

spec fn is_supported(evidence: SurveyEvidence, speeds: Speeds) -> Bool {
  agreeing = evidence.count_agreeing(speeds)
  agreeing >= 5
    and 2 * agreeing > evidence.paths.size
    and agreeing > count_crosstalk(evidence)
    and speeds.are_valid()
    and not needs_infinite_speed(evidence, speeds)
}

spec fn is_close_second(evidence: SurveyEvidence, fit: SpeedFit, best: SpeedFit) -> Bool {
  fit.cost <= 1.1 * best.cost + 0.5 and any path in evidence.agreeing(best.speeds) {
    gap = fit.speeds.travel_time(path.offset) - best.speeds.travel_time(path.offset)
    gap.abs() > 2.0 * evidence.tolerance
  }
}

// If several reasons to refuse a survey apply, it gets the one that comes first here.
pub fn measure(evidence: SurveyEvidence) -> SurveyOutcome {
  claim (result is :refused(:too_few_picks)) == (evidence.paths.size < 5)
  claim if result is :measured(speeds) {
    agreeing = evidence.count_agreeing(speeds)
    speeds.are_possible() and agreeing >= 5 and 2 * agreeing > evidence.paths.size
  }

  // Crosstalk is never measured as the rock's speeds.
  claim if result is :measured(speeds) {
    every first in evidence.paths {
      count_sharing_time(evidence, first) < evidence.count_agreeing(speeds)
    }
  }

  // No one stray pick can make up the span that tells the two speeds apart.
  claim if result is :measured(speeds) {
    spans_without_any_one(evidence.agreeing(speeds).map(path => path.degrees()))
  }

  // No survey is refused without its cause, and none is measured despite one.
  claim result.is_due(evidence)

  if evidence.paths.size < min_paths { return :refused(:too_few_picks) }

  quorum = max(min_paths, max(evidence.paths.size / 2, count_crosstalk(evidence)) + 1)
  found = speed_searching.find_fits(evidence)
  fits = found.filter(fit => {
    evidence.count_agreeing(fit.speeds) >= quorum
      and fit.speeds.are_valid()
      and not needs_infinite_speed(evidence, fit.speeds)
  })

  best = fits.first() else return :refused(:inconsistent)
  if not has_firm_span(agreeing_degrees(evidence, best.speeds)) { return :refused(:ambiguous) }
  if fits.any(fit => is_rival(evidence, fit, best)) { return :refused(:ambiguous) }
  :measured(best.speeds)
}

// Says whether the paths really call for an infinite speed, which makes them inconsistent. Over a
// narrow span of angles, a speed can run away just because they say little about it. That's no
// fault of the picks, so such a fit is kept, and is refused as ambiguous if it's the best.
fn needs_infinite_speed(evidence: SurveyEvidence, speeds: Speeds) -> Bool {
  not is_narrow(agreeing_degrees(evidence, speeds)) and evidence.is_runaway(speeds)
}

fn agreeing_degrees(evidence: SurveyEvidence, speeds: Speeds) -> List<F64> {
  evidence.agreeing(speeds).map(path => path.degrees())
}

fn is_rival(evidence: SurveyEvidence, fit: SpeedFit, best: SpeedFit) -> Bool {
  claim result == is_close_second(evidence, fit, best)

  if not (fit.cost <= rival_factor * best.cost + rival_margin) { return false }
  paths = evidence.agreeing(best.speeds)
  paths.any(path => {
    gap = fit.speeds.travel_time(path.offset) - best.speeds.travel_time(path.offset)
    gap.abs() > same_speeds_tolerances * evidence.tolerance
  })
}
