// Finds the speeds that best explain a survey, with no first guess and despite wrong paths.
//
// As the search for a source does, it solves a few paths exactly, sees how well each solution
// explains the others, and refines the most promising ones.

must not panic

import random
import vectors { vec2 }
import ./acoustics { Speeds }
import ./linear
import ./speed_fitting { SurveyEvidence, SpeedFit, SurveyPath }

// Up to this many paths, every pair is tried, which is at most 990 of them.
const max_exhaustive_paths = 45

// With more paths, this many pairs are drawn for each band of angles to the axis.
const pairs_per_band = 150
const band_degrees = 15.0

// How many separate guesses are refined.
const max_starts = 8

// A guess is refined with each of these multiples of the tolerance, and then with the real one. Two
// paths' own errors can put their guess far enough off to lose good paths, which this brings back.
const widenings = [1.0, 1.5, 3.0]

// Returns refined fits from separate starts, the best first. Several may have ended at one place.
pub fn find_fits(evidence: SurveyEvidence) -> List<SpeedFit> {
  var guesses = List<SpeedFit>()
  for (a, b) in choose_pairs(evidence.paths) {
    for speeds in [uniform_speeds(a), exact_speeds(a, b)] {
      if speeds.are_valid() { guesses.push(evidence.score(speeds)) }
    }
  }

  var fits = List<SpeedFit>(), wide = copy evidence
  for _ in 0..max_starts {
    best = guesses.min_by(guess => guess.cost) else break
    start = best.speeds
    for widening in widenings {
      wide.tolerance = widening * evidence.tolerance
      fits.push(evidence.refine(wide.refine(start).speeds))
    }

    guesses.retain(guess => are_apart(evidence, guess.speeds, start))
  }

  fits.sorted_by(fit => fit.cost)
}

fn are_apart(evidence: SurveyEvidence, a: Speeds, b: Speeds) -> Bool {
  evidence.paths.any(path => {
    (a.travel_time(path.offset) - b.travel_time(path.offset)).abs() > evidence.tolerance
  })
}

fn choose_pairs(paths: [SurveyPath]) -> List<(SurveyPath, SurveyPath)> {
  if paths.size <= max_exhaustive_paths { return every_pair(paths) }

  // Each band gets its turn, since the few paths at a rare angle may be all that separate the
  // speeds. The seed is fixed, so that a survey always has the same result.
  var rng = random.new(0), pairs = List<(SurveyPath, SurveyPath)>()
  for _, band in paths.group_by(path => (path.degrees() / band_degrees).floor().to_int()) {
    for _ in 0..pairs_per_band {
      pairs.push((band[rng.below(band.size)], paths[rng.below(paths.size)]))
    }
  }

  pairs
}

fn every_pair(paths: [SurveyPath]) -> List<(SurveyPath, SurveyPath)> {
  var pairs = List<(SurveyPath, SurveyPath)>()
  for index, path in paths {
    for earlier in paths[..index] { pairs.push((path, earlier)) }
  }

  pairs
}

// Returns the one speed that explains a path. It's the only guess if all are at the same angle.
fn uniform_speeds(path: SurveyPath) -> Speeds {
  speed = path.offset.length() / time_in_rock(path)
  Speeds { along: speed, across: speed }
}

// Returns the speeds that explain two paths, which aren't valid if there are none. The square of a
// path's time is linear in 1/along² and 1/across².
fn exact_speeds(a: SurveyPath, b: SurveyPath) -> Speeds {
  squared_times = vec2(time_in_rock(a).powi(2), time_in_rock(b).powi(2))
  solved = linear.solve_two(a.squares(), b.squares(), squared_times)
  Speeds { along: 1.0 / solved.x.sqrt(), across: 1.0 / solved.y.sqrt() }
}

fn time_in_rock(path: SurveyPath) -> F64 { path.elapsed - path.delay }
