import random
import vectors { vec3 }
import ./speed_fitting { SurveyPath }
import ./synthetic {
  exact_survey, is_least_squares, is_near_speeds, loaded, ring, speeds_apart, two_rings,
}

fn is_loaded(outcome: SurveyOutcome) -> Bool {
  outcome is :measured(speeds) and is_near_speeds(speeds, loaded, 1e-3)
}

// Returns a path at this angle to the axis, which `loaded` crosses in `seconds`.
fn path_at(degrees: F64, seconds: F64) -> SurveyPath {
  direction = vec3(degrees.to_radians().sin(), 0.0, degrees.to_radians().cos())
  offset = direction.scale(seconds / loaded.travel_time(direction))
  SurveyPath { offset, elapsed: seconds, delay: 0.0 }
}

// The tests below have wrong paths.

test "with jitter and a quarter of the paths wrong, the speeds are the best for the good ones" (
  seed: u64,
) {
  var rng = random.new(seed)
  truth = speeds_apart(edit rng)
  var evidence = exact_survey(two_rings, truth)
  rng.shuffle(edit evidence.paths)
  for edit path in evidence.paths { path.elapsed += 4e-7 * (rng.float() - 0.5) }
  for edit path in evidence.paths[..14] { path.elapsed += 1.5e-6 + 1e-5 * rng.float() }

  :measured(speeds) = measure(evidence) else panic("42 paths agree")
  expect evidence.agreeing(speeds) == evidence.paths[14..]
  expect is_least_squares(evidence.paths[14..], speeds) and is_near_speeds(speeds, truth, 100.0)
}

test "five paths have to agree" {
  var evidence = exact_survey(two_rings, loaded)
  evidence.paths.truncate(5)
  expect is_loaded(measure(evidence))
  evidence.paths[each(0..5)].elapsed += 1e-5
  expect measure(evidence) == :refused(:inconsistent)
}

test "more than half of the paths have to agree" {
  var evidence = exact_survey(two_rings, loaded)
  for index in 0..27 { evidence.paths[index].elapsed += 1e-5 * F64(index + 1) }
  expect is_loaded(measure(evidence))
  evidence.paths[27].elapsed = 0.0
  expect measure(evidence) == :refused(:inconsistent)
}

test "unrelated picks give no speeds" (seed: u64) {
  var rng = random.new(seed), evidence = exact_survey(two_rings, loaded)
  for edit path in evidence.paths { path.elapsed = 3e-5 * rng.float() - 5e-6 }
  expect measure(evidence) == :refused(:inconsistent)
}

// The tests below tell the rock's speeds from crosstalk.

test "it's crosstalk if one time explains as many paths as the speeds do, wherever in the trace" {
  first = each(280..320)
  gap = each(10, 11)
  paths = List.filled_by(6, index => {
    path_at(15.0 * F64(index), F64(first + gap * (index % 2)) * 1e-7 - 2e-5)
  })

  outcome = measure(SurveyEvidence { paths, tolerance: 5e-7 })
  expect if gap == 10 { outcome == :refused(:inconsistent) } else { is_loaded(outcome) }
}

test "crosstalk bypasses the delays" {
  // These are recorded at one time, and the delays happen to make them fit.
  together = List.filled_by(6, index => {
    delay = 1e-6 * F64(index)
    SurveyPath { ..path_at(15.0 * F64(index), 1e-5 - delay), elapsed: 1e-5, delay }
  })

  expect measure(SurveyEvidence { paths: together, tolerance: 5e-7 }) == :refused(:inconsistent)

  // These take one time in the rock, and are recorded apart.
  apart = List.filled_by(6, index => {
    delay = 1e-6 * F64(index)
    SurveyPath { ..path_at(15.0 * F64(index), 1e-5), elapsed: 1e-5 + delay, delay }
  })

  expect is_loaded(measure(SurveyEvidence { paths: apart, tolerance: 5e-7 }))
}

// The tests below check the span of the paths' angles.

test "the agreeing paths' angles have to span 30 degrees" {
  low = each(0.0, 25.0, 59.0)
  span = each(29.99, 30.01)
  paths = List.filled_by(8, index => path_at(low + span * F64(index % 2), 2e-6 * F64(index + 3)))
  wrong = [0.0, 90.0].map(degrees => SurveyPath { ..path_at(degrees, 1e-5), elapsed: 5e-5 })
  outcome = measure(SurveyEvidence { paths: paths + wrong, tolerance: 5e-7 })
  expect if span < 30.0 { outcome == :refused(:ambiguous) } else { is_loaded(outcome) }
}

test "a ring that isn't quite flat is ambiguous, whatever its jitter suggests" (seed: u64) {
  var rng = random.new(seed)
  unevenness = each(1e-17, 1e-4, 2e-3)
  layout = ring(6, 0.05).map(sensor => sensor + vec3(0.0, 0.0, unevenness * rng.float()))
  var evidence = exact_survey(layout, loaded)
  for edit path in evidence.paths { path.elapsed += 1e-7 * rng.normal() }
  expect measure(evidence) == :refused(:ambiguous)
}

test "one path off a ring's plane is ambiguous, but two that agree set the speed along the axis" {
  var evidence = exact_survey(ring(4, 0.03), loaded)
  stray = SurveyPath { ..path_at(0.0, 1e-5), elapsed: 2e-5 }
  evidence.paths.push(stray)
  expect measure(evidence) == :refused(:ambiguous)

  evidence.paths.push(stray)
  halved = Speeds { ..loaded, along: 2500.0 }
  expect measure(evidence) is :measured(speeds) and is_near_speeds(speeds, halved, 1e-3)
}

test "the paths have to span 30 degrees without the one at either end, whatever wrong ones add" {
  lone = each(0.0, 90.0)
  span = each(29.99, 30.01)
  var paths =
    List.filled_by(6, index => path_at(30.0 + span * F64(index % 2), 2e-6 * F64(index + 3)))
  paths.insert(each(0, 3, 6), path_at(lone, 2e-5))
  paths.push(SurveyPath { ..path_at(lone, 1e-5), elapsed: 5e-5 })
  outcome = measure(SurveyEvidence { paths, tolerance: 5e-7 })
  expect if span < 30.0 { outcome == :refused(:ambiguous) } else { is_loaded(outcome) }
}

test "paths are left out one at a time, so a lone one at each end is enough" {
  angles = [10.0, 45.0, 45.0, 45.0, 80.0]
  paths = List.filled_by(5, index => path_at(angles[index], 2e-6 * F64(index + 3)))
  expect is_loaded(measure(SurveyEvidence { paths, tolerance: 5e-7 }))
}

// The tests below have a speed that runs away.

test "paths whose best speed would be infinite are inconsistent" {
  var evidence = exact_survey(two_rings, Speeds { along: 1e9, across: 4000.0 })
  for edit path in evidence.paths {
    if path.offset.z != 0.0 { path.elapsed -= 1e-7 }
  }

  expect measure(evidence) == :refused(:inconsistent)
}

test "a lone path that needs an infinite speed is inconsistent, unless the others fit without it" {
  // The whole ring's paths are enough for a fit by themselves, and four aren't.
  (in_ring, reason) = each((4, SurveyRefusal.inconsistent), (12, SurveyRefusal.ambiguous))
  var evidence = exact_survey(ring(4, 0.03), loaded)
  evidence.paths.truncate(in_ring)
  evidence.paths.push(SurveyPath { offset: vec3(0.02, 0.0, 0.04), elapsed: 4.9e-6, delay: 0.0 })

  expect measure(evidence) == :refused(reason)
}

// The tests below have rivals.

test "no sensor that's far too late or early gives an ok survey a wrong speed" (seed: u64) {
  var rng = random.new(seed)
  middle = ring(rng.between(4, 12), 0.04 + 0.02 * rng.float())
  layout = each(middle + [vec3(0.0, 0.0, 0.0), vec3(0.0, 0.0, 0.1)], two_rings)
  truth = speeds_apart(edit rng)
  wrong = layout.size - 1 - rng.below(3)
  lateness = (2e-6 + 4e-6 * rng.float()) * if rng.chance(0.3) { -1.0 } else { 1.0 }

  var evidence = exact_survey(layout, truth)
  for index in 0..evidence.paths.size {
    (from, other) = (index / (layout.size - 1), index % (layout.size - 1))
    is_wrong = from == wrong or other + Int(other >= from) == wrong
    evidence.paths[index].elapsed += 1e-7 * (rng.float() - 0.5) + F64(Int(is_wrong)) * lateness
  }

  match measure(evidence) {
    :measured(speeds) => expect is_near_speeds(speeds, truth, 100.0)
    :refused(reason) => {
      // With a small ring, most of the good paths can take about the same time.
      is_crosstalk = count_crosstalk(evidence) >= evidence.count_agreeing(truth)
      expect reason == if is_crosstalk { :inconsistent } else { :ambiguous }
      expect layout != two_rings
    }
  }
}

// Returns a ring's 12 paths, and some along the axis that are on time or `lateness` late. Each of
// the two groups gives a speed, whose cost is the size of the other group.
fn split_survey(on_time: Size, late: Size, lateness: F64) -> SurveyEvidence {
  var evidence = exact_survey(ring(4, 0.03), loaded)
  axial = path_at(0.0, 2e-5)
  evidence.paths += List.filled(on_time, axial)
  evidence.paths += List.filled(late, SurveyPath { ..axial, elapsed: 2e-5 + lateness })

  evidence
}

test "a rival costs at most 1.1 times as much as the best speeds, plus 0.5" {
  (on_time, late) = each((7, 6), (18, 16))
  expect measure(split_survey(on_time, late, 3e-6)) == :refused(:ambiguous)
  expect is_loaded(measure(split_survey(on_time - 2, late - 2, 3e-6)))
}

test "a rival is over twice the limit from the best speeds, on a path that agrees with those" {
  expect measure(split_survey(11, 10, 1.01e-6)) == :refused(:ambiguous)

  var evidence = split_survey(11, 10, 0.99e-6)
  evidence.paths.push(SurveyPath { ..path_at(0.0, 4e-5), elapsed: 1e-4 })
  expect is_loaded(measure(evidence))
}

test "a rival has to agree with more than half of the paths" {
  var evidence = split_survey(11, 10, 3e-6)
  impossible = SurveyPath { ..path_at(90.0, 1e-5), elapsed: -1e-5 }
  evidence.paths += List.filled(10, impossible)
  expect measure(evidence) == :refused(:ambiguous)
  evidence.paths.push(impossible)
  expect is_loaded(measure(evidence))
}
