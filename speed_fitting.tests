import random
import vectors { vec3 }
import ./synthetic {
  exact_survey, is_least_squares, is_near_speeds, loaded, ring, rings, speeds_apart, two_rings,
}

fn nearby(speeds: Speeds) -> Speeds {
  Speeds { along: 1.03 * speeds.along, across: 0.98 * speeds.across }
}

test "exact paths lead back to their speeds" (seed: u64) {
  var rng = random.new(seed)
  speeds = speeds_apart(edit rng)
  evidence = exact_survey(two_rings, speeds)
  fit = evidence.refine(nearby(speeds))
  expect is_near_speeds(fit.speeds, speeds, 1e-4) and not evidence.is_runaway(fit.speeds)
}

test "a path that's far off costs 1, and doesn't pull the speeds" {
  var evidence = exact_survey(two_rings, loaded)
  evidence.paths[3].elapsed += each(2e-6, -2e-6, 1e300, F64.infinity())
  fit = evidence.refine(nearby(loaded))
  expect is_near_speeds(fit.speeds, loaded, 1e-4) and fit.cost.is_near(1.0, 1e-9)
  expect evidence.agreeing(fit.speeds).size == 55
}

test "however scattered the paths are, a fit is the best for those that agree with it" (seed: u64) {
  var rng = random.new(seed), evidence = exact_survey(rings(4), loaded)
  scatter = evidence.tolerance * rng.float()
  for edit path in evidence.paths { path.elapsed += scatter * rng.normal() }
  speeds = evidence.refine(nearby(loaded)).speeds
  expect is_least_squares(evidence.agreeing(speeds), speeds)
}

test "paths straight across give that speed, though they say nothing of the other" {
  fit = exact_survey(ring(4, 0.03), loaded).refine(nearby(loaded))
  expect fit.speeds.across.is_near(4000.0, 1e-4) and fit.speeds.are_valid()
}

test "a fit runs away if going along the axis takes less than no time" {
  instant = Speeds { along: 1e6, across: 4000.0 }
  var evidence = exact_survey(two_rings, instant)
  for edit path in evidence.paths {
    if path.offset.z != 0.0 { path.elapsed -= 1e-7 }
  }

  speeds = evidence.refine(instant).speeds
  expect speeds.are_valid() and evidence.is_runaway(speeds)
}

test "a path's angle to the axis is the same going up or down" {
  (x, y, z, degrees) = each((0.0, 0.0, 1.0, 0.0), (3.0, -4.0, 5.0, 45.0), (-1.0, 0.0, 0.0, 90.0))
  path = SurveyPath { offset: vec3(x, y, each(z, -z)), elapsed: 0.0, delay: 0.0 }
  expect path.degrees().is_near(degrees, 1e-12)
}
