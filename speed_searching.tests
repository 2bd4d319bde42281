import vectors { vec3 }
import ./synthetic {
  exact_survey, is_near_speeds, loaded, ring, rings, seeds, speeds_apart, two_rings,
}

fn best_speeds(evidence: SurveyEvidence) -> Speeds { find_fits(evidence)[0].speeds }

test "speeds are found with no first guess, however slow, fast or unequal they are" {
  speeds = Speeds { along: each(300.0, 2500.0, 9000.0), across: each(300.0, 2500.0, 9000.0) }
  expect is_near_speeds(best_speeds(exact_survey(two_rings, speeds)), speeds, 1e-3)
}

test "speeds are found although nearly half of the paths are wrong" (seed: u64) {
  var rng = random.new(seed)
  speeds = speeds_apart(edit rng)
  var evidence = exact_survey(rings(rng.between(2, 4)), speeds)
  rng.shuffle(edit evidence.paths)
  for index in 0..evidence.paths.size / 2 - 1 {
    evidence.paths[index].elapsed += (3e-6 + 2e-5 * rng.float())
      * if rng.chance(0.3) { -1.0 } else { 1.0 }
  }

  expect is_near_speeds(best_speeds(evidence), speeds, 1e-3)
}

test "two paths along the axis are found among two thousand across it" {
  var evidence = exact_survey(ring(45, 0.05), loaded)
  evidence.paths += exact_survey([vec3(0.0, 0.0, 0.0), vec3(0.0, 0.0, 0.1)], loaded).paths
  expect is_near_speeds(best_speeds(evidence), loaded, 1e-3)
}

test "paths that are all at one angle still get speeds that agree with them" {
  direction = each(vec3(1.0, 0.0, 0.0), vec3(0.6, 0.0, 0.8), vec3(0.0, 0.0, 1.0))
  evidence = exact_survey([0.0, 0.01, 0.025, 0.045].map(length => direction.scale(length)), loaded)
  expect evidence.agreeing(best_speeds(evidence)).size == 12
}

test "if the best speeds for all five paths agree with each of them, they're found" {
  for seed in seeds(2000) {
    var rng = random.new(seed)
    speeds = speeds_apart(edit rng)
    var paths = rng.sample(exact_survey(two_rings, speeds).paths, 5)
    for edit path in paths { path.elapsed += 1e-6 * (rng.float() - 0.5) }
    evidence = SurveyEvidence { paths, tolerance: 5e-7 }
    for_all = SurveyEvidence { paths, tolerance: 1e-4 }.refine(speeds).speeds
    if evidence.agreeing(for_all).size < 5 { continue }
    expect find_fits(evidence).any(fit => evidence.agreeing(fit.speeds).size == 5)
  }
}
