import random
import vectors { vec3, vec4 }
import ./synthetic { exact_evidence, is_same, point_inside, ring, rings }

const crack = Source { position: vec3(0.005, -0.01, 0.06), time: 0.1 }

fn refine_from_nearby(evidence: EventEvidence, source: Source) -> SourceFit {
  evidence.refine(evidence.score(source.moved(vec4(0.001, -0.001, 0.001, 0.001))))
}

test "exact arrivals lead back to their source" (seed: u64) {
  var rng = random.new(seed)
  source = Source { position: point_inside(edit rng), time: rng.float() }
  expect is_same(refine_from_nearby(exact_evidence(rings(4), source), source).source, source)
}

test "a source right under a sensor is found" {
  source = Source { position: rings(4)[4], time: 0.1 }
  evidence = exact_evidence(rings(4), source)
  expect is_same(refine_from_nearby(evidence, source).source, source)
  expect evidence.dilution(source) is some(dilution) and dilution < 3.0
}

test "an arrival that's far off costs 1, and doesn't pull the source" {
  var evidence = exact_evidence(rings(4), crack)
  evidence.arrivals[3].time += each(0.02, -0.02, 1e300, F64.nan())
  fit = refine_from_nearby(evidence, crack)
  expect is_same(fit.source, crack)
  expect fit.cost.is_near(1.0, 1e-9)
  expect evidence.count_agreeing(fit.source) == 11
}

test "with noisy arrivals, no small move improves on the fit" (seed: u64) {
  var rng = random.new(seed), evidence = exact_evidence(rings(4), crack)
  for edit arrival in evidence.arrivals { arrival.time += 0.0005 * rng.normal() }
  fit = refine_from_nearby(evidence, crack)
  for _ in 0..20 {
    nudge = vec4(rng.normal(), rng.normal(), rng.normal(), rng.normal()).scale(1e-5)
    expect evidence.score(fit.source.moved(nudge)).cost >= fit.cost
  }
}

test "two sensors on each axis give a variance of a half along it" {
  axes = [vec3(1.0, 0.0, 0.0), vec3(0.0, 1.0, 0.0), vec3(0.0, 0.0, 1.0)]
  sensors = axes.flat_map(axis => [crack.position + axis, crack.position - axis])
  dilution = exact_evidence(sensors, crack).dilution(crack)
  expect dilution is some(value) and value.is_near((1.5).sqrt(), 1e-9)
}

test "a ring can't tell how high a source on its axis is" {
  source = Source { position: vec3(0.0, 0.0, 0.07), time: 0.1 }
  expect (exact_evidence(ring(8, 0.05), source).dilution(source) else F64.infinity()) > 1e4
}

test "an arrival agrees if it's up to the tolerance early or late" {
  var evidence = exact_evidence(rings(4), crack)
  (fraction, agreeing) = each((0.99, 12), (1.01, 11))
  evidence.arrivals[3].time += each(-1.0, 1.0) * fraction * evidence.tolerance
  expect evidence.count_agreeing(crack) == agreeing
}

test "refining never makes a fit worse" (seed: u64) {
  var rng = random.new(seed), evidence = exact_evidence(rings(2), crack)
  for edit arrival in evidence.arrivals { arrival.time += 0.003 * rng.normal() }
  start = evidence.score(crack)
  expect evidence.refine(start).cost <= start.cost
}

test "a start far outside the sample leads back to the source, though whole steps overshoot" {
  evidence = EventEvidence { ..exact_evidence(rings(4), crack), tolerance: 1.0 }
  start = Source { position: each(vec3(0.0, 0.0, 0.3), vec3(0.15, 0.1, 0.0)), time: 0.0 }
  expect is_same(evidence.refine(evidence.score(start)).source, crack)
}
