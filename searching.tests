import vectors { Vec3, vec3 }
import ./synthetic { exact_evidence, is_same, point_inside, ring, rings }

fn source_inside(edit rng: random.Rng) -> Source {
  Source { position: point_inside(edit rng), time: rng.float() }
}

test "four exact arrivals give their source" (seed: u64) {
  var rng = random.new(seed)
  source = source_inside(edit rng)
  arrivals = exact_evidence(rng.sample(ring(3, 0.02), 2) + ring(2, 0.07, 0.1), source).arrivals
  found = exact_sources([arrivals[0], arrivals[1], arrivals[2], arrivals[3]])
  expect found.any(candidate => (candidate.position - source.position).length() < 1e-5)
}

test "sensors in one plane give a source and its mirror image" {
  source = Source { position: vec3(0.01, 0.005, 0.07), time: 0.1 }
  mirrored = Source { position: vec3(0.01, 0.005, 0.03), time: 0.1 }
  fits = find_fits(exact_evidence(ring(each(6, 12), 0.05), source))
  expect fits.any(fit => is_same(fit.source, source))
  expect fits.any(fit => is_same(fit.source, mirrored))
}

fn finds_source_with_a_third_wrong(sensors: [Vec3<F64>], seed: u64) -> Bool {
  var rng = random.new(seed)
  source = source_inside(edit rng)
  var evidence = exact_evidence(sensors, source)
  rng.shuffle(edit evidence.arrivals)
  for index in 0..evidence.arrivals.size / 3 { evidence.arrivals[index].time += 0.2 + rng.float() }
  is_same(find_fits(evidence)[0].source, source)
}

test "the best fit is the source, with a third of the arrivals wrong" (seed: u64) {
  expect finds_source_with_a_third_wrong(rings(each(3, 4, 8)), seed)
}

test "a root that's 1e16 meters away doesn't win by rounding" {
  expect finds_source_with_a_third_wrong(rings(3), 776)
}

test "a source outside the sample is found where it is" {
  source = Source { position: each(vec3(0.0, 0.01, 0.13), vec3(0.06, 0.0, 0.05)), time: 0.1 }
  expect is_same(find_fits(exact_evidence(rings(4), source))[0].source, source)
}

test "too few arrivals give no fit" {
  source = Source { position: vec3(0.0, 0.0, 0.05), time: 0.1 }
  expect find_fits(exact_evidence(ring(each(0..4), 0.02), source)).is_empty()
}

test "a quartet never repeats an arrival" {
  source = Source { position: vec3(0.0, 0.0, 0.05), time: 0.1 }
  (size, count) = each((4, 1), (10, 210), (11, 250))
  quartets = choose_quartets(exact_evidence(ring(size, 0.02), source).arrivals)
  expect quartets.size == count
  expect every quartet in quartets { quartet.all(a => quartet.count(b => a == b) == 1) }
}

test "fits come best first, whatever the order of the guesses that led to them" (seed: u64) {
  var rng = random.new(seed)
  var evidence = exact_evidence(rings(2), source_inside(edit rng))
  for edit arrival in evidence.arrivals { arrival.time += 0.003 * rng.normal() }
  expect find_fits(evidence).map(fit => fit.cost).is_sorted()
}

test "among many sensors, it doesn't matter where the wrong ones are" {
  source = Source { position: vec3(0.005, -0.01, 0.06), time: 0.1 }
  var rng = random.new(1), evidence = exact_evidence(rings(16), source)
  first = each(0, 13, 25)
  for index in first..first + 23 { evidence.arrivals[index].time += 0.2 + rng.float() }
  expect is_same(find_fits(evidence)[0].source, source)
}

test "four arrivals that just miss having a source still give a guess near it" {
  // The source is in the sensors' plane, where it meets its mirror image.
  source = Source { position: vec3(0.01, 0.005, 0.05), time: 0.1 }
  var arrivals = exact_evidence(ring(3, 0.05) + [vec3(0.0, 0.0, 0.05)], source).arrivals
  arrivals[3].time += each(-1e-6, 1e-6)
  found = exact_sources([arrivals[0], arrivals[1], arrivals[2], arrivals[3]])
  expect found.any(candidate => (candidate.position - source.position).length() < 1e-3)
}
