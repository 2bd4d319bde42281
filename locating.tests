import math
import random
import vectors { vec3 }
import ./synthetic {
  Lab, crack_index, crack_time, point_inside, random_delays, ring, rings, seeds, setup_with,
  speeds_apart, true_index, true_travel_time, two_ring_setup, two_rings,
}

const crack = vec3(0.005, -0.01, 0.06)
const sensors = rings(4)

// Five of `sensors` that are spread around the sample.
const spread = [0, 2, 5, 9, 11]

// The two rings are equally far from the center, and could outvote the sensors in the end caps.
const capped = two_rings + [vec3(0.0, 0.0, 0.0), vec3(0.0, 0.0, 0.1)]

fn onset_at(index: F64, trace_size: Int = 600) -> Onset {
  :at(index.round().to_int(0, trace_size - 1) else panic("it's in the trace"))
}

fn onsets_of(source: Point, layout: [Point], lab: Lab = :usual) -> List<Onset> {
  layout.map(sensor => onset_at(true_index(sensor, source, lab)))
}

fn shift(edit onset: Onset, samples: Int) {
  if onset is :at(index) { onset = :at(index + samples) }
}

fn keep_only(onsets: [Onset], kept: [Int]) -> List<Onset> {
  List.filled_by(onsets.size, sensor => if kept.has(sensor) {
    onsets[sensor]
  } else {
    :absent(:flat)
  })
}

// Samples a thousand times as often, so that rounding to a sample hardly moves a pick.
fn fine_setup(layout: [Point], max_timing_error: F64) -> Setup {
  Setup { ..setup_with(layout), trace_size: 900_000, sample_interval: 1e-10, max_timing_error }
}

fn locate_uniform(setup: Setup, onsets: [Onset]) -> EventOutcome {
  locate(setup, setup.uniform_acoustics(), onsets)
}

fn locate_indexes(layout: [Point], indexes: [Int]) -> EventOutcome {
  locate_uniform(setup_with(layout), indexes.map(index => Onset.at(index)))
}

// Locates a source from the picks that it gives, in uniform rock unless `through` says otherwise.
fn locate_sound(setup: Setup, source: Point, through: Acoustics? = none) -> EventOutcome {
  acoustics = through else setup.uniform_acoustics()
  onsets = List.filled_by(setup.sensors.size, sensor => {
    travel_time = true_travel_time(acoustics.speeds, source, setup.sensors[sensor])
    index = (crack_time + travel_time + acoustics.delays[sensor]) / setup.sample_interval
    onset_at(index, setup.trace_size)
  })

  locate(setup, acoustics, onsets)
}

fn is_within(outcome: EventOutcome, meters: F64, source: Point) -> Bool {
  outcome is :located(found) and (found.position - source).length() <= meters
}

// The tests below check how accurate a location is.

test "fine picks put a crack anywhere in the sample within 2 micrometers and 0.4 ns" (seed: u64) {
  var rng = random.new(seed)
  source = point_inside(edit rng)
  outcome = locate_sound(fine_setup(sensors, 5e-7), source)
  expect is_within(outcome, 2e-6, source)
  expect outcome is :located(found) and found.time.is_near(crack_time, 4e-10)
}

fn squared_errors(candidate: Crack, onsets: [Onset]) -> F64 {
  setup = setup_with(sensors)
  acoustics = setup.uniform_acoustics()
  var total = 0.0
  for sensor, onset in onsets {
    error = candidate.timing_error(setup, acoustics, sensor, onset) else panic("it's picked")
    total += error * error
  }

  total
}

test "picks at 10 MHz are explained at least as well as the true crack does" (seed: u64) {
  var rng = random.new(seed)
  truth = Crack { position: point_inside(edit rng), time: crack_time }
  onsets = onsets_of(truth.position, sensors)
  expect locate_uniform(setup_with(sensors), onsets) is :located(found)
    and squared_errors(found, onsets) <= squared_errors(truth, onsets)
}

test "the order of the sensors doesn't matter" (seed: u64) {
  var rng = random.new(seed), layout = copy sensors
  rng.shuffle(edit layout)
  :located(found) =
    locate_uniform(setup_with(sensors), onsets_of(crack, sensors)) else panic("it's clean")
  expect is_within(
    locate_uniform(setup_with(layout), onsets_of(crack, layout)),
    1e-7,
    found.position,
  )
}

test "in every lab, a crack is placed within three samples' travel, and timed to two samples" {
  lab = each(Lab.all)
  layout = lab.sensors()
  for seed in seeds(20) {
    var rng = random.new(seed)
    source = lab.place(point_inside(edit rng))
    outcome = locate_uniform(setup_with(layout, lab), onsets_of(source, layout, lab))
    expect is_within(outcome, 3.0 * lab.step(), source)
    expect outcome is :located(found) and (found.time / lab.interval).is_near(crack_index, 2.0)
  }
}

// Scaling by a power of two doesn't round, so this is exact. A length, a time or a speed that's
// written into the code breaks it.
test "a lab that's larger or slower gives the same outcome, to scale" (seed: u64) {
  var rng = random.new(seed)
  layout = rng.sample(sensors, rng.between(5, 12))
  source = point_inside(edit rng).scale(1.1)
  var onsets = layout.map(sensor => onset_at(true_index(sensor, source) + 2.0 * rng.normal()))
  shift(edit onsets[0], rng.between(0, 30))

  (longer, later) = each((1.0, 4.0), (16.0, 1.0), (0.125, 0.03125))
  usual = setup_with(layout)
  scaled_layout = layout.map(sensor => sensor.scale(longer))
  scaled = Setup {
    ..usual,
    radius: usual.radius * longer,
    height: usual.height * longer,
    speed: usual.speed * longer / later,
    sensors: scaled_layout,
    sample_interval: usual.sample_interval * later,
    max_timing_error: usual.max_timing_error * later,
  }

  expected: EventOutcome = match locate_uniform(usual, onsets) {
    :located(found) => {
      :located(Crack { position: found.position.scale(longer), time: found.time * later })
    }
    :refused(reason) => :refused(reason)
  }

  expect locate_uniform(scaled, onsets) == expected
}

// The tests below have picks that are missing or wrong.

test "five picks give a location, and no four of them do" {
  onsets = onsets_of(crack, sensors)
  expect is_within(locate_uniform(setup_with(sensors), keep_only(onsets, spread)), 0.001, crack)
  left_out = spread[each(0..5)]
  four = keep_only(onsets, spread.filter(sensor => sensor != left_out))
  expect locate_uniform(setup_with(sensors), four) == :refused(:too_few_picks)
}

test "five picks of which one is wrong give no location" {
  var onsets = keep_only(onsets_of(crack, sensors), spread)
  shift(edit onsets[spread[each(0..5)]], 200)
  expect locate_uniform(setup_with(sensors), onsets) == :refused(:inconsistent)
}

test "a wrong pick is dropped, and its timing error says how wrong it was" {
  setup = setup_with(sensors)
  wrong = each(0..12)
  samples = each(-60, 12, 250)
  var onsets = onsets_of(crack, sensors)
  shift(edit onsets[wrong], samples)

  :located(found) = locate_uniform(setup, onsets) else panic("eleven sensors agree")
  expect (found.position - crack).length() < 0.0005
  expect found.count_used(setup, setup.uniform_acoustics(), onsets) == 11
  expect not found.uses_sensor(setup, setup.uniform_acoustics(), wrong, onsets[wrong])
  expect found.timing_error(setup, setup.uniform_acoustics(), wrong, onsets[wrong]) is some(error)
    and error.is_near(F64(samples) * 1e-7, 1e-7)
}

test "in every lab, its own limit decides whether a pick is kept, and a dropped one has no pull" {
  lab = each(Lab.all)
  layout = lab.sensors()
  setup = setup_with(layout, lab)
  sign = each(-1, 1)
  var onsets = onsets_of(lab.place(crack), layout, lab)

  shift(edit onsets[4], sign * lab.slack)
  :located(pulled) = locate_uniform(setup, onsets) else panic("all twelve sensors agree")
  expect pulled.count_used(setup, setup.uniform_acoustics(), onsets) == 12

  shift(edit onsets[4], sign * lab.slack)
  :located(found) = locate_uniform(setup, onsets) else panic("eleven sensors agree")
  expect found.count_used(setup, setup.uniform_acoustics(), onsets) == 11

  onsets[4] = :absent(:flat)
  expect is_within(locate_uniform(setup, onsets), 1e-7, found.position)
  expect not is_within(locate_uniform(setup, onsets), 0.3 * lab.step(), pulled.position)
}

test "with jitter and a quarter of the picks wrong, nearly every crack is found, and none misplaced" {
  var found_count = 0
  for seed in seeds(200) {
    var rng = random.new(seed)
    source = point_inside(edit rng)
    var onsets = sensors.map(sensor => onset_at(true_index(sensor, source) + rng.normal()))
    for wrong in rng.sample(List.filled_by(12, sensor => sensor), 3) {
      shift(edit onsets[wrong], rng.between(15, 100) * if rng.chance(0.3) { -1 } else { 1 })
    }

    outcome = locate_uniform(setup_with(sensors), onsets)
    if outcome is :refused(_) { continue }
    expect is_within(outcome, 0.005, source)
    found_count += 1
  }

  expect found_count >= 190
}

test "more than half of the picks have to agree" {
  var onsets = onsets_of(crack, sensors)
  for wrong in [1, 3, 4, 7, 8] { shift(edit onsets[wrong], 100 + 20 * wrong) }
  expect is_within(locate_uniform(setup_with(sensors), onsets), 0.001, crack)
  shift(edit onsets[10], -150)
  expect locate_uniform(setup_with(sensors), onsets) == :refused(:inconsistent)
}

test "unrelated picks seldom give a location" {
  located = seeds(200).count(seed => {
    var rng = random.new(seed)
    onsets = sensors.map(_ => Onset.at(rng.between(200, 400)))
    locate_uniform(setup_with(sensors), onsets) is :located(_)
  })

  expect located <= 2
}

// The tests below tell cracks from interference.

test "interference on every channel at once isn't taken for a crack at the center" {
  layout = each(copy capped[..], copy sensors[..])
  spread_in_samples = each(1, 2)
  onsets = List.filled_by(layout.size, sensor => Onset.at(300 + sensor % spread_in_samples))
  expect locate_uniform(setup_with(layout), onsets) == :refused(:inconsistent)
}

test "interference whose picks fall on both sides of its instant isn't a crack" {
  indexes = [297, 303, 300, 300, 300, 300, 300, 300, 297, 303]
  expect locate_indexes(capped, indexes) == :refused(:inconsistent)
}

test "with two rings, a burst isn't a crack at the center, even beside a stray pick" {
  indexes = each([299, 301, 300, 300, 301, 299, 300, 300], [300, 300, 300, 300, 300, 300, 300, 420])
  expect locate_indexes(two_rings, indexes) == :refused(:inconsistent)
}

test "a real crack at the center is located only if the end caps hear it" {
  center = vec3(0.0, 0.0, 0.05)
  expect is_within(locate_uniform(setup_with(capped), onsets_of(center, capped)), 1e-6, center)
  expect locate_uniform(setup_with(two_rings), onsets_of(center, two_rings))
    == :refused(:inconsistent)
}

test "a sensor in an end cap tells a crack at the center from a burst, unless it's dead" {
  setup = setup_with(capped[..9])
  var onsets = List.filled(8, Onset.at(264)) + [Onset.at(300)]
  outcome = locate_uniform(setup, onsets)
  expect is_within(outcome, 5e-5, vec3(0.0, 0.0, 0.05))
  expect outcome is :located(found)
    and found.count_used(setup, setup.uniform_acoustics(), onsets) == 9
  onsets[8] = :absent(:flat)
  expect locate_uniform(setup, onsets) == :refused(:inconsistent)
}

test "with two rings, a crack on the axis is located only if they hear it at different instants" {
  setup = setup_with(two_rings)
  onsets = List.filled(4, Onset.at(272)) + List.filled(4, Onset.at(257))
  outcome = locate_uniform(setup, onsets)
  expect is_within(outcome, 5e-5, vec3(0.0, 0.0, 0.0561))
  expect outcome is :located(found)
    and found.count_used(setup, setup.uniform_acoustics(), onsets) == 8
  expect locate_indexes(two_rings, List.filled(4, 268) + List.filled(4, 260))
    == :refused(:inconsistent)
}

test "it's interference if as many picks are within the timing limit of an instant as agree" {
  layout = capped[..9]
  ring_onsets = List.filled(8, Onset.at(300))
  stray = Onset.at(300 + each(9, 11) * each(-1, 1))
  expect locate_uniform(setup_with(layout), ring_onsets + [stray]) == :refused(:inconsistent)

  outcome = locate_uniform(setup_with(layout), ring_onsets + [Onset.at(336)])
  expect is_within(outcome, 5e-5, vec3(0.0, 0.0, 0.05))
}

test "picks that are just the timing limit from an instant are a burst, wherever in the trace" {
  instant = each(280..320)
  expect locate_indexes(two_rings, List.filled(4, instant + 5) + List.filled(4, instant - 5))
    == :refused(:inconsistent)
  expect locate_indexes(two_rings, List.filled(4, instant + 6) + List.filled(4, instant - 5))
    is :located(_)
}

test "a burst that's just twice the limit wide isn't a crack at 50 MHz, and a wider one is" {
  setup = Setup { ..two_ring_setup(), sample_interval: 2e-8, max_timing_error: 0.45e-6 }
  upper = List.filled(4, Onset.at(1500))
  expect locate_uniform(setup, List.filled(4, Onset.at(1545)) + upper) == :refused(:inconsistent)

  onsets = List.filled(4, Onset.at(1546)) + upper
  outcome = locate_uniform(setup, onsets)
  expect is_within(outcome, 5e-6, vec3(0.0, 0.0, 0.0537))
  expect outcome is :located(found)
    and found.count_used(setup, setup.uniform_acoustics(), onsets) == 8
}

test "a reported crack explains more of the picks than one instant does" (seed: u64) {
  layout = each(copy capped[..], copy capped[..9], copy two_rings[..], copy sensors[..])
  setup = setup_with(layout)
  var rng = random.new(seed)
  burst_size = layout.size - rng.below(3)
  var onsets = List.filled_by(layout.size, sensor => {
    Onset.at(if sensor < burst_size { rng.between(295, 305) } else { rng.between(200, 400) })
  })

  rng.shuffle(edit onsets)
  if locate_uniform(setup, onsets) is :located(found) {
    expect found.count_used(setup, setup.uniform_acoustics(), onsets) > burst_size
  }
}

test "a real crack near the center isn't interference, despite jitter and a wrong pick" (
  seed: u64,
) {
  layout = each(copy capped[..], copy sensors[..])
  var rng = random.new(seed)
  source = vec3(0.0, 0.0, 0.045) + point_inside(edit rng).scale(0.1)
  var onsets = onsets_of(source, layout)
  for edit onset in onsets { shift(edit onset, rng.between(-1, 1)) }
  shift(edit onsets[rng.below(layout.size)], rng.between(50, 100))
  expect is_within(locate_uniform(setup_with(layout), onsets), 0.002, source)
}

test "with two rings, about one real crack in a thousand is lost as interference" {
  lost = seeds(2000).count(seed => {
    var rng = random.new(seed)
    onsets = onsets_of(point_inside(edit rng), two_rings)
    locate_uniform(setup_with(two_rings), onsets) == :refused(:inconsistent)
  })

  expect lost <= 6
}

// The tests below have sounds from outside the sample.

test "a sound from the press is refused, and not moved into the sample" {
  source = each(vec3(0.0, 0.01, 0.11), vec3(0.01, 0.0, -0.005), vec3(0.021, 0.021, 0.04))
  expect locate_uniform(setup_with(sensors), onsets_of(source, sensors))
    == :refused(:outside_sample)
}

test "in every lab, the sample ends at its own wall and its own top" {
  lab = each(Lab.all)
  layout = lab.sensors()
  (inside, outside) = each(
    (vec3(0.0, 0.024, 0.04), vec3(0.0, 0.026, 0.04)),
    (vec3(0.0, 0.0, 0.097), vec3(0.0, 0.0, 0.103)),
  )

  expect locate_uniform(setup_with(layout, lab), onsets_of(lab.place(inside), layout, lab))
    is :located(_)
  expect locate_uniform(setup_with(layout, lab), onsets_of(lab.place(outside), layout, lab))
    == :refused(:outside_sample)
}

test "a sound is outside the sample if its mirror image is too" {
  layout = ring(8, 0.05)
  expect locate_sound(fine_setup(layout, 5e-7), vec3(0.03, 0.005, 0.07))
    == :refused(:outside_sample)
}

// The tests below have picks that fit more than one place.

test "one ring can't tell above from below" {
  layout = ring(8, 0.05)
  source = each(vec3(0.01, 0.005, 0.07), vec3(0.0, 0.0, 0.07))
  expect locate_uniform(setup_with(layout), onsets_of(source, layout)) == :refused(:ambiguous)
}

test "one line of sensors can't tell the direction" {
  layout = List.filled_by(6, index => vec3(0.025, 0.0, 0.01 + 0.015 * F64(index)))
  expect locate_uniform(setup_with(layout), onsets_of(crack, layout)) == :refused(:ambiguous)
}

test "a small patch of sensors can't tell the distance" {
  layout = ring(36, 0.01)[..3] + ring(36, 0.015)[..3] + ring(36, 0.02)[..2]
  expect locate_sound(fine_setup(layout, 1e-8), vec3(-0.005, 0.0, 0.04)) == :refused(:ambiguous)
}

// The two fit equally well, so only rounding says which is best.
test "a crack whose mirror image is outside the sample is ambiguous, and isn't said to be outside" {
  layout = ring(8, 0.08)
  source = vec3(0.001 * F64(each(10..20)), 0.005, each(0.05, 0.055))
  expect locate_uniform(setup_with(layout), onsets_of(source, layout)) == :refused(:ambiguous)
}

test "a mirror image is another place once it's more than twice the timing limit's travel away" {
  layout = ring(8, 0.05)
  (source, mirrored) = (vec3(0.022, 0.0, 0.054), vec3(0.022, 0.0, 0.046))
  half_gap_time = 0.004 / synthetic.speed
  expect locate_sound(fine_setup(layout, 0.99 * half_gap_time), source) == :refused(:ambiguous)

  outcome = locate_sound(fine_setup(layout, 1.01 * half_gap_time), source)
  expect is_within(outcome, 1e-5, source) or is_within(outcome, 1e-5, mirrored)
}

test "another place fits about as well if it costs up to half of a dropped sensor more" {
  // A ring that isn't quite flat leaves a second-best place near the mirror image.
  layout = ring(4, 0.04975) + ring(4, 0.05025, 0.125)
  source = vec3(0.022, 0.0, 0.06)
  evidence = synthetic.exact_evidence(layout, Source { position: source, time: 0.0 })
  mirror = evidence.refine(evidence.score(Source { position: vec3(0.022, 0.0, 0.04), time: 0.0 }))

  // A cost goes as one over the square of the limit, so this limit makes the mirror's cost 1.
  limit = evidence.tolerance * mirror.cost.sqrt() / synthetic.speed
  expect locate_sound(fine_setup(layout, limit / (0.49).sqrt()), source) == :refused(:ambiguous)
  expect is_within(locate_sound(fine_setup(layout, limit / (0.51).sqrt()), source), 1e-5, source)
}

// These came from simulated cracks with a sample of jitter. The most promising guesses all lead to
// one place, and only the seventh or the eighth start leads to the other.
test "a rival is found although several better guesses lead elsewhere" {
  (layout, indexes) = each(
    (ring(4, 0.048) + ring(4, 0.052, 0.125), copy [302, 287, 237, 266, 302, 267, 252, 290][..]),
    (
      ring(8, 0.05) + [vec3(0.025, 0.0, 0.08)],
      copy [294, 291, 300, 312, 325, 326, 319, 307, 241][..],
    ),
  )

  expect locate_indexes(layout, indexes) == :refused(:ambiguous)
}

// Works out from the geometry how many times two rings of four, at these heights, magnify timing
// errors for a source on the axis. There, x and y are independent of each other, and of z and time.
fn magnification_on_axis(z: F64, low: F64, high: F64) -> F64 {
  a = synthetic.radius.atan2(z - low)
  b = synthetic.radius.atan2(z - high)
  (1.0 / (a.sin().powi(2) + b.sin().powi(2)) + 0.5 / (a.cos() - b.cos()).powi(2)).sqrt()
}

test "a layout may magnify timing errors up to ten times" {
  layout = ring(4, 0.01) + ring(4, 0.04, 0.125)
  (near, far) = (vec3(0.0, 0.0, 0.0857), vec3(0.0, 0.0, 0.086))
  expect 9.9 < magnification_on_axis(near.z, 0.01, 0.04) < 10.0
  expect is_within(locate_sound(fine_setup(layout, 1e-8), near), 1e-5, near)
  expect 10.0 < magnification_on_axis(far.z, 0.01, 0.04) < 10.1
  expect locate_sound(fine_setup(layout, 1e-8), far) == :refused(:ambiguous)
}

// The tests below have two speeds, and sensors with delays.

fn without_delays(along: F64, across: F64) -> Acoustics {
  Acoustics { speeds: Speeds { along, across }, delays: List.filled(8, 0.0) }
}

test "with two speeds and delays, fine picks put a crack within 2 micrometers and 0.4 ns" (
  seed: u64,
) {
  var rng = random.new(seed)
  source = point_inside(edit rng)
  acoustics = Acoustics { speeds: speeds_apart(edit rng), delays: random_delays(12, edit rng) }
  outcome = locate_sound(fine_setup(sensors, 5e-7), source, acoustics)
  expect is_within(outcome, 2e-6, source)
  expect outcome is :located(found) and found.time.is_near(crack_time, 4e-10)
}

// Returns how far off each of 300 cracks is, if it's located.
fn misses(layout: [Point], speeds: Speeds) -> List<F64> {
  seeds(300).filter_map(seed => {
    var rng = random.new(seed)
    source = point_inside(edit rng)
    acoustics = Acoustics { speeds, delays: random_delays(layout.size, edit rng) }
    :located(found) = locate_sound(setup_with(layout), source, acoustics) else return none
    (found.position - source).length()
  })
}

test "with either speed 30% lower, cracks are located about as often and as well as with one" {
  layout = each(copy two_rings[..], copy sensors[..])
  uniform = misses(layout, Speeds { along: 5000.0, across: 5000.0 })
  for (along, across) in [(5000.0, 3500.0), (3500.0, 5000.0)] {
    slowed = misses(layout, Speeds { along, across })
    expect slowed.size >= uniform.size - 6
    expect math.sum(slowed) / F64(slowed.size) <= 1.25 * math.sum(uniform) / F64(uniform.size)
  }
}

test "the sample ends at its own top, whichever speed is lower" {
  acoustics = each(without_delays(5000.0, 3500.0), without_delays(3500.0, 5000.0))
  setup = fine_setup(two_rings, 5e-7)
  expect locate_sound(setup, vec3(0.01, 0.0, 0.0999), acoustics) is :located(_)
  expect locate_sound(setup, vec3(0.01, 0.0, 0.1001), acoustics) == :refused(:outside_sample)
}

test "a mirror image is inside or outside by where it really is" {
  // The source is above the sample, and its image in the ring is 5 mm below the top or above it.
  (low, high) = (ring(8, 0.105), ring(8, 0.11))
  source = vec3(0.001 * F64(each(10..20)), 0.005, 0.115)
  acoustics = each(without_delays(5000.0, 3500.0), without_delays(3500.0, 5000.0))
  expect locate_sound(fine_setup(low, 5e-7), source, acoustics) == :refused(:ambiguous)
  expect locate_sound(fine_setup(high, 5e-7), source, acoustics) == :refused(:outside_sample)
}

test "the distance to a mirror image is measured by travel time" {
  layout = ring(8, 0.05)
  source = vec3(0.022, 0.0, 0.054)
  acoustics = each(without_delays(5000.0, 4500.0), without_delays(3500.0, 5000.0))
  half_gap_time = 0.004 / acoustics.speeds.along
  expect locate_sound(fine_setup(layout, 0.99 * half_gap_time), source, acoustics)
    == :refused(:ambiguous)
  expect locate_sound(fine_setup(layout, 1.01 * half_gap_time), source, acoustics) is :located(_)
}

test "how much a layout magnifies errors is measured by travel time" {
  // The heights keep the travel times of "a layout may magnify timing errors up to ten times".
  factor = each(0.7, 1.1)
  layout = ring(4, 0.01 * factor) + ring(4, 0.04 * factor, 0.125)
  setup = fine_setup(layout, 1e-8)
  acoustics = without_delays(5000.0 * factor, 5000.0)
  expect locate_sound(setup, vec3(0.0, 0.0, 0.0857 * factor), acoustics) is :located(_)
  expect locate_sound(setup, vec3(0.0, 0.0, 0.086 * factor), acoustics) == :refused(:ambiguous)
}

// The tests below have a grid.

fn locate_on_grid(layout: [Point], onsets: [Onset], grid_step: F64) -> EventOutcome {
  locate_uniform(Setup { ..setup_with(layout), grid_step }, onsets)
}

test "a crack whose grid point is past the wall or the top is outside the sample" {
  (source, step) = each((vec3(0.0206, 0.0136, 0.06), 0.001), (vec3(0.0, 0.0, 0.0999), 0.0015))
  setup = fine_setup(sensors, 5e-7)
  expect is_within(locate_sound(setup, source), 1e-5, source)
  expect locate_sound(Setup { ..setup, grid_step: step }, source) == :refused(:outside_sample)
}

test "a crack may be rounded onto the surface from inside, but not from outside" {
  (surface, outward) = each(
    (vec3(0.015, 0.02, 0.06), vec3(1e-4, 1e-4, 0.0)),
    (vec3(0.0, 0.0, 0.1), vec3(0.0, 0.0, 2e-4)),
    (vec3(0.0, 0.0, 0.0), vec3(0.0, 0.0, -2e-4)),
  )

  setup = Setup { ..fine_setup(sensors, 5e-7), grid_step: 0.001 }
  expect is_within(locate_sound(setup, surface - outward), 0.0, surface)
  expect locate_sound(setup, surface + outward) == :refused(:outside_sample)
}

// Sizes are whole numbers of micrometers, so the test knows what's on the surface with no rounding.
test "at any size and step, a grid point on the surface is reported, and is never outside" (
  seed: u64,
) {
  var rng = random.new(seed)
  micrometers = rng.between(1, 2000)
  (a, b) = (rng.between(2, 9), rng.between(0, 9))
  (x, y, wall, top) = (a * a - b * b, -2 * a * b, a * a + b * b, 3 * (a * a + b * b) + rng.below(9))
  step = F64(micrometers) / 1e6
  (radius, height) = (F64(wall * micrometers) / 1e6, F64(top * micrometers) / 1e6)

  (on_wall, on_top) = each((true, false), (false, true), (true, true))
  surface = vec3(F64(x * Int(on_wall)), F64(y * Int(on_wall)), F64(if on_top { top } else { wall }))
    .scale(step)
  source = surface - (surface - vec3(0.0, 0.0, height / 2.0)).normalize_or_zero().scale(0.2 * step)
  layout =
    sensors.map(at => vec3(at.x * radius / 0.025, at.y * radius / 0.025, at.z * height / 0.1))

  // Sound is as slow as the sample is small, so the picks are as fine as ever.
  speed = synthetic.speed * radius / 0.025
  setup = Setup { ..fine_setup(layout, 1e-6), radius, height, speed, grid_step: step }
  :located(found) = locate_sound(setup, source) else { panic("its grid point is on the surface") }

  at = found.position
  expect (at - surface).length() <= 4.0 * F64.epsilon() * surface.length()
  expect math.exact_dot([at.x, at.y, radius], [at.x, at.y, -radius]) <= 0.0 and at.z <= height

  smaller = Setup { ..setup, radius: radius * (1.0 - 1e-14), height: height * (1.0 - 1e-14) }
  expect locate_sound(smaller, source) == :refused(:outside_sample)
}

test "a crack whose grid point is too far from its picks is inconsistent, inside the sample or not" {
  onsets = onsets_of(vec3(0.016, 0.016, 0.045), sensors)
  expect locate_on_grid(sensors, onsets, 0.0) is :located(_)
  expect locate_on_grid(sensors, onsets, each(0.03, 0.05, 1.0, F64.max_value()))
    == :refused(:inconsistent)
}

// Says what's due of a crack at a grid point, by the rules' own words and in samples.
fn judge(rounded: Crack, layout: [Point], indexes: [Int]) -> EventOutcome {
  Crack { position, time } = rounded
  errors = List.filled_by(layout.size, sensor => {
    F64(indexes[sensor]) - true_index(layout[sensor], position) - (time - crack_time) / 1e-7
  })

  used = errors.count(error => error.abs() <= 5.0)
  is_burst = any instant in 0..600 { indexes.count(index => (index - instant).abs() <= 5) >= used }
  if used < 5 or 2 * used <= indexes.size or is_burst { return :refused(:inconsistent) }
  is_inside = position.xy().length() <= 0.025 and 0.0 <= position.z <= 0.1
  if is_inside { :located(rounded) } else { :refused(:outside_sample) }
}

test "a grid keeps every refusal, and judges every other crack at its grid point" (seed: u64) {
  var rng = random.new(seed)
  layout = each(two_rings, sensors)
  var onsets = onsets_of(point_inside(edit rng).scale(1.15), layout)
  for edit onset in onsets {
    shift(edit onset, rng.below(if rng.chance(0.15) { 60 } else { 4 }))
  }

  indexes = onsets.filter_map(onset => if onset is :at(index) { index } else { none })

  step = 0.008 * rng.float() + 1e-6
  due = match locate_on_grid(layout, onsets, 0.0) {
    :refused(reason) => EventOutcome.refused(reason)
    :located(fitted) => {
      judge(
        Crack { ..fitted, position: grid.nearest_point(fitted.position, step) },
        layout,
        indexes,
      )
    }
  }

  expect locate_on_grid(layout, onsets, step) == due
}
