import random
import vectors { Vec3, vec3 }
import ./reporting { Status }
import ./synthetic {
  add_drift, add_ringing, alternating, is_near_speeds, no_delays, point_inside, random_delays,
  record, ring, rings, setup_with, speeds_apart, survey_at, three_surveys, traces_picked_at,
  true_travel_time, two_ring_setup, two_rings, upper_ring_delays, white_noise,
}

const sensors = rings(3)
const event_size = 9 * 600
const sources = [vec3(0.005, -0.01, 0.06), vec3(0.0, 0.0, 0.05), vec3(-0.015, 0.0, 0.025)]

data Results { picks: List<Pick>, timing_errors: List<TimingError>, locations: List<Location> }

// Arrays as malloc might give them.
fn garbage(traces: Size, events: Size) -> Results {
  position = vec3(9.0, 9.0, 9.0)
  location = Location { status: 99, position, time: 9.0, rms_error: 9.0, sensors_used: -9 }
  Results {
    picks: List.filled(traces, Pick { status: 99, index: -99 }),
    timing_errors: List.filled(traces, TimingError { seconds: 9.0, is_used: 99 }),
    locations: List.filled(events, location),
  }
}

fn Results.fill(edit self, setup: Setup, waveforms: [F32]) {
  process(setup, waveforms, edit @picks, edit @timing_errors, edit @locations)
}

fn run(setup: Setup, waveforms: [F32], events: Size) -> Results {
  var results = garbage(events * setup.sensors.size, events)
  results.fill(setup, waveforms)
  results
}

// Prints every number exactly, so that results can be compared although they hold NaNs.
fn Results.event_text(self, event: Size) -> Text {
  "{@picks.chunk(event, 9)} {@timing_errors.chunk(event, 9)} {@locations[event]}"
}

fn summarize(location: Location) -> Text {
  mm = location.position.scale(1000.0)
  place = [mm.x, mm.y, mm.z].map(coordinate => coordinate.to_fixed(2)).join(", ")
  (time, rms) = ((location.time * 1e6).to_fixed(2), (location.rms_error * 1e6).to_fixed(3))
  "({place}) mm at {time} us, {location.sensors_used} sensors, rms {rms} us"
}

// Says whether a crack was located here, to two decimal places.
fn rounds_to(location: Location, due_mm: Vec3<F64>) -> Bool {
  location.status == Status.ok.code()
    and (location.position.scale(1000.0) - due_mm).max_abs_component() <= 0.005
}

fn is_refused(location: Location, reason: Status) -> Bool {
  at = location.position
  location.status == reason.code() and [at.x, at.y, at.z].all(coordinate => coordinate.is_nan())
}

fn batch() -> List<F32> { sources.flat_map(source => record(sensors, source, 1)) }

test "each event of a batch is located in its own place" {
  results = run(setup_with(sensors), batch(), 3)
  expect every event, location in results.locations {
    location.status == Status.ok.code() and (location.position - sources[event]).length() < 0.001
  }
}

test "a bad event changes nothing for the others, which come out as they do alone" {
  bad = each(0..3)
  var waveforms = batch()
  waveforms.chunk(bad, event_size).copy_from(
    each(
      List.filled(event_size, F32.nan()),
      List.filled(event_size, F32(0.0)),
      white_noise(event_size, 1).map(sample => sample * 3e38),
      record(sensors, vec3(0.0, 0.0, 0.12), 1),
    )
  )

  results = run(setup_with(sensors), waveforms, 3)
  expect results.locations[bad].status != Status.ok.code()
  for event in 0..3 {
    alone = run(setup_with(sensors), waveforms.chunk(event, event_size), 1)
    expect results.event_text(event) == alone.event_text(0)
  }
}

test "a batch may have no events, or no sensors" {
  expect run(setup_with(sensors), [], 0) == garbage(0, 0)
  expect run(setup_with(sensors[..0]), [], 1).locations[0].status == Status.too_few_picks.code()
}

test "a wrong size or setup is named, and nothing is written" {
  good = setup_with(sensors)
  var results = garbage(27, 3)
  expect results.fill(Setup { ..good, speed: 0.0 }, batch()) fails :speed
  expect results.fill(good, batch()[1..]) fails :waveforms
  expect results.fill(Setup { ..good, trace_size: 1 << 56 }, batch()) fails :waveforms
  expect results.fill(setup_with(sensors[1..]), batch()) fails :picks
  expect results == garbage(27, 3)
  _ = results.timing_errors.pop()
  expect results.fill(good, batch()) fails :timing_errors
}

test "four sensors don't become five if one is listed at both 0 and 360 degrees" {
  layout = ring(2, 0.03) + ring(2, 0.07, 0.25) + ring(1, 0.03, 1.0)
  expect run(setup_with(layout), record(layout, sources[0], 1), 1) fails :sensors
}

test "a burst on every channel of two rings keeps its picks, and gets no location" {
  waveforms = [299, 301, 300, 300, 301, 299, 300, 300].flat_map(start => {
    var trace = List.filled(600, F32(0.0))
    add_ringing(edit trace, F64(start) - 0.5, 60.0)
    trace
  })

  results = run(setup_with(two_rings), waveforms, 1)
  expect results.picks.map(pick => pick.index) == [299, 301, 300, 300, 301, 299, 300, 300]
  expect results.locations[0].status == Status.inconsistent.code()
}

test "an end cap tells a crack on the axis from a burst, but not at a loose limit" {
  layout = two_rings + [vec3(0.0, 0.0, 0.1)]
  setup = Setup { ..two_ring_setup(), sensors: layout }
  event = traces_picked_at(List.filled(4, 278) + List.filled(4, 254) + [280])
  location = run(setup, event, 1).locations[0]
  expect rounds_to(location, vec3(0.0, 0.0, 59.93)) and location.sensors_used == 9

  loose = Setup { ..setup, max_timing_error: 1.5e-6 }
  expect is_refused(run(loose, event, 1).locations[0], :inconsistent)
}

test "two cracks in one record can be reported as a third" {
  // The cracks are at (-5, -5, 20) and (-5, -5, 90) mm, and both happen at 20 microseconds.
  event = traces_picked_at([264, 264, 246, 246, 276, 266, 254, 266])
  location = run(two_ring_setup(), event, 1).locations[0]
  expect location.status == Status.ok.code()
  expect summarize(location) == "(-5.46, -5.46, 45.76) mm at 19.46 us, 8 sensors, rms 0.006 us"
}

test "a drift on every channel gives no picks, and no location" {
  var trace = alternating(2048)
  add_drift(edit trace, 30.0)
  setup = Setup { ..setup_with(two_rings), trace_size: 2048 }
  results = run(setup, two_rings.flat_map(_ => trace), 1)
  expect results.picks == List.filled(8, Pick { status: Status.no_arrival.code(), index: -1 })
  expect results.locations[0].status == Status.too_few_picks.code()
}

// The tests below locate by surveys.

const high_crack: List<Int> = [335, 346, 357, 346, 269, 296, 296, 269]
const one_survey: List<Survey> = [survey_at(0.0, 5000.0, 4000.0)]

data SurveyedResults { results: Results, speeds: List<Speeds> }

fn surveyed_garbage(traces: Size, events: Size) -> SurveyedResults {
  speeds = List.filled(events, Speeds { along: 9.0, across: 9.0 })
  SurveyedResults { results: garbage(traces, events), speeds }
}

fn SurveyedResults.fill(
  edit self,
  setup: Setup,
  delays: [F64],
  surveys: [Survey],
  clock_times: [F64],
  waveforms: [F32],
) {
  process_with_surveys(
    setup,
    delays,
    surveys,
    clock_times,
    waveforms,
    edit @results.picks,
    edit @results.timing_errors,
    edit @results.locations,
    edit @speeds,
  )
}

// Locates one event, once for each clock time.
fn run_surveyed(
  indexes: [Int],
  delays: [F64],
  surveys: [Survey],
  clock_times: [F64],
) -> SurveyedResults {
  var found = surveyed_garbage(8 * clock_times.size, clock_times.size)
  waveforms = clock_times.flat_map(_ => traces_picked_at(indexes))
  found.fill(two_ring_setup(), delays, surveys, clock_times, waveforms)
  found
}

fn is_at(location: Location, x_mm: F64, z_mm: F64) -> Bool {
  location.status == Status.ok.code()
    and location.sensors_used == 8
    and (location.position.scale(1000.0) - vec3(x_mm, 0.0, z_mm)).length() <= 0.1
}

test "a crack that one speed misplaces is located by two" {
  location = run_surveyed(high_crack, no_delays, one_survey, [0.0]).results.locations[0]
  expect is_at(location, 10.2, 95.2) and location.time.is_near(19.9e-6, 0.05e-6)

  uniform = run(Setup { ..two_ring_setup(), speed: 4500.0 }, traces_picked_at(high_crack), 1)
  expect uniform.locations[0].position.z.is_near(0.0798, 1e-4)
}

test "with two speeds, a sound from above the sample is outside it" {
  found = run_surveyed([364, 374, 382, 374, 293, 315, 315, 293], no_delays, one_survey, [0.0])
  expect found.results.locations[0].status == Status.outside_sample.code()
  expect found.speeds == [one_survey[0].speeds]
}

test "sound may be slower along the axis" {
  surveys = [survey_at(0.0, 4000.0, 5000.0)]
  found = run_surveyed([338, 352, 364, 352, 252, 291, 291, 252], no_delays, surveys, [0.0])
  expect is_at(found.results.locations[0], 19.6, 85.0)
}

test "each event gets the speeds of its own clock time, in any order" {
  found = run_surveyed(high_crack, no_delays, three_surveys, [250.0, F64.nan(), 900.0, 0.0, 300.0])
  expect found.speeds.map(speeds => "{speeds.along} {speeds.across}")
    == ["5000 4000", "NaN NaN", "4500 3000", "5300 5200", "4900 3600"]
  expect is_at(found.results.locations[0], 10.2, 95.2)
  expect found.results.locations[1].status == Status.bad_time.code()
  expect found.results.picks.chunk(1, 8).map(pick => pick.index) == high_crack
}

test "an event with no clock time is a bad time, unless it has too few picks" {
  (picked, status) =
    each((0, Status.too_few_picks), (4, Status.too_few_picks), (5, Status.bad_time))
  indexes = high_crack[..picked] + List.filled(8 - picked, -1)
  clock_time = each(F64.nan(), F64.infinity(), -F64.infinity())
  found = run_surveyed(indexes, no_delays, three_surveys, [clock_time])
  expect found.results.locations[0].status == status.code()
  expect found.speeds[0].along.is_nan() and found.speeds[0].across.is_nan()
}

test "delays come off the timing errors, and not off the picks" {
  indexes = List.filled(4, 300) + List.filled(4, 315)
  results = run_surveyed(indexes, upper_ring_delays, one_survey, [0.0]).results
  expect is_at(results.locations[0], 0.0, 50.0)
  expect results.picks.map(pick => pick.index) == indexes
  expect results.timing_errors.all(error => error.seconds.abs() < 1e-12)
}

test "interference bypasses the delays" {
  found = run_surveyed(List.filled(8, 300), upper_ring_delays, one_survey, [0.0])
  expect found.results.locations[0].status == Status.inconsistent.code()
}

test "one speed throughout and no delays give exactly the answers of process" (seed: u64) {
  var rng = random.new(seed)
  layout = if rng.chance(0.8) { copy sensors } else { ring(9, 0.05) }
  var event = record(layout, point_inside(edit rng).scale(1.2), seed)
  for sensor in 0..rng.below(5) {
    add_ringing(edit event.chunk(sensor, 600), 150.0 + 150.0 * rng.float(), 40.0)
  }

  speed = 4800.0 + 400.0 * rng.float()
  surveys = [survey_at(0.1, speed, speed), survey_at(0.8, speed, speed)]
  var found = surveyed_garbage(9, 1)
  found.fill(
    Setup { ..setup_with(layout), speed: F64.nan() },
    List.filled(9, 0.0),
    surveys,
    [rng.float()],
    event,
  )
  expect found.results.event_text(0)
    == run(Setup { ..setup_with(layout), speed }, event, 1).event_text(0)
}

test "locating by surveys names a wrong argument, and writes nothing" {
  (setup, times) = (two_ring_setup(), List.filled(5, 0.0))
  waveforms = times.flat_map(_ => traces_picked_at(high_crack))
  var found = surveyed_garbage(40, 5)
  expect found.fill(
    Setup { ..setup, height: 0.0 },
    no_delays,
    one_survey,
    times,
    waveforms,
  ) fails :height
  expect found.fill(setup, no_delays[1..], one_survey, times, waveforms) fails :delays
  expect found.fill(setup, no_delays[1..] + [F64.nan()], one_survey, times, waveforms) fails :delays
  bad_surveys: List<List<Survey>> = [
    [],
    [three_surveys[0], three_surveys[0]],
    [survey_at(0.0, 0.0, 4000.0)],
    [survey_at(0.0, 5000.0, F64.nan())],
  ]

  for surveys in bad_surveys {
    expect found.fill(setup, no_delays, surveys, times, waveforms) fails :surveys
  }

  expect found.fill(setup, no_delays, one_survey, times[1..], waveforms) fails :clock_times
  expect found.fill(setup, no_delays, one_survey, times, waveforms[1..]) fails :waveforms
  expect found == surveyed_garbage(40, 5)
  _ = found.speeds.pop()
  expect found.fill(setup, no_delays, one_survey, times, waveforms) fails :speeds
}

// The tests below measure surveys.

const eight_shots = List.filled_by(8, sensor => Shot { sensor, time: 2e-5 })

data Measured { picks: List<Pick>, timing_errors: List<TimingError>, measurement: Measurement }

// The picks of `eight_shots`.
fn shot_indexes() -> List<Int> {
  List.filled_by(64, trace => {
    (from, to) = (trace / 8, trace % 8)
    width = (two_rings[from] - two_rings[to]).xy().length()
    if from == to { return 200 }
    if from / 4 == to / 4 {
      return if width < 0.04 { 288 } else { 325 }
    }

    if width < 0.04 { 293 } else { 340 }
  })
}

fn Results.measure(
  edit self,
  setup: Setup,
  delays: [F64],
  shots: [Shot],
  waveforms: [F32],
) -> Measurement {
  measure_survey(setup, delays, shots, waveforms, edit @picks, edit @timing_errors)
}

fn measure(indexes: [Int], shots: [Shot], delays: [F64], setup: Setup) -> Measured {
  var results = garbage(indexes.size, 0)
  measurement = results.measure(setup, delays, shots, traces_picked_at(indexes))
  Measured { picks: results.picks, timing_errors: results.timing_errors, measurement }
}

// Measures as many of `eight_shots` as there are picks for.
fn measure_first_shots(indexes: [Int]) -> Measured {
  measure(indexes, eight_shots[..indexes.size / 8], no_delays, two_ring_setup())
}

fn Measured.gives(self, along: F64, across: F64, paths: Int) -> Bool {
  @measurement.status == Status.ok.code()
    and is_near_speeds(@measurement.speeds, Speeds { along, across }, 1.0)
    and @measurement.paths_used == paths
}

test "a survey gives both speeds, and a firing sensor's own pick isn't a path" {
  setup = Setup { ..two_ring_setup(), speed: each(5000.0, 0.0, F64.nan()) }
  found = measure(shot_indexes(), eight_shots, no_delays, setup)
  expect found.gives(5015.0, 4011.0, 56)
  expect found.picks.map(pick => pick.index) == shot_indexes()
  for own in 0..64 by 9 {
    expect found.timing_errors[own].seconds.is_nan() and found.timing_errors[own].is_used == 0
  }
}

test "a path is delayed at both of its ends" {
  var indexes = shot_indexes()
  for trace in 0..64 {
    indexes[trace] += 15 * (Int(trace / 8 >= 4) + Int(trace % 8 >= 4))
  }

  expect measure(indexes, eight_shots, upper_ring_delays, two_ring_setup())
    .gives(5015.0, 4011.0, 56)
}

test "a dead sensor and a late one don't move the speeds, or count in the RMS error" {
  var indexes = shot_indexes()
  late = [0, 1, 3, 4, 6, 7].map(shot => 8 * shot + 5)
  for trace in late { indexes[trace] += 40 }
  for other in 0..8 { (indexes[8 * other + 2], indexes[8 * 2 + other]) = (-1, -1) }

  found = measure_first_shots(indexes)
  expect found.gives(5015.0, 4011.0, 36)
  for trace in late {
    error = found.timing_errors[trace]
    expect error.is_used == 0 and error.seconds.is_near(4e-6, 5e-8)
  }

  var squares = 0.0
  for error in found.timing_errors {
    if error.is_used == 1 { squares += error.seconds.powi(2) }
  }

  expect found.measurement.rms_error.is_near((squares / 36.0).sqrt(), 1e-18)
}

test "one shot with five paths is enough" {
  expect measure_first_shots(shot_indexes()[..6] + [-1, -1]).gives(5016.0, 4010.0, 5)
}

test "one shot with five paths is ambiguous if four of them span under 30 degrees" {
  found = measure_first_shots([200, -1, -1, 288, 293, 340, 340, 293])
  expect found.measurement.status == Status.ambiguous.code()
}

test "a repeated shot's paths count again" {
  indexes: List<Int> = [200, -1, -1, 288, 293, 340, 340, 293]
  shot = eight_shots[0]
  once = measure(indexes, [shot], no_delays, two_ring_setup())
  expect once.measurement.status == Status.ambiguous.code()

  twice = measure(indexes + indexes, [shot, shot], no_delays, two_ring_setup())
  expect twice.gives(5008.0, 4018.0, 10)
}

test "with one working ring, a stray pick on the other gives no speeds" {
  all = shot_indexes()
  var indexes = List.filled_by(32, trace => if trace % 8 < 4 { all[trace] } else { -1 })
  indexes[4] = 600
  expect measure_first_shots(indexes).measurement.status == Status.ambiguous.code()
}

test "a refused survey keeps its picks, and has no number that could pass for a speed" {
  all = shot_indexes()
  (indexes, reason) = each(
    (List.filled(64, 220), Status.inconsistent),
    (List.filled_by(32, trace => if trace % 8 < 4 { all[trace] } else { -1 }), Status.ambiguous),
    (all[..5] + [-1, -1, -1], Status.too_few_picks),
    (List<Int>(), Status.too_few_picks),
  )

  Measured { picks, timing_errors, measurement } = measure_first_shots(indexes)
  Measurement { status, speeds, rms_error, paths_used } = measurement
  expect status == reason.code() and paths_used == 0
  expect [speeds.along, speeds.across, rms_error].all(number => number.is_nan())
  expect picks.map(pick => pick.index) == indexes
  expect timing_errors.all(error => error.seconds.is_nan() and error.is_used == 0)
}

const capped_ring = ring(8, 0.05) + [vec3(0.0, 0.0, 0.0), vec3(0.0, 0.0, 0.1)]

// The picks when each of `capped_ring` fires, and the top cap is 3 microseconds late.
fn late_cap_indexes() -> List<Int> {
  List.filled_by(100, trace => {
    (low, high) = (min(trace / 10, trace % 10), max(trace / 10, trace % 10))
    if low == high { return -1 }
    if high < 8 { return [248, 288, 315, 325, 315, 288, 248][high - low - 1] }
    if low == 8 { return 430 }
    if high == 8 { 318 } else { 348 }
  })
}

fn measure_capped_ring(indexes: [Int], top_delay: F64) -> Measured {
  shots = List.filled_by(10, sensor => Shot { sensor, time: 2e-5 })
  setup = Setup { ..two_ring_setup(), sensors: capped_ring }
  measure(indexes, shots, List.filled(9, 0.0) + [top_delay], setup)
}

test "with one ring, a late end cap can't be told from the other, so the survey is ambiguous" {
  Measured { picks, measurement, .. } = measure_capped_ring(late_cap_indexes(), 0.0)
  expect measurement.status == Status.ambiguous.code()
  expect measurement.speeds.along.is_nan() and measurement.speeds.across.is_nan()
  expect picks.map(pick => pick.index) == late_cap_indexes()
}

test "a late end cap does no harm if its delay is given, or if it's dead" {
  var indexes = late_cap_indexes()
  expect measure_capped_ring(indexes, 3e-6).gives(4993.0, 4010.0, 90)
  for other in 0..10 { (indexes[10 * other + 9], indexes[90 + other]) = (-1, -1) }
  expect measure_capped_ring(indexes, 0.0).gives(4990.0, 4011.0, 72)
}

test "with two rings, the other sensors outvote one that's late both ways" {
  var indexes = shot_indexes()
  for other in 0..7 {
    indexes[8 * other + 7] += 30
    indexes[56 + other] += 30
  }

  expect measure_first_shots(indexes).gives(5015.0, 4011.0, 42)
}

test "sensors may fire in any order, at any time and more than once, with any delays" (seed: u64) {
  var rng = random.new(seed)
  (speeds, delays) = (speeds_apart(edit rng), random_delays(8, edit rng))
  shots = List.filled_by(5, _ => Shot { sensor: rng.below(8), time: 2e-5 + 1e-4 * rng.float() })
  indexes = List.filled_by(40, trace => {
    (shot, sensor) = (shots[trace / 8], trace % 8)
    travel_time = true_travel_time(speeds, two_rings[shot.sensor], two_rings[sensor])
    arrival = shot.time + delays[shot.sensor] + travel_time + delays[sensor]
    (arrival / 1e-7).round().to_int() else panic("it's finite")
  })

  found = measure(indexes, shots, delays, two_ring_setup()).measurement
  expect found.paths_used == 35 and is_near_speeds(found.speeds, speeds, 50.0)
}

test "measuring a survey names a wrong argument, and writes nothing" {
  (setup, waveforms) = (two_ring_setup(), traces_picked_at(shot_indexes()))
  var results = garbage(64, 0)
  expect results.measure(
    Setup { ..setup, max_timing_error: 0.0 },
    no_delays,
    eight_shots,
    waveforms,
  ) fails :max_timing_error
  expect results.measure(setup, no_delays[1..], eight_shots, waveforms) fails :delays
  expect results.measure(setup, no_delays[1..] + [F64.nan()], eight_shots, waveforms) fails :delays
  for (sensor, time) in [(8, 2e-5), (-1, 2e-5), (7, F64.infinity()), (7, F64.nan())] {
    shots = eight_shots[..7] + [Shot { sensor, time }]
    expect results.measure(setup, no_delays, shots, waveforms) fails :shots
  }

  expect results.measure(setup, no_delays, eight_shots[1..], waveforms) fails :picks
  expect results.measure(setup, no_delays, eight_shots, waveforms[1..]) fails :waveforms
  expect results == garbage(64, 0)
  _ = results.timing_errors.pop()
  expect results.measure(setup, no_delays, eight_shots, waveforms) fails :timing_errors
}

// The tests below report cracks on a grid.

const scanned_crack: List<Int> = [277, 295, 290, 270, 264, 275, 251, 233]

fn grid_setup(grid_step: F64) -> Setup { Setup { ..two_ring_setup(), grid_step } }

fn run_on_grid(indexes: [Int], grid_step: F64) -> Results {
  run(grid_setup(grid_step), traces_picked_at(indexes), 1)
}

test "a grid rounds a crack's position and keeps its time, and the RMS error follows" {
  (step, summary) = each(
    (0.0, "(5.39, -10.57, 61.42) mm at 19.99 us, 8 sensors, rms 0.019 us"),
    (-0.0, "(5.39, -10.57, 61.42) mm at 19.99 us, 8 sensors, rms 0.019 us"),
    (1e-320, "(5.39, -10.57, 61.42) mm at 19.99 us, 8 sensors, rms 0.019 us"),
    (5e-4, "(5.50, -10.50, 61.50) mm at 19.99 us, 8 sensors, rms 0.026 us"),
    (1e-3, "(5.00, -11.00, 61.00) mm at 19.99 us, 8 sensors, rms 0.081 us"),
  )

  location = run_on_grid(scanned_crack, step).locations[0]
  expect location.status == Status.ok.code() and summarize(location) == summary
}

test "a timing error is measured from the grid point, even if its sensor is dropped" {
  kept = run_on_grid(scanned_crack, 1e-3).timing_errors[3]
  expect kept.is_used == 1 and kept.seconds.is_near(0.13e-6, 0.005e-6)

  var indexes = copy scanned_crack
  indexes[3] = 310
  Results { timing_errors, locations, .. } = run_on_grid(indexes, 1e-3)
  expect summarize(locations[0]) == "(5.00, -11.00, 61.00) mm at 19.99 us, 7 sensors, rms 0.070 us"
  expect timing_errors[3].is_used == 0 and timing_errors[3].seconds.is_near(4.14e-6, 0.005e-6)
}

test "a sensor that agrees with the fit but not with its grid point isn't used" {
  var indexes = copy scanned_crack
  indexes[3] = 272
  expect run_on_grid(indexes, 0.0).locations[0].sensors_used == 8

  Results { timing_errors, locations, .. } = run_on_grid(indexes, 4e-3)
  expect locations[0].sensors_used == 7 and timing_errors[3].is_used == 0
}

test "a sensor that the fit dropped is used if it agrees with the grid point" {
  var indexes = copy scanned_crack
  indexes[2] = 296
  fitted = run_on_grid(indexes, 0.0)
  expect rounds_to(fitted.locations[0], vec3(5.37, -10.57, 61.4))
  expect fitted.locations[0].sensors_used == 7
  dropped = fitted.timing_errors[2]
  expect dropped.is_used == 0 and dropped.seconds.is_near(0.62e-6, 0.005e-6)

  Results { timing_errors, locations, .. } = run_on_grid(indexes, 2e-3)
  expect rounds_to(locations[0], vec3(6.0, -10.0, 62.0)) and locations[0].sensors_used == 8
  expect locations[0].rms_error.is_near(0.2e-6, 0.0005e-6)
  expect timing_errors[2].is_used == 1 and timing_errors[2].seconds.is_near(0.48e-6, 0.005e-6)
}

test "a grid point that only four sensors agree with isn't reported" {
  expect is_refused(run_on_grid(scanned_crack, 7e-3).locations[0], :inconsistent)
}

test "a grid point on the top is inside, though 102 steps come to just over the height" {
  event = traces_picked_at([345, 356, 362, 352, 276, 297, 293, 270])
  location = run(Setup { ..grid_setup(1e-3), height: 0.102 }, event, 1).locations[0]
  expect summarize(location) == "(13.00, -3.00, 102.00) mm at 19.97 us, 8 sensors, rms 0.058 us"
  expect location.position.z <= 0.102

  shorter = Setup { ..grid_setup(1e-3), height: 0.1019999 }
  expect is_refused(run(shorter, event, 1).locations[0], :outside_sample)
}

test "a grid point on the wall is inside, though its steps come to just over the radius" {
  layout = two_rings.map(sensor => vec3(0.6 * sensor.x, 0.6 * sensor.y, sensor.z))
  setup = Setup { ..grid_setup(1e-3), radius: 0.015, sensors: layout }
  event = traces_picked_at([266, 263, 280, 282, 220, 244, 263, 249])
  location = run(setup, event, 1).locations[0]
  expect summarize(location) == "(9.00, 12.00, 60.00) mm at 19.99 us, 8 sensors, rms 0.035 us"
  expect location.position.x.hypot(location.position.y) <= 0.015

  narrower = Setup { ..setup, radius: 0.0149999 }
  expect is_refused(run(narrower, event, 1).locations[0], :outside_sample)
}

test "locating by surveys reports on the grid too" {
  event = traces_picked_at([335, 346, 357, 346, 284, 311, 311, 284])
  var found = surveyed_garbage(16, 2)
  found.fill(grid_setup(1e-3), upper_ring_delays, one_survey, [0.0, F64.nan()], event + event)
  locations = found.results.locations
  expect summarize(locations[0]) == "(10.00, 0.00, 95.00) mm at 19.93 us, 8 sensors, rms 0.051 us"
  expect is_refused(locations[1], :bad_time)
  expect found.speeds[0] == one_survey[0].speeds
}

test "on a grid, a refused event still has no position" {
  (index, reason) = each((300, Status.inconsistent), (-1, Status.too_few_picks))
  expect is_refused(run_on_grid(List.filled(8, index), 1e-3).locations[0], reason)
}

test "a grid has no effect on measuring a survey" {
  indexes = shot_indexes()[..6] + [-1, -1]
  found = measure(indexes, eight_shots[..1], no_delays, grid_setup(1e-3))
  expect found.gives(5016.0, 4010.0, 5)
  expect "{found}" == "{measure_first_shots(indexes)}"
}

// The tests below compare the three calls.

test "all three calls pick alike" {
  var event = traces_picked_at([-1, 295, -1, 270, 264, 275, 251, 233])
  event.chunk(1, 2048)[1000] = F32.nan()
  event.chunk(2, 2048).copy_from(alternating(2048))
  absent =
    [Status.flat, :not_finite, :no_arrival].map(why => Pick { status: why.code(), index: -1 })
  picks = absent + [270, 264, 275, 251, 233].map(index => Pick { status: Status.ok.code(), index })

  plain = run(two_ring_setup(), event, 1)
  location = plain.locations[0]
  expect plain.picks == picks
  expect rounds_to(location, vec3(5.37, -10.67, 61.51)) and location.sensors_used == 5

  var surveyed = surveyed_garbage(16, 2)
  surveys = [survey_at(0.0, 5000.0, 5000.0)]
  surveyed.fill(two_ring_setup(), no_delays, surveys, [0.0, F64.nan()], event + event)
  expect surveyed.results.picks == picks + picks
  expect surveyed.results.locations[0] == location
  expect is_refused(surveyed.results.locations[1], :bad_time)

  var fired = garbage(8, 0)
  measurement = fired.measure(two_ring_setup(), no_delays, [Shot { sensor: 7, time: 2e-5 }], event)
  expect fired.picks == picks and measurement.status == Status.too_few_picks.code()
}

test "of several wrong arguments, a call names the first one that it doesn't ignore" {
  wrong = Setup { ..two_ring_setup(), speed: F64.nan(), max_timing_error: 0.0, grid_step: -1.0 }
  (setup, named_by_process, named_by_others) = each(
    (wrong, BadArgument.speed, BadArgument.max_timing_error),
    (Setup { ..wrong, max_timing_error: 5e-7 }, BadArgument.speed, BadArgument.grid_step),
    (Setup { ..two_ring_setup(), speed: F64.nan() }, BadArgument.speed, BadArgument.delays),
    (Setup { ..wrong, height: 0.0 }, BadArgument.height, BadArgument.height),
  )

  (delays, event) = (no_delays[..7], traces_picked_at(scanned_crack))
  var found = surveyed_garbage(8, 1), named = List<BadArgument>()
  found.results.fill(setup, event) catch fault { named.push(fault) }
  found.fill(setup, delays, one_survey, [0.0], event) catch fault { named.push(fault) }
  _ = found.results.measure(setup, delays, eight_shots[..1], event) catch fault {
    named.push(fault)
  }

  expect named == [named_by_process, named_by_others, named_by_others]
}

test "each call names a wrong grid step, and writes nothing" {
  setup = grid_setup(each(-1e-3, -5e-324, F64.nan(), F64.infinity(), -F64.infinity()))
  event = traces_picked_at(scanned_crack)
  var found = surveyed_garbage(8, 1)
  expect found.results.fill(setup, event) fails :grid_step
  expect found.fill(setup, no_delays, one_survey, [0.0], event) fails :grid_step
  expect found.results.measure(setup, no_delays, eight_shots[..1], event) fails :grid_step
  expect found == surveyed_garbage(8, 1)
}
