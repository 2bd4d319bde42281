import ./synthetic {
  Lab, add_ringing, crack_index, crack_time, record, rings, setup_with, speed, true_index,
  white_noise,
}

const crack = vec3(0.005, -0.01, 0.06)
const sensors = rings(4)

fn analyze_uniform(setup: Setup, event: [F32]) -> EventReport {
  analyze(setup, setup.uniform_acoustics(), event)
}

// The first three channels are dead, corrupt and unplugged, and the fourth hears something else.
fn damaged_event() -> List<F32> {
  var event = record(sensors, crack, 1)
  event.chunk(0, 600).fill(3.0)
  event[700] = F32.nan()
  event.chunk(2, 600).copy_from(white_noise(600, 9))
  add_ringing(edit event.chunk(3, 600), 150.0, 40.0)
  event
}

test "a clean event is picked and located from all of its sensors" {
  EventReport { picks, timing_errors, location } =
    analyze_uniform(setup_with(sensors), record(sensors, crack, 1))
  expect every sensor, pick in picks {
    pick.status == Status.ok.code()
      and F64(pick.index).is_near(true_index(sensors[sensor], crack), 2.0)
  }

  expect location.status == Status.ok.code()
  expect (location.position - crack).length() < 0.001
  expect location.time.is_near(crack_time, 2e-7)
  expect location.sensors_used == 12
  expect timing_errors.all(error => error.is_used == 1)
}

test "each absent pick has its reason, and no timing error" {
  report = analyze_uniform(setup_with(sensors), damaged_event())
  (sensor, reason) = each((0, Status.flat), (1, Status.not_finite), (2, Status.no_arrival))
  expect report.picks[sensor] == Pick { status: reason.code(), index: -1 }
  expect report.timing_errors[sensor].seconds.is_nan() and report.timing_errors[sensor].is_used == 0
}

test "a dropped sensor keeps its pick and its timing error, but isn't in the RMS" {
  EventReport { picks, timing_errors, location } =
    analyze_uniform(setup_with(sensors), damaged_event())
  expect (location.position - crack).length() < 0.001
  expect location.sensors_used == 8
  expect timing_errors.map(error => error.is_used) == [0, 0, 0, 0, 1, 1, 1, 1, 1, 1, 1, 1]

  var squares = 0.0
  for sensor in 3..12 {
    arrival = location.time + (sensors[sensor] - location.position).length() / speed
    error = F64(picks[sensor].index) * 1e-7 - arrival
    expect timing_errors[sensor].seconds.is_near(error, 1e-15)
    if sensor > 3 { squares += error * error }
  }

  expect location.rms_error.is_near((squares / 8.0).sqrt(), 1e-15)
}

test "a refused event keeps its picks, and has no number that could pass for a location" {
  (layout, source, reason) = each(
    (copy sensors[..4], crack, Status.too_few_picks),
    (copy sensors[..], vec3(0.0, 0.0, 0.11), Status.outside_sample),
    (synthetic.ring(8, 0.03), vec3(0.01, 0.0, 0.05), Status.ambiguous),
  )

  EventReport { picks, timing_errors, location } =
    analyze_uniform(setup_with(layout), record(layout, source, 1))
  expect location.status == reason.code() and location.sensors_used == 0
  Point { x, y, z } = location.position
  expect [x, y, z, location.time, location.rms_error].all(number => number.is_nan())
  expect picks.all(pick => pick.status == Status.ok.code())
  expect timing_errors.all(error => error.seconds.is_nan() and error.is_used == 0)
}

test "an event whose picks disagree is inconsistent" {
  layout = [sensors[0], sensors[2], sensors[5], sensors[9], sensors[11]]
  var event = record(layout, crack, 1)
  add_ringing(edit event.chunk(0, 600), 130.0, 40.0)
  expect analyze_uniform(setup_with(layout), event).location.status == Status.inconsistent.code()
}

test "in every lab, a recording gives its crack's place and time" {
  lab = each(Lab.all)
  layout = lab.sensors()
  event = record(layout, lab.place(crack), 0, lab)
  location = analyze_uniform(setup_with(layout, lab), event).location
  expect location.status == Status.ok.code() and location.sensors_used == 12
  expect (location.position - lab.place(crack)).length() < 2.0 * lab.step()
  expect (location.time / lab.interval).is_near(crack_index, 2.0)
  expect location.rms_error < lab.interval
}

test "an event is picked with its setup's settings" {
  setup = Setup { ..setup_with(sensors), picker: picking.Picker { threshold: 100.0 } }
  picks = analyze_uniform(setup, record(sensors, crack, 1)).picks
  expect picks.all(pick => pick.status == Status.no_arrival.code())
}

test "a status keeps its number, which C may have saved" {
  saved = [
    Status.ok,
    :not_finite,
    :flat,
    :no_arrival,
    :too_few_picks,
    :inconsistent,
    :outside_sample,
    :ambiguous,
    :bad_time,
  ]
  expect every number, status in saved { Int(status.code()) == number }
}
