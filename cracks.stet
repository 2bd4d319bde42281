// Locates cracks in a rock cylinder, from the waveforms of the sensors around it.

// A panic would abort the program that keeps the recorder.
must not panic

import ./acoustics { Acoustics, Speeds, unknown_speeds }
import ./history { Survey }
import ./reporting { Location, Pick, EventReport, TimingError }
import ./setup { BadArgument, Setup }
import ./surveying { Measurement, Picked, Shot }

// Picks and locates a batch of events, which has as many events as `locations` has items.
//
// Sample i of sensor s in event e is waveforms[(e * sensor count + s) * trace_size + i]. That
// trace's results go in picks and timing_errors, at e * sensor count + s.
//
// It fails, and writes nothing, only if the setup or an array's size is wrong. Otherwise it fills
// every item of the three arrays, which needn't be initialized, and a bad event just gets a status.
export fn process(
  setup: Setup,
  waveforms: [F32],
  edit picks: [Pick],
  edit timing_errors: [TimingError],
  edit locations: [Location],
) fails BadArgument {
  spec sensors = setup.sensors.size

  claim terminates

  // What's in the waveforms never makes the call fail.
  claim succeeds
    == (setup.find_error() is none
      and picks.size == locations.size * sensors
      and timing_errors.size == picks.size
      and waveforms.size == picks.size * setup.trace_size)
  claim if fails {
    identical(picks, old picks)
      and identical(timing_errors, old timing_errors)
      and identical(locations, old locations)
  }

  // Each event's results come from the setup and its own waveforms, and from nothing else.
  claim if succeeds {
    every event in 0..locations.size {
      traces = waveforms.chunk(event, sensors * setup.trace_size)
      report = reporting.analyze(setup, setup.uniform_acoustics(), traces)
      has_report(setup, event, report, picks, timing_errors, locations)
    }
  }

  if setup.find_error() is some(error) { fail error }
  check_sizes(setup, locations.size, waveforms, picks, timing_errors)

  sensor_count = setup.sensors.size
  acoustics = setup.uniform_acoustics()
  for event in 0..locations.size {
    traces = waveforms.chunk(event, sensor_count * setup.trace_size)
    report = reporting.analyze(setup, acoustics, traces)
    picks.chunk(event, sensor_count).copy_from(report.picks)
    timing_errors.chunk(event, sensor_count).copy_from(report.timing_errors)
    locations[event] = report.location
  }
}

// Picks and locates a batch of events as `process` does, but by the speeds that the surveys give
// for each event's time on the test's clock. The setup's speed is ignored.
//
// `delays` has the seconds that each sensor adds to what it hears. There has to be a survey, and
// their times have to strictly increase. `clock_times` has each event's time, in any order, and
// `speeds` gets each event's speeds, even if it's refused. They're NaN if its time isn't finite.
export fn process_with_surveys(
  setup: Setup,
  delays: [F64],
  surveys: [Survey],
  clock_times: [F64],
  waveforms: [F32],
  edit picks: [Pick],
  edit timing_errors: [TimingError],
  edit locations: [Location],
  edit speeds: [Speeds],
) fails BadArgument {
  spec sensors = setup.sensors.size

  claim terminates

  // What's in the waveforms or the clock times never makes the call fail.
  claim succeeds
    == (setup.find_error_ignoring_speed(delays) is none
      and history.is_history(surveys)
      and clock_times.size == locations.size
      and speeds.size == locations.size
      and picks.size == locations.size * sensors
      and timing_errors.size == picks.size
      and waveforms.size == picks.size * setup.trace_size)
  claim if fails {
    identical(picks, old picks)
      and identical(timing_errors, old timing_errors)
      and identical(locations, old locations)
      and identical(speeds, old speeds)
  }

  // No event's results depend on another's waveforms or clock time.
  claim if succeeds {
    every event in 0..locations.size {
      traces = waveforms.chunk(event, sensors * setup.trace_size)
      (report, due) = analyze_at(setup, delays, surveys, clock_times[event], traces)
      has_report(setup, event, report, picks, timing_errors, locations)
        and identical(speeds[event], due)
    }
  }

  if setup.find_error_ignoring_speed(delays) is some(error) { fail error }
  if not history.is_valid(surveys) { fail :surveys }
  check_sizes(setup, locations.size, waveforms, picks, timing_errors)
  if clock_times.size != locations.size { fail :clock_times }
  if speeds.size != locations.size { fail :speeds }

  sensor_count = setup.sensors.size
  for event in 0..locations.size {
    traces = waveforms.chunk(event, sensor_count * setup.trace_size)
    (report, event_speeds) = analyze_at(setup, delays, surveys, clock_times[event], traces)
    picks.chunk(event, sensor_count).copy_from(report.picks)
    timing_errors.chunk(event, sensor_count).copy_from(report.timing_errors)
    locations[event] = report.location
    speeds[event] = event_speeds
  }
}

fn analyze_at(
  setup: Setup,
  delays: [F64],
  surveys: [Survey],
  clock_time: F64,
  event: [F32],
) -> (EventReport, Speeds) {
  proved require setup.can_pick(), history.is_history(surveys)
  require delays.size == setup.sensors.size
  require i128(event.size) == i128(setup.sensors.size) * i128(setup.trace_size)

  claim result.0.picks.size == setup.sensors.size
  claim result.0.timing_errors.size == setup.sensors.size

  // The surveys affect an event only through the speeds that are reported for it.
  claim if clock_time.is_finite() {
    identical(result.1, history.speeds_at(surveys, clock_time))
      and identical(
        result.0,
        reporting.analyze(setup, Acoustics { speeds: result.1, delays }, event),
      )
  } else {
    result.1.along.is_nan()
      and result.1.across.is_nan()
      and identical(result.0, reporting.refuse_untimed(setup, event))
  }

  if not clock_time.is_finite() {
    return (reporting.refuse_untimed(setup, event), unknown_speeds)
  }

  speeds = history.speeds_at(surveys, clock_time)
  (reporting.analyze(setup, Acoustics { speeds, delays }, event), speeds)
}

// With one speed throughout and no delays, an event's report is the one that `process` gives.
pub proof fn one_speed_changes_nothing(
  setup: Setup,
  surveys: [Survey],
  clock_time: F64,
  event: [F32],
) {
  require setup.can_pick(), history.is_history(surveys), clock_time.is_finite()
  require event.size == setup.sensors.size * setup.trace_size
  require every survey in surveys {
    survey.speeds.along == setup.speed and survey.speeds.across == setup.speed
  }

  spec uniform = setup.uniform_acoustics()

  claim identical(
    analyze_at(setup, uniform.delays, surveys, clock_time, event).0,
    reporting.analyze(setup, uniform, event),
  )

  prove history.speeds_at(surveys, clock_time) == uniform.speeds
}

// Measures the rock's two speeds from a survey's shots. The setup's speed is ignored.
//
// `delays` has the seconds that each sensor adds to what it hears or sends. The waveforms, picks
// and timing errors are laid out as for `process`, with a shot in place of each event. Each pick
// but the firing sensor's own is a path.
//
// If it fails, it writes nothing. A survey that gives no speeds just gets a status.
export fn measure_survey(
  setup: Setup,
  delays: [F64],
  shots: [Shot],
  waveforms: [F32],
  edit picks: [Pick],
  edit timing_errors: [TimingError],
) -> Measurement fails BadArgument {
  spec sensors = setup.sensors.size

  claim terminates

  // What's in the waveforms never makes the call fail.
  claim succeeds
    == (setup.find_error_ignoring_speed(delays) is none
      and (every shot in shots { 0 <= shot.sensor < sensors and shot.time.is_finite() })
      and picks.size == shots.size * sensors
      and timing_errors.size == picks.size
      and waveforms.size == picks.size * setup.trace_size)
  claim if fails {
    identical(picks, old picks) and identical(timing_errors, old timing_errors)
  }

  claim if succeeds { picks == reporting.pick_traces(setup, picks.size, waveforms) }
  claim if succeeds {
    report = Picked { setup, delays, shots, picks }.report()
    identical(timing_errors, report.timing_errors) and identical(result, report.measurement)
  }

  if setup.find_error_ignoring_speed(delays) is some(error) { fail error }
  if not shots.all(shot => shot.suits(setup)) { fail :shots }
  check_sizes(setup, shots.size, waveforms, picks, timing_errors)

  picks.copy_from(reporting.pick_traces(setup, picks.size, waveforms))
  report = Picked { setup, delays, shots, picks }.report()
  timing_errors.copy_from(report.timing_errors)
  report.measurement
}

fn check_sizes(
  setup: Setup,
  events: Size,
  waveforms: [F32],
  picks: [Pick],
  timing_errors: [TimingError],
) fails BadArgument {
  trace_count = events.checked_mul(setup.sensors.size)
  if trace_count != picks.size { fail :picks }
  if trace_count != timing_errors.size { fail :timing_errors }
  if picks.size.checked_mul(setup.trace_size) != waveforms.size { fail :waveforms }
}

// Says whether the caller's arrays hold this report in the event's place.
spec fn has_report(
  setup: Setup,
  event: Int,
  report: EventReport,
  picks: [Pick],
  timing_errors: [TimingError],
  locations: [Location],
) -> Bool {
  sensors = setup.sensors.size
  identical(picks.chunk(event, sensors), report.picks)
    and identical(timing_errors.chunk(event, sensors), report.timing_errors)
    and identical(locations[event], report.location)
}
