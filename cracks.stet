// Locates cracks in a rock cylinder, from the waveforms of the sensors around it.

// A panic would abort the program that keeps the recorder.
must not panic

import ./reporting { Location, Pick, TimingError }
import ./setup { BadArgument, Setup }

// Picks and locates a batch of events, which has as many events as `locations` has items.
//
// Sample i of sensor s in event e is waveforms[(e * sensor count + s) * trace_size + i]. That
// trace's results go in picks and timing_errors, at e * sensor count + s.
//
// It fails, and writes nothing, only if the setup or an array's size is wrong. Otherwise it fills
// every item of the three arrays, which needn't be initialized, and a bad event just gets a status.
export fn process(
  setup: Setup,
  waveforms: [F32],
  edit picks: [Pick],
  edit timing_errors: [TimingError],
  edit locations: [Location],
) fails BadArgument {
  spec sensors = setup.sensors.size

  claim terminates

  // What's in the waveforms never makes the call fail.
  claim succeeds
    == (setup.find_error() is none
      and picks.size == locations.size * sensors
      and timing_errors.size == picks.size
      and waveforms.size == picks.size * setup.trace_size)
  claim if fails {
    identical(picks, old picks)
      and identical(timing_errors, old timing_errors)
      and identical(locations, old locations)
  }

  // Each event's results come from the setup and its own waveforms, and from nothing else.
  claim if succeeds {
    every event in 0..locations.size {
      has_report(setup, waveforms, event, picks, timing_errors, locations)
    }
  }

  if setup.find_error() is some(error) { fail error }

  sensor_count = setup.sensors.size
  trace_count = locations.size.checked_mul(sensor_count)
  if trace_count != picks.size { fail :picks }
  if trace_count != timing_errors.size { fail :timing_errors }
  if picks.size.checked_mul(setup.trace_size) != waveforms.size { fail :waveforms }

  acoustics = setup.uniform_acoustics()
  for event in 0..locations.size {
    traces = waveforms.chunk(event, sensor_count * setup.trace_size)
    report = reporting.analyze(setup, acoustics, traces)
    picks.chunk(event, sensor_count).copy_from(report.picks)
    timing_errors.chunk(event, sensor_count).copy_from(report.timing_errors)
    locations[event] = report.location
  }
}

spec fn has_report(
  setup: Setup,
  waveforms: [F32],
  event: Int,
  picks: [Pick],
  timing_errors: [TimingError],
  locations: [Location],
) -> Bool {
  sensors = setup.sensors.size
  traces = waveforms.chunk(event, sensors * setup.trace_size)
  report = reporting.analyze(setup, setup.uniform_acoustics(), traces)
  identical(picks.chunk(event, sensors), report.picks)
    and identical(timing_errors.chunk(event, sensors), report.timing_errors)
    and identical(locations[event], report.location)
}
