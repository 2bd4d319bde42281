import vectors { vec3 }
import ./reporting { Status }
import ./synthetic {
  add_drift, add_ringing, alternating, noise, record, ring, rings, setup_with, two_rings,
}

const sensors = rings(3)
const event_size = 9 * 600
const sources = [vec3(0.005, -0.01, 0.06), vec3(0.0, 0.0, 0.05), vec3(-0.015, 0.0, 0.025)]

data Results { picks: List<Pick>, timing_errors: List<TimingError>, locations: List<Location> }

// Arrays as malloc might give them.
fn garbage(traces: Size, events: Size) -> Results {
  position = vec3(9.0, 9.0, 9.0)
  location = Location { status: 99, position, time: 9.0, rms_error: 9.0, sensors_used: -9 }
  Results {
    picks: List.filled(traces, Pick { status: 99, index: -99 }),
    timing_errors: List.filled(traces, TimingError { seconds: 9.0, is_used: 99 }),
    locations: List.filled(events, location),
  }
}

fn Results.fill(edit self, setup: Setup, waveforms: [F32]) {
  process(setup, waveforms, edit @picks, edit @timing_errors, edit @locations)
}

fn run(setup: Setup, waveforms: [F32], events: Size) -> Results {
  var results = garbage(events * setup.sensors.size, events)
  results.fill(setup, waveforms)
  results
}

// Prints every number exactly, so that results can be compared although they hold NaNs.
fn Results.event_text(self, event: Size) -> Text {
  "{@picks.chunk(event, 9)} {@timing_errors.chunk(event, 9)} {@locations[event]}"
}

fn batch() -> List<F32> { sources.flat_map(source => record(sensors, source, 1)) }

test "each event of a batch is located in its own place" {
  results = run(setup_with(sensors), batch(), 3)
  expect every event, location in results.locations {
    location.status == Status.ok.code() and (location.position - sources[event]).length() < 0.001
  }
}

test "a bad event changes nothing for the others, which come out as they do alone" {
  bad = each(0..3)
  var waveforms = batch()
  waveforms.chunk(bad, event_size).copy_from(
    each(
      List.filled(event_size, F32.nan()),
      List.filled(event_size, F32(0.0)),
      noise(event_size, 1).map(sample => sample * 3e38),
      record(sensors, vec3(0.0, 0.0, 0.12), 1),
    )
  )

  results = run(setup_with(sensors), waveforms, 3)
  expect results.locations[bad].status != Status.ok.code()
  for event in 0..3 {
    alone = run(setup_with(sensors), waveforms.chunk(event, event_size), 1)
    expect results.event_text(event) == alone.event_text(0)
  }
}

test "a batch may have no events, or no sensors" {
  expect run(setup_with(sensors), [], 0) == garbage(0, 0)
  expect run(setup_with(sensors[..0]), [], 1).locations[0].status == Status.too_few_picks.code()
}

test "a wrong size or setup is named, and nothing is written" {
  good = setup_with(sensors)
  var results = garbage(27, 3)
  expect results.fill(Setup { ..good, speed: 0.0 }, batch()) fails :speed
  expect results.fill(good, batch()[1..]) fails :waveforms
  expect results.fill(Setup { ..good, trace_size: 1 << 56 }, batch()) fails :waveforms
  expect results.fill(setup_with(sensors[1..]), batch()) fails :picks
  expect results == garbage(27, 3)
  _ = results.timing_errors.pop()
  expect results.fill(good, batch()) fails :timing_errors
}

test "four sensors don't become five if one is listed at both 0 and 360 degrees" {
  layout = ring(2, 0.03) + ring(2, 0.07, 0.25) + ring(1, 0.03, 1.0)
  expect run(setup_with(layout), record(layout, sources[0], 1), 1) fails :sensors
}

test "a burst on every channel of two rings keeps its picks, and gets no location" {
  waveforms = [299, 301, 300, 300, 301, 299, 300, 300].flat_map(start => {
    var trace = List.filled(600, F32(0.0))
    add_ringing(edit trace, F64(start) - 0.5, 60.0)
    trace
  })

  results = run(setup_with(two_rings), waveforms, 1)
  expect results.picks.map(pick => pick.index) == [299, 301, 300, 300, 301, 299, 300, 300]
  expect results.locations[0].status == Status.inconsistent.code()
}

test "a drift on every channel gives no picks, and no location" {
  var trace = alternating(2048)
  add_drift(edit trace, 30.0)
  setup = Setup { ..setup_with(two_rings), trace_size: 2048 }
  results = run(setup, two_rings.flat_map(_ => trace), 1)
  expect results.picks == List.filled(8, Pick { status: Status.no_arrival.code(), index: -1 })
  expect results.locations[0].status == Status.too_few_picks.code()
}
