// Turns one event's waveforms into the records that C is given.
//
// The records hold only plain numbers. A variant's tag would be tested as C's array came in, so an
// array that was fresh from malloc could abort the host.

must not panic

import math
import vectors { vec3 }
import ./acoustics { Acoustics }
import ./grid
import ./interference
import ./locating { Crack, EventRefusal }
import ./picking { Onset }
import ./setup { Point, Setup, is_in_sample }

// The values of a pick's status, a location's and a survey's. Add new ones at the end, since C may
// have saved their numbers.
pub table Status | description: Str {
  ok             | "ok"
  not_finite     | "the trace has a NaN or an infinity"
  flat           | "the trace never changes"
  no_arrival     | "the trace never rises above its noise"
  too_few_picks  | "fewer than five sensors have a pick"
  inconsistent   | "too few of the picks agree on a source"
  outside_sample | "the source is outside the sample"
  ambiguous      | "the picks fit more than one place"
  bad_time       | "the event's clock time isn't finite"
}

// Says what a status means, in a few words.
export fn Status.describe(self) -> Str { @description }

// Says what a survey's status means, in a few words.
export fn Status.describe_survey(self) -> Str {
  match self {
    :too_few_picks => "there are fewer than five paths"
    :inconsistent => "too few of the paths agree on the speeds"
    :ambiguous => "the paths' angles to the axis are too much alike, or other speeds fit as well"
    else => @description
  }
}

pub fn Status.code(self) -> u8 { u8(Int(self)) }

// Where one trace changes from noise to signal.
pub data Pick {
  // A Status: ok, or else not_finite, flat or no_arrival.
  status: u8,
  // The first sample of the signal, counting from 0. It's -1 unless the status is ok.
  index: Int,
}

// How well one sensor's pick agrees with its event's location, or with its survey's speeds.
pub data TimingError {
  // The pick's time less the fitted arrival's. It's NaN if there's no pick or no fit, and for the
  // sensor that fired a shot.
  seconds: F64,
  // This is 1 if the fit rests on this pick, and otherwise 0.
  is_used: u8,
}

// Where and when one crack occurred. Unless the status is ok, the floats are NaN and the count
// is 0.
pub data Location {
  // A Status: ok, or else too_few_picks, inconsistent, outside_sample, ambiguous or bad_time.
  status: u8,
  position: Point,
  // In seconds from the first sample of the event's traces.
  time: F64,
  // The root mean square of the used sensors' timing errors, in seconds.
  rms_error: F64,
  sensors_used: Int,
}

// One event's results, with a pick and a timing error for each sensor.
pub data EventReport { picks: List<Pick>, timing_errors: List<TimingError>, location: Location }

table absence_status(absence: picking.Absence) -> Status {
  :not_finite => :not_finite
  :flat       => :flat
  :no_arrival => :no_arrival
}

table refusal_status(refusal: EventRefusal) -> Status {
  :too_few_picks  => :too_few_picks
  :inconsistent   => :inconsistent
  :outside_sample => :outside_sample
  :ambiguous      => :ambiguous
}

pub const no_timing_error = TimingError { seconds: F64.nan(), is_used: 0 }

// The rules below are written from the spec, and are kept apart from the code that has to keep
// them.

spec fn Pick.is_valid(self, trace_size: Int) -> Bool {
  if @status == Status.ok.code() { return 0 <= @index < trace_size }
  @index == -1 and [Status.not_finite, :flat, :no_arrival].any(reason => @status == reason.code())
}

spec fn Pick.is_true_of(self, picker: picking.Picker, trace: [F32]) -> Bool {
  opaque

  if picking.is_corrupt(trace) { return @status == Status.not_finite.code() }
  if picking.is_flat(trace) { return @status == Status.flat.code() }
  if picker.hears_nothing_before(trace, trace.size) { return @status == Status.no_arrival.code() }
  @status == Status.ok.code() and picker.hears_nothing_before(trace, @index)
}

// Says whether this pick is within the timing limit of the instant that comes one limit after
// `first`. Any other instant can move later, and lose no pick, until it's one of those. A pick
// that's just at the limit counts, however its time was rounded.
spec fn Pick.shares_instant(self, setup: Setup, first: Pick) -> Bool {
  @status == Status.ok.code()
    and 0 <= first.index <= @index
    and F64(@index - first.index) * setup.sample_interval
      <= 2.0 * setup.max_timing_error * (1.0 + 2e-15)
}

pub spec fn TimingError.is_blank(self) -> Bool { @seconds.is_nan() and @is_used == 0 }

spec fn Location.is_blank(self) -> Bool {
  @sensors_used == 0
    and @time.is_nan()
    and @rms_error.is_nan()
    and @position.x.is_nan()
    and @position.y.is_nan()
    and @position.z.is_nan()
}

spec fn Location.tells(self, outcome: locating.EventOutcome) -> Bool {
  match outcome {
    :located(crack) => {
      @status == Status.ok.code()
        and identical(@position, crack.position)
        and identical(@time, crack.time)
    }
    :refused(:too_few_picks) => @status == Status.too_few_picks.code()
    :refused(:inconsistent) => @status == Status.inconsistent.code()
    :refused(:outside_sample) => @status == Status.outside_sample.code()
    :refused(:ambiguous) => @status == Status.ambiguous.code()
  }
}

spec fn EventReport.has_right_timing_error(
  self,
  setup: Setup,
  acoustics: Acoustics,
  sensor: Int,
) -> Bool {
  pick = @picks[sensor]
  reported = @timing_errors[sensor]
  if pick.status != Status.ok.code() or @location.status != Status.ok.code() {
    return reported.is_blank()
  }

  travel_time = acoustics.speeds.travel_time(setup.sensors[sensor] - @location.position)
  delay = acoustics.delays[sensor]
  error = F64(pick.index) * setup.sample_interval - delay - (@location.time + travel_time)
  identical(reported.seconds, error)
    and reported.is_used == if error.abs() <= setup.max_timing_error { 1 } else { 0 }
}

// An event is each sensor's trace, one after the other.
pub fn analyze(setup: Setup, acoustics: Acoustics, event: [F32]) -> EventReport {
  proved require setup.can_pick()
  require acoustics.delays.size == setup.sensors.size
  require i128(event.size) == i128(setup.sensors.size) * i128(setup.trace_size)
  spec picked = result.picks.count(pick => pick.status == Status.ok.code())

  claim result.picks.size == setup.sensors.size
  claim result.timing_errors.size == setup.sensors.size

  // Every pick is a valid sample index, or is marked absent with a reason.
  claim every pick in result.picks { pick.is_valid(setup.trace_size) }

  // Each pick's status is true of that sensor's own trace.
  claim every sensor, pick in result.picks {
    pick.is_true_of(setup.picker, event.chunk(sensor, setup.trace_size))
  }

  // No location comes from fewer than five sensors, or lies outside the sample.
  claim result.location.sensors_used == result.timing_errors.count(error => error.is_used == 1)
  claim if result.location.status == Status.ok.code() {
    result.location.sensors_used >= 5 and is_in_sample(setup, result.location.position)
  } else {
    result.location.is_blank()
  }

  // With a grid, every location is on it.
  claim if result.location.status == Status.ok.code() and setup.grid_step != 0.0 {
    grid.has_point(result.location.position, setup.grid_step)
  }

  // Five picks are enough to try for a location, and more than half have to agree with it.
  claim (result.location.status == Status.too_few_picks.code()) == (picked < 5)
  claim if result.location.status == Status.ok.code() { 2 * result.location.sensors_used > picked }

  // A reported crack explains more of the picks than any one instant does.
  claim if result.location.status == Status.ok.code() {
    every first in result.picks {
      result.picks.count(pick => pick.shares_instant(setup, first)) < result.location.sensors_used
    }
  }

  // A sensor counts as used exactly when its pick agrees with the location.
  claim every sensor in 0..setup.sensors.size {
    result.has_right_timing_error(setup, acoustics, sensor)
  }

  // The location, or the reason for having none, is the one that `locate` gives for these picks.
  claim result.location.tells(
    locating.locate(setup, acoustics, find_onsets(setup, setup.sensors.size, event))
  )

  onsets = find_onsets(setup, setup.sensors.size, event)
  picks = onsets.map(report_pick)
  prove picks.count(pick => pick.status == Status.ok.code())
    == onsets.count(onset => onset is :at(_))

  match locating.locate(setup, acoustics, onsets) {
    :located(crack) => {
      timing_errors = List.filled_by(onsets.size, sensor => {
        report_timing_error(setup, acoustics, crack, sensor, onsets[sensor])
      })

      prove timing_errors.count(error => error.is_used == 1)
        == crack.count_used(setup, acoustics, onsets)
      prove every sensor in 0..picks.size {
        picks.count(pick => pick.shares_instant(setup, picks[sensor]))
          == interference.count_burst(setup, onsets, onsets[sensor])
      }

      EventReport { picks, location: report_crack(crack, timing_errors), timing_errors }
    }
    :refused(refusal) => report_refusal(picks, refusal_status(refusal))
  }
}

// Picks an event that has no time on the test's clock, and so no speeds to locate it by.
pub fn refuse_untimed(setup: Setup, event: [F32]) -> EventReport {
  proved require setup.can_pick()
  require i128(event.size) == i128(setup.sensors.size) * i128(setup.trace_size)
  spec picked = result.picks.count(pick => pick.status == Status.ok.code())

  claim result.picks == pick_traces(setup, setup.sensors.size, event)
  claim result.timing_errors.size == setup.sensors.size
  claim result.location.status
    == if picked < 5 { Status.too_few_picks.code() } else { Status.bad_time.code() }
  claim result.location.is_blank() and every error in result.timing_errors { error.is_blank() }

  picks = pick_traces(setup, setup.sensors.size, event)
  has_enough = picks.count(pick => pick.status == Status.ok.code()) >= locating.min_sensors
  report_refusal(picks, if has_enough { :bad_time } else { :too_few_picks })
}

pub fn pick_traces(setup: Setup, count: Size, waveforms: [F32]) -> List<Pick> {
  proved require setup.can_pick()
  require i128(waveforms.size) == i128(count) * i128(setup.trace_size)

  claim result.size == count
  claim every trace, pick in result {
    pick.is_valid(setup.trace_size)
      and pick.is_true_of(setup.picker, waveforms.chunk(trace, setup.trace_size))
  }

  find_onsets(setup, count, waveforms).map(report_pick)
}

// Unless this is inlined, the compiler inlines the picker here, and its loop takes more
// instructions.
inline fn find_onsets(setup: Setup, count: Size, waveforms: [F32]) -> List<Onset> {
  proved require setup.can_pick()
  require i128(waveforms.size) == i128(count) * i128(setup.trace_size)

  List.filled_by(count, trace => setup.picker.pick(waveforms.chunk(trace, setup.trace_size)))
}

fn report_pick(onset: Onset) -> Pick {
  match onset {
    :at(index) => Pick { status: Status.ok.code(), index }
    :absent(absence) => Pick { status: absence_status(absence).code(), index: -1 }
  }
}

fn report_timing_error(
  setup: Setup,
  acoustics: Acoustics,
  crack: Crack,
  sensor: Size,
  onset: Onset,
) -> TimingError {
  require sensor < setup.sensors.size, sensor < acoustics.delays.size

  seconds = crack.timing_error(setup, acoustics, sensor, onset) else return no_timing_error
  TimingError {
    seconds,
    is_used: if crack.uses_sensor(setup, acoustics, sensor, onset) { 1 } else { 0 },
  }
}

fn report_crack(crack: Crack, timing_errors: [TimingError]) -> Location {
  used = timing_errors.filter(error => error.is_used == 1)
  Location {
    status: Status.ok.code(),
    position: crack.position,
    time: crack.time,
    rms_error: root_mean_square(used),
    sensors_used: used.size,
  }
}

pub fn root_mean_square(errors: [TimingError]) -> F64 {
  (math.sum_of(errors, error => error.seconds * error.seconds) / F64(errors.size)).sqrt()
}

fn report_refusal(take picks: List<Pick>, status: Status) -> EventReport {
  nan = F64.nan()
  location = Location {
    status: status.code(),
    position: vec3(nan, nan, nan),
    time: nan,
    rms_error: nan,
    sensors_used: 0,
  }

  EventReport { timing_errors: List.filled(picks.size, no_timing_error), picks, location }
}
