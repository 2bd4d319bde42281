// Describes the sample, its sensors and the recording.

must not panic

import vectors { Vec3 }
import ./acoustics { Acoustics, Speeds }
import ./picking { Picker }

// A position in meters. The sample's axis is the z axis, and its base is at z = 0.
pub type Point = Vec3<F64>

pub data Setup {
  // The sample's size, in meters.
  radius: F64,
  height: F64,
  // The speed of sound in the sample, in meters per second.
  speed: F64,
  // Where each sensor is, in the order of an event's traces.
  sensors: [Point],
  // How many samples each trace has.
  trace_size: Int,
  // The time from one sample to the next, in seconds.
  sample_interval: F64,
  // A sensor is dropped if its pick is more than this many seconds from the fitted arrival.
  max_timing_error: F64,
  picker: Picker,
  // Cracks' coordinates are rounded to multiples of this many meters. At 0 there's no grid.
  grid_step: F64 = 0.0,
}

// Why a whole call is refused. Each case names the argument, or the setup's field, that's at fault.
// Add new ones at the end, so that the others keep their numbers.
pub table BadArgument | description: Str {
  radius              | "the radius must be finite and positive"
  height              | "the height must be finite and positive"
  speed               | "the speed must be finite and positive"
  sensors             | "each sensor must have a finite position of its own"
  trace_size          | "the trace size must be from 1 to 2^56"
  sample_interval     | "the sample interval must be finite and positive"
  max_timing_error    | "the maximum timing error must be finite and positive"
  picker              | "the picker's settings must be in range, and fit in a trace"
  picks               | "picks must have one item for each sensor of each event"
  timing_errors       | "timing_errors must have one item for each sensor of each event"
  waveforms           | "waveforms must have one trace for each sensor of each event"
  delays              | "delays must have one finite number for each sensor"
  surveys             | "there must be surveys, with finite, rising times and finite, positive speeds"
  clock_times         | "clock_times must have one item for each event"
  speeds              | "speeds must have one item for each event"
  shots               | "each shot must be fired by one of the sensors, at a finite time"
  grid_step           | "the grid step must be finite, and zero or positive"
}

// Says what the argument should have been.
export fn BadArgument.describe(self) -> Str { @description }

spec fn is_finite_and_positive(number: F64) -> Bool { 0.0 < number < F64.infinity() }

// Says whether the field that a BadArgument names is wrong, by that case's description.
pub spec fn Setup.has_fault(self, fault: BadArgument) -> Bool {
  match fault {
    :radius => not is_finite_and_positive(@radius)
    :height => not is_finite_and_positive(@height)
    :speed => not is_finite_and_positive(@speed)
    :sensors => any index, sensor in @sensors {
      not sensor.is_finite() or any earlier in @sensors[..index] {
        (earlier - sensor).max_abs_component() <= 1e-6 * sensor.max_abs_component()
      }
    }
    :trace_size => not (1 <= @trace_size <= 1 << 56)
    :sample_interval => not is_finite_and_positive(@sample_interval)
    :max_timing_error => not is_finite_and_positive(@max_timing_error)
    :picker => {
      Picker { noise_size, window_size, threshold } = @picker
      noise_size < 2
        or window_size < 1
        or noise_size + window_size > @trace_size
        or not (1.0 < threshold < F64.infinity())
    }
    :grid_step => not (@grid_step == 0.0 or is_finite_and_positive(@grid_step))
    :picks | :timing_errors | :waveforms | :delays | :surveys | :clock_times | :speeds | :shots =>
      false
  }
}

pub spec fn Setup.can_pick(self) -> Bool {
  Size.of(@trace_size) is some(size) and @picker.suits(size)
}

pub fn Setup.find_error(self) -> BadArgument? {
  claim if result is none { @can_pick() }

  // A sound setup is never refused, and an error names a field that really is wrong.
  claim match result {
    some(fault) => @has_fault(fault)
    none => every fault: BadArgument { not @has_fault(fault) }
  }

  if @find_cylinder_error() is some(error) { return error }
  if not is_positive(@speed) { return :speed }
  @find_recording_error()
}

// Checks a setup and its sensors' delays, for a call that ignores the setup's speed.
pub fn Setup.find_error_ignoring_speed(self, delays: [F64]) -> BadArgument? {
  spec has_delays = delays.size == @sensors.size and every delay in delays { delay.is_finite() }

  claim if result is none { @can_pick() }
  claim match result {
    some(:delays) => not has_delays
    some(fault) => fault != :speed and @has_fault(fault)
    none => has_delays and every fault: BadArgument { fault == :speed or not @has_fault(fault) }
  }

  if @find_cylinder_error() is some(error) { return error }
  if @find_recording_error() is some(error) { return error }
  if delays.size != @sensors.size or delays.any(delay => not delay.is_finite()) { return :delays }
  none
}

fn Setup.find_cylinder_error(self) -> BadArgument? {
  if not is_positive(@radius) { return :radius }
  if not is_positive(@height) { return :height }
  none
}

// Checks the fields that say how events are recorded, picked and reported.
fn Setup.find_recording_error(self) -> BadArgument? {
  if not are_distinct_points(@sensors) { return :sensors }
  trace_size = Size.of(@trace_size) else return :trace_size
  if trace_size == 0 { return :trace_size }
  if not is_positive(@sample_interval) { return :sample_interval }
  if not is_positive(@max_timing_error) { return :max_timing_error }
  if not @picker.suits(trace_size) { return :picker }
  if not @grid_step.is_finite() or @grid_step < 0.0 { return :grid_step }
  none
}

fn is_positive(number: F64) -> Bool { number.is_finite() and number > 0.0 }

// Two sensors in one place would count twice toward the five that a location needs.
fn are_distinct_points(points: [Point]) -> Bool {
  every index, point in points {
    point.is_finite() and not points[..index].any(earlier => is_same_place(earlier, point))
  }
}

// Positions that differ by this fraction of their largest coordinate may only have been rounded
// differently, even in single precision.
const position_rounding = 1e-6

fn is_same_place(a: Point, b: Point) -> Bool {
  (a - b).max_abs_component() <= position_rounding * b.max_abs_component()
}

// Gives sound the setup's speed in every direction, and the sensors no delay.
pub fn Setup.uniform_acoustics(self) -> Acoustics {
  speeds = Speeds { along: @speed, across: @speed }
  Acoustics { speeds, delays: List.filled(@sensors.size, 0.0) }
}

pub spec fn is_in_sample(setup: Setup, point: Point) -> Bool {
  point.x.hypot(point.y) <= setup.radius and 0.0 <= point.z <= setup.height
}

// Says whether a point is in the sample or on its surface.
pub fn Setup.contains(self, point: Point) -> Bool {
  claim result == is_in_sample(self, point)

  point.x.hypot(point.y) <= @radius and 0.0 <= point.z <= @height
}
