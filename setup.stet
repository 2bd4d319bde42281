// Describes the sample, its sensors and the recording.

must not panic

import vectors { Vec3 }
import ./picking { Picker }

// A position in meters. The sample's axis is the z axis, and its base is at z = 0.
pub type Point = Vec3<F64>

pub data Setup {
  // The sample's size, in meters.
  radius: F64,
  height: F64,
  // The speed of sound in the sample, in meters per second.
  speed: F64,
  // Where each sensor is, in the order of an event's traces.
  sensors: [Point],
  // How many samples each trace has.
  trace_size: Int,
  // The time from one sample to the next, in seconds.
  sample_interval: F64,
  // A sensor is dropped if its pick is more than this many seconds from the fitted arrival.
  max_timing_error: F64,
  picker: Picker,
}

// Why a whole call is refused. Each case names the argument, or the setup's field, that's at fault.
pub table BadArgument | description: Str {
  radius              | "the radius must be finite and positive"
  height              | "the height must be finite and positive"
  speed               | "the speed must be finite and positive"
  sensors             | "each sensor must have a finite position of its own"
  trace_size          | "the trace size must be from 1 to 2^56"
  sample_interval     | "the sample interval must be finite and positive"
  max_timing_error    | "the maximum timing error must be finite and positive"
  picker              | "the picker's settings must be in range, and fit in a trace"
  picks               | "picks must have one item for each sensor of each event"
  timing_errors       | "timing_errors must have one item for each sensor of each event"
  waveforms           | "waveforms must have one trace for each sensor of each event"
}

// Says what the argument should have been.
export fn BadArgument.describe(self) -> Str { @description }

pub fn Setup.find_error(self) -> BadArgument? {
  claim if result is none { Size.of(@trace_size) is some(size) and @picker.suits(size) }

  if not is_positive(@radius) { return :radius }
  if not is_positive(@height) { return :height }
  if not is_positive(@speed) { return :speed }
  if not are_distinct_points(@sensors) { return :sensors }
  trace_size = Size.of(@trace_size) else return :trace_size
  if trace_size == 0 { return :trace_size }
  if not is_positive(@sample_interval) { return :sample_interval }
  if not is_positive(@max_timing_error) { return :max_timing_error }
  if not @picker.suits(trace_size) { return :picker }
  none
}

fn is_positive(number: F64) -> Bool { number.is_finite() and number > 0.0 }

// Two sensors in one place would count twice toward the five that a location needs.
fn are_distinct_points(points: [Point]) -> Bool {
  every index, point in points { point.is_finite() and not points[..index].has(point) }
}

// Says whether a point is in the sample or on its surface.
pub fn Setup.contains(self, point: Point) -> Bool {
  point.x.hypot(point.y) <= @radius and 0.0 <= point.z <= @height
}
