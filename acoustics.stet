// Says how long sound takes to cross the rock, and to pass through the sensors.

must not panic

import vectors { Vec3, vec3 }

// The speeds of sound along the sample's axis and across it, in meters per second.
pub data Speeds { along: F64, across: F64 }

pub const unknown_speeds = Speeds { along: F64.nan(), across: F64.nan() }

// The rock's speeds at one moment, and the seconds that each sensor adds to what it hears.
pub data Acoustics { speeds: Speeds, delays: List<F64> }

pub spec fn Speeds.are_possible(self) -> Bool {
  0.0 < @along < F64.infinity() and 0.0 < @across < F64.infinity()
}

pub fn Speeds.are_valid(self) -> Bool {
  claim result == @are_possible()

  @along.is_finite() and @along > 0.0 and @across.is_finite() and @across > 0.0
}

// Returns the seconds that sound takes to go this far.
pub fn Speeds.travel_time(self, offset: Vec3<F64>) -> F64 {
  claim if @along == @across { identical(result, offset.length() / @across) }

  @stretch(offset).length() / @across
}

// Scales the axis so that sound has the same speed, `across`, in every direction. Distances between
// stretched points are in proportion to travel times.
pub fn Speeds.stretch(self, point: Vec3<F64>) -> Vec3<F64> {
  if @along == @across { return point }
  vec3(point.x, point.y, point.z * (@across / @along))
}

pub fn Speeds.unstretch(self, point: Vec3<F64>) -> Vec3<F64> {
  if @along == @across { return point }
  vec3(point.x, point.y, point.z / (@across / @along))
}
