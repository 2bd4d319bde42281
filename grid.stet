// Rounds positions to the grid of the sample's X-ray scan.

must not panic

import vectors { Vec3, vec3 }

// This is 2^53. So many steps from zero, the grid is finer than the floats are.
const max_steps = 9007199254740992.0

// Says whether a coordinate is the float that a whole number of steps comes to, or is so many steps
// from zero that every float is.
spec fn is_multiple(coordinate: F64, step: F64) -> Bool {
  (coordinate / step).abs() >= 9007199254740992.0
    or any steps: F64 { steps == steps.floor() and coordinate == steps * step }
}

// This lets a NaN pass, since the rule that a location is in the sample keeps those out.
pub spec fn has_point(point: Vec3<F64>, step: F64) -> Bool {
  (point.x.is_nan() or is_multiple(point.x, step))
    and (point.y.is_nan() or is_multiple(point.y, step))
    and (point.z.is_nan() or is_multiple(point.z, step))
}

pub fn nearest_point(point: Vec3<F64>, step: F64) -> Vec3<F64> {
  claim has_point(result, step)

  vec3(
    nearest_multiple(point.x, step),
    nearest_multiple(point.y, step),
    nearest_multiple(point.z, step),
  )
}

// Halfway goes away from zero.
fn nearest_multiple(coordinate: F64, step: F64) -> F64 {
  claim result.is_nan() or is_multiple(result, step)
  claim if 1e-9 <= step <= 10.0 and coordinate.abs() <= 10.0 {
    (result - coordinate).abs() <= 0.5001 * step
  }

  steps = coordinate / step
  if steps.abs() >= max_steps { return coordinate }

  prove if 1e-9 <= step <= 10.0 and coordinate.abs() <= 10.0 {
    (steps * step - coordinate).abs() <= 4e-16 * coordinate.abs() + 1e-30
  }

  prove if 1e-9 <= step <= 10.0 and coordinate.abs() <= 10.0 {
    (steps.round() - steps).abs() <= 0.50001
  }

  // Adding zero turns -0 into 0, so that a grid point is the same from either side.
  steps.round() * step + 0.0
}
